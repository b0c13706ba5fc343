test "a cat expects a meal when it last had it, and its next outing follows" {
  var mind = Mind.new(:admiral)
  late = Serving { meal: :breakfast, hour: 9 }
  mind.notice(:meal(late))
  mind.notice(:meal(Serving { meal: :supper, hour: 18 }))
  expect mind.round == Round.first(:admiral)
  expect mind.sleep_on_it() == [:mealtime(late)]
  expect mind.round.mealtimes == [9, 18] and mind.round.start(:morning) == 10
}

test "a cat that nothing happens to keeps its round" {
  cat = each(Cat.all)
  var mind = Mind.new(cat)
  for _ in 0..30 { expect mind.sleep_on_it().is_empty() }
  expect mind.round == Round.first(cat)
}

// Clem's morning patrol starts at 08:00, and goes from the shed to the pond.
fn with_eric(contact: Contact, hour: Hour, backed_off: Bool, garden: Garden = :pond) -> Encounter {
  at = hour * 60 + 20
  Encounter { contact, at, garden, rival: :eric, rival_at: at, backed_off }
}

test "a cat that loses a standoff moves that outing clear of the hour, and no other" {
  var mind = Mind.new(:clem)
  lost = with_eric(:meeting, 8, backed_off: true)
  mind.notice(:encounter(lost))
  expect mind.sleep_on_it() == [:outing(:morning, 9, lost)]
  expect mind.round == Round { ..Round.first(:clem), delays: [0, 1, 0] }
}

test "a night prowl that's lost in either of its hours moves to the other start, and back again" {
  var mind = Mind.new(:clem)
  hour = each(0, 1)
  lost = with_eric(:meeting, hour, backed_off: true, garden: :birds)
  mind.notice(:encounter(lost))
  expect mind.sleep_on_it() == [:outing(:night, 2, lost)]

  for _ in 0..days_vivid { expect mind.sleep_on_it().is_empty() }
  lost_again = with_eric(:meeting, 2 + hour, backed_off: true, garden: :birds)
  mind.notice(:encounter(lost_again))
  expect mind.sleep_on_it() == [:outing(:night, 0, lost_again)]
}

test "a fright from a scent takes two days to move a cat" {
  var mind = Mind.new(:clem)
  for day in 1..=2 {
    mind.notice(:encounter(with_eric(:scent, 8, backed_off: true)))
    expect mind.sleep_on_it().is_empty() == (day == 1)
  }
}

test "a cat that wins its standoffs keeps its hour" {
  var mind = Mind.new(:clem)
  for _ in 0..30 {
    mind.notice(:encounter(with_eric(:meeting, 8, backed_off: false)))
    expect mind.sleep_on_it().is_empty()
  }
}

test "marks that a cat walks past don't move it, but steer it when something else does" {
  var mind = Mind.new(:clem)
  for _ in 0..10 {
    mind.notice(:encounter(with_eric(:scent, 9, backed_off: false)))
  }

  expect mind.sleep_on_it().is_empty()
  mind.notice(:encounter(with_eric(:meeting, 8, backed_off: true)))
  expect mind.sleep_on_it().size == 1 and mind.round.start(:morning) == 10
}

test "trouble that's off the route, or forgotten, doesn't steer a cat" {
  (garden, quiet_days) = each((Garden.mint, 0), (Garden.pond, days_remembered))
  var mind = Mind.new(:clem)
  mind.notice(:encounter(with_eric(:meeting, 10, backed_off: true, garden)))
  for _ in 0..quiet_days { expect mind.sleep_on_it().is_empty() }
  mind.notice(:encounter(with_eric(:meeting, 8, backed_off: true)))
  expect mind.sleep_on_it().size == 1 and mind.round.start(:morning) == 9
}

test "a new mealtime puts the outing straight after it" {
  var mind = Mind.new(:clem)
  mind.notice(:encounter(with_eric(:meeting, 8, backed_off: true)))
  _ = mind.sleep_on_it()
  mind.notice(:meal(Serving { meal: :breakfast, hour: 5 }))
  expect mind.sleep_on_it().size == 1 and mind.round.start(:morning) == 6
}

test "a cat that's beaten at every hour tries the old one again after a few days" {
  var mind = Mind.new(:clem), starts = List<Int>()
  for _ in 0..6 {
    start = mind.round.start(:morning)
    starts.push(start)
    for hour in start..start + 2 {
      mind.notice(:encounter(with_eric(:meeting, hour, backed_off: true)))
    }

    _ = mind.sleep_on_it()
  }

  expect starts == [8, 10, 10, 10, 10, 8]
}

// Which hours of an outing the cat loses a standoff in, counting from its start.
table Beating | hours: [Int] {
  first       | [0]
  second      | [1]
  both        | [0, 1]
}

// `hour` is any of the four that the outing could take, counting from the earliest.
data Brush { contact: Contact, hour: BrushHour, backed_off: Bool }
type BrushHour = Int where 0 <= it < 4

fn Mind.brush(edit self, outing: Outing, brush: Brush) {
  hour = Round.first(@cat).start(outing) + brush.hour
  @notice(:encounter(with_eric(brush.contact, hour, brush.backed_off, @cat.haunt(outing))))
}

test "whatever it remembers, a cat that loses a standoff on four outings running has moved" (
  cat: Cat,
  outing: Outing,
  past: List<List<Brush>>,
  days: [(Beating, List<Brush>); 4],
) {
  var mind = Mind.new(cat)
  for brushes in past {
    for brush in brushes { mind.brush(outing, brush) }
    _ = mind.sleep_on_it()
  }

  delay = mind.round.delays[Int(outing)]
  for (beating, brushes) in days {
    for hour in beating.hours {
      mind.brush(outing, Brush { contact: :meeting, hour: delay + hour, backed_off: true })
    }

    // Anything milder may happen too. Being beaten at the other hours would be a reason to stay.
    for brush in brushes {
      if not (brush.contact == :meeting and brush.backed_off) { mind.brush(outing, brush) }
    }

    _ = mind.sleep_on_it()
    if mind.round.delays[Int(outing)] != delay { return }
  }

  panic("it's still at the hour at which it's beaten")
}

test "a cat remembers 14 days, counting today" {
  (quiet_days, start) = each((12, 10), (13, 9))
  var mind = Mind.new(:clem)
  mind.notice(:encounter(with_eric(:meeting, 9, backed_off: false)))
  for _ in 0..=quiet_days { expect mind.sleep_on_it().is_empty() }
  mind.notice(:encounter(with_eric(:meeting, 8, backed_off: true)))
  expect mind.sleep_on_it().size == 1 and mind.round.start(:morning) == start
}

test "one fright is enough in an hour that the cat has had to fight for, but not after a mere sniff" {
  (earlier, moves) = each((Contact.meeting, true), (Contact.scent, false))
  var mind = Mind.new(:clem)
  mind.notice(:encounter(with_eric(earlier, 8, backed_off: false)))
  expect mind.sleep_on_it().is_empty()
  mind.notice(:encounter(with_eric(:scent, 8, backed_off: true)))
  expect mind.sleep_on_it().is_empty() != moves
}

test "frights from a mark that was left before the outing's hours don't move it" {
  var mind = Mind.new(:clem)
  stale = Encounter { ..with_eric(:scent, 8, backed_off: true), rival_at: 7 * 60 + 50 }
  for _ in 0..30 {
    mind.notice(:encounter(stale))
    expect mind.sleep_on_it().is_empty()
  }
}

// Duchess left this mark by Clem's shed a quarter of an hour before the patrol.
const old_mark = Encounter {
  contact: :scent,
  at: 8 * 60 + 9,
  garden: :shed,
  rival: :duchess,
  rival_at: 7 * 60 + 46,
  backed_off: true,
}

test "an older mark doesn't move an outing, even in an hour that the cat has had to fight for" {
  var mind = Mind.new(:clem)
  for _ in 0..3 {
    mind.notice(:encounter(with_eric(:meeting, 8, backed_off: false)))
    expect mind.sleep_on_it().is_empty()
  }

  mind.notice(:encounter(old_mark))
  expect mind.sleep_on_it().is_empty()
}

test "an older mark isn't blamed for a move that another cat's caused" {
  var mind = Mind.new(:clem)
  fright = with_eric(:scent, 8, backed_off: true)
  for day in 1..=2 {
    for it in [old_mark, fright] { mind.notice(:encounter(it)) }
    expect mind.sleep_on_it() == if day == 2 { [:outing(:morning, 9, fright)] } else { [] }
  }
}

test "a move is put down to the worst thing that happened on the outing" {
  var mind = Mind.new(:clem)
  (fright, lost) =
    (with_eric(:scent, 8, backed_off: true), with_eric(:meeting, 8, backed_off: true))
  for it in [fright, lost, fright] { mind.notice(:encounter(it)) }
  expect mind.sleep_on_it() == [:outing(:morning, 9, lost)]
}
