import random
import ./peace
import ./plan { Trip }
import ./snag
import ./testing/time { run_until }
import ./testing/winning

// A street in which only these cats can get out, at any hour.
fn street_of(cats: [Cat]) -> Street {
  var street = Street.new()
  for cat in Cat.all {
    for hour in 0..24 {
      if street.is_locked(cat, hour) == cats.has(cat) { street.toggle_flap(cat, hour) }
    }
  }

  street
}

// The places that a cat goes through from now until this hour of the same day.
fn Street.trail(edit self, cat: Cat, until: Hour) -> List<Place> {
  var trail: List<Place> = [@place(cat)]
  while hour_of(@now) < until {
    @tick()
    trail.push(@place(cat))
  }

  trail.dedup()
  trail
}

test "a cat walks to its haunt through the gardens between, and is home when the outing ends" {
  var street = street_of([:admiral])
  run_until(edit street, day: 1, hour: 19)
  expect street.trail(:admiral, until: 21) == [
    :indoors,
    :garden(:heap),
    :garden(:birds),
    :garden(:shed),
    :garden(:birds),
    :garden(:heap),
    :indoors,
  ]
}

test "a cat that's locked in waits at the flap, and goes when it opens" {
  var street = street_of([:admiral])
  street.toggle_flap(:admiral, 9)
  run_until(edit street, day: 1, hour: 9, minute: 59)
  expect street.place(:admiral) == :indoors and street.activities[0].at_flap_since is not none
  street.tick()
  expect street.place(:admiral) == :garden(:heap)
}

test "a cat that's locked out waits in its own garden" {
  var street = street_of([:admiral])
  for hour in 10..12 { street.toggle_flap(:admiral, hour) }
  run_until(edit street, day: 1, hour: 11, minute: 59)
  expect street.place(:admiral) == :garden(:heap) and street.activities[0].at_flap_since is not none
  street.tick()
  expect street.place(:admiral) == :indoors
}

// What the diary says about this cat, apart from its demands.
fn Street.news_of(self, cat: Cat) -> List<Text> {
  @diary
    .filter(entry => entry.event is not :asked(_))
    .map(entry => "{clock.time_text(entry.at)} {entry.event.words()}")
    .filter(line => line.contains(cat.title))
}

test "a cat finds out that a meal has moved by eating it, and changes its round that night" {
  var street = street_of([:admiral])
  expect street.move_meal(:admiral, :breakfast, 9)
  run_until(edit street, day: 1, hour: 23, minute: 59)
  expect street.round(:admiral) == Round.first(:admiral)
  street.tick()
  expect street.round(:admiral).start(:morning) == 10
  expect street.news_of(:admiral) == ["00:00 Admiral now expects breakfast at 09:00."]
}

test "a meal that's moved to an hour already past is served at once, and that's the hour learned" {
  var street = street_of([:admiral])
  run_until(edit street, day: 1, hour: 6)
  expect street.move_meal(:admiral, :breakfast, 5)
  run_until(edit street, day: 2, hour: 0)
  expect street.round(:admiral).mealtime(:breakfast) == 6
  run_until(edit street, day: 3, hour: 0)
  expect street.news_of(:admiral) == [
    "00:00 Admiral now expects breakfast at 06:00.",
    "00:00 Admiral now expects breakfast at 05:00.",
  ]
}

test "a cat that comes in late learns when its meal was served, even if it has been moved since" {
  var street = street_of([:admiral])
  for hour in 1..9 { street.toggle_flap(:admiral, hour) }
  expect street.move_meal(:admiral, :breakfast, 6)
  run_until(edit street, day: 1, hour: 7)
  expect street.move_meal(:admiral, :breakfast, 10)
  run_until(edit street, day: 2, hour: 0)
  expect street.news_of(:admiral) == [
    "02:52 Admiral has been shut out for an hour.",
    "00:00 Admiral now expects breakfast at 06:00.",
  ]
}

test "a cat that's locked out all day goes hungry, and learns nothing about its meals" {
  var street = street_of([:admiral])
  for hour in 1..24 { street.toggle_flap(:admiral, hour) }
  expect street.move_meal(:admiral, :breakfast, 9)
  run_until(edit street, day: 2, hour: 1)
  expect street.round(:admiral) == Round.first(:admiral)
  expect street.news_of(:admiral) == [
    "02:52 Admiral has been shut out for an hour.",
    "11:52 Admiral has been shut out for an hour.",
    "18:00 Admiral never got in for breakfast.",
    "21:52 Admiral has been shut out for an hour.",
    "23:59 Admiral never got in for supper.",
  ]
}

test "a cat that gets in just as its wait reaches an hour wasn't shut out" {
  (came_at, is_shut_out) = each((59, true), (60, false))
  var street = street_of([:admiral])
  for hour in 1..3 { street.toggle_flap(:admiral, hour) }
  run_until(edit street, day: 1, hour: 1, minute: 50)
  street.activities[Int(Cat.admiral)].busy_until = 60 + came_at  // As a standoff would hold him up.
  run_until(edit street, day: 1, hour: 5)
  expect street.news_of(:admiral)
    == if is_shut_out { ["02:59 Admiral has been shut out for an hour."] } else { [] }
}

test "two cats in one garden have a standoff, and the loser runs home and then tries again" {
  var street = street_of([:admiral, :biscuit])
  run_until(edit street, day: 1, hour: 0, minute: 20)
  expect street.news_of(:biscuit)
    == ["00:17 Standoff by the compost heap: Admiral sees off Biscuit."]
  expect street.is_scared(:biscuit) and not street.is_scared(:admiral)
  expect street.trail(:biscuit, until: 1)
    == [:garden(:heap), :garden(:birds), :indoors, :garden(:birds), :garden(:heap)]
}

test "a cat turns back from a bolder cat's fresh mark, but not from one that has faded" {
  // Admiral sits by Clem's shed from 16:00 to 18:00, and she comes out an hour after her supper.
  (supper, turns_back) = each((17, true), (18, false))
  var street = street_of([:admiral, :clem])
  expect street.move_meal(:admiral, :supper, 15) and street.move_meal(:clem, :supper, supper)
  run_until(edit street, day: 2, hour: 15)
  street.diary.clear()
  run_until(edit street, day: 2, hour: 23)
  fright = "18:09 Clem smells Admiral by the sunny shed, and turns back."
  expect street.news_of(:clem) == if turns_back { [fright] } else { [] }
  expect street.minds[Int(Cat.clem)].today.any(experience => {
    experience is :encounter(scent) and scent.rival == :admiral and scent.contact == :scent
  })
}

test "Clem turns back from a mark that's under 45 minutes old" {
  (age, turns_back) = each((44, true), (45, false))
  var street = street_of([:clem])
  run_until(edit street, day: 1, hour: 8, minute: 13)  // She's about to reach the pond.
  street.marks.leave(:pond, :eric, street.now + 1 - age)
  street.tick()
  expect street.place(:clem) == :garden(:pond) and street.is_scared(:clem) == turns_back
}

test "two cats that want one garden learn to use it at different hours" {
  var street = street_of([:admiral, :biscuit])
  expect street.move_meal(:biscuit, :supper, 18)  // Now all of their outings clash.
  run_until(edit street, day: 2, hour: 0)
  expect street.diary.any(entry => entry.event is :standoff(_, _, :heap))
  run_until(edit street, day: 10, hour: 0)
  street.diary.clear()
  run_until(edit street, day: 20, hour: 0)
  expect street.diary.all(entry => entry.event is not :standoff(_, _, _))
}

test "a cat that's beaten in both hours of its middle choice doesn't stay there for good" {
  (neighbour, supper, cat) = each((Cat.admiral, 19, Cat.clem), (Cat.eric, 15, Cat.fig))
  var street = Street.new(), beaten_at = List<Int>()
  expect street.move_meal(neighbour, :supper, supper)
  for day in 11..=20 {
    run_until(edit street, day, hour: 15)
    street.diary.clear()
    run_until(edit street, day, hour: 23, minute: 59)
    if street.diary.any(entry => entry.event is :standoff(_, loser, _) and loser == cat) {
      beaten_at.push(street.round(cat).start(:evening))
    }
  }

  expect beaten_at.size < 10 or beaten_at.min() != beaten_at.max()
}

test "a walkway takes a cat past a garden that it's crossing, but not past its haunt" {
  var street = street_of([:admiral, :biscuit])
  street.toggle_walkway(:birds)
  run_until(edit street, day: 1, hour: 9)
  expect street.trail(:admiral, until: 11)
    == [:indoors, :garden(:heap), :garden(:birds), :garden(:heap), :indoors]

  // Biscuit has an early stroll, and is then locked out in the garden that Admiral has to cross.
  expect street.move_meal(:biscuit, :supper, 15)
  run_until(edit street, day: 2, hour: 17)
  for hour in 17..22 { street.toggle_flap(:biscuit, hour) }
  run_until(edit street, day: 2, hour: 19)
  expect street.place(:biscuit) == :garden(:birds)
  street.diary.clear()
  expect street.trail(:admiral, until: 21) == [
    :indoors,
    :garden(:heap),
    :walkway(:birds),
    :garden(:shed),
    :walkway(:birds),
    :garden(:heap),
    :indoors,
  ]
  expect street.news_of(:admiral).is_empty() and street.news_of(:biscuit).is_empty()
  expect street.marks.read(:birds, :admiral, street.now) is none
}

test "a walkway that goes up is used, and none is refused in a garden that a cat goes through" {
  garden = each(Garden.all)
  trails = Cat.all.map(cat => {
    var street = street_of([cat])
    street.toggle_walkway(garden) catch _ {}
    street.trail(cat, until: 23)
  })

  var street = Street.new()
  street.toggle_walkway(garden) catch _ {}
  expect street.has_walkway(garden) == trails.any(trail => trail.has(:walkway(garden)))
  for trail in trails {
    for at in 1..trail.size - 1 {
      if trail[at - 1] is :garden(from) and trail[at + 1] is :garden(to) and from != to {
        expect trail[at] != :garden(garden)
      }
    }
  }
}

test "there's timber for two walkways, which can be moved when no cat is on them" {
  var street = street_of([:admiral])
  expect street.toggle_walkway(each(:heap, :grass)) fails :leads_nowhere
  street.toggle_walkway(:birds)
  street.toggle_walkway(:pond)
  expect street.toggle_walkway(:mint) fails :no_timber
  run_until(edit street, day: 1, hour: 19, minute: 10)
  expect street.toggle_walkway(:birds) fails :cat_on_it
  street.toggle_walkway(:pond)
  street.toggle_walkway(:mint)
  expect Garden.all.filter(garden => street.has_walkway(garden)) == [:birds, :mint]
}

test "a cat misses an outing if it's locked in for all of it, but not for half" {
  var street = street_of([:admiral])
  for hour in [9, 19, 20] { street.toggle_flap(:admiral, hour) }
  run_until(edit street, day: 2, hour: 0)
  expect street.news_of(:admiral)
    == ["20:59 Admiral gets no time at the sunny shed on the evening stroll."]
}

test "an outing needs 15 minutes, and they don't carry over to the next one" {
  (minutes, is_missed) = each((14, true), (15, false))
  var street = street_of([])
  street.activities[Int(Cat.admiral)].minutes_enjoyed = minutes
  run_until(edit street, day: 1, hour: 12)
  night = "01:59 Admiral gets no time at the compost heap on the night prowl."
  morning = "10:59 Admiral gets no time at the bird table on the morning patrol."
  expect street.news_of(:admiral) == if is_missed { [night, morning] } else { [morning] }
}

// A standoff that the cat lost in its own garden.
fn defeat(cat: Cat, hour: Int) -> Encounter {
  at = hour * 60
  Encounter {
    contact: :meeting,
    at,
    garden: cat.home,
    rival: :admiral,
    rival_at: at,
    backed_off: true,
  }
}

// Gives a cat a new suppertime, and then memories that put its stroll off by `delay` hours.
fn Street.set_evening(edit self, cat: Cat, supper: Hour, delay: Size) {
  expect @move_meal(cat, :supper, supper)
  edit mind = @minds[Int(cat)]
  mind.notice(:meal(Serving { meal: :supper, hour: supper }))
  _ = mind.sleep_on_it()
  for hour in supper + 1..supper + 1 + delay { mind.notice(:encounter(defeat(cat, hour))) }

  _ = mind.sleep_on_it()
  expect mind.round.start(:evening) == supper + 1 + delay
}

test "Clem gets home from her stroll at midnight, and it's the stroll that she says is over" {
  var street = street_of([:clem, :fig])
  for cat in [Cat.clem, Cat.fig] { street.set_evening(cat, supper: 19, delay: 2) }
  street.toggle_walkway(:pond)
  for hour in [22, 23] { street.toggle_flap(:clem, hour) }

  // She's let out late, has a fright, tries again, and then has to see Fig off.
  run_until(edit street, day: 1, hour: 22, minute: 55)
  street.marks.leave(:mint, :eric, street.now - 25)
  street.toggle_flap(:clem, 22)
  run_until(edit street, day: 2, hour: 0)
  expect street.news_of(:clem).has("23:42 Standoff by the catmint: Clem sees off Fig.")
  expect street.diary.last() == Entry { at: 1440, event: :asked(:come_home(:evening, 22)) }
}

test "however long Clem is held up, the turn that she says is over is the one she last took" {
  (supper, delay, hold_up) = (each(15..20), each(0..3), each(0, 8, 16, 24, 32))
  var street = street_of([:clem]), turns = List<Demand>(), checked = 0
  street.set_evening(:clem, supper, delay)
  while street.now < 2 * clock.minutes_per_day {
    (was_at, written) = (street.place(:clem), street.diary.size)
    street.tick()
    round = street.round(:clem)
    if round.outing_at(hour_of(street.now)) is some(outing) {
      haunt = Place.garden(Cat.clem.haunt(outing))
      if street.place(:clem) == haunt { turns.push(:come_home(outing, round.start(outing))) }

      // This is what winning standoffs on the way home does to her.
      if was_at == haunt and street.place(:clem) != haunt {
        street.activities[Int(Cat.clem)].busy_until += hold_up
      }
    }

    for entry in street.diary[written..] {
      :asked(demand) = entry.event else continue
      if demand.is_to_go_out() { continue }
      expect demand == turns.last()
      checked += 1
    }
  }

  expect checked >= 4  // A late stroll can run straight into the night prowl.
}

// Runs whole days, and returns how many troubles each had.
fn Street.troubles(edit self, days: Size) -> List<Int> {
  var troubles = List<Int>()
  for _ in 0..days {
    day = clock.day_of(@now + 1)
    run_until(edit self, day, hour: 23, minute: 59)
    troubles.push(peace.tally(@diary, day).troubles())
  }

  troubles
}

test "left alone, the cats settle most of their quarrels but never all of them" {
  var street = Street.new()
  run_until(edit street, day: 41, hour: 0)
  days = List.filled_by(40, index => peace.tally(street.diary, index + 1))
  quarrels = days.map(day => day.standoffs + day.missed)
  expect quarrels[2..].all(count => 0 < count and count * 3 < quarrels[0])
}

fn Street.set_winning_street(edit self) {
  for move in winning.moves(self) {
    match move.kind {
      :open_flap => @toggle_flap(move.cat, move.hour)
      :move_meal(meal) => expect @move_meal(move.cat, meal, move.hour)
      :build_walkway => @toggle_walkway(move.cat.home)
    }
  }
}

test "open flaps, staggered meals and two walkways bring a peace that lasts" {
  var street = Street.new()
  street.set_winning_street()
  expect street.troubles(40)[5..].all(count => count == 0)
}

// No meal moves a night prowl, so the cats have to be able to sort those out by themselves.
fn check_peace_after_odd_nights(seed: u64) {
  var rng = random.new(seed), street = street_of(Cat.all)
  for _ in 0..3 {
    for _ in 0..8 { street.toggle_flap(Cat.all[rng.below(6)], rng.below(4)) }
    _ = street.troubles(1 + rng.below(3))
  }

  street.set_winning_street()
  expect street.troubles(20).last_items(3) == [0, 0, 0]
}

test "the winning street brings peace, whatever the flaps have taught the cats at night" (
  seed: u64,
) {
  check_peace_after_odd_nights(seed)
}

test "the winning street brings peace after nights that would drive a cat to prowl at 01:00" {
  check_peace_after_odd_nights(15237804201359441376)
}

test "shutting every cat in isn't peace" {
  var street = street_of([])
  expect street.troubles(5) == [18; 5]
}

// Draws an hour for each cat's outing, until no two need one garden at once.
fn Street.draw_starts(self, outing: Outing, edit rng: random.Rng) -> List<Int> {
  choices: List<Int> = if outing.follows is some(meal) {
    List.filled_by(meal.latest - meal.earliest + 3, index => meal.earliest + 1 + index)
  } else {
    [0, 2]
  }

  loop {
    starts = List.filled_by(6, _ => choices[rng.below(choices.size)])
    trips = Cat.all.map(cat => Trip { cat, outing, start: starts[Int(cat)], is_to_learn: false })
    is_clear = Garden.all.all(garden => {
      hours = trips.filter(trip => trip.needs(garden, self)).map(trip => trip.start).sorted()
      hours.all(hour => hours.count(other => (other - hour).abs() < 2) == 1)
    })

    if is_clear { return starts }
  }
}

// Gives a cat the mealtimes and the memories that lead to outings at these hours.
fn Street.set_round(edit self, cat: Cat, starts: [Int]) {
  edit mind = @minds[Int(cat)]
  for meal in Meal.all {
    hour = min(starts[Int(meal) + 1] - 1, meal.latest)
    expect @houses[Int(cat)].move_meal(meal, hour)
    mind.notice(:meal(Serving { meal, hour }))
  }

  _ = mind.sleep_on_it()
  for outing in Outing.all {
    for hour in mind.round.start(outing)..starts[Int(outing)] {
      mind.notice(:encounter(defeat(cat, hour)))
    }
  }

  _ = mind.sleep_on_it()
  expect Outing.all.map(outing => mind.round.start(outing)) == starts
}

// Outings here often follow straight on from each other, so cats do turn back from fresh marks.
test "a day that begins with no snags has no trouble, whatever the rounds are" (seed: u64) {
  var rng = random.new(seed), street = street_of([])
  for _ in 0..4 {
    street.toggle_walkway(Garden.all[rng.below(6)]) catch _ {}
  }

  starts = Outing.all.map(outing => street.draw_starts(outing, edit rng))
  for cat in Cat.all {
    street.set_round(cat, starts.map(hours => hours[Int(cat)]))

    // A flap is open for the outings and no longer, so a cat that came home late would be shut out.
    for hour in 0..24 {
      if street.round(cat).outing_at(hour) is not none { street.toggle_flap(cat, hour) }
    }
  }

  // The later days begin with the last evening's marks, and any changes that frights have led to.
  expect snag.all(street).is_empty()
  for day in 1..=3 {
    if not snag.all(street).is_empty() { break }
    expect street.places.all(place => place is :indoors)
    run_until(edit street, day: day + 1, hour: 0)
    expect peace.tally(street.diary, day).troubles() == 0
  }
}
