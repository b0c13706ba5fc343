// What a cat remembers, and how that changes its round. A mind can't see the street. All that it
// has to go on is what it's been given by `notice`.
import ./cast { Cat, Garden, Meal, Outing }
import ./clock { Hour, Minute, hour_of }
import ./round { Delay, Round, delays_for, outing_hours }

// A meal that's put in the bowl. A cat that finds it later can tell how long it has stood.
pub data Serving { meal: Meal, hour: Hour }

pub type Contact = scent | meeting

// A cat met another in a garden, or read its mark there.
pub data Encounter {
  contact: Contact,
  at: Minute,
  garden: Garden,
  rival: Cat,
  rival_at: Minute,  // When the rival was there, which a cat can tell from how a mark has faded.
  backed_off: Bool,
}

pub type Experience = meal(Serving) | encounter(Encounter)

// A change to a round, with the experience that caused it.
pub type Shift = mealtime(Serving) | outing(Outing, start: Int, because: Encounter)

const days_remembered = 14

// After this many days a memory counts for a point less. So a cat that's beaten every day will risk
// an hour at which it was beaten a while ago, but one that only gets frights won't.
const days_vivid = 4

// A cat puts up with less trouble than this before it looks for another hour.
const patience = 6

// Only backing off is a reason to move, and the rest are hints about hours to avoid. If winners
// moved too, two cats could follow each other from hour to hour.
table trouble(contact: Contact, backed_off: Bool) -> Int {
  :meeting | true  => 6
  :scent   | true  => 4
  :meeting | false => 2
  :scent   | false => 1
}

fn Encounter.trouble(self) -> Int { trouble(@contact, @backed_off) }

pub type Mind {
  cat: Cat,
  pub readonly round: Round,
  pub readonly today: List<Experience> = [],
  recent_days: Deque<List<Encounter>> = Deque(),
}
  claim @round.start(:night) is 0 | 2
  claim every method { is_explained(old @round, @round, old @today) }
  claim every method { invents_no_past(old self, self) }

// A mealtime has changed only to the hour of a meal that was eaten. An outing has moved only to the
// hour after a new mealtime, or if something upset the cat on that outing.
pub spec fn is_explained(before: Round, after: Round, experiences: [Experience]) -> Bool {
  (every meal: Meal {
    after.mealtime(meal) == before.mealtime(meal)
      or experiences.has(:meal(Serving { meal, hour: after.mealtime(meal) }))
  })
    and (every outing: Outing {
      after.start(outing) == before.start(outing)
        or follows_new_mealtime(before, after, outing)
        or any experience in experiences {
          experience is :encounter(it) and is_upset(it, before, outing)
        }
    })
}

pub spec fn follows_new_mealtime(before: Round, after: Round, outing: Outing) -> Bool {
  outing.follows is some(meal)
    and after.mealtime(meal) != before.mealtime(meal)
    and after.start(outing) == after.mealtime(meal) + 1
}

// The cat backed off during the outing, from a rival that was there in the outing's hours too.
pub spec fn is_upset(it: Encounter, round: Round, outing: Outing) -> Bool {
  it.backed_off
    and round.start(outing) <= hour_of(it.at) < round.end(outing)
    and round.start(outing) <= hour_of(it.rival_at) < round.end(outing)
}

// The round did change as the shift says, and the cause that it gives was experienced.
pub spec fn is_true_shift(
  shift: Shift,
  before: Round,
  after: Round,
  experiences: [Experience],
) -> Bool {
  match shift {
    :mealtime(serving) => before.mealtime(serving.meal) != serving.hour
      and after.mealtime(serving.meal) == serving.hour
      and experiences.has(:meal(serving))
    :outing(outing, start, because) => before.start(outing) != start
      and after.start(outing) == start
      and experiences.has(:encounter(because))
      and is_upset(because, before, outing)
  }
}

// It's the same cat's mind. Each of its older days was there before, or is the day just ended.
pub spec fn invents_no_past(before: Mind, after: Mind) -> Bool {
  after.cat == before.cat and every day in after.recent_days {
    before.recent_days.has(day) or every it in day { before.today.has(:encounter(it)) }
  }
}

// Nothing has changed, except that it may remember more of today.
pub spec fn has_only_noticed(before: Mind, after: Mind) -> Bool {
  identical(after, Mind { ..before, today: after.today }) and before.today.is_prefix_of(after.today)
}

pub spec fn is_blank(mind: Mind, cat: Cat) -> Bool {
  mind.cat == cat and mind.today.is_empty() and mind.recent_days.is_empty()
}

pub fn Mind.new(cat: Cat) -> Mind { Mind { cat, round: Round.first(cat) } }

pub fn Mind.notice(edit self, experience: Experience) { @today.push(experience) }

// Changes the round in the light of the day that's ending, and returns what changed.
pub fn Mind.sleep_on_it(edit self) -> List<Shift> {
  claim @today.is_empty()
  claim every shift in result { is_true_shift(shift, old @round, @round, old @today) }

  @recent_days.push_back(@encounters_today())
  if @recent_days.size > days_remembered { _ = @recent_days.pop_front() }

  var shifts = List<Shift>(), round = @round
  for outing in Outing.all {
    if outing.follows is some(meal) and @eaten_at_new_hour(meal) is some(serving) {
      round.mealtimes[Int(meal)] = serving.hour
      round.delays[Int(outing)] = 0
      shifts.push(:mealtime(serving))
    } else if @worst_upset(outing) is some(upset) {
      round.delays[Int(outing)] = @calmest_delay(outing)
      start = round.start(outing)
      if start != @round.start(outing) { shifts.push(:outing(outing, start, upset)) }
    }
  }

  @round = round
  @today.clear()
  shifts
}

fn Mind.encounters_today(self) -> List<Encounter> {
  claim every it in result { @today.has(:encounter(it)) }

  @today.filter_map(experience => if experience is :encounter(it) { it } else { none })
}

// Today's meal, if the cat ate it and it wasn't served at the hour that the cat expected.
pub fn Mind.eaten_at_new_hour(self, meal: Meal) -> Serving? {
  claim if result is some(serving) {
    serving.meal == meal and serving.hour != @round.mealtime(meal) and @today.has(:meal(serving))
  }

  claim if result is none {
    every experience in @today {
      if experience is :meal(serving) and serving.meal == meal {
        serving.hour == @round.mealtime(meal)
      }
    }
  }

  for experience in @today {
    if experience is :meal(serving)
        and serving.meal == meal
        and serving.hour != @round.mealtime(meal) {
      return serving
    }
  }

  none
}

// The worst thing that the cat backed off from on today's outing. A mark that was left before the
// outing doesn't count, since it says nothing about these hours.
fn Mind.worst_upset(self, outing: Outing) -> Encounter? {
  claim if result is some(it) { @today.has(:encounter(it)) and is_upset(it, @round, outing) }

  var worst: Encounter? = none
  for experience in @today {
    :encounter(it) = experience else continue
    if not (it.backed_off and @round.includes(outing, hour_of(it.at))) { continue }
    if not @round.includes(outing, hour_of(it.rival_at)) { continue }
    if it.trouble() > (worst?.trouble() else 0) { worst = it }
  }

  worst
}

// The delay whose worst memory is the mildest. Of equals, it's the one that's that bad in fewer of
// its hours, and then the one that changes least. So a cat that has just been beaten at every hour
// stays where it is.
fn Mind.calmest_delay(self, outing: Outing) -> Delay {
  (current, start) = (@round.delays[Int(outing)], @round.start(outing))
  if @daily_trouble(outing, start, hours: outing_hours).sum() < patience { return current }
  calmest = delays_for(outing).min_by(delay => {
    (worst, hours) = @worst_trouble(outing, start - current + delay)
    (worst, hours, (delay - current).abs())
  })

  calmest else panic("every outing has delays")
}

// The worst trouble that the cat remembers in the hours of an outing that began at `start`, and how
// many of those hours have had it.
fn Mind.worst_trouble(self, outing: Outing, start: Int) -> (Int, Size) {
  hourly = List.filled_by(outing_hours, hour => {
    @daily_trouble(outing, start + hour, hours: 1).max() else 0
  })

  worst = hourly.max() else panic("an outing has hours")
  (worst, hourly.count(it => it == worst))
}

// Each remembered day's worst trouble along an outing's route, in the hours from `first`.
fn Mind.daily_trouble(self, outing: Outing, first: Int, hours: Size) -> List<Int> {
  var troubles = List<Int>()
  for index, day in @recent_days {
    in_the_way = day.filter(it => {
      is_on_route = it.garden.is_between(@cat.home, @cat.haunt(outing))
      is_on_route and first <= hour_of(it.rival_at) < first + hours
    })

    worst = in_the_way.map(it => it.trouble()).max() else continue
    troubles.push(if index < @recent_days.size - days_vivid { worst - 1 } else { worst })
  }

  troubles
}
