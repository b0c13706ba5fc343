// What a cat remembers, and how that changes its round. A mind can't see the street. All that it
// has to go on is what it's been given by `notice`.
import ./cast { Cat, Garden, Meal }
import ./clock { Hour, Minute }
import ./round { Round }

// A meal that's put in the bowl. A cat that finds it later can tell how long it has stood.
pub data Serving { meal: Meal, hour: Hour }

pub type Contact = scent | meeting

// A cat met another in a garden, or read its mark there.
pub data Encounter {
  contact: Contact,
  at: Minute,
  garden: Garden,
  rival: Cat,
  rival_at: Minute,  // When the rival was there, which a cat can tell from how a mark has faded.
  backed_off: Bool,
}

pub type Experience = meal(Serving) | encounter(Encounter)

// A change to a round, with the experience that caused it.
pub type Shift = mealtime(Serving)

pub type Mind { pub readonly round: Round, pub readonly today: List<Experience> = [] }
  claim every method { is_explained(old @round, @round, old @today) }

// A mealtime has changed only to the hour of a meal that was eaten, and nothing else has changed.
pub spec fn is_explained(before: Round, after: Round, experiences: [Experience]) -> Bool {
  after.delays == before.delays and every meal: Meal {
    after.mealtime(meal) == before.mealtime(meal)
      or experiences.has(:meal(Serving { meal, hour: after.mealtime(meal) }))
  }
}

pub fn Mind.new(cat: Cat) -> Mind { Mind { round: Round.first(cat) } }

pub fn Mind.notice(edit self, experience: Experience) { @today.push(experience) }

// Changes the round in the light of the day that's ending, and returns what changed.
pub fn Mind.sleep_on_it(edit self) -> List<Shift> {
  claim @today.is_empty()

  var shifts = List<Shift>()
  for experience in @today {
    if experience is :meal(serving) and @round.mealtime(serving.meal) != serving.hour {
      @round.mealtimes[Int(serving.meal)] = serving.hour
      shifts.push(:mealtime(serving))
    }
  }

  @today.clear()
  shifts
}
