// What may go wrong with the outings as they're planned. A snag is only a warning, so the street
// knows nothing of them.
import ./cast { Cat, Garden, Meal, Outing }
import ./clock { Hour, hour_text, hours_per_day }
import ./plan
import ./street { Street }

pub type Cause = clash(other: Cat, List<Garden>) | locked_flap(Outing) | meal_to_learn(Meal)

// Of the two cats in a clash, `cat` has the lower house number.
pub data Snag { hour: Int, cat: Cat, cause: Cause }

spec fn is_out(street: Street, cat: Cat, outing: Outing, hour: Int) -> Bool {
  0 <= hour - plan.trip(street, cat, outing).start <= 1
}

spec fn sets_foot(street: Street, cat: Cat, outing: Outing, garden: Garden) -> Bool {
  (home, here, haunt) = (Int(cat.home), Int(garden), Int(cat.haunt(outing)))
  is_crossed = home < here < haunt or haunt < here < home
  here == home or here == haunt or (is_crossed and not street.walkways[here])
}

// These two outings share an hour, and a garden.
spec fn would_meet(street: Street, cat: Cat, mine: Outing, other: Cat, theirs: Outing) -> Bool {
  -1 <= plan.trip(street, cat, mine).start - plan.trip(street, other, theirs).start <= 1
    and any garden: Garden {
      sets_foot(street, cat, mine, garden) and sets_foot(street, other, theirs, garden)
    }
}

spec fn are_kept_apart(street: Street, cat: Cat, other: Cat) -> Bool {
  every mine: Outing {
    every theirs: Outing { not would_meet(street, cat, mine, other, theirs) }
  }
}

spec fn keeps_cats_apart(street: Street) -> Bool {
  every cat: Cat {
    every other: Cat { Int(other) <= Int(cat) or are_kept_apart(street, cat, other) }
  }
}

spec fn shuts_nobody_in_or_out(street: Street) -> Bool {
  every cat: Cat {
    every outing: Outing {
      every hour: Hour {
        not (is_out(street, cat, outing, hour) and street.is_locked(cat, hour))
      }
    }
  }
}

spec fn leaves_nothing_to_learn(street: Street) -> Bool {
  every cat: Cat {
    every meal: Meal {
      street.houses[Int(cat)].mealtimes[Int(meal)] == street.round(cat).mealtimes[Int(meal)]
        and not street.may_teach_new_hour(cat, meal)
    }
  }
}

// By hour, then clashes, flaps and meals, and then by house.
pub fn all(street: Street) -> List<Snag> {
  claim result.is_empty()
    == (keeps_cats_apart(street)
      and shuts_nobody_in_or_out(street)
      and leaves_nothing_to_learn(street))

  (clashes(street) + locked_flaps(street) + meals_to_learn(street)).sorted_by(snag => snag.hour)
}

fn clashes(street: Street) -> List<Snag> {
  claim result.is_empty() == keeps_cats_apart(street)

  Cat.all.flat_map(cat => Cat.all.flat_map(other => clashes_between(street, cat, other)))
}

// A pair's clashes are listed just once, under the first of the two houses.
fn clashes_between(street: Street, cat: Cat, other: Cat) -> List<Snag> {
  claim result.is_empty() == (Int(other) <= Int(cat) or are_kept_apart(street, cat, other))

  if Int(other) <= Int(cat) { return [] }
  Outing.all.flat_map(
    mine => Outing.all.filter_map(theirs => clash(street, cat, mine, other, theirs))
  )
}

fn clash(street: Street, cat: Cat, mine: Outing, other: Cat, theirs: Outing) -> Snag? {
  claim (result is not none) == would_meet(street, cat, mine, other, theirs)

  (one, two) = (plan.trip(street, cat, mine), plan.trip(street, other, theirs))
  hour = max(one.start, two.start)
  if not (one.includes(hour) and two.includes(hour)) { return none }
  gardens = Garden.all.filter(garden => one.needs(garden, street) and two.needs(garden, street))
  if gardens.is_empty() { return none }
  Snag { hour, cat, cause: :clash(other, gardens) }
}

fn locked_flaps(street: Street) -> List<Snag> {
  claim result.is_empty() == shuts_nobody_in_or_out(street)

  Cat.all.flat_map(cat => Outing.all.filter_map(outing => locked_flap(street, cat, outing)))
}

fn locked_flap(street: Street, cat: Cat, outing: Outing) -> Snag? {
  claim (result is none) == every hour: Hour {
    not (is_out(street, cat, outing, hour) and street.is_locked(cat, hour))
  }

  trip = plan.trip(street, cat, outing)
  for hour in 0..hours_per_day {
    if trip.includes(hour) and street.is_locked(cat, hour) {
      return Snag { hour, cat, cause: :locked_flap(outing) }
    }
  }

  none
}

fn meals_to_learn(street: Street) -> List<Snag> {
  claim result.is_empty() == leaves_nothing_to_learn(street)

  Cat.all.flat_map(cat => Meal.all.filter_map(meal => meal_to_learn(street, cat, meal)))
}

fn meal_to_learn(street: Street, cat: Cat, meal: Meal) -> Snag? {
  if not street.is_to_learn(cat, meal) { return none }
  Snag { hour: street.mealtime(cat, meal), cat, cause: :meal_to_learn(meal) }
}

pub fn Snag.names(self, cat: Cat) -> Bool {
  @cat == cat or (@cause is :clash(other, _) and other == cat)
}

pub fn Snag.words(self) -> Text {
  rest = match @cause {
    :clash(other, gardens) => {
      places = gardens.map(garden => "the {garden.title}").join(" and ")
      " and {other.title} both need {places}"
    }
    :locked_flap(outing) => "'s flap is locked during the {outing.title}"
    :meal_to_learn(meal) => " has yet to learn this hour for {meal.name}"
  }

  "{hour_text(@hour)} {@cat.title}{rest}."
}

pub fn summary(snags: [Snag]) -> Text {
  if snags.is_empty() { return "No snags." }
  clash_count = snags.count(snag => snag.cause is :clash(_, _))
  flap_count = snags.count(snag => snag.cause is :locked_flap(_))
  meal_count = snags.count(snag => snag.cause is :meal_to_learn(_))
  "Clashes {clash_count}, locked flaps {flap_count}, meals to learn {meal_count}."
}
