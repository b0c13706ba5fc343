// The outings that the player plans with. They're the cats' own, except after a meal that's still
// to be learned (see learning.stet), where they're what that will lead to.
import ./cast { Cat, Garden, Meal, Outing }
import ./round { outing_hours }
import ./street { Street }

// One cat's outing, as the rounds page shows it.
pub data Trip { cat: Cat, outing: Outing, start: Int, is_to_learn: Bool }

// The trip is marked just when this meal is still to be learned, and is then an hour after it.
spec fn follows_meal(shown: Trip, street: Street, meal: Meal) -> Bool {
  set = street.houses[Int(shown.cat)].mealtimes[Int(meal)]
  expected = street.round(shown.cat).mealtimes[Int(meal)]
  shown.is_to_learn == (set != expected or street.may_teach_new_hour(shown.cat, meal))
    and if shown.is_to_learn { shown.start == set + 1 }
}

pub fn trip(street: Street, cat: Cat, outing: Outing) -> Trip {
  claim result.cat == cat and result.outing == outing
  claim if not result.is_to_learn { result.start == street.round(cat).start(outing) }
  claim match outing {
    :night => not result.is_to_learn
    :morning => follows_meal(result, street, :breakfast)
    :evening => follows_meal(result, street, :supper)
  }

  if outing.follows is some(meal) and street.is_to_learn(cat, meal) {
    Trip { cat, outing, start: street.mealtime(cat, meal) + 1, is_to_learn: true }
  } else {
    Trip { cat, outing, start: street.round(cat).start(outing), is_to_learn: false }
  }
}

pub fn Trip.haunt(self) -> Garden { @cat.haunt(@outing) }

pub fn Trip.includes(self, hour: Int) -> Bool { @start <= hour < @start + outing_hours }

// Whether the cat has to set foot in this garden.
pub fn Trip.needs(self, garden: Garden, street: Street) -> Bool {
  is_an_end = garden == @cat.home or garden == @haunt()
  is_an_end or (garden.is_between(@cat.home, @haunt()) and not street.has_walkway(garden))
}
