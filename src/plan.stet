// The outings that the player plans with. They're the cats' own, except after a meal that has been
// moved, where they're what the move will lead to.
import ./cast { Cat, Garden, Meal, Outing }
import ./round { outing_hours }
import ./street { Street }

// One cat's outing, as the rounds page shows it.
pub data Trip { cat: Cat, outing: Outing, start: Int, is_to_learn: Bool }

// Whether the meal is set for another hour than the cat expects, or today's may teach it another.
pub fn is_to_learn(street: Street, cat: Cat, meal: Meal) -> Bool {
  street.mealtime(cat, meal) != street.round(cat).mealtime(meal) or street.is_surprise(cat, meal)
}

pub fn trip(street: Street, cat: Cat, outing: Outing) -> Trip {
  claim result.cat == cat and result.outing == outing
  claim if not result.is_to_learn { result.start == street.round(cat).start(outing) }

  // Breakfast comes before the second outing, and supper before the third.
  spec set = street.houses[Int(cat)].mealtimes
  spec expected = street.round(cat).mealtimes
  spec at = Int(outing) - 1
  claim result.is_to_learn
    == (outing != :night and (set[at] != expected[at] or street.is_surprise(cat, Meal.all[at])))
  claim if result.is_to_learn { result.start == set[at] + 1 }

  if outing.follows is some(meal) and is_to_learn(street, cat, meal) {
    Trip { cat, outing, start: street.mealtime(cat, meal) + 1, is_to_learn: true }
  } else {
    Trip { cat, outing, start: street.round(cat).start(outing), is_to_learn: false }
  }
}

pub fn Trip.haunt(self) -> Garden { @cat.haunt(@outing) }

pub fn Trip.includes(self, hour: Int) -> Bool { @start <= hour < @start + outing_hours }

// Whether the cat has to set foot in this garden.
pub fn Trip.needs(self, garden: Garden, street: Street) -> Bool {
  is_an_end = garden == @cat.home or garden == @haunt()
  is_an_end or (garden.is_between(@cat.home, @haunt()) and not street.has_walkway(garden))
}
