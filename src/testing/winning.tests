// The winning street, which brings peace. It has every flap open, staggered meals, and walkways at
// the pond and the catmint.
import ../cast { Cat, Meal }
import ../clock { Hour }
import ../street { Street }

pub type MoveKind = open_flap | move_meal(Meal) | build_walkway

// What to do with the cursor at this house and hour.
pub data Move { cat: Cat, hour: Hour, kind: MoveKind }

table mealtimes(cat: Cat) -> [Hour; 2] {
  :admiral => [9, 18]
  :biscuit => [9, 15]
  :clem    => [7, 19]
  :duchess => [5, 18]
  :eric    => [9, 15]
  :fig     => [7, 16]
}

// What makes the winning street out of this one, which must have no walkways.
pub fn moves(street: Street) -> List<Move> {
  var needed = List<Move>()
  for cat in Cat.all {
    for meal in Meal.all {
      needed.push(Move { cat, hour: mealtimes(cat)[Int(meal)], kind: :move_meal(meal) })
    }

    for hour in 0..24 {
      if street.is_locked(cat, hour) { needed.push(Move { cat, hour, kind: :open_flap }) }
    }

    if cat.home is :pond | :mint { needed.push(Move { cat, hour: 0, kind: :build_walkway }) }
  }

  needed
}
