// The changes that the player makes, as they're kept for undoing, and what undoing them means.
import ./cast { Cat, Meal }
import ./clock { Hour }
import ./street { Street }

// Each is at one cat's house. A flap or a walkway has only two states, so toggling it undoes it.
pub type Change = flap(Cat, Hour) | meal(Cat, Meal, from: Hour) | walkway(Cat)

// All that the player can set.
pub spec data Settings {
  locked_hours: [[Bool; 24]; 6],
  mealtimes: [[Hour; 2]; 6],
  walkways: [Bool; 6],
}

pub spec fn settings(street: Street) -> Settings {
  [a, b, c, d, e, f] = street.houses
  Settings {
    locked_hours: [
      a.locked_hours,
      b.locked_hours,
      c.locked_hours,
      d.locked_hours,
      e.locked_hours,
      f.locked_hours,
    ],
    mealtimes: [a.mealtimes, b.mealtimes, c.mealtimes, d.mealtimes, e.mealtimes, f.mealtimes],
    walkways: street.walkways,
  }
}

pub spec fn are_as_begun(now: Settings) -> Bool {
  every cat: Cat {
    now.mealtimes[Int(cat)] == cast.usual_mealtimes(cat)
      and not now.walkways[Int(cat.home)]
      and every hour: Hour {
        now.locked_hours[Int(cat)][hour] == (cat is :clem | :duchess and (hour >= 22 or hour < 6))
      }
  }
}

// The settings with this one change taken back.
pub spec fn undone(now: Settings, change: Change) -> Settings {
  var was = now
  match change {
    :flap(cat, hour) => was.locked_hours[Int(cat)][hour] = not now.locked_hours[Int(cat)][hour]
    :meal(cat, meal, from) => was.mealtimes[Int(cat)][Int(meal)] = from
    :walkway(cat) => was.walkways[Int(cat.home)] = not now.walkways[Int(cat.home)]
  }

  was
}

// The street would accept this change being taken back, if no cat were in the way.
spec fn can_be_undone(now: Settings, change: Change) -> Bool {
  match change {
    :flap(_, _) => true
    :meal(_, meal, from) => meal.earliest <= from <= meal.latest
    :walkway(cat) => cat.home is :birds | :pond | :mint
      and undone(now, change).walkways.count(is_built => is_built) <= 2
  }
}

// Undoing these changes, the latest first, leads back to the settings that the game began with.
pub spec fn lead_back_to_start(now: Settings, changes: [Change]) -> Bool {
  latest = changes.last() else return are_as_begun(now)
  can_be_undone(now, latest)
    and lead_back_to_start(undone(now, latest), changes[..changes.size - 1])
}

pub spec fn is_under_a_cat(street: Street, change: Change) -> Bool {
  change is :walkway(cat) and street.places.has(:walkway(cat.home))
}
