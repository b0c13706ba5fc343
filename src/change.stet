// The changes that the player makes, how each is undone, and what the claims about undoing mean.
import ./cast { Cat, Meal }
import ./clock { Hour }
import ./street { Street }

// Each is at one cat's house. A flap or a walkway has only two states, so toggling it undoes it.
pub type Change = flap(Cat, Hour) | meal(Cat, Meal, from: Hour) | walkway(Cat)

pub fn Change.cat(self) -> Cat {
  match self {
    :flap(cat, _) | :meal(cat, _, _) | :walkway(cat) => cat
  }
}

// The flap's hour, or the one that the meal was moved from. A walkway has none.
pub fn Change.hour(self) -> Hour? {
  match self {
    :flap(_, hour) | :meal(_, _, hour) => hour
    :walkway(_) => none
  }
}

// Only the setting goes back: a cat keeps whatever it has learned since. This fails, and alters
// nothing, if it would take a walkway from under a cat.
pub fn Change.take_back(self, edit street: Street) {
  match self {
    :flap(cat, hour) => street.toggle_flap(cat, hour)
    :meal(cat, meal, from) => if not street.move_meal(cat, meal, from) {
      panic("the meal was at that hour before")
    }
    :walkway(cat) => street.toggle_walkway(cat.home)
  }
}

// The rest is for the claims on App, and isn't built into the game.

// All that the player can set.
pub spec data Settings {
  locked_hours: [[Bool; 24]; 6],
  mealtimes: [[Hour; 2]; 6],
  walkways: [Bool; 6],
}

pub spec fn settings(street: Street) -> Settings {
  [a, b, c, d, e, f] = street.houses
  Settings {
    locked_hours: [
      a.locked_hours,
      b.locked_hours,
      c.locked_hours,
      d.locked_hours,
      e.locked_hours,
      f.locked_hours,
    ],
    mealtimes: [a.mealtimes, b.mealtimes, c.mealtimes, d.mealtimes, e.mealtimes, f.mealtimes],
    walkways: street.walkways,
  }
}

pub spec fn are_as_begun(now: Settings) -> Bool {
  every cat: Cat {
    now.mealtimes[Int(cat)] == cast.usual_mealtimes(cat)
      and not now.walkways[Int(cat.home)]
      and every hour: Hour {
        now.locked_hours[Int(cat)][hour] == (cat is :clem | :duchess and (hour >= 22 or hour < 6))
      }
  }
}

// The settings with this one change taken back.
pub spec fn undone(now: Settings, change: Change) -> Settings {
  var was = now
  match change {
    :flap(cat, hour) => was.locked_hours[Int(cat)][hour] = not now.locked_hours[Int(cat)][hour]
    :meal(cat, meal, from) => was.mealtimes[Int(cat)][Int(meal)] = from
    :walkway(cat) => was.walkways[Int(cat.home)] = not now.walkways[Int(cat.home)]
  }

  was
}

// Either the settings and the list of changes are as they were, or the list has one more change,
// and undoing that would put every setting back.
pub spec fn keeps_any_change(was: Settings, had: [Change], now: Settings, has: [Change]) -> Bool {
  if now == was { return has == had }
  has.last() is some(latest) and has == had + [latest] and undone(now, latest) == was
}

// The street would accept this change being taken back, if no cat were in the way.
spec fn can_be_undone(now: Settings, change: Change) -> Bool {
  match change {
    :flap(_, _) => true
    :meal(_, meal, from) => meal.earliest <= from <= meal.latest
    :walkway(cat) => cat.home is :birds | :pond | :mint
      and undone(now, change).walkways.count(is_built => is_built) <= 2
  }
}

// Undoing these changes, the latest first, leads back to the settings that the game began with.
pub spec fn lead_back_to_start(now: Settings, changes: [Change]) -> Bool {
  latest = changes.last() else return are_as_begun(now)
  can_be_undone(now, latest)
    and lead_back_to_start(undone(now, latest), changes[..changes.size - 1])
}

pub spec fn is_under_a_cat(street: Street, change: Change) -> Bool {
  change is :walkway(cat) and street.places.has(:walkway(cat.home))
}
