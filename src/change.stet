// The changes that the player makes, as they're kept for undoing.
import ./cast { Cat, Meal }
import ./clock { Hour }

// Each is at one cat's house. A flap or a walkway has only two states, so toggling it undoes it.
pub type Change = flap(Cat, Hour) | meal(Cat, Meal, from: Hour) | walkway(Cat)
