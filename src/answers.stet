// The words of the answers to the player's keys. Time may pass while one is shown, so they have to
// stay true.
import ./cast { Cat, Garden, Meal, your_cat }
import ./change { Change }
import ./clock { Hour, day_of, hour_text }
import ./street { Street, WalkwayProblem }

pub fn flap(street: Street, cat: Cat, hour: Hour) -> Text {
  state = if street.is_locked(cat, hour) { "locked" } else { "open" }
  "{cat.title}'s flap is {state} {during(hour)} every day."
}

pub fn already_open(hour: Hour) -> Text {
  "The flap is already open {during(hour)}. {your_cat.title} just likes you to know."
}

fn during(hour: Hour) -> Text { "from {hour_text(hour)} to {hour_text(hour + 1)}" }

// It names the day, since the answer may still be showing tomorrow.
pub fn mealtime(street: Street, cat: Cat, meal: Meal) -> Text {
  (set, served) = (street.mealtime(cat, meal), street.serving_hour(cat, meal))
  setting = "{cat.title}'s {meal.name} is now at {hour_text(set)}"
  if served == set { return "{setting}." }
  "{setting}, but at {hour_text(served)} on day {day_of(street.now)}."
}

pub fn mealtime_refused() -> Text {
  hours =
    Meal.all.map(meal => "{meal.name} from {hour_text(meal.earliest)} to {hour_text(meal.latest)}")
  "They'll serve {hours.join(", and ")}."
}

pub fn walkway(street: Street, garden: Garden) -> Text {
  state = if street.has_walkway(garden) { "is up" } else { "is down" }
  "The walkway past the {garden.title} {state}. There's timber for {street.spare_walkways()} more."
}

pub fn walkway_refused(problem: WalkwayProblem, garden: Garden) -> Text {
  match problem {
    :leads_nowhere => "No cat needs to get past a garden at the end of the row."
    :never_crossed => "No cat needs to get past the {garden.title}."
    :no_timber => "There's no timber left. Take another walkway down first."
    :cat_on_it => "There was a cat on that walkway. Try again once it has gone by."
  }
}

// `street` is as it is once the change has been taken back.
pub fn undone(street: Street, change: Change) -> Text {
  setting = match change {
    :flap(cat, hour) => flap(street, cat, hour)
    :meal(cat, meal, _) => mealtime(street, cat, meal)
    :walkway(cat) => walkway(street, cat.home)
  }

  "Undone. {setting}"
}

pub const nothing_to_undo = "Nothing to undo."

// This one answers no key, but is shown in the same line.
pub fn peace(days: Int) -> Text {
  "Peace has settled on the street, after {days} days. Space lets them go on."
}
