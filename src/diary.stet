// The street's diary, and the words that it's written in.
import ./cast { Cat, Meal }
import ./clock { Minute, hour_text }
import ./mind { Shift }

pub type Event = went_hungry(Cat, Meal) | shifted(Cat, Shift)

pub data Entry { at: Minute, event: Event }

pub fn Event.words(self) -> Text {
  match self {
    :went_hungry(cat, meal) => "{cat.title} never got in for {meal.name}."
    :shifted(cat, :mealtime(serving)) =>
      "{cat.title} now expects {serving.meal.name} at {hour_text(serving.hour)}."
  }
}
