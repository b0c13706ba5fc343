// The street's diary, and the words that it's written in.
import ./cast { Cat, Garden, Meal, Outing }
import ./clock { Minute, hour_text }
import ./mind { Shift }

pub type Event =
  | standoff(winner: Cat, loser: Cat, Garden)
  | turned_back(Cat, rival: Cat, Garden)
  | missed_outing(Cat, Outing)
  | went_hungry(Cat, Meal)
  | shifted(Cat, Shift)

pub data Entry { at: Minute, event: Event }

pub fn Event.words(self) -> Text {
  match self {
    :standoff(winner, loser, garden) =>
      "Standoff by the {garden.title}: {winner.title} sees off {loser.title}."
    :turned_back(cat, rival, garden) =>
      "{cat.title} smells {rival.title} by the {garden.title}, and turns back."
    :missed_outing(cat, outing) =>
      "{cat.title} gets no time at the {cat.haunt(outing).title} on the {outing.title}."
    :went_hungry(cat, meal) => "{cat.title} never got in for {meal.name}."
    :shifted(cat, :mealtime(serving)) =>
      "{cat.title} now expects {serving.meal.name} at {hour_text(serving.hour)}."
    :shifted(cat, :outing(outing, to, because)) => {
      cause = match because.contact {
        :scent => "smelling"
        :meeting => "meeting"
      }

      move = "{outing.title} to {hour_text(to)}"
      "{cat.title} moves the {move} after {cause} {because.rival.title}."
    }
  }
}
