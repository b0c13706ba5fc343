// The street's diary, and the words that it's written in.
import ./cast { Cat, Garden, Meal, Outing, your_cat }
import ./clock { Minute, day_of, hour_text }
import ./mind { Encounter, Shift }

// Why your cat is at the door. `start` is the hour at which its round had that outing.
pub type Demand =
  | set_out(Outing, start: Int)
  | come_home(Outing, start: Int)
  | take_refuge(Encounter)
  | try_again(Encounter)

pub fn Demand.is_to_go_out(self) -> Bool { self is :set_out(_, _) | :try_again(_) }

pub type Event =
  | asked(Demand)
  | standoff(winner: Cat, loser: Cat, Garden)
  | turned_back(Cat, rival: Cat, Garden)
  | missed_outing(Cat, Outing)
  | went_hungry(Cat, Meal)
  | shut_out(Cat)
  | shifted(Cat, Shift)

pub data Entry { at: Minute, event: Event }

// The entries from the start of this day on.
pub fn since(entries: [Entry], day: Int) -> [Entry] {
  entries[entries.partition_point(entry => day_of(entry.at) < day)..]
}

pub fn Event.words(self) -> Text {
  match self {
    :asked(demand) => "{your_cat.title} wants {if demand.is_to_go_out() { "out" } else { "in" }}."
    :standoff(winner, loser, garden) =>
      "Standoff by the {garden.title}: {winner.title} sees off {loser.title}."
    :turned_back(cat, rival, garden) =>
      "{cat.title} smells {rival.title} by the {garden.title}, and turns back."
    :missed_outing(cat, outing) =>
      "{cat.title} gets no time at the {cat.haunt(outing).title} on the {outing.title}."
    :went_hungry(cat, meal) => "{cat.title} never got in for {meal.name}."
    :shut_out(cat) => "{cat.title} has been shut out for an hour."
    :shifted(cat, :mealtime(serving)) =>
      "{cat.title} now expects {serving.meal.name} at {hour_text(serving.hour)}."
    :shifted(cat, :outing(outing, to, because)) => {
      cause = match because.contact {
        :scent => "smelling"
        :meeting => "meeting"
      }

      move = "{outing.title} to {hour_text(to)}"
      "{cat.title} moves the {move} after {cause} {because.rival.title}."
    }
  }
}
