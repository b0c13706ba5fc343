// A cat's daily round: when it expects its meals, and when it goes out.
import ./cast { Cat, Meal, Outing }
import ./clock { Hour }

pub const outing_hours = 2

// How many hours a cat has put an outing off by.
pub type Delay = Int where 0 <= it <= 2

// The delays that a cat chooses from. A night prowl at 01:00 would overlap every other, and a cat
// that won there would never move, since no meal moves that outing.
pub fn delays_for(outing: Outing) -> List<Delay> {
  if outing == :night { [0, 2] } else { [0, 1, 2] }
}

// The night prowl's delay counts from midnight. The others count from the hour after a meal, so
// those outings move when the meal does.
pub data Round { mealtimes: [Hour; 2], delays: [Delay; 3] }

pub fn Round.first(cat: Cat) -> Round {
  Round { mealtimes: cast.usual_mealtimes(cat), delays: [0; 3] }
}

pub fn Round.mealtime(self, meal: Meal) -> Hour { @mealtimes[Int(meal)] }

// The hour at which an outing begins.
pub fn Round.start(self, outing: Outing) -> Int {
  earliest = if outing.follows is some(meal) { @mealtime(meal) + 1 } else { 0 }
  earliest + @delays[Int(outing)]
}

// The hour by which the cat means to be home again.
pub fn Round.end(self, outing: Outing) -> Int { @start(outing) + outing_hours }

pub fn Round.includes(self, outing: Outing, hour: Hour) -> Bool {
  @start(outing) <= hour < @end(outing)
}

pub fn Round.outing_at(self, hour: Hour) -> Outing? {
  Outing.all.first_where(outing => @includes(outing, hour))
}

test "an outing begins an hour after its meal, plus its delay, and lasts two hours" {
  round = Round { mealtimes: [7, 17], delays: [2, 0, 1] }
  hours_out = List.filled_by(24, hour => hour).filter(hour => round.outing_at(hour) is not none)
  expect hours_out == [2, 3, 8, 9, 19, 20]
  expect round.outing_at(9) == :morning
}

test "outings never run into each other, a meal or the next day" (delays: [Delay; 3]) {
  breakfast = each(Meal.breakfast.earliest, Meal.breakfast.latest)
  supper = each(Meal.supper.earliest, Meal.supper.latest)
  round = Round { mealtimes: [breakfast, supper], delays }
  expect round.end(:night) <= breakfast and round.end(:morning) <= supper
  expect round.end(:evening) <= 24
}
