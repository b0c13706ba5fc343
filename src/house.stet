// A house's flap and its food bowl.
import ./cast { Cat, Meal }
import ./clock { Hour }
import ./mind { Serving }

pub type House {
  pub readonly locked_hours: [Bool; 24],
  pub readonly mealtimes: [Hour; 2],
  pub readonly served_at: [Hour?; 2] = [none; 2],  // For each of today's meals.
  pub readonly bowl: Serving? = none,
}
  // Every meal is due at an hour when the household will serve it.
  claim every meal: Meal { meal.earliest <= @mealtimes[Int(meal)] <= meal.latest }

pub fn House.new(cat: Cat) -> House {
  // You and one neighbour lock up for the night, whatever your cats think of that.
  var locked_hours = [false; 24]
  if cat is :clem | :duchess {
    for hour in 0..24 { locked_hours[hour] = hour < 6 or hour >= 22 }
  }

  House { locked_hours, mealtimes: cast.usual_mealtimes(cat) }
}

pub fn House.toggle_flap(edit self, hour: Hour) { @locked_hours[hour] = not @locked_hours[hour] }

pub fn House.mealtime(self, meal: Meal) -> Hour { @mealtimes[Int(meal)] }

// Returns false if the household won't serve that meal at that hour.
pub fn House.move_meal(edit self, meal: Meal, hour: Hour) -> Bool {
  if not (meal.earliest <= hour <= meal.latest) { return false }
  @mealtimes[Int(meal)] = hour
  true
}

pub fn House.is_served(self, meal: Meal) -> Bool { @served_at[Int(meal)] is not none }

// Fills the bowl if this meal is due, or has been moved to an hour that's already past. Returns
// any food that had to be thrown away.
pub fn House.serve(edit self, meal: Meal, hour: Hour) -> Serving? {
  if @is_served(meal) or hour < @mealtime(meal) { return none }
  @served_at[Int(meal)] = hour
  replace(edit @bowl, Serving { meal, hour })
}

pub fn House.empty_bowl(edit self) -> Serving? { @bowl.take() }

pub fn House.start_day(edit self) { @served_at = [none; 2] }

test "a meal can only be moved within its hours" {
  var house = House.new(:fig)
  expect not house.move_meal(:breakfast, 4) and not house.move_meal(:breakfast, 11)
  expect house.move_meal(:breakfast, 5) and house.move_meal(:supper, 19)
  expect house.mealtimes == [5, 19]
}

test "each meal is served once a day, however it's moved" (moves: [(Meal, Hour); 24]) {
  var house = House.new(:fig), served = List<Serving>()
  for now, (moved, hour) in moves {
    _ = house.move_meal(moved, hour)
    for meal in Meal.all {
      expect house.serve(meal, now) is none
      if house.empty_bowl() is some(serving) { served.push(serving) }
    }
  }

  expect served.map(serving => serving.meal) == [:breakfast, :supper]
  expect served.all(serving => serving.meal.earliest <= serving.hour <= serving.meal.latest)
}
