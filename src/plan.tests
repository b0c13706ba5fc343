import random
import ./testing/time { run_until }

fn on_day_4() -> Street {
  var street = Street.new()
  run_until(edit street, day: 4, hour: 0)
  street
}

fn patrol(street: Street) -> (Int, Bool) {
  shown = trip(street, :eric, :morning)
  (shown.start, shown.is_to_learn)
}

test "the outing after a moved meal is shown an hour after it, until it's moved back or learned" {
  var street = on_day_4()
  expect patrol(street) == (10, false)  // He has breakfast at 07:00, and a delay of two hours.
  expect street.move_meal(:eric, :breakfast, 5) and patrol(street) == (6, true)
  expect not trip(street, :eric, :night).is_to_learn
    and not trip(street, :eric, :evening).is_to_learn
  expect street.move_meal(:eric, :breakfast, 7) and patrol(street) == (10, false)
  expect street.move_meal(:eric, :breakfast, 9) and patrol(street) == (10, true)
  run_until(edit street, day: 5, hour: 0)
  expect patrol(street) == (10, false)
}

test "a meal that's moved, eaten and moved back is one to learn, that day and the next" {
  var street = on_day_4()
  expect street.move_meal(:eric, :breakfast, 5)
  run_until(edit street, day: 4, hour: 6)
  expect street.move_meal(:eric, :breakfast, 7) and patrol(street) == (8, true)
  run_until(edit street, day: 5, hour: 0)
  expect patrol(street) == (8, true)
}

test "a walkway spares a garden that's crossed, but not a cat's own or the one that it's going to" {
  var street = Street.new()
  street.toggle_walkway(:pond)
  street.toggle_walkway(:mint)
  needed = [Cat.clem, Cat.duchess, Cat.fig].map(cat => {
    Garden.all.filter(garden => trip(street, cat, :evening).needs(garden, street))
  })

  expect needed == [[:shed, :mint], [:pond], [:pond, :grass]]
}

// With its flap open, a cat is out in the first hour of each outing, and leaves the house in no
// hour that's outside one. This goes by where the cats are, and never by their rounds.
test "an outing that isn't still to be learned is at the hours that the cat keeps" (seed: u64) {
  var rng = random.new(seed), street = Street.new()
  for cat in Cat.all {
    for hour in 0..24 {
      if street.is_locked(cat, hour) { street.toggle_flap(cat, hour) }
    }
  }

  for _ in 0..5 {
    for hour in 0..24 {
      _ = street.move_meal(Cat.all[rng.below(6)], Meal.all[rng.below(2)], rng.below(24))
      outing: Outing = if hour < 5 { :night } else if hour < 15 { :morning } else { :evening }
      shown = Cat.all.map(cat => trip(street, cat, outing))
      var has_left = [false; 6], is_seen_out = [false; 6]
      for _ in 0..60 {
        before = street.places
        street.tick()
        for at, place in street.places {
          if place is not :indoors { is_seen_out[at] = true }
          if place is not :indoors and before[at] is :indoors { has_left[at] = true }
        }
      }

      for at, it in shown {
        if it.is_to_learn { continue }
        if it.start == hour { expect is_seen_out[at] }
        if has_left[at] { expect it.includes(hour) }
      }
    }
  }
}
