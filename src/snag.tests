import random
import ./peace
import ./testing/time { pass }

// `at` is 0 for breakfast, and 1 for supper.
fn model_is_to_learn(street: Street, cat: Cat, at: Int) -> Bool {
  house = street.houses[Int(cat)]
  set = house.mealtimes[at]
  if set != street.round(cat).mealtimes[at] { return true }
  served = house.served_at[at] else return (street.now + 1) % 1440 / 60 > set
  served != set and not street.diary.any(entry => {
    entry.at / 1440 == street.now / 1440 and entry.event == :went_hungry(cat, Meal.all[at])
  })
}

// The hour at which an outing is shown to begin.
fn model_start(street: Street, cat: Cat, outing: Outing) -> Int {
  (round, set) = (street.round(cat), street.houses[Int(cat)].mealtimes)
  if outing == :night { return round.delays[0] }
  meal = Int(outing) - 1
  set[meal] + 1 + if model_is_to_learn(street, cat, meal) { 0 } else { round.delays[meal + 1] }
}

fn model_outing(street: Street, cat: Cat, hour: Int) -> Outing? {
  Outing.all.first_where(outing => hour - model_start(street, cat, outing) is 0 | 1)
}

// Walks from the cat's home to its haunt.
fn model_route(street: Street, cat: Cat, hour: Int) -> List<Garden> {
  outing = model_outing(street, cat, hour) else return []
  var route: List<Garden> = [cat.home], here = cat.home
  while here != cat.haunt(outing) {
    here = here.toward(cat.haunt(outing))
    if here == cat.haunt(outing) or not street.walkways[Int(here)] { route.push(here) }
  }

  route
}

// A second opinion on the list, which it finds by going through the day an hour at a time.
fn model_lines(street: Street) -> List<Text> {
  var lines = List<Text>()
  for hour in 0..24 {
    stamp = "{hour.zero_pad(2)}:00"
    for one in Cat.all {
      for other in Cat.all.filter(cat => Int(cat) > Int(one)) {
        both = [hour - 1, hour].map(at => Garden.all.filter(garden => {
          model_route(street, one, at).has(garden) and model_route(street, other, at).has(garden)
        }))

        if both[1].is_empty() or not both[0].is_empty() { continue }
        expect both[1].size <= 2  // Three would read better with a comma.
        gardens = both[1].map(garden => garden.title).join(" and the ")
        lines.push("{stamp} {one.title} and {other.title} both need the {gardens}.")
      }
    }

    for cat in Cat.all.filter(cat => street.is_locked(cat, hour)) {
      outing = model_outing(street, cat, hour) else continue
      if model_start(street, cat, outing) == hour or not street.is_locked(cat, hour - 1) {
        lines.push("{stamp} {cat.title}'s flap is locked during the {outing.title}.")
      }
    }

    for cat in Cat.all {
      for at, meal in ["breakfast", "supper"] {
        if street.houses[Int(cat)].mealtimes[at] == hour and model_is_to_learn(street, cat, at) {
          lines.push("{stamp} {cat.title} has yet to learn this hour for {meal}.")
        }
      }
    }
  }

  lines
}

test "the list is what the rules give, whatever the player does" (seed: u64) {
  var rng = random.new(seed), street = Street.new()
  for _ in 0..15 {
    for _ in 0..4 {
      (cat, meal) = (Cat.all[rng.below(6)], Meal.all[rng.below(2)])
      street.toggle_flap(cat, rng.below(24))
      _ = street.move_meal(cat, meal, meal.earliest + rng.below(6))
    }

    street.toggle_walkway(Garden.all[rng.below(6)]) catch _ {}  // A refusal is a move too.
    pass(edit street, minutes: rng.below(1440))

    (snags, lines) = (all(street), model_lines(street))
    expect snags.map(snag => snag.words()) == lines
    expect snags.all(
      snag => Cat.all.all(cat => snag.names(cat) == snag.words().contains(cat.title))
    )

    [clashing, locked, moved] = ["both need", "is locked", "to learn"].map(sign => {
      lines.count(line => line.contains(sign))
    }) else panic("there are three kinds")

    expect lines.is_empty()
      or summary(snags) == "Clashes {clashing}, locked flaps {locked}, meals to learn {moved}."
  }
}

test "within an hour, clashes come first, then flaps and then meals" {
  var street = Street.new()
  for cat in [Cat.fig, Cat.clem] { street.toggle_flap(cat, 9) }
  for cat in [Cat.biscuit, Cat.admiral] { expect street.move_meal(cat, :breakfast, 9) }
  expect all(street).filter(snag => snag.hour == 9).map(snag => snag.words()) == [
    "09:00 Eric and Fig both need the catmint.",
    "09:00 Clem's flap is locked during the morning patrol.",
    "09:00 Fig's flap is locked during the morning patrol.",
    "09:00 Admiral has yet to learn this hour for breakfast.",
    "09:00 Biscuit has yet to learn this hour for breakfast.",
  ]
}

expect summary([]) == "No snags."

fn clash_count(street: Street) -> Size { all(street).count(snag => snag.cause is :clash(_, _)) }

// Does what the list suggests: opens the flaps that it names, and tries moving meals.
fn mend(edit street: Street, edit rng: random.Rng) {
  for _ in 0..30 {
    (cat, meal) = (Cat.all[rng.below(6)], Meal.all[rng.below(2)])
    (was_at, before) = (street.mealtime(cat, meal), clash_count(street))
    _ = street.move_meal(cat, meal, meal.earliest + rng.below(6))
    if clash_count(street) >= before { _ = street.move_meal(cat, meal, was_at) }
  }

  while all(street).first_where(snag => snag.cause is :locked_flap(_)) is some(snag) {
    street.toggle_flap(snag.cat, snag.hour)
  }
}

// Plays by the list for two weeks, and returns how many days began with no snags.
fn check_promise(seed: u64) -> Size {
  var rng = random.new(seed), street = Street.new(), clear_days = 0
  for _ in 0..6 {
    street.toggle_walkway(Garden.all[rng.below(6)]) catch _ {}
  }

  for day in 1..=14 {
    mend(edit street, edit rng)
    is_clear = all(street).is_empty() and street.places.all(place => place is :indoors)
    pass(edit street, minutes: 1440)
    if is_clear {
      expect peace.tally(street.diary, day).troubles() == 0
      clear_days += 1
    }
  }

  clear_days
}

test "a player who clears the list has a day with no trouble" (seed: u64) {
  _ = check_promise(seed)
}

test "some of those games have days with no snags" { expect check_promise(each(0, 11, 25)) > 0 }
