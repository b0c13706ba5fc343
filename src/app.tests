import random
import ./cast { Outing }
import ./clock { hour_text }
import ./plan
import ./testing/time { pass, run_until }
import ./testing/winning

// Counts a day's troubles by reading the whole diary, as a player would.
fn troubles_on(app: App, day: Int) -> Int {
  app.street.diary.count(entry => {
    entry.at / 1440 + 1 == day
      and ["Standoff", "gets no time", "never got in", "shut out"].any(
        sign => entry.event.words().contains(sign)
      )
  })
}

test "each finished day is tallied once, with all of its troubles" (seed: u64) {
  var rng = random.new(seed), app = App.new()
  app.change_speed(rng.below(3))
  while app.street.now < 4 * 1440 {
    app.move_cursor(houses: rng.below(6), hours: rng.below(24))
    match rng.below(12) {
      0 => app.skip_to_tomorrow()
      1..=3 => app.move_meal()
      else => app.toggle_flap()
    }

    pass(edit app, minutes: rng.below(20) * app.speed.minutes)
  }

  expect app.tallies.map(day => day.troubles())
    == List.filled_by(app.street.now / 1440, index => troubles_on(app, index + 1))
}

fn App.go_to(edit self, cat: Cat, hour: Hour) { @move_cursor(Int(cat) - Int(@cat), hour - @hour) }

// A street that has had two calm days, and will have a third if it's left alone.
fn nearly_at_peace() -> App {
  var app = App.new()
  for move in winning.moves(app.street) {
    app.go_to(move.cat, move.hour)
    match move.kind {
      :open_flap => app.toggle_flap()
      :move_meal(_) => app.move_meal()
      :build_walkway => app.toggle_walkway()
    }
  }

  while peace.outlook(app.tallies) != :calm(2) { app.skip_to_tomorrow() }
  app
}

fn App.says(self, words: Str) -> Bool { @answer is some(answer) and answer.contains(words) }

test "peace isn't still announced after a day of trouble" {
  var app = nearly_at_peace()
  app.go_to(:biscuit, 18)
  app.move_meal()  // From tomorrow he strolls when Admiral does.
  app.skip_to_tomorrow()
  expect app.says("Peace has settled")
  app.skip_to_tomorrow()
  expect peace.outlook(app.tallies) == :worsening and not app.says("Peace has settled")
}

test "a flap that has since locked for the night isn't said to be open" {
  var app = App.new()
  run_until(edit app, day: 1, hour: 21)
  app.open_for_your_cat()
  run_until(edit app, day: 1, hour: 22)
  expect app.street.is_locked(:clem, 22) and not app.says("flap is already open.")
}

test "a cat that has gone by isn't said to be on the walkway" {
  var app = App.new()
  app.go_to(:biscuit, 0)
  app.toggle_walkway()
  while app.street.place(:admiral) != :walkway(:birds) { app.beat() }
  app.toggle_walkway()
  expect app.says("cat on that walkway")
  while app.street.place(:admiral) == :walkway(:birds) { app.beat() }
  expect not app.says("There's a cat")
}

fn serving_hour_left_alone(take street: Street, cat: Cat, meal: Meal) -> Hour {
  loop {
    if street.houses[Int(cat)].served_at[Int(meal)] is some(hour) { return hour }
    street.tick()
  }
}

// Everything that an answer could truly say at this moment. `earlier` is the street as it was when
// the answer was given.
fn true_answers(app: App, earlier: Street) -> List<Text> {
  (street, cat, garden) = (app.street, app.cat, app.cat.home)
  (from, to) = (hour_text(app.hour), hour_text(app.hour + 1))
  flap = if street.is_locked(cat, app.hour) { "locked" } else { "open" }
  walkway = if street.has_walkway(garden) { "up" } else { "down" }
  spare = street.spare_walkways()
  var truths: List<Text> = [
    "{cat.title}'s flap is {flap} from {from} to {to} every day.",
    "The walkway past the {garden.title} is {walkway}. There's timber for {spare} more.",
  ]
  for meal in Meal.all {
    hour = street.houses[Int(cat)].mealtime(meal)
    served = serving_hour_left_alone(earlier, cat, meal)
    day = clock.day_of(earlier.now)
    warning = if served == hour { "" } else { ", but at {hour_text(served)} on day {day}" }
    truths.push("{cat.title}'s {meal.name} is now at {hour_text(hour)}{warning}.")
  }

  truths += truths.map(setting => "Undone. {setting}")
  truths.push("They'll serve breakfast from 05:00 to 10:00, and supper from 15:00 to 19:00.")
  truths.push("No cat needs to get past a garden at the end of the row.")
  if app.changes.is_empty() { truths.push("Nothing to undo.") }
  if garden == :shed { truths.push("No cat needs to get past the sunny shed.") }
  if spare == 0 {
    truths.push("There's no timber left. Take another walkway down first.")
  }

  if street.has_walkway(garden) {
    truths.push("There was a cat on that walkway. Try again once it has gone by.")
  }

  if not street.is_locked(:clem, app.hour) {
    truths.push("The flap is already open from {from} to {to}. Clem just likes you to know.")
  }

  if peace.outlook(app.tallies) == :peace {
    days = app.tallies.size
    truths.push("Peace has settled on the street, after {days} days. Space lets them go on.")
  }

  truths
}

test "an answer is true for as long as it's shown" (is_calm: Bool, seed: u64) {
  var rng = random.new(seed), app = if is_calm { nearly_at_peace() } else { App.new() }
  app.turn_to(:street)
  app.change_speed(1)
  var earlier = copy app.street
  for _ in 0..60 {
    shown = copy app.answer
    match rng.below(11) {
      0 | 1 => app.move_cursor(houses: rng.below(6), hours: rng.below(24))
      2 => app.toggle_flap()
      3 => app.move_meal()
      4 => app.toggle_walkway()
      5 => app.open_for_your_cat()
      6 => app.toggle_pause()
      7 => app.skip_to_tomorrow()
      8 => app.undo()
      else => for _ in 0..rng.below(100) {
        if app.is_running() { app.beat() }
      }
    }

    if app.answer != shown { earlier = app.street }
    if app.answer is some(answer) { expect true_answers(app, earlier).has(answer) }
  }
}

// Every house's flap hours and mealtimes, and the walkways.
data Snapshot { houses: List<([Bool; 24], [Hour; 2])>, walkways: [Bool; 6] }

fn snapshot(street: Street) -> Snapshot {
  houses = street.houses.map(house => (house.locked_hours, house.mealtimes))
  Snapshot { houses, walkways: street.walkways }
}

// Undoes a change, and checks that against `earlier`, which has a snapshot from before each one.
fn App.check_undo(edit self, edit earlier: List<Snapshot>) {
  before = copy self
  @undo()
  expect (@street.now, @street.places) == (before.street.now, before.street.places)
  expect @street.diary == before.street.diary and @timetable == before.timetable
  expect Cat.all.all(cat => @street.round(cat) == before.street.round(cat))
  wanted = earlier.last() else {
    expect self == App { ..before, answer: "Nothing to undo." }
    return
  }

  if @street.places.any(place => place is :walkway(garden) and not wanted.walkways[Int(garden)]) {
    expect @street == before.street and @says("There was a cat on that walkway.")
  } else {
    expect snapshot(@street) == wanted and @says("Undone. ")
    _ = earlier.pop()
  }
}

test "each undo puts the street as it was before a change, back to the start" (seed: u64) {
  var rng = random.new(seed), app = App.new(), earlier = List<Snapshot>()
  for _ in 0..120 {
    app.move_cursor(houses: rng.below(6), hours: rng.below(24))
    before = snapshot(app.street)
    match rng.below(10) {
      0 => app.toggle_flap()
      1 | 2 => app.move_meal()
      3 | 4 => app.toggle_walkway()
      5 => app.open_for_your_cat()
      6 | 7 => pass(edit app, minutes: rng.below(300))
      else => {
        app.check_undo(edit earlier)
        continue
      }
    }

    if snapshot(app.street) != before { earlier.push(before) }
  }

  while not earlier.is_empty() {
    app.check_undo(edit earlier)
    app.beat()
  }

  app.check_undo(edit earlier)
  expect snapshot(app.street) == snapshot(Street.new())
}

fn trips(street: Street, cat: Cat) -> List<plan.Trip> {
  Outing.all.map(outing => plan.trip(street, cat, outing))
}

test "undoing a meal's move puts its outing back, unless it's too late" (seed: u64) {
  var rng = random.new(seed), app = App.new()
  for _ in 0..12 {
    (cat, meal) = (Cat.all[rng.below(6)], Meal.all[rng.below(2)])
    app.go_to(cat, meal.earliest + rng.below(5))
    if app.hour == app.street.mealtime(cat, meal) { continue }
    round = app.street.round(cat)
    var shown = trips(app.street, cat)
    app.move_meal()
    pass(edit app, minutes: rng.below(1440))
    if rng.below(3) == 0 { continue }
    app.undo()
    if serving_hour_left_alone(app.street, cat, meal) != app.hour {
      edit after_meal = shown[Int(meal) + 1]
      (after_meal.start, after_meal.is_to_learn) = (app.hour + 1, true)
    }

    if app.street.round(cat) == round { expect trips(app.street, cat) == shown }
  }
}

fn has_missed(street: Street, cat: Cat, meal: Meal, day: Int) -> Bool {
  street.diary.any(entry => entry.at / 1440 + 1 == day and entry.event == :went_hungry(cat, meal))
}

// Each answer is checked against a copy of the game that's left alone until tomorrow.
test "a cat learns no mealtime but the one that the answer to m or u gave" (
  cat: Cat,
  meal: Meal,
  seed: u64,
) {
  var rng = random.new(seed), app = App.new()
  for hour in 0..24 {
    app.go_to(cat, hour)
    if rng.below(3) == 0 { app.toggle_flap() }
  }

  flaps = app.changes.size
  for _ in 0..15 {
    pass(edit app, minutes: rng.below(400))
    app.go_to(cat, meal.earliest + rng.below(5))
    if app.changes.size == flaps or rng.below(2) == 0 { app.move_meal() } else { app.undo() }

    (set, day) = (app.street.mealtime(cat, meal), clock.day_of(app.street.now))
    var left_alone = copy app
    left_alone.skip_to_tomorrow()
    learned = left_alone.street.round(cat).mealtime(meal)
    if not app.street.is_to_learn(cat, meal) {
      expect learned == app.street.round(cat).mealtime(meal)
    }

    if has_missed(left_alone.street, cat, meal, day) { continue }
    warning = if learned == set { "" } else { ", but at {hour_text(learned)} on day {day}" }
    expect app.says("{cat.title}'s {meal.name} is now at {hour_text(set)}{warning}.")
  }
}
