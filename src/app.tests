import random

// Counts a day's troubles by reading the whole diary, as a player would.
fn troubles_on(app: App, day: Int) -> Int {
  app.street.diary.count(entry => {
    entry.at / 1440 + 1 == day
      and ["Standoff", "gets no time", "never got in"].any(
        sign => entry.event.words().contains(sign)
      )
  })
}

test "each finished day is tallied once, with all of its troubles" (seed: u64) {
  var rng = random.new(seed), app = App.new()
  app.change_speed(rng.below(3))
  while app.street.now < 4 * 1440 {
    app.move_cursor(houses: rng.below(6), hours: rng.below(24))
    match rng.below(12) {
      0 => app.skip_to_tomorrow()
      1..=3 => app.move_meal()
      else => app.toggle_flap()
    }

    for _ in 0..rng.below(20) { app.beat() }
  }

  expect app.tallies.map(day => day.troubles())
    == List.filled_by(app.street.now / 1440, index => troubles_on(app, index + 1))
}
