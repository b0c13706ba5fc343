// Lets time pass in a test, on a bare street or in a whole app.
import ../app { App }
import ../clock { Hour, Minute, minutes_per_day, minutes_per_hour }
import ../street { Street }

pub trait Game {
  minute(self) -> Minute
  step(edit self)
}

pub Street is Game {
  fn minute(self) -> Minute { @now }
  fn step(edit self) { @tick() }
}

// An app goes by whole beats, even while it's paused. So one that has been sped up may overshoot.
pub App is Game {
  fn minute(self) -> Minute { @street.now }
  fn step(edit self) { @beat() }
}

pub fn pass(edit game: any Game, minutes: Size) {
  end = game.minute() + minutes
  while game.minute() < end { game.step() }
}

// Lets time pass until it's this time on this day, which mustn't have gone by.
pub fn run_until(edit game: any Game, day: Size, hour: Hour, minute: Size = 0) {
  end = (day - 1) * minutes_per_day + hour * minutes_per_hour + minute
  pass(edit game, minutes: end - game.minute())
}

// Does what that many presses of n do.
pub fn skip_days(edit app: App, days: Size) {
  for _ in 0..days { app.skip_to_tomorrow() }
}
