// The state of the interface, and what the player can do to it.
import ./cast { Cat, your_cat }
import ./clock
import ./street { Street }

// `minutes` is how many pass on each beat of the screen's timer.
pub table Speed | minutes: Size | arrows: Str {
  amble         | 1             | ">"
  trot          | 3             | ">>"
  dash          | 12            | ">>>"
}

pub type App {
  pub readonly street: Street,
  pub readonly speed: Speed = :amble,
  pub readonly is_paused: Bool = false,
  pub readonly cat: Cat = your_cat,  // The cursor is on this cat's house.
}

pub fn App.new() -> App { App { street: Street.new() } }

pub fn App.beat(edit self) {
  for _ in 0..@speed.minutes { @street.tick() }
}

pub fn App.toggle_pause(edit self) { @is_paused = not @is_paused }

pub fn App.change_speed(edit self, by: Int) {
  if Speed.all.get(Int(@speed) + by) is some(speed) { @speed = speed }
}

pub fn App.skip_to_tomorrow(edit self) {
  for _ in clock.minute_of_day(@street.now)..clock.minutes_per_day { @street.tick() }
}
