// The state of the interface, and what the player can do to it.
import ./cast { Cat, your_cat }
import ./clock { Hour }
import ./street { Street }
import ./timetable { Timetable }

// `minutes` is how many pass on each beat of the screen's timer.
pub table Speed | minutes: Size | arrows: Str {
  amble         | 1             | ">"
  trot          | 3             | ">>"
  dash          | 12            | ">>>"
}

pub type App {
  pub readonly street: Street,
  pub readonly timetable: Timetable = Timetable.new(),
  pub readonly speed: Speed = :amble,
  pub readonly is_paused: Bool = false,
  // The cursor is on this cat's house and garden, at this hour.
  pub readonly cat: Cat = your_cat,
  pub readonly hour: Hour = 0,
}

pub fn App.new() -> App { App { street: Street.new() } }

fn App.pass_minute(edit self) {
  @street.tick()
  @timetable.observe(@street)
}

pub fn App.beat(edit self) {
  for _ in 0..@speed.minutes { @pass_minute() }
}

pub fn App.toggle_pause(edit self) { @is_paused = not @is_paused }

pub fn App.change_speed(edit self, by: Int) {
  if Speed.all.get(Int(@speed) + by) is some(speed) { @speed = speed }
}

pub fn App.skip_to_tomorrow(edit self) {
  for _ in clock.minute_of_day(@street.now)..clock.minutes_per_day { @pass_minute() }
}

// The cursor goes round at the edges.
pub fn App.move_cursor(edit self, houses: Int, hours: Int) {
  @cat = Cat.all[(Int(@cat) + houses).floor_mod(Cat.all.size)]
  @hour = (@hour + hours).floor_mod(clock.hours_per_day)
}
