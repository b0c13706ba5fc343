// The street's time, which is counted in minutes from midnight on the first day.

pub type Minute = Size
pub type Hour = Int where 0 <= it < 24

pub const hours_per_day = 24
pub const minutes_per_hour = 60
pub const minutes_per_day = hours_per_day * minutes_per_hour

// The first day is day 1.
pub fn day_of(at: Minute) -> Size { at / minutes_per_day + 1 }

pub fn minute_of_day(at: Minute) -> Size { at % minutes_per_day }

pub fn hour_of(at: Minute) -> Hour { at % minutes_per_day / minutes_per_hour }

pub fn time_text(at: Minute) -> Text {
  "{hour_of(at).zero_pad(2)}:{(at % minutes_per_hour).zero_pad(2)}"
}

pub fn hour_text(hour: Int) -> Text { "{hour.zero_pad(2)}:00" }

expect day_of(1439) == 1 and time_text(1439) == "23:59"
expect day_of(1440) == 2 and time_text(1440) == "00:00"
expect hour_of(1440 + 7 * 60 + 59) == 7 and hour_text(7) == "07:00"
