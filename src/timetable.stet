// A record of who has used each garden at each hour. It comes from where the cats are and from
// the diary, and never from their rounds.
import ./cast { Cat, Garden }
import ./clock { Hour, Minute, day_of, hour_of }
import ./street { Street }

// How many finished days are kept.
pub const days_kept = 7

// One hour in one garden.
pub data Slot {
  minutes: [Size; 6] = [0; 6],  // How long each cat spent there.
  had_standoff: Bool = false,
  was_missed_by: [Bool; 6] = [false; 6],  // Whether each cat's outing to it came to nothing.
}

pub fn Slot.has(self, cat: Cat) -> Bool { @minutes[Int(cat)] > 0 }

// A day's slots, by garden and then by hour.
type Sheet = [[Slot; 24]; 6]

const blank_sheet: Sheet = [[Slot {}; 24]; 6]

pub type Timetable { now: Minute = 0, today: Sheet = blank_sheet, past: Deque<Sheet> = Deque() }

pub fn Timetable.new() -> Timetable { Timetable {} }

// Call this once for each of the street's minutes.
pub fn Timetable.observe(edit self, street: Street) {
  if day_of(street.now) != day_of(@now) {
    @past.push_back(replace(edit @today, blank_sheet))
    if @past.size > days_kept { _ = @past.pop_front() }
  }

  @now = street.now
  hour = hour_of(@now)
  for cat in Cat.all {
    if street.place(cat) is :garden(garden) { @today[Int(garden)][hour].minutes[Int(cat)] += 1 }
  }

  for entry in reverse street.diary {
    if entry.at < @now { break }
    if entry.event is :standoff(_, _, garden) { @today[Int(garden)][hour].had_standoff = true }
    if entry.event is :missed_outing(cat, outing) {
      @today[Int(cat.haunt(outing))][hour].was_missed_by[Int(cat)] = true
    }
  }
}

// The slot as it was when that hour last came round, or `days_earlier` days before that. It's none
// if nobody was watching then.
pub fn Timetable.latest(self, garden: Garden, hour: Hour, days_earlier: Size = 0) -> Slot? {
  days_ago = days_earlier + if hour <= hour_of(@now) { 0 } else { 1 }
  if days_ago == 0 { return @today[Int(garden)][hour] }
  sheet = try @past.get(@past.size - days_ago)
  sheet[Int(garden)][hour]
}

pub fn Timetable.days_watched(self) -> Size { @past.size }

pub fn Timetable.covers(self, at: Minute) -> Bool { day_of(at) >= day_of(@now) - @past.size }

// On how many of the finished days the cat was in the garden, in any of the hours from `first`.
pub fn Timetable.days_seen(self, cat: Cat, garden: Garden, first: Int, hours: Size = 1) -> Size {
  @past.count(sheet => sheet[Int(garden)][first..first + hours].any(slot => slot.has(cat)))
}
