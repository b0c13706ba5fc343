// A record of who has used each garden at each hour. It comes from where the cats are and from
// the diary, and never from their rounds.
import ./cast { Cat, Garden }
import ./clock { Hour, Minute, day_of, hour_of }
import ./street { Street }

// How many finished days are kept.
pub const days_kept = 7

// One hour in one garden.
pub data Slot {
  minutes: [Size; 6] = [0; 6],  // How long each cat spent there.
  had_standoff: Bool = false,
  was_missed_by: [Bool; 6] = [false; 6],  // Whether each cat's outing to it came to nothing.
}

pub fn Slot.has(self, cat: Cat) -> Bool { @minutes[Int(cat)] > 0 }

// A day's slots, by garden and then by hour.
type Sheet = [[Slot; 24]; 6]

const blank_sheet: Sheet = [[Slot {}; 24]; 6]

pub type Timetable {
  pub readonly now: Minute = 0,
  today: Sheet = blank_sheet,
  past: Deque<Sheet> = Deque(),
}
  claim @past.size == min(@now / 1440, 7)

pub fn Timetable.new() -> Timetable { Timetable {} }

// Each slot has gained a minute for every cat that's in its garden in its hour, and no others.
// `cats` is how many have been counted so far.
spec fn counts_true_minutes(before: Sheet, after: Sheet, street: Street, cats: Int) -> Bool {
  every garden: Garden {
    every hour: Hour {
      every cat: Cat {
        is_there =
          Int(cat) < cats and hour == hour_of(street.now) and street.place(cat) == :garden(garden)
        after[Int(garden)][hour].minutes[Int(cat)]
          == before[Int(garden)][hour].minutes[Int(cat)] + if is_there { 1 } else { 0 }
      }
    }
  }
}

// A slot is newly marked only in its own hour, for something that the diary has in this minute.
spec fn adds_only_true_marks(before: Sheet, after: Sheet, street: Street) -> Bool {
  every garden: Garden {
    every hour: Hour {
      (was, slot) = (before[Int(garden)][hour], after[Int(garden)][hour])
      is_now = hour == hour_of(street.now)
      (slot.had_standoff == was.had_standoff or (is_now and reports_standoff(street, garden)))
        and every cat: Cat {
          slot.was_missed_by[Int(cat)] == was.was_missed_by[Int(cat)]
            or (is_now and reports_missed(street, cat, garden))
        }
    }
  }
}

spec fn reports_standoff(street: Street, garden: Garden) -> Bool {
  any entry in street.diary {
    entry.at == street.now and entry.event is :standoff(_, _, place) and place == garden
  }
}

spec fn reports_missed(street: Street, cat: Cat, garden: Garden) -> Bool {
  any entry in street.diary {
    entry.at == street.now
      and entry.event is :missed_outing(who, outing)
      and who == cat
      and cat.haunt(outing) == garden
  }
}

pub fn Timetable.observe(edit self, street: Street) {
  // No minute is skipped, or counted twice.
  proved require street.now == @now + 1
  claim @now == street.now

  // At midnight the day's sheet is filed as it stands, and a blank one is begun.
  spec is_midnight = street.now % 1440 == 0
  spec sheet = if is_midnight { blank_sheet } else { old @today }
  claim counts_true_minutes(sheet, @today, street, 6)
  claim adds_only_true_marks(sheet, @today, street)
  claim if not is_midnight { @past.items() == (old @past).items() }
  claim if is_midnight {
    @past.items() == ((old @past).items() + [old @today]).last_items(7)
  }

  if day_of(street.now) != day_of(@now) {
    @past.push_back(replace(edit @today, blank_sheet))
    if @past.size > days_kept { _ = @past.pop_front() }
  }

  @now = street.now
  hour = hour_of(@now)
  for at, cat in Cat.all {
    invariant counts_true_minutes(sheet, @today, street, at)

    if street.place(cat) is :garden(garden) { @today[Int(garden)][hour].minutes[Int(cat)] += 1 }
  }

  for entry in reverse street.diary {
    if entry.at < @now { break }
    if entry.event is :standoff(_, _, garden) { @today[Int(garden)][hour].had_standoff = true }
    if entry.event is :missed_outing(cat, outing) {
      @today[Int(cat.haunt(outing))][hour].was_missed_by[Int(cat)] = true
    }
  }
}

// The slot as it was when that hour last came round, or `days_earlier` days before that. It's none
// if nobody was watching then.
pub fn Timetable.latest(self, garden: Garden, hour: Hour, days_earlier: Size = 0) -> Slot? {
  days_ago = days_earlier + if hour <= hour_of(@now) { 0 } else { 1 }
  if days_ago == 0 { return @today[Int(garden)][hour] }
  sheet = try @past.get(@past.size - days_ago)
  sheet[Int(garden)][hour]
}

pub fn Timetable.days_watched(self) -> Size { @past.size }

// The oldest day that's kept, which is today if none has finished.
pub fn Timetable.first_day(self) -> Int { day_of(@now) - @past.size }

// Whether that minute's day is today, or one of the finished days that are kept.
pub fn Timetable.covers(self, at: Minute) -> Bool {
  claim result == (@now / 1440 - at / 1440 <= 7)

  day_of(at) >= @first_day()
}

// On how many of the finished days the cat was in the garden in that hour.
pub fn Timetable.days_seen(self, cat: Cat, garden: Garden, hour: Hour) -> Size {
  @past.count(sheet => sheet[Int(garden)][hour].has(cat))
}

// On how many of the finished days the cat was in the garden, or missed an outing to it, in any of
// the hours from `first`.
pub fn Timetable.days_wanted(self, cat: Cat, garden: Garden, first: Int, hours: Size) -> Size {
  @past.count(sheet => {
    slots = sheet[Int(garden)][first..first + hours]
    slots.any(slot => slot.has(cat) or slot.was_missed_by[Int(cat)])
  })
}
