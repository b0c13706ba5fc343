// Whether peace is settling, as judged from the diary.
import ./clock { day_of }
import ./diary { Entry }

// This many calm days in a row are peace.
pub const calm_days_needed = 3

// A day's troubles. A cat that turns back from a scent has avoided trouble, so that isn't one.
pub data Tally { standoffs: Size = 0, missed: Size = 0 }  // `missed` counts outings and meals.

pub fn Tally.troubles(self) -> Size { @standoffs + @missed }

pub fn tally(entries: [Entry], day: Size) -> Tally {
  var counted = Tally {}
  for entry in diary.since(entries, day) {
    if day_of(entry.at) > day { break }
    match entry.event {
      :standoff(_, _, _) => counted.standoffs += 1
      :missed_outing(_, _) | :went_hungry(_, _) => counted.missed += 1
      :asked(_) | :turned_back(_, _, _) | :shifted(_, _) => {}
    }
  }

  counted
}

pub type Outlook = too_soon | worsening | stuck | settling | calm(days: Size) | peace

// Compares the last finished day with the three before it. Up to a quarter either way is no change.
pub fn outlook(days: [Tally]) -> Outlook {
  last = days.last() else return :too_soon
  calm_days = days.size - (days.find_last_where(day => day.troubles() > 0).map(at => at + 1) else 0)
  if calm_days >= calm_days_needed { return :peace }
  if calm_days > 0 { return :calm(calm_days) }

  before = days[..days.size - 1].last_items(3)
  if before.is_empty() { return :too_soon }
  usual = before.sum(day => day.troubles())
  change = last.troubles() * before.size - usual
  if change.abs() * 4 <= usual { return :stuck }
  if change > 0 { :worsening } else { :settling }
}

fn outlook_after(standoffs: [Size]) -> Outlook {
  outlook(standoffs.map(count => Tally { standoffs: count }))
}

expect outlook_after([]) == :too_soon and outlook_after([9]) == :too_soon
expect outlook_after([6, 6, 5, 6]) == :stuck and outlook_after([9, 8]) == :stuck
expect outlook_after([9, 6]) == :settling and outlook_after([2, 3]) == :worsening
expect outlook_after([9, 4, 4, 4]) == :settling and outlook_after([9, 4, 4, 4, 4]) == :stuck
expect outlook_after([4, 0, 0]) == :calm(2) and outlook_after([4, 0, 0, 0]) == :peace
expect outlook_after([0, 0, 0, 1]) == :worsening
expect outlook([Tally {}, Tally {}, Tally { missed: 1 }]) == :worsening

test "a day's tally has its standoffs, and its missed outings and meals" {
  entries = [
    Entry { at: 1439, event: :standoff(:eric, :fig, :mint) },
    Entry { at: 1440, event: :standoff(:eric, :fig, :mint) },
    Entry { at: 1500, event: :turned_back(:fig, :eric, :mint) },
    Entry { at: 1559, event: :missed_outing(:fig, :night) },
    Entry { at: 2879, event: :went_hungry(:fig, :supper) },
    Entry { at: 2880, event: :standoff(:eric, :fig, :mint) },
  ]
  expect tally(entries, 2) == Tally { standoffs: 1, missed: 2 }
}
