// Whether peace is settling, as judged from the diary.
import ./clock { day_of }
import ./diary { Entry }

// This many calm days in a row are peace.
pub const calm_days_needed = 3

// A day's troubles. A cat that turns back from a scent has avoided trouble, so that isn't one.
pub data Tally {
  standoffs: Size = 0,
  missed: Size = 0,  // Outings and meals.
  shut_out: Size = 0,
}

pub fn Tally.troubles(self) -> Size { @standoffs + @missed + @shut_out }

pub fn tally(entries: [Entry], day: Size) -> Tally {
  var counted = Tally {}
  for entry in diary.since(entries, day) {
    if day_of(entry.at) > day { break }
    match entry.event {
      :standoff(_, _, _) => counted.standoffs += 1
      :missed_outing(_, _) | :went_hungry(_, _) => counted.missed += 1
      :shut_out(_) => counted.shut_out += 1
      :asked(_) | :turned_back(_, _, _) | :shifted(_, _) => {}
    }
  }

  counted
}

pub type Outlook = too_soon | worsening | stuck | settling | calm(days: Size) | peace

// Compares the last finished day with the three before it. Up to a quarter either way is no change.
pub fn outlook(days: [Tally]) -> Outlook {
  claim (result == :peace)
    == (days.size >= 3 and every at in days.size - 3..days.size {
      days[at].standoffs == 0 and days[at].missed == 0 and days[at].shut_out == 0
    })

  last = days.last() else return :too_soon
  calm_days = days.size - (days.find_last_where(day => day.troubles() > 0).map(at => at + 1) else 0)
  if calm_days >= calm_days_needed { return :peace }
  if calm_days > 0 { return :calm(calm_days) }

  before = days[..days.size - 1].last_items(3)
  if before.is_empty() { return :too_soon }
  usual = before.sum(day => day.troubles())
  change = last.troubles() * before.size - usual
  if change.abs() * 4 <= usual { return :stuck }
  if change > 0 { :worsening } else { :settling }
}
