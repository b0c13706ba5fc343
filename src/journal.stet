// Shows the diary's entries.
import extra/term_ui as ui
import extra/tui { Run, Style }
import ./app { App }
import ./cast { your_cat }
import ./clock { day_of, time_text }
import ./demand
import ./diary { Entry }
import ./palette

// As many of the newest entries as there's room to show whole.
pub fn latest(app: App) {
  ui.with_size((columns, rows) => {
    var entries = app.street.diary.last_items(rows)
    while entries.sum(entry => height(app, entry, columns)) > rows { entries = entries[1..] }
    for entry in entries { line(app, entry) }
  })
}

pub fn whole_diary(app: App) {
  entries = app.street.diary
  ui.scroll_list("diary", entries.size, follows_end: true, index => line(app, entries[index]))
}

// Your cat's demands on the days that the timetable covers.
pub fn demands(app: App) {
  first_day = day_of(app.street.now) - app.timetable.days_watched()
  asked = diary.since(app.street.diary, first_day).filter(entry => entry.event is :asked(_))
  ui.scroll_list("demands", asked.size, follows_end: true, index => line(app, asked[index]))
}

// A long entry goes on under its words, so that an hour at its end isn't taken for a new entry's.
fn line(app: App, entry: Entry) {
  ui.row(() => {
    ui.label(stamp(entry), style: palette.faint, width: :fixed(stamp(entry).size))
    ui.styled_text(words(app, entry), width: :fill)
  })
}

// How many rows `line` takes.
fn height(app: App, entry: Entry, columns: Size) -> Size {
  tui.wrap(words(app, entry), columns - stamp(entry).size).size
}

fn stamp(entry: Entry) -> Text { "{day_of(entry.at)} {time_text(entry.at)} " }

fn words(app: App, entry: Entry) -> List<Run> {
  var runs: List<Run> = [Run { text: entry.event.words(), style: style_of(entry) }]
  if entry.event is :asked(it) and app.timetable.covers(entry.at) {
    style = Style { italic: true, dim: demand.insight(it, app.timetable) != :certain }
    runs.push(Run { text: " {demand.explain(it, app.timetable)}", style })
  }

  runs
}

fn style_of(entry: Entry) -> Style {
  match entry.event {
    :asked(_) => palette.for_cat(your_cat)
    :standoff(_, _, _) => Style { color: :red }
    :missed_outing(_, _) | :went_hungry(_, _) | :shut_out(_) => Style { color: :yellow }
    :turned_back(_, _, _) => palette.plain
    :shifted(_, _) => palette.good
  }
}
