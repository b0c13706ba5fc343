// Shows the diary's entries.
import bytes
import extra/term_ui as ui
import extra/tui { Run, Style }
import ./app { App }
import ./cast { your_cat }
import ./clock { Minute, day_of, time_text }
import ./demand
import ./diary { Entry }
import ./palette

// As many of the newest entries as there's room to show whole.
pub fn latest(app: App) {
  ui.with_size((columns, rows) => {
    var entries = app.street.diary.last_items(rows)
    while entries.sum(entry => rows_of(app, entry, columns).size) > rows { entries = entries[1..] }
    for entry in entries { line(app, entry) }
  })
}

pub fn whole_diary(app: App) {
  entries = app.street.diary
  ui.scroll_list("diary", entries.size, follows_end: true, index => line(app, entries[index]))
}

// The minute of a demand, which no other shares, and which of its rows this is.
type Position = (Minute, Size)

data Row { position: Position, runs: List<Run> }

// Your cat's demands on the days that the timetable covers. Each item of the list is a single row,
// because the list can only say which items are showing, and not which of an item's rows.
pub fn demands(app: App) {
  today = day_of(app.street.now)
  first_day = today - app.timetable.days_watched()
  asked = diary.since(app.street.diary, first_day).filter(entry => entry.event is :asked(_))
  ui.with_size((columns, _) => {
    // The scroll bar has a column.
    rows = asked.flat_map(entry => rows_of(app, entry, columns - 1))
    keep_place("demands", rows, has_moved: ui.has_changed("layout", "{today} {columns}"))
    ui.scroll_list("demands", rows.size, follows_end: true, index => {
      ui.styled_text(rows[index].runs, wraps: false)
    })
  })
}

// A list counts its place from its first item. So this remembers the top row of one that's scrolled
// up, and finds that row again when those above it have changed.
fn keep_place(list: Str, rows: [Row], has_moved: Bool) {
  ui.with_state<Position?>(
    "top",
    list,
    none,
    bytes.try_decode<Position?>,
    bytes.encode_to<Position?>,
    (edit top) => {
      if not has_moved {
        (first, end) = ui.visible_items(list)
        top = if first < end < rows.size { rows[first].position } else { none }
      } else if top is some(position) {
        ui.scroll_to(list, rows.partition_point(row => row.position < position))
      }
    },
  )
}

// The rows that `line` would draw.
fn rows_of(app: App, entry: Entry, columns: Size) -> List<Row> {
  margin = stamp(entry)
  var rows = List<Row>()
  for row, runs in tui.wrap(words(app, entry), columns - margin.size) {
    lead = Run {
      text: if row == 0 { margin } else { " ".repeat(margin.size) },
      style: palette.faint,
    }

    rows.push(Row { position: (entry.at, row), runs: [lead] + runs })
  }

  rows
}

// A long entry goes on under its words, so that an hour at its end isn't taken for a new entry's.
fn line(app: App, entry: Entry) {
  ui.row(() => {
    ui.label(stamp(entry), style: palette.faint, width: :fixed(stamp(entry).size))
    ui.styled_text(words(app, entry), width: :fill)
  })
}

fn stamp(entry: Entry) -> Text { "{day_of(entry.at)} {time_text(entry.at)} " }

fn words(app: App, entry: Entry) -> List<Run> {
  var runs: List<Run> = [Run { text: entry.event.words(), style: style_of(entry) }]
  if entry.event is :asked(it) and app.timetable.covers(entry.at) {
    style = Style { italic: true, dim: demand.insight(it, app.timetable) != :certain }
    runs.push(Run { text: " {demand.explain(it, app.timetable)}", style })
  }

  runs
}

fn style_of(entry: Entry) -> Style {
  match entry.event {
    :asked(_) => palette.for_cat(your_cat)
    :standoff(_, _, _) => Style { color: :red }
    :missed_outing(_, _) | :went_hungry(_, _) | :shut_out(_) => Style { color: :yellow }
    :turned_back(_, _, _) => palette.plain
    :shifted(_, _) => palette.good
  }
}
