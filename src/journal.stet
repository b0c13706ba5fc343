// Shows the diary's entries.
import bytes
import extra/term_ui as ui
import extra/tui { Run, Style }
import ./app { App }
import ./cast { your_cat }
import ./clock { Minute, day_of, time_text }
import ./demand
import ./diary { Entry }
import ./palette

const scroll_bar_width = 1

// The minute of a row's entry, and which of the entry's rows it is. No two demands share a minute.
type Position = (Minute, Size)

data Row { position: Position, runs: List<Run> }

// As many of the newest entries as there's room to show whole.
pub fn latest(app: App) {
  ui.with_size((columns, height) => {
    var shown = List<Row>()
    for entry in reverse app.street.diary.last_items(height) {
      rows = rows_of(app, entry, columns)
      if rows.size + shown.size > height { break }
      shown = rows + shown
    }

    for row in shown { row.draw() }
  })
}

// Each item of the list is an entry, so that only those that are showing are laid out.
pub fn whole_diary(app: App) {
  entries = app.street.diary
  ui.with_size((columns, _) => {
    ui.scroll_list("diary", entries.size, follows_end: true, index => {
      for row in rows_of(app, entries[index], columns - scroll_bar_width) { row.draw() }
    })
  })
}

// Your cat's demands on the days that the timetable covers. Each item of the list is a single row,
// because the list can only say which items are showing, and not which of an item's rows.
pub fn demands(app: App) {
  covered = diary.since(app.street.diary, app.timetable.first_day())
  asked = covered.filter(entry => entry.event is :asked(_))
  ui.with_size((columns, _) => {
    rows = asked.flat_map(entry => rows_of(app, entry, columns - scroll_bar_width))
    keep_place("demands", rows, has_moved: may_have_moved_rows(day_of(app.street.now), columns))
    ui.scroll_list("demands", rows.size, follows_end: true, index => rows[index].draw())
  })
}

// Whether a demand's rows may be elsewhere in the list than when it was last drawn. At midnight the
// oldest day may drop off, and explanations change and may take other rows. At a new width, entries
// wrap differently. Nothing else moves a row, since new demands go at the end.
fn may_have_moved_rows(today: Size, columns: Size) -> Bool {
  ui.has_changed("day and width", "{today} {columns}")
}

// A list counts its place from its first item. So this remembers the top row of one that's scrolled
// up, and finds that row again when those above it have changed.
fn keep_place(list: Str, rows: [Row], has_moved: Bool) {
  ui.with_state<Position?>(
    "top",
    list,
    none,
    bytes.try_decode<Position?>,
    bytes.encode_to<Position?>,
    (edit top) => {
      if not has_moved {
        (first, end) = ui.visible_items(list)
        top = if first < end < rows.size { rows[first].position } else { none }
      } else if top is some(position) {
        ui.scroll_to(list, rows.partition_point(row => row.position < position))
      }
    },
  )
}

// Lays an entry out. A long one goes on under its words, so that an hour at its end isn't taken for
// a new entry's.
fn rows_of(app: App, entry: Entry, columns: Size) -> List<Row> {
  margin = stamp(entry)
  var rows = List<Row>()
  for row, runs in wrap(words(app, entry), columns - margin.size) {
    lead = Run {
      text: if row == 0 { margin } else { " ".repeat(margin.size) },
      style: palette.faint,
    }

    rows.push(Row { position: (entry.at, row), runs: [lead] + runs })
  }

  rows
}

// Most entries fit in a row, and looking for places to break them is slow.
fn wrap(take runs: List<Run>, columns: Size) -> List<List<Run>> {
  if runs.sum(run => run.text.size) <= columns { [runs] } else { tui.wrap(runs, columns) }
}

fn Row.draw(self) { ui.styled_text(@runs, wraps: false) }

fn stamp(entry: Entry) -> Text { "{day_of(entry.at)} {time_text(entry.at)} " }

fn words(app: App, entry: Entry) -> List<Run> {
  var runs: List<Run> = [Run { text: entry.event.words(), style: style_of(entry) }]
  if entry.event is :asked(it) and app.timetable.covers(entry.at) {
    style = Style { italic: true, dim: demand.insight(it, app.timetable) != :certain }
    runs.push(Run { text: " {demand.explain(it, app.timetable)}", style })
  }

  runs
}

fn style_of(entry: Entry) -> Style {
  match entry.event {
    :asked(_) => palette.for_cat(your_cat)
    :standoff(_, _, _) => Style { color: :red }
    :missed_outing(_, _) | :went_hungry(_, _) | :shut_out(_) => Style { color: :yellow }
    :turned_back(_, _, _) => palette.plain
    :shifted(_, _) => palette.good
  }
}
