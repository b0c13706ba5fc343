// Reads each list of entries back. A narrow list stands in for a game that's too long to play here,
// since each further digit of the day takes a column from the words.
import random
import ./app { Page }

type Columns = Int where 50 <= it <= 80

// A game of up to three days, with some flaps and meals changed.
fn played(seed: u64) -> App {
  var rng = random.new(seed), app = App.new()
  for _ in 0..8 {
    app.move_cursor(houses: rng.below(6), hours: rng.below(24))
    if rng.below(2) == 0 { app.move_meal() } else { app.toggle_flap() }
  }

  for _ in 0..600 + rng.below(3600) { app.beat() }
  app
}

fn text_of(app: App, entry: Entry) -> Text {
  text = "{day_of(entry.at)} {time_text(entry.at)} {entry.event.words()}"
  if entry.event is :asked(it) { "{text} {demand.explain(it, app.timetable)}" } else { text }
}

// The rows that aren't blank, without the scroll bar.
fn rows_shown(edit session: ui.Session, app: App, page: Page) -> List<Text> {
  frame = session.render((edit provider) => with ui.View = edit provider {
    match page {
      :demands => demands(app)
      :diary => whole_diary(app)
      else => latest(app)
    }
  })

  rows = frame.text().lines().map(line => "{line.trim_suffix("┃").trim_end()}")
  rows.filter(row => not row.is_empty())
}

// The rows say all of these entries and nothing else, and one that fits has a row to itself.
fn check_rows(rows: [Text], app: App, entries: [Entry], columns: Int) {
  texts = entries.map(entry => text_of(app, entry))
  expect rows.map(row => row.trim()).join(" ") == texts.join(" ")
  expect texts.all(text => text.size > columns or rows.has(text))
}

test "scrolling shows every entry whole" (seed: u64, columns: Columns) {
  (app, page) = (played(seed), each(Page.demands, Page.diary))
  var session = ui.Session.new((columns, 12))
  _ = rows_shown(edit session, app, page)
  session.send_keys("\x1b[H")
  var rows = rows_shown(edit session, app, page)
  loop {
    session.send_keys("\x1b[B")
    shown = rows_shown(edit session, app, page)
    if shown == rows.last_items(shown.size) { break }
    rows.extend(shown.last_items(1))
  }

  entries = app.street.diary.filter(entry => page == :diary or entry.event is :asked(_))
  check_rows(rows, app, entries, columns - 1)  // The scroll bar has the last column.
}

test "the street shows the newest entries whole, and as many as fit" (seed: u64, columns: Columns) {
  height = each(3, 6)
  var app = played(seed), session = ui.Session.new((columns, height))
  for _ in 0..40 {
    for _ in 0..30 { app.beat() }
    rows = rows_shown(edit session, app, :street)
    count = rows.count(row => not row.starts_with(" "))
    check_rows(rows, app, app.street.diary.last_items(count), columns)

    // At these widths no entry needs more than two rows.
    if app.street.diary.get(app.street.diary.size - count - 1) is some(older) {
      expect rows.size + (if text_of(app, older).size > columns { 2 } else { 1 }) > height
    }
  }
}

expect style_of(Entry { at: 0, event: :shut_out(:fig) })
  == style_of(Entry { at: 0, event: :went_hungry(:fig, :supper) })
