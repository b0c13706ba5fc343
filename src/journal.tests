// Reads each list of entries back. A narrow list stands in for a game that's too long to play here,
// since each further digit of the day takes a column from the words.
import random
import ./app { Page }
import ./testing/key_codes { down, end, home, page_up, up }
import ./testing/reading { list_rows, scroll_through }
import ./testing/time { pass, skip_days }

type Columns = Int where 50 <= it <= 80

// A game of up to three days, with some flaps and meals changed.
fn played(seed: u64) -> App {
  var rng = random.new(seed), app = App.new()
  for _ in 0..8 {
    app.move_cursor(houses: rng.below(6), hours: rng.below(24))
    if rng.below(2) == 0 { app.move_meal() } else { app.toggle_flap() }
  }

  pass(edit app, minutes: 600 + rng.below(3600))
  app
}

fn text_of(app: App, entry: Entry) -> Text {
  text = "{day_of(entry.at)} {time_text(entry.at)} {entry.event.words()}"
  :asked(it) = entry.event else return text
  if app.timetable.covers(entry.at) { "{text} {demand.explain(it, app.timetable)}" } else { text }
}

fn rows_shown(edit session: ui.Session, app: App, page: Page) -> List<Text> {
  frame = session.render((edit provider) => with ui.View = edit provider {
    match page {
      :demands => demands(app)
      :diary => whole_diary(app)
      else => latest(app)
    }
  })

  list_rows(frame.text().lines())
}

fn rows_after(keys: Str, edit session: ui.Session, app: App, page: Page) -> List<Text> {
  session.send_keys(keys)
  rows_shown(edit session, app, page)
}

// The rows say all of these entries and nothing else, and one that fits has a row to itself.
fn check_rows(rows: [Text], app: App, entries: [Entry], columns: Int) {
  texts = entries.map(entry => text_of(app, entry))
  expect rows.map(row => row.trim()).join(" ") == texts.join(" ")
  expect texts.all(text => text.size > columns or rows.has(text))
}

test "scrolling shows every entry whole" (seed: u64, columns: Columns) {
  (app, page) = (played(seed), each(Page.demands, Page.diary))
  var session = ui.Session.new((columns, 12))
  _ = rows_shown(edit session, app, page)
  rows = scroll_through(key => rows_after(key, edit session, app, page))
  entries = app.street.diary.filter(entry => page == :diary or entry.event is :asked(_))
  check_rows(rows, app, entries, columns - 1)  // The scroll bar has the last column.
}

test "the street shows the newest entries whole, and as many as fit" (seed: u64, columns: Columns) {
  height = each(3, 6)
  var app = played(seed), session = ui.Session.new((columns, height))
  for _ in 0..40 {
    pass(edit app, minutes: 30)
    rows = rows_shown(edit session, app, :street)
    count = rows.count(row => not row.starts_with(" "))
    check_rows(rows, app, app.street.diary.last_items(count), columns)

    // At these widths no entry needs more than two rows.
    if app.street.diary.get(app.street.diary.size - count - 1) is some(older) {
      expect rows.size + (if text_of(app, older).size > columns { 2 } else { 1 }) > height
    }
  }
}

expect style_of(Entry { at: 0, event: :shut_out(:fig) })
  == style_of(Entry { at: 0, event: :went_hungry(:fig, :supper) })

// The entries that a page lists, from the one that has the top row on.
fn listed_from_top(rows: [Text], app: App, page: Page) -> List<Entry> {
  entries = app.street.diary.filter(entry => page == :diary or entry.event is :asked(_))
  first_whole = rows.first_where(row => not row.starts_with(" ")) else panic("no entry begins")
  at = entries.find_where(entry => text_of(app, entry).starts_with(first_whole))
    else panic("that's no entry")
  copy entries[if rows[0] == first_whole { at } else { at - 1 }..]
}

test "as time passes, a list keeps its top row, or follows the newest if it's at its end" (
  seed: u64,
  columns: Columns,
) {
  page = each(Page.demands, Page.diary)
  var rng = random.new(seed), app = played(seed), session = ui.Session.new((columns, 8))
  skip_days(edit app, 6)
  _ = rows_shown(edit session, app, page)
  for _ in 0..12 {
    last_rows = rows_after(end, edit session, app, page)
    keys = ["", up, up + up, page_up.repeat(rng.below(9)), home + down.repeat(rng.below(20))]
    before = rows_after(keys[rng.below(keys.size)], edit session, app, page)
    listed = listed_from_top(before, app, page)
    texts = listed.map(entry => text_of(app, entry))

    pass(edit app, minutes: 1 + rng.below(2000))
    after = rows_shown(edit session, app, page)
    if before == last_rows {
      expect after == rows_after(end, edit session, app, page)
    } else if page == :demands and day_of(listed[0].at) < day_of(app.street.now) - 7 {
      expect after == rows_after(home, edit session, app, page)
    } else if listed.map(entry => text_of(app, entry)) == texts {
      expect after == before  // Unless an explanation has changed, which may take other rows.
    }
  }
}
