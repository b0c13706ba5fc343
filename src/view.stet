// What the screen shows, and what each key does.
import extra/term_ui as ui
import extra/tui { Run }
import ./app { App }
import ./chart
import ./help
import ./journal
import ./palette
import ./picture
import ./planner
import ./title_bar

pub const beat = 50ms

// The timetable needs all of these columns.
const min_columns = 80
const min_rows = 24

pub fn show(edit app: App) {
  ui.with_size((columns, rows) => {
    if columns < min_columns or rows < min_rows {
      ui.text(
        "The street needs a terminal of {min_columns} by {min_rows}. Enlarge it, or press q to quit."
      )
    } else {
      current_page(edit app)
    }
  })

  if ui.is_pressed(:char('q')) { ui.quit() }
}

fn current_page(edit app: App) {
  title_bar.show(app)
  match app.page {
    :help => return help_page(edit app)
    :street => street_page(edit app)
    :rounds => rounds_page(edit app)
    :demands => {
      timetable(app)
      ui.separator()
      journal.demands(app)
      key_line([("↑↓", "scroll"), ("esc", "back to the street")])
    }
    :diary => {
      journal.whole_diary(app)
      key_line([("↑↓", "scroll"), ("esc", "back to the street")])
    }
  }

  key_line([
    ("space", "pause"),
    ("+-", "speed"),
    ("n", "next day"),
    ("r", "rounds"),
    ("c", "Clem"),
    ("d", "diary"),
    ("?", "help"),
    ("q", "quit"),
  ])
  time_keys(edit app)
  page_keys(edit app)
}

fn help_page(edit app: App) {
  help.show()
  key_line([("enter", "go to the street"), ("q", "quit")])
  if ui.is_pressed(:enter) or ui.is_pressed(:char(' ')) { app.turn_to(:street) }
  page_keys(edit app)
}

fn street_page(edit app: App) {
  ui.canvas(height: :fixed(picture.height), (edit frame) => {
    picture.draw(edit frame, app.street, app.cat)
  })

  timetable(app)
  ui.canvas(height: :fixed(chart.house_height), (edit frame) => chart.draw_house(edit frame, app))
  answer_line(app)
  journal.latest(app)
  house_keys(edit app)
}

fn rounds_page(edit app: App) {
  if app.timetable.days_watched() == 0 {
    ui.label("Watch the street for a day first.")
    ui.spacer()
    answer_line(app)
  } else {
    planner.rounds(app)
    answer_line(app)
    planner.snags(app)
  }

  house_keys(edit app)
}

fn answer_line(app: App) { ui.label(app.answer else chart.cursor_words(app)) }

// The street and the rounds have the same cursor, and the same keys to arrange things with.
fn house_keys(edit app: App) {
  key_line([
    ("arrows", "house and hour"),
    ("f", "flap"),
    ("m", "meal"),
    ("w", "walkway"),
    ("o", "open up for Clem"),
    ("u", "undo"),
  ])
  cursor_keys(edit app)
  arranging_keys(edit app)
}

fn timetable(app: App) {
  ui.canvas(height: :fixed(chart.height), (edit frame) => chart.draw(edit frame, app))
}

fn key_line(keys: [(Str, Str)]) {
  var runs = List<Run>()
  for (key, action) in keys {
    runs.push(Run { text: key, style: palette.strong })
    runs.push(Run { text: " {action}  ", style: palette.faint })
  }

  ui.styled_text(runs, wraps: false)
}

fn time_keys(edit app: App) {
  if app.is_running() and ui.every("beat", beat) { app.beat() }
  if ui.is_pressed(:char(' ')) { app.toggle_pause() }
  if ui.is_pressed(:char('+')) or ui.is_pressed(:char('=')) { app.change_speed(1) }
  if ui.is_pressed(:char('-')) { app.change_speed(-1) }
  if ui.is_pressed(:char('n')) { app.skip_to_tomorrow() }
}

fn cursor_keys(edit app: App) {
  if ui.is_pressed(:up) { app.move_cursor(houses: -1, hours: 0) }
  if ui.is_pressed(:down) { app.move_cursor(houses: 1, hours: 0) }
  if ui.is_pressed(:left) { app.move_cursor(houses: 0, hours: -1) }
  if ui.is_pressed(:right) { app.move_cursor(houses: 0, hours: 1) }
}

fn arranging_keys(edit app: App) {
  if ui.is_pressed(:char('f')) { app.toggle_flap() }
  if ui.is_pressed(:char('m')) { app.move_meal() }
  if ui.is_pressed(:char('w')) { app.toggle_walkway() }
  if ui.is_pressed(:char('o')) { app.open_for_your_cat() }
  if ui.is_pressed(:char('u')) { app.undo() }
}

fn page_keys(edit app: App) {
  if ui.is_pressed(:char('r')) { app.turn_to(:rounds) }
  if ui.is_pressed(:char('c')) { app.turn_to(:demands) }
  if ui.is_pressed(:char('d')) { app.turn_to(:diary) }
  if ui.is_pressed(:char('?')) { app.turn_to(:help) }
  if ui.is_pressed(:escape) { app.turn_to(:street) }
}
