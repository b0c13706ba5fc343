// What the screen shows, and what each key does.
import extra/term_ui as ui
import extra/tui { Run }
import ./app { App }
import ./chart
import ./clock { day_of, time_text }
import ./palette
import ./picture

const beat = 50ms

pub fn show(edit app: App) {
  title_bar(app)
  ui.canvas(height: :fixed(picture.height), (edit frame) => {
    picture.draw(edit frame, app.street, app.cat)
  })

  ui.canvas(height: :fixed(chart.height), (edit frame) => chart.draw(edit frame, app))
  ui.canvas(height: :fixed(chart.house_height), (edit frame) => chart.draw_house(edit frame, app))
  ui.label(app.notice else chart.cursor_words(app))
  ui.spacer()
  ui.label(
    "arrows move  f flap  m meal  w walkway  space pause  +/- speed  n next day  q quit",
    style: palette.faint,
  )
  cursor_keys(edit app)
  arranging_keys(edit app)
  time_keys(edit app)
  if ui.is_pressed(:char('q')) { ui.quit() }
}

fn title_bar(app: App) {
  now = app.street.now
  ui.styled_text(
    runs: [
      Run { text: "Out and In Again", style: palette.strong },
      Run { text: "  Day {day_of(now)}  {time_text(now)} " },
      Run { text: if app.is_paused { "paused" } else { app.speed.arrows }, style: palette.faint },
    ],
    wraps: false,
  )
}

fn time_keys(edit app: App) {
  if not app.is_paused and ui.every("beat", beat) { app.beat() }
  if ui.is_pressed(:char(' ')) { app.toggle_pause() }
  if ui.is_pressed(:char('+')) or ui.is_pressed(:char('=')) { app.change_speed(1) }
  if ui.is_pressed(:char('-')) { app.change_speed(-1) }
  if ui.is_pressed(:char('n')) { app.skip_to_tomorrow() }
}

fn cursor_keys(edit app: App) {
  if ui.is_pressed(:up) { app.move_cursor(houses: -1, hours: 0) }
  if ui.is_pressed(:down) { app.move_cursor(houses: 1, hours: 0) }
  if ui.is_pressed(:left) { app.move_cursor(houses: 0, hours: -1) }
  if ui.is_pressed(:right) { app.move_cursor(houses: 0, hours: 1) }
}

fn arranging_keys(edit app: App) {
  if ui.is_pressed(:char('f')) { app.toggle_flap() }
  if ui.is_pressed(:char('m')) { app.move_meal() }
  if ui.is_pressed(:char('w')) { app.toggle_walkway() }
}
