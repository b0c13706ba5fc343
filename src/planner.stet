// Shows the six rounds side by side in the timetable's columns, and their snags.
import extra/term_ui as ui
import extra/tui { Frame, Run, Style }
import ./app { App }
import ./cast { Cat, Garden, Meal, Outing }
import ./chart { column_of, hour_width }
import ./clock { Hour, hours_per_day }
import ./palette
import ./plan
import ./round { outing_hours }
import ./snag
import ./street { Street }

// One has its outings and meals, and the other its flap.
const rows_per_cat = 2

// The hours are above the cats, and the walkways and the legend below them.
pub const height = 2 + Cat.all.size * rows_per_cat

const legend = "= outing  ? to be learned  ><> meal  [x] locked"

pub fn rounds(app: App) {
  ui.canvas(height: :fixed(height), (edit frame) => {
    chart.draw_hours(edit frame, app)
    for at, cat in Cat.all { draw_cat(edit frame, app, cat, row: 1 + at * rows_per_cat) }

    last_row = frame.rows - 1
    frame.put(0, last_row, walkway_list(app.street), palette.timber)
    frame.put(column_of(hours_per_day) - legend.size, last_row, legend, palette.faint)
  })
}

fn draw_cat(edit frame: Frame, app: App, cat: Cat, row: Int) {
  frame.put(0, row, cat.title, Style { ..palette.for_cat(cat), reverse: cat == app.cat })
  frame.put(0, row + 1, "{cat.home.number()} {cat.home.name}", palette.faint)
  for hour in 0..hours_per_day {
    for offset, run in [round_run(app.street, cat, hour), flap_run(app.street, cat, hour)] {
      is_chosen = cat == app.cat and hour == app.hour
      style = if is_chosen { Style { ..run.style, reverse: true, dim: false } } else { run.style }
      frame.put(column_of(hour), row + offset, run.text, style)
    }
  }
}

// A cat's outings never run into each other or its meals, so an hour has at most one thing to show.
fn round_run(street: Street, cat: Cat, hour: Hour) -> Run {
  for outing in Outing.all {
    trip = plan.trip(street, cat, outing)
    if not trip.includes(hour) { continue }
    bar = trip.haunt().name
      .pad_end(outing_hours * hour_width, if trip.is_to_learn { '?' } else { '=' })
    return Run {
      text: bar[(hour - trip.start) * hour_width..][..hour_width],
      style: Style {
        color: palette.coat(cat),
        bold: not trip.is_to_learn,
        italic: trip.is_to_learn,
      },
    }
  }

  is_mealtime = Meal.all.any(meal => street.mealtime(cat, meal) == hour)
  Run { text: if is_mealtime { "><>" } else { "   " } }
}

fn flap_run(street: Street, cat: Cat, hour: Hour) -> Run {
  if street.is_locked(cat, hour) {
    Run { text: "[x]", style: palette.bad }
  } else {
    Run { text: "·  ", style: palette.faint }
  }
}

fn walkway_list(street: Street) -> Text {
  names = Garden.all.filter(garden => street.has_walkway(garden)).map(garden => garden.title)
  "Walkways: {if names.is_empty() { "none" } else { names.join(", ") }}"
}

// The count, and below it the list. The arrows belong to the cursor, so the list takes no focus.
pub fn snags(app: App) {
  found = snag.all(app.street)
  ui.with_size((_, rows) => {
    ui.row(() => {
      ui.label(snag.summary(found), width: :fill)
      if found.size > rows - 1 {
        ui.label("PgUp and PgDn show the rest", style: palette.timber)
      }
    })

    ui.scroll_list("snags", found.size, takes_focus: false, index => {
      style = if found[index].names(app.cat) { palette.for_cat(app.cat) } else { palette.plain }
      ui.label(found[index].words(), style)
    })
  })
}
