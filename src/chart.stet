// Draws the timetable, with a row for each garden and three columns for each hour.
import extra/tui { Frame, Run, Style }
import ./app { App }
import ./cast { Cat, Garden, Meal, your_cat }
import ./clock { Hour, hour_of, hour_text, hours_per_day }
import ./diary
import ./palette

pub const height = 8

const label_width = 8
pub const hour_width = 3

// A cat that's in a garden for fewer minutes than this is only passing, and gets a small letter.
const minutes_to_stay = 20

pub fn draw(edit frame: Frame, app: App) {
  draw_hours(edit frame, app)
  for cat in Cat.all {
    row = Int(cat) + 1
    label = "{cat.home.number()} {cat.home.name}"
    frame.put(0, row, label, if cat == app.cat { palette.chosen } else { palette.plain })
    for hour in 0..hours_per_day {
      // Each run is one cell. put_row would drop the blank ones, and the red or the cursor on them.
      for offset, run in slot_runs(app, cat.home, hour) {
        frame.put(column_of(hour) + offset, row, run.text, run.style)
      }
    }
  }

  draw_demands(edit frame, app, row: height - 1)
}

// Each demand of the last 24 hours is an arrow under its hour: up for out, and down for in.
fn draw_demands(edit frame: Frame, app: App, row: Int) {
  style = palette.for_cat(your_cat)
  frame.put(0, row, "{your_cat.initial()} asks", style)
  now = app.street.now
  var arrows = List.filled(hours_per_day, List<Text>())
  for entry in diary.since(app.street.diary, clock.day_of(now) - 1) {
    :asked(demand) = entry.event else continue
    hours_ago = now / clock.minutes_per_hour - entry.at / clock.minutes_per_hour
    if hours_ago < hours_per_day {
      arrows[hour_of(entry.at)].push(if demand.is_to_go_out() { "↑" } else { "↓" })
    }
  }

  for hour, asked in arrows {
    text = if asked.size > hour_width { "↕{asked.size}" } else { asked.join("") }
    frame.put(column_of(hour), row, text, style)
  }
}

pub fn column_of(hour: Int) -> Int { label_width + hour * hour_width }

pub fn draw_hours(edit frame: Frame, app: App) {
  for hour in 0..hours_per_day {
    is_now = hour == hour_of(app.street.now)
    style = Style { bold: is_now, dim: not is_now, reverse: hour == app.hour }
    frame.put(column_of(hour), 0, hour.zero_pad(2), style)
    if is_now { frame.put(column_of(hour) - 1, 0, "▸", palette.timber) }
  }
}

fn slot_runs(app: App, garden: Garden, hour: Hour) -> List<Run> {
  var runs = List<Run>(), filler = Style { dim: true }
  if app.timetable.latest(garden, hour) is some(slot) {
    if slot.had_standoff { filler.background = palette.standoff }
    for cat in Cat.all.filter(cat => slot.has(cat)) {
      is_staying = slot.minutes[Int(cat)] >= minutes_to_stay
      is_regular = app.timetable.latest(garden, hour, days_earlier: 1)?.has(cat) else false
      text = if is_staying { cat.initial() } else { cat.initial().lower_ascii() }
      style = Style { color: palette.coat(cat), background: filler.background, bold: is_regular }
      runs.push(Run { text, style: Style { ..style, underline: slot.had_standoff } })
    }

    misses = Cat.all.filter(cat => slot.was_missed_by[Int(cat)]).map(cat => Run {
      text: "!",
      style: Style { ..palette.for_cat(cat), background: filler.background },
    })

    runs = fit(runs, misses, more: Run { text: "+", style: filler })
    if runs.is_empty() { runs.push(Run { text: "·", style: filler }) }
  }

  while runs.size < hour_width { runs.push(Run { text: " ", style: filler }) }
  if garden == app.cat.home and hour == app.hour {
    for edit run in runs { run.style = Style { ..run.style, reverse: true, dim: false } }
  }

  runs
}

// As many of a slot's signs as there's room for.
fn fit(cats: [Run], misses: [Run], more: Run) -> List<Run> {
  // A missed outing is never crowded out.
  claim result.size <= hour_width and (misses.is_empty() or result.has(misses[0]))

  signs = cats + misses
  if signs.size <= hour_width { return signs }
  if misses.is_empty() { [signs[0], signs[1], more] } else { [signs[0], more, misses[0]] }
}

pub const house_height = 2

// Draws the chosen house's flap hours and mealtimes, in the timetable's columns.
pub fn draw_house(edit frame: Frame, app: App) {
  house = app.street.houses[Int(app.cat)]
  frame.put(0, 0, "{app.cat.initial()} flap", palette.for_cat(app.cat))
  frame.put(0, 1, "{app.cat.initial()} meals", palette.for_cat(app.cat))
  for hour, is_locked in house.locked_hours {
    (text, style) = if is_locked { ("[x]", palette.bad) } else { ("[ ]", palette.good) }
    frame.put(column_of(hour), 0, text, Style { ..style, reverse: hour == app.hour })
  }

  for meal in Meal.all {
    for hour in meal.earliest..=meal.latest { frame.put(column_of(hour), 1, "---", palette.faint) }
    frame.put(column_of(house.mealtime(meal)), 1, "><>", palette.for_cat(app.cat))
  }
}

// Says who has been using the slot that the cursor is on.
pub fn cursor_words(app: App) -> Text {
  (garden, days) = (app.cat.home, app.timetable.days_watched())
  heading = "The {garden.title} at {hour_text(app.hour)}"
  slot = app.timetable.latest(garden, app.hour)
  missed = Cat.all.filter(cat => slot is some(it) and it.was_missed_by[Int(cat)])
  if not missed.is_empty() {
    return "{heading}: {missed.map(cat => cat.title).join(" and ")} missed a turn."
  }

  if days == 0 { return "{heading}: still watching." }
  users = Cat.all.filter_map(cat => {
    count = app.timetable.days_seen(cat, garden, app.hour)
    if count > 0 { "{cat.title} {count}" } else { none }
  })

  names = if users.is_empty() { "nobody" } else { users.join(", ") }
  "{heading}, in {days.with_noun("day", "days")}: {names}"
}
