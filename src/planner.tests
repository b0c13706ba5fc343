// Reads the drawn rounds back, and compares them with the street.
import random
import ./testing/reading { cells_of }

fn drawn(app: App) -> Frame {
  var session = ui.Session.new((80, 14))
  session.render((edit provider) => with ui.View = edit provider { rounds(app) })
}

// The text in some hours' columns. Styles are left out, as a terminal may have none.
fn text_at(row: [Run], first: Int, hours: Size) -> Text {
  cells = cells_of(row)
  List.filled_by(3 * hours, at => cells.get(8 + 3 * first + at)?.text else " ").join("")
}

fn check_cat(app: App, cat: Cat, rows: [List<Run>]) {
  var shown = [false; 24]
  for outing in Outing.all {
    trip = plan.trip(app.street, cat, outing)
    filler = if trip.is_to_learn { "??" } else { "==" }
    expect text_at(rows[0], trip.start, 2) == "{cat.haunt(outing).name}{filler}"[..6]
    (shown[trip.start], shown[trip.start + 1]) = (true, true)
  }

  house = app.street.houses[Int(cat)]
  for hour in 0..24 {
    if house.mealtimes.has(hour) {
      expect text_at(rows[0], hour, 1) == "><>"
    } else {
      expect text_at(rows[0], hour, 1).is_blank() != shown[hour]
    }

    expect text_at(rows[1], hour, 1) == if house.locked_hours[hour] { "[x]" } else { "·  " }
  }

  for row in rows {
    cursor = cells_of(row)[8..].map(cell => cell.style.reverse)
    expect cursor.count(is_lit => is_lit) == if cat == app.cat { 3 } else { 0 }
    if cat == app.cat { expect cursor.find(true) == 3 * app.hour }
  }
}

test "every outing, meal, lock and walkway is drawn, whatever the player does" (seed: u64) {
  var rng = random.new(seed), app = App.new()
  for _ in 0..30 {
    app.move_cursor(houses: rng.below(6), hours: rng.below(24))
    match rng.below(8) {
      0 => app.skip_to_tomorrow()
      1 | 2 => app.toggle_walkway()
      3 | 4 => app.toggle_flap()
      else => app.move_meal()
    }

    frame = drawn(app)
    (lines, rows) = (frame.text().lines().map(line => "{line}"), frame.runs())
    for at, cat in Cat.all {
      expect lines[1 + 2 * at].starts_with(cat.title)
      check_cat(app, cat, rows[1 + 2 * at..][..2])
      expect lines[13].contains(cat.home.title) == app.street.has_walkway(cat.home)
    }
  }
}

test "the two longest walkway names leave room for the legend" {
  var app = App.new()
  expect drawn(app).text().contains("Walkways: none  ")
  for houses in [-1, 3] {
    app.move_cursor(houses, hours: 0)
    app.toggle_walkway()
  }

  expect drawn(app).text().contains("Walkways: bird table, catmint    = outing  ? to be learned")
}

test "just the lines that name the cursor's cat stand out, even with no colour" {
  var app = App.new(), session = ui.Session.new((80, 20))
  app.skip_to_tomorrow()
  app.move_cursor(houses: each(0..6), hours: 5)
  app.move_meal()
  frame = session.render((edit provider) => with ui.View = edit provider { snags(app) })
  bold = frame.runs().map(row => row.filter(run => run.style.bold).map(run => run.text).join(""))
  named = frame.text().lines().filter(line => line.contains(app.cat.title))
  expect not named.is_empty()
  expect bold.map(line => line.trim_end()).filter(line => not line.is_empty())
    == named.map(line => line.trim_end())
}
