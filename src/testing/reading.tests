// Reads back what has been drawn.
import extra/tui { Run }
import ../cast { Cat }
import ../chart
import ../picture
import ../planner
import ./key_codes { down, home }

// Where things are on each page, counting from the title bar at row 0.
pub const street_answer_row = 1 + picture.height + chart.height + chart.house_height
pub const rounds_answer_row = 1 + planner.height   // From day 2, when the rounds are drawn.
pub const first_demand_row = 1 + chart.height + 1  // There's a rule under the timetable.
pub const first_diary_row = 1
const first_snag_row = rounds_answer_row + 2  // The count is between them.

// Each page but the help ends with these lines of keys.
const key_rows = 2

// A row's cells, each with one character.
pub fn cells_of(row: [Run]) -> List<Run> {
  row.flat_map(run => run.text.char_list().map(char => Run { text: "{char}", style: run.style }))
}

// The rows of a list that aren't blank, without its scroll bar.
pub fn list_rows(lines: [Str]) -> List<Text> {
  lines.map(line => "{line.trim_suffix("┃").trim_end()}").filter(row => not row.is_empty())
}

// Scrolls through a list a row at a time, and returns all of its rows. `rows_after` presses a key,
// and returns the rows that are then showing.
pub fn scroll_through(rows_after: fn(Str) -> List<Text>) -> List<Text> {
  var rows = rows_after(home)
  loop {
    shown = rows_after(down)
    if shown == rows.last_items(shown.size) { return rows }
    rows.extend(shown.last_items(1))
  }
}

// The line of the screen that begins with this label.
pub fn row(screen: Str, label: Str) -> Text {
  screen.lines().first_where(line => line.starts_with(label)) else panic("no {label} in {screen}")
}

// The three columns of one hour in the timetable's row that has this label.
pub fn slot(screen: Str, label: Str, hour: Int) -> Text {
  row(screen, label).char_list()[8 + 3 * hour..].first_items(3).map(char => "{char}").join("")
}

// The hours at which a garden's name begins, in a cat's row of the rounds.
pub fn starts(screen: Str, cat: Cat) -> List<Int> {
  hours = List.filled_by(24, hour => hour)
  line = row(screen, cat.title).pad_end(80)
  hours.filter(hour => Cat.all.any(it => line[8 + 3 * hour..].starts_with(it.home.name)))
}

// The list that fills a page from this row down to the lines of keys.
pub fn list_from(screen: Str, first_row: Int) -> List<Text> {
  lines = screen.lines()
  list_rows(lines[first_row..lines.size - key_rows])
}

// The snags that are showing on the rounds page.
pub fn snags_on(screen: Str) -> List<Text> { list_from(screen, first_snag_row) }
