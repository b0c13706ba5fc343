// Reads back what has been drawn.
import extra/tui { Run }
import ./key_codes { down, home }

// A row's cells, each with one character.
pub fn cells_of(row: [Run]) -> List<Run> {
  row.flat_map(run => run.text.char_list().map(char => Run { text: "{char}", style: run.style }))
}

// The rows of a list that aren't blank, without its scroll bar.
pub fn list_rows(lines: [Str]) -> List<Text> {
  lines.map(line => "{line.trim_suffix("┃").trim_end()}").filter(row => not row.is_empty())
}

// Scrolls through a list a row at a time, and returns all of its rows. `rows_after` presses a key,
// and returns the rows that are then showing.
pub fn scroll_through(rows_after: fn(Str) -> List<Text>) -> List<Text> {
  var rows = rows_after(home)
  loop {
    shown = rows_after(down)
    if shown == rows.last_items(shown.size) { return rows }
    rows.extend(shown.last_items(1))
  }
}
