// Draws the row of gardens from above, with the back fence at the top and the houses below.
import extra/tui { Frame, Style }
import ./cast { Cat, Garden, your_cat }
import ./clock { hour_of }
import ./palette
import ./scent
import ./street { Street }

pub const height = 7

// A plot's width includes the fence on its left.
const plot_width = 13
const lawn_rows = 3
const wall_row = 4
const room_row = 5
const name_row = 6

const fence_style = Style { color: :numbered(137) }

table scenery(garden: Garden) -> ([Str; 2], u8) {
  :heap  => ([" .%. ", "%%%%%"], 94)
  :birds => ([`v/^\ `, "  |  "], 109)
  :shed  => ([`/^^^\`, "|_#_|"], 179)
  :pond  => ([".~~~.", "`~~~'"], 74)
  :mint  => (["* * *", `\|*|/`], 140)
  :grass => ([`,\|/,`, `\|||/`], 70)
}

pub fn draw(edit frame: Frame, street: Street, selected: Cat) {
  for cat in Cat.all {
    draw_scent(edit frame, street, cat.home)
    draw_garden(edit frame, cat.home)
    draw_house(edit frame, street, cat, is_selected: cat == selected)
  }

  for garden in Garden.all {
    if street.has_walkway(garden) { draw_walkway(edit frame, street, garden) }
    draw_visitors(edit frame, street, garden)
  }
}

// The first column inside a plot.
fn left_of(garden: Garden) -> Int { Int(garden) * plot_width + 1 }

// Each cat has its own spots on the lawn, as a column and a row.
table scent_spots(cat: Cat) -> [(Int, Int); 4] {
  :admiral => [(0, 1), (4, 2), (8, 3), (2, 3)]
  :biscuit => [(3, 1), (0, 2), (5, 3), (10, 3)]
  :clem    => [(6, 2), (1, 1), (3, 3), (7, 3)]
  :duchess => [(5, 1), (2, 2), (11, 3), (0, 3)]
  :eric    => [(1, 2), (9, 3), (4, 1), (4, 3)]
  :fig     => [(3, 2), (6, 1), (6, 3), (1, 3)]
}

// A mark's spots shrink and go out one by one as it fades.
fn draw_scent(edit frame: Frame, street: Street, garden: Garden) {
  for cat in Cat.all {
    spots = scent_spots(cat)
    strength = street.marks.strength(garden, cat, street.now)
    count = (strength * spots.size).ceil_div(scent.full_strength)
    glyph = if count == spots.size { "•" } else { "·" }
    for (column, row) in spots[..count] {
      frame.put(left_of(garden) + column, row, glyph, Style { color: palette.coat(cat) })
    }
  }
}

fn draw_garden(edit frame: Frame, garden: Garden) {
  left = left_of(garden)
  frame.put(left - 1, 0, "+" + "-".repeat(plot_width - 1) + "+", fence_style)
  for row in 1..=lawn_rows {
    for column in [left - 1, left + plot_width - 1] { frame.put(column, row, "¦", fence_style) }
  }

  (lines, color) = scenery(garden)
  for row, line in lines {
    frame.put(left + 7, row + 1, line, Style { color: :numbered(color) })
  }
}

fn draw_house(edit frame: Frame, street: Street, cat: Cat, is_selected: Bool) {
  left = left_of(cat.home)
  frame.put(left - 1, wall_row, "▄".repeat(plot_width + 1), Style { color: :numbered(131) })
  if street.is_locked(cat, hour_of(street.now)) {
    frame.put(left + 1, wall_row, "[x]", palette.bad)
  } else {
    frame.put(left + 1, wall_row, "[ ]", palette.good)
  }

  if street.place(cat) is :indoors {
    frame.put(left, room_row, sprite(street, cat), palette.for_cat(cat))
  }

  if street.houses[Int(cat)].bowl is not none {
    frame.put(left + 9, room_row, "><>", palette.plain)
  }

  name = "{cat.home.number()} {cat.title}{if cat == your_cat { " (you)" } else { "" }}"
  frame.put(left, name_row, name, Style { ..palette.for_cat(cat), reverse: is_selected })
}

fn draw_walkway(edit frame: Frame, street: Street, garden: Garden) {
  planks = "╒" + "═".repeat(plot_width - 1) + "╕"
  frame.put(left_of(garden) - 1, 0, planks, palette.timber)

  // Cats on a walkway are drawn without whiskers, so that several fit.
  for index, cat in Cat.all.filter(cat => street.place(cat) == :walkway(garden)) {
    frame.put(left_of(garden) + 2 + index * 3, 0, "^{cat.initial()}^", palette.for_cat(cat))
  }
}

// Cats stand one behind another, and only the one nearest the house has room to speak.
fn draw_visitors(edit frame: Frame, street: Street, garden: Garden) {
  for index, cat in Cat.all.filter(cat => street.place(cat) == :garden(garden)) {
    column = left_of(garden) + index / lawn_rows * plot_width / 2
    text = sprite(street, cat)
    shown = if index == 0 { text[..] } else { text.cut(' ').0 }
    frame.put(column, lawn_rows - index % lawn_rows, shown, palette.for_cat(cat))
  }
}

fn sprite(street: Street, cat: Cat) -> Text {
  (activity, initial) = (street.activities[Int(cat)], cat.initial())
  if street.now < activity.bristling_until { return "*^{initial}^* hss" }
  if activity.at_flap_since is not none { return "=^{initial}^= mew" }
  if street.is_scared(cat) { return "=_{initial}_=!" }
  if street.place(cat) is :indoors { "=-{initial}-= z" } else { "=^{initial}^=" }
}
