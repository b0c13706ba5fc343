import ./clock
import ./testing/time { pass }

// The part of a row of the picture that's inside a garden's fences.
fn plot(lines: [Text], row: Int, garden: Garden) -> Text {
  lines[row].char_list()[garden.number() * 13 - 12..].first_items(12).map(char => "{char}").join("")
}

test "cats, flaps and food are drawn where they are, all day" {
  var street = Street.new(), on_walkways = 0, full_bowls = 0
  street.toggle_walkway(:birds)
  street.toggle_walkway(:pond)
  for hour in 1..12 { street.toggle_flap(:fig, hour) }  // She's locked out at breakfast.
  for _ in 0..clock.minutes_per_day / 5 {
    pass(edit street, minutes: 5)
    var frame = Frame.new((80, height))
    draw(edit frame, street, selected: :clem)
    lines = frame.text().lines().map(line => line.pad_end(80))
    for cat in Cat.all {
      initial = cat.initial()
      for garden in Garden.all {
        is_on_lawn = [1, 2, 3].any(row => plot(lines, row, garden).contains(initial))
        expect is_on_lawn == (street.place(cat) == :garden(garden))
        expect plot(lines, 0, garden).contains(initial) == (street.place(cat) == :walkway(garden))
      }

      (wall, room) = (plot(lines, 4, cat.home), plot(lines, 5, cat.home))
      has_food = street.houses[Int(cat)].bowl is not none
      expect wall.contains(if street.is_locked(cat, hour_of(street.now)) { "[x]" } else { "[ ]" })
      expect room.contains(initial) == (street.place(cat) is :indoors)
      expect room.contains("><>") == has_food
      if has_food { full_bowls += 1 }
      if street.place(cat) is :walkway(_) { on_walkways += 1 }
    }
  }

  expect on_walkways > 0 and full_bowls > 0
}
