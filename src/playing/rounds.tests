// The rounds page and its snags.
import random
import ../cast { Cat }
import ../snag
import ../testing/key_codes { down, escape, left, right, up }
import ../testing/player { Player }
import ../testing/reading { row, starts }
import ../testing/time { run_until }

const snags_on_day_4: List<Text> = [
  "00:00 Duchess and Eric both need the pond and the catmint.",
  "00:00 Duchess and Fig both need the long grass.",
  "00:00 Clem's flap is locked during the night prowl.",
  "00:00 Duchess's flap is locked during the night prowl.",
  "10:00 Clem and Eric both need the sunny shed and the pond.",
  "11:00 Eric and Fig both need the catmint.",
  "20:00 Admiral and Biscuit both need the bird table and the sunny shed.",
  "20:00 Duchess and Fig both need the pond.",
  "21:00 Biscuit and Clem both need the sunny shed.",
  "21:00 Clem and Fig both need the pond and the catmint.",
  "22:00 Clem's flap is locked during the evening stroll.",
]

test "r opens the rounds from any page, and r or Esc goes back to the street" {
  var player = Player.new()
  expect player.press("n").contains("r rounds  c Clem  d diary  ? help  q quit")
  _ = player.press(each("", "c", "d", "?"))
  expect player.press("r").contains("Walkways: none")
  expect player.press(each("r", escape)).contains("3 Clem (you)")
}

test "the rounds show only once day 1 is over, and time runs on their page" {
  var player = Player.new()
  run_until(edit player.app, day: 1, hour: 23, minute: 58)
  _ = player.press("r")
  screen = player.wait(1)
  expect screen.contains("23:59") and screen.contains("Watch the street for a day first.")
  expect not screen.contains("Admiral") and not screen.contains("><>")
  expect starts(player.wait(1), :admiral) == [0, 9, 19]
  expect not player.screen().contains("Watch the street")
}

test "the rounds page shows when each cat's outings begin" {
  var player = Player.on_rounds(skips: 3)
  screen = player.screen()
  expect Cat.all.map(cat => starts(screen, cat))
    == [[0, 9, 19], [2, 11, 20], [0, 10, 21], [0, 8, 19], [0, 10, 18], [0, 11, 20]]
}

// One player is on the street and the other on the rounds, and they press the same keys.
test "looking at the rounds changes nothing, and their keys are the street's" (seed: u64) {
  var rng = random.new(seed), watcher = Player.new(), planner = Player.new()
  _ = planner.press("r")
  keys = [up, down, left, right, right.repeat(5), "f", "m", "m", "w", "o", "u", " ", "+", "-", "n"]
  for _ in 0..60 {
    (key, beats) = (keys[rng.below(keys.size)], rng.below(3))
    _ = (watcher.press(key), planner.press(key))
    _ = watcher.wait(beats)
    rounds = planner.wait(beats)
    expect planner.app.street == watcher.app.street and planner.app.tallies == watcher.app.tallies
    expect planner.app.timetable == watcher.app.timetable
    expect (planner.app.cat, planner.app.hour) == (watcher.app.cat, watcher.app.hour)
    expect planner.app.page == :rounds and rounds.lines().has(watcher.answer())
  }
}

test "the snags show only once day 1 is over" {
  var player = Player.on_rounds()
  screen = player.screen()
  expect screen.contains("Watch the street for a day first.")
  expect ["Clashes", "snags", "both need", "locked"].all(words => not screen.contains(words))
  expect player.press("n").contains("Clashes 9, locked flaps 3, meals to learn 0.")
  expect player.press(escape).contains("3 Clem (you)")
}

test "the snags of a street that's left alone are counted and listed" {
  var player = Player.on_rounds(skips: 3)
  expect player.screen().contains("Clashes 8, locked flaps 3, meals to learn 0.")
  expect player.read_snags() == snags_on_day_4
}

test "a walkway takes its garden out of the clashes of the cats that only cross it" {
  var player = Player.on_rounds(skips: 3), lines = copy snags_on_day_4
  expect player.press_at(:duchess, 0, "w").contains("Walkways: pond ")
  lines[4] = "10:00 Clem and Eric both need the sunny shed."
  lines[9] = "21:00 Clem and Fig both need the catmint."
  expect player.read_snags() == lines

  expect player.press_at(:eric, 0, "w").contains("Clashes 7, locked flaps 3, meals to learn 0.")
  lines[0] = "00:00 Duchess and Eric both need the pond."
  _ = lines.remove(9)
  expect player.read_snags() == lines
}

test "a moved meal shows at once what it will do, and moving it back undoes that" {
  var player = Player.on_rounds(skips: 3)
  screen = player.press_at(:eric, 5, "m")
  expect starts(screen, :eric) == [0, 6, 18] and row(screen, "Eric").contains("><>shed??")
  expect screen.contains("Clashes 6, locked flaps 3, meals to learn 1.")
  expect player.read_snags()
    == snags_on_day_4[..4]
      + ["05:00 Eric has yet to learn this hour for breakfast."]
      + snags_on_day_4[6..]

  restored = player.press_at(:eric, 7, "m")
  expect starts(restored, :eric) == [0, 10, 18] and row(restored, "Eric").contains("shed==")
  expect restored.contains("Clashes 8, locked flaps 3, meals to learn 0.")
  expect player.read_snags() == snags_on_day_4
}

test "an outing has one line for its locked flap, at the first hour that's locked" {
  var player = Player.on_rounds(skips: 3)
  lines = snags_on_day_4[..10] + ["21:00 Clem's flap is locked during the evening stroll."]
  expect player.press_at(:clem, 21, "f").contains("locked flaps 3") and player.read_snags() == lines
  _ = player.press_at(:clem, 20, "f")
  expect player.read_snags() == lines
  _ = player.press_at(:clem, 21, "f" + right + "f")
  expect player.read_snags() == snags_on_day_4[..10]
}

test "every snag can be read when every flap is locked" {
  var player = Player.on_rounds(skips: 1)
  for cat in Cat.all {
    for hour in 0..24 {
      if not player.app.street.is_locked(cat, hour) { _ = player.press_at(cat, hour, "f") }
    }
  }

  expect player.screen().contains("Clashes 9, locked flaps 18, meals to learn 0.")
  lines = player.read_snags()
  expect lines.size == 27 and lines == snag.all(player.app.street).map(it => it.words())
  expect lines.last() == "21:00 Clem's flap is locked during the evening stroll."
}

test "the page says how to reach the other snags just when some don't fit" {
  var player = Player.on_rounds(skips: 3)
  (rows, has_hint) = each((29, true), (30, false))
  player.session.resize((80, rows))
  expect player.screen().contains("PgUp and PgDn") == has_hint
  expect player.read_snags() == snags_on_day_4
}
