// The keys that change the street: f, m, w and o.
import ../testing/key_codes { down, escape, left, right, up }
import ../testing/player { Player }
import ../testing/reading { row }
import ../testing/time { run_until }

test "f unlocks the flap at the cursor's hour, and the cat goes out" {
  var player = Player.new()
  expect row(player.wait(30), "C flap").starts_with("C flap  [x][x]")
  screen = player.press("f")
  expect row(screen, "C flap").starts_with("C flap  [ ][x]")
  expect screen.contains("Clem's flap is open from 00:00 to 01:00 every day.")
  expect player.wait(1).lines()[4].contains("=^C^=")
}

test "f locks the flap of the house at the cursor, and no other" {
  var player = Player.new()
  screen = player.press(up + right + "f")
  expect screen.contains("Biscuit's flap is locked from 01:00 to 02:00 every day.")
  expect row(screen, "B flap").starts_with("B flap  [ ][x][ ]")
  expect row(player.press(up), "A flap").starts_with("A flap  [ ][ ][ ]")
}

test "m moves whichever meal can be served at the cursor's hour" {
  var player = Player.new()
  expect player.press("m").contains("breakfast from 05:00 to 10:00, and supper from 15:00 to 19:00")
  expect player.press(right.repeat(5) + "m").contains("Clem's breakfast is now at 05:00.")
  screen = player.press(right.repeat(14) + "m")
  expect screen.contains("Clem's supper is now at 19:00.")
  expect row(screen, "C meals").words().list()
    == ["C", "meals", "><>---------------", "------------><>"]
}

test "w puts a walkway up or takes it down, or says why it can't" {
  var player = Player.new()
  expect player.press(up + "w").contains("╒════════════╕")
  expect player.press(down + down + "w").contains("past the pond is up. There's timber for 0 more.")
  expect player.press(down + "w").contains("no timber left")
  expect player.press(down + "w").contains("end of the row")
  expect not player.press(up + up + "w" + up + up + "w").contains("═")
}

test "w wastes no timber on the shed, and says so even when there's none left" {
  var player = Player.new()
  refusal = "No cat needs to get past the sunny shed."
  screen = player.press("w")
  expect screen.contains(refusal) and not screen.contains("═")
  expect player.press(up + "w").contains("past the bird table is up. There's timber for 1 more.")
  expect player.press(down + down + "w").contains("pond is up. There's timber for 0 more.")
  expect player.press(up + "w").contains(refusal)
  expect player.press(down + down + "w")
    .contains("There's no timber left. Take another walkway down first.")
}

test "w has its own answer at the ends of the row" {
  var player = Player.new()
  expect player.press(up.repeat(each(2, 3)) + "w")
    .contains("No cat needs to get past a garden at the end of the row.")
}

test "o answers your cat, wherever the cursor is" {
  var player = Player.new()
  expect player.wait(10).contains("1 00:06 Clem wants out. Who knows why?")
  expect row(player.press(down + right + "o"), "C flap").starts_with("C flap  [ ][x]")
  expect player.press("o").contains("already open")
}

test "o opens the flap for the hour that it is, even the day's last" {
  var player = Player.paused()
  run_until(edit player.app, day: 1, hour: 23, minute: 10)
  _ = player.press("o")
  expect player.answer() == "Clem's flap is open from 23:00 to 24:00 every day."
  _ = player.press("o")
  expect player.answer()
    == "The flap is already open from 23:00 to 24:00. Clem just likes you to know."
}

test "these keys and the cursor's do nothing on the page of your cat's demands" {
  var player = Player.paused(skips: 12)
  screen = player.press("c")
  for key in ["f", "m", "w", "o", left, right] { expect player.press(key) == screen }
  _ = player.press(escape)
  expect player.undo() == "Nothing to undo."
}
