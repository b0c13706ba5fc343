// The first game that README.md shows, a step at a time.
import ../testing/key_codes { down, enter, escape, right }
import ../testing/player { Player }
import ../testing/reading { row, snags_on }

test "the first game runs as shown, however long it takes the player to pause" {
  var player = Player.opening()
  expect player.press(enter).contains("3 Clem (you)")
  expect player.wait(6).contains("1 00:06 Clem wants out. Who knows why?")
  _ = player.wait(each(0, 600))
  expect player.press(" nnn").lines()[0]
    == "Out and In Again  Day 4  00:00 paused Troubles █▄▃ 8, settling"

  expect player.press("c")
    .contains("3 21:14 Clem wants in. She smelled Admiral, who uses the sunny shed at 20:00.")

  screen = player.press("r")
  expect screen.contains("Clashes 8, locked flaps 3, meals to learn 0.")
  expect snags_on(screen).has("10:00 Clem and Eric both need the sunny shed and the pond.")

  _ = player.press(down.repeat(2) + right.repeat(5) + "m")
  expect player.answer() == "Eric's breakfast is now at 05:00."
  expect player.shows("Clashes 6, locked flaps 3, meals to learn 1.")
  expect row(player.screen(), "Eric").contains("shed??")

  day_5 = player.press("n")
  expect day_5.contains("Clashes 6, locked flaps 3, meals to learn 0.")
  expect row(day_5, "Eric").contains("shed==")
  expect player.press(escape).contains("5 00:00 Eric now expects breakfast at 05:00.")
}
