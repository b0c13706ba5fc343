// When a cat learns a meal that m or u has moved, and what the game says of it until then.
import ../testing/key_codes { right }
import ../testing/player { Player }
import ../testing/reading { row, snags_on, starts }
import ../testing/time { run_until }

test "a cat keeps its old round on the day that its meal is moved, and has learned it by the next" {
  var player = Player.on_rounds(skips: 3)
  screen = player.press_at(:eric, 5, "mn")
  expect starts(screen, :eric) == [0, 6, 18] and row(screen, "Eric").contains("><>shed==")
  expect screen.contains("Clashes 6, locked flaps 3, meals to learn 0.")
  expect player.read_diary()
    .has("4 11:59 Eric gets no time at the sunny shed on the morning patrol.")
}

test "a meal that's moved after it has been eaten takes a day longer to learn" {
  var player = Player.on_rounds(skips: 3)
  run_until(edit player.app, day: 4, hour: 12)
  day_5 = player.press_at(:eric, 5, "mn")
  expect day_5.contains("Day 5  00:00") and day_5.contains("meals to learn 1.")
  expect row(day_5, "Eric").contains("><>shed??")
  day_6 = player.press("n")
  expect day_6.contains("meals to learn 0.") and row(day_6, "Eric").contains("><>shed==")
}

test "a meal that's moved to an hour already past is learned as served, and then as set" {
  var player = Player.paused(skips: 3)
  run_until(edit player.app, day: 4, hour: 16, minute: 30)
  _ = player.press_at(:admiral, 15, "m")
  expect player.answer() == "Admiral's supper is now at 15:00, but at 16:00 on day 4."
  _ = player.press("nn")
  expect player.read_diary().filter(line => line.contains("now expects")) == [
    "5 00:00 Admiral now expects supper at 16:00.",
    "6 00:00 Admiral now expects supper at 15:00.",
  ]
}

test "a meal that was served at another hour is one to learn until the food is missed" {
  var player = Player.on_rounds(skips: 3)
  _ = player.press_at(:clem, 5, "m" + (right + "f").repeat(13))
  run_until(edit player.app, day: 4, hour: 5, minute: 30)
  answer = "Clem's breakfast is now at 07:00, but at 05:00 on day 4."
  expect player.press_at(:clem, 7, "m").contains(answer)
  run_until(edit player.app, day: 4, hour: 17, minute: 59)
  expect player.shows("Clashes 8, locked flaps 4, meals to learn 1.")
  run_until(edit player.app, day: 4, hour: 18)
  expect player.shows("meals to learn 0.")
  expect player.read_diary().has("4 18:00 Clem never got in for breakfast.")

  // It was served at that hour all the same.
  expect player.press_at(:clem, 7, "m").contains(answer)
}

test "a cat that has learned a meal's move has to learn that it was undone" {
  var player = Player.on_rounds(skips: 3)
  expect starts(player.press_at(:eric, 5, "mn"), :eric) == [0, 6, 18]
  round = player.app.street.round(:eric)
  expect player.undo() == "Undone. Eric's breakfast is now at 07:00."
  expect player.app.street.round(:eric) == round
  screen = player.screen()
  expect starts(screen, :eric) == [0, 8, 18] and row(screen, "Eric").contains("><>shed??")
  expect row(player.press("n"), "Eric").contains("><>shed==")
  expect player.read_diary().has("6 00:00 Eric now expects breakfast at 07:00.")
}

test "an undo that comes a minute before the moved meal leaves nothing to learn" {
  var player = Player.on_rounds(skips: 3)
  _ = player.press_at(:eric, 5, "m")
  run_until(edit player.app, day: 4, hour: 4, minute: 59)
  expect player.undo() == "Undone. Eric's breakfast is now at 07:00."
  expect player.shows("Clashes 8, locked flaps 3, meals to learn 0.")
}

test "a meal that's moved and undone after it was eaten at the old hour leaves nothing to learn" {
  var player = Player.on_rounds(skips: 3)
  run_until(edit player.app, day: 4, hour: 12)
  _ = player.press_at(:eric, 5, "m")
  expect player.answer() == "Eric's breakfast is now at 05:00, but at 07:00 on day 4."
  expect player.shows("Clashes 6, locked flaps 3, meals to learn 1.")
  expect player.undo() == "Undone. Eric's breakfast is now at 07:00."
  screen = player.screen()
  expect screen.contains("Clashes 8, locked flaps 3, meals to learn 0.")
  expect starts(screen, :eric) == [0, 10, 18] and row(screen, "Eric").contains("shed==")
}

test "a cat learns the hour of a meal that it ate before the undo" {
  var player = Player.on_rounds(skips: 3)
  _ = player.press_at(:eric, 5, "m")
  run_until(edit player.app, day: 4, hour: 6)
  expect player.undo() == "Undone. Eric's breakfast is now at 07:00, but at 05:00 on day 4."
  screen = player.screen()
  expect screen.contains("Clashes 7, locked flaps 3, meals to learn 1.")
  expect starts(screen, :eric) == [0, 8, 18] and row(screen, "Eric").contains("><>shed??")
  _ = player.press("n")
  expect player.read_diary().has("5 00:00 Eric now expects breakfast at 05:00.")
}

test "an undo that comes after the moved meal was eaten says so, and leaves a snag" {
  var player = Player.paused()
  player.set_winning_street()
  expect player.press("n".repeat(8)).contains("Peace has settled on the street, after 8 days.")
  _ = player.press("r")
  _ = player.press_at(:biscuit, 18, "m")
  run_until(edit player.app, day: 9, hour: 23)
  expect player.undo() == "Undone. Biscuit's supper is now at 15:00, but at 18:00 on day 9."
  screen = player.screen()
  expect screen.contains("Clashes 0, locked flaps 0, meals to learn 1.")
  expect snags_on(screen) == ["15:00 Biscuit has yet to learn this hour for supper."]
  expect starts(screen, :biscuit)[2] == 16 and row(screen, "Biscuit").contains("><>shed??")
}

test "a meal that's undone to an hour already past is served at once" {
  var player = Player.paused(skips: 3)
  _ = player.press_at(:eric, 10, "m")
  run_until(edit player.app, day: 4, hour: 8)
  expect player.undo() == "Undone. Eric's breakfast is now at 07:00, but at 08:00 on day 4."
  _ = player.press("n")
  expect player.read_diary().has("5 00:00 Eric now expects breakfast at 08:00.")
}

test "an undo to an hour already past says when the meal is about to be served" {
  var player = Player.on_rounds(skips: 3)
  _ = player.press_at(:eric, 10, "m")
  (hour, minute) = each((8, 59), (9, 0), (9, 58))
  run_until(edit player.app, day: 4, hour, minute)
  expect player.undo() == "Undone. Eric's breakfast is now at 07:00, but at 09:00 on day 4."
  expect player.shows("Clashes 7, locked flaps 3, meals to learn 1.")
  _ = player.press("n")
  expect player.read_diary().has("5 00:00 Eric now expects breakfast at 09:00.")
}
