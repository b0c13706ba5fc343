// The help page.
import ../testing/player { Player }

test "space leaves the opening help, and time runs" {
  var player = Player.opening()
  expect player.shows("Six cats") and player.press(" ").contains("3 Clem (you)")
  expect player.wait(1).lines()[0].ends_with("00:01 >")
}

test "the help fits on the screen, and time waits for it" {
  var player = Player.new()
  _ = player.press("?")
  screen = player.wait(10)
  expect screen.contains("00:00 paused") and screen.contains("Six cats")
  expect screen.contains("timber for two.") and not screen.contains("┃")
  expect screen.contains(
    "u undoes your latest change, then the one before. It doesn't turn back time."
  )
}

test "the help explains the rounds page, and the street's signs" {
  var player = Player.new()
  words = player.press("?").words().list().join(" ")
  for phrase in [
    "r shows all six rounds",
    "the snags",
    "↕4 is four in one hour",
    "><> is a mealtime",
  ] {
    expect words.contains(phrase)
  }
}

test "the help says that a cat that's shut out spoils peace" {
  var player = Player.new()
  expect player.press("?").words().list().join(" ").contains("no cat shut out for an hour")
}
