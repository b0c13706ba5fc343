// Each day's troubles, and winning the game.
import ../testing/key_codes { right, up }
import ../testing/player { Player }
import ../testing/reading { row, snags_on }

fn Player.shut_outs(edit self, day: Int) -> List<Text> {
  @read_diary().filter(line => line.starts_with("{day} ") and line.contains("shut out"))
}

test "the title bar charts each day's troubles, and says how they're going" {
  var player = Player.new()
  expect row(player.press("n"), "Out").contains("Troubles █ 25, too soon to say")
  expect row(player.press("nn"), "Out").contains("Troubles █▄▃ 8, settling")
  expect row(player.press("nnnn"), "Out").contains("8, not settling")

  shut_in = up + ("f" + right).repeat(24)
  expect row(player.press(shut_in.repeat(3) + "n"), "Out").contains("getting worse")
}

test "the game can be won from the keyboard, and stops to say so" {
  var player = Player.new()
  _ = player.press("nnn")
  player.set_winning_street()
  expect row(player.press("nnn"), "Out").contains("calm day 1 of 3")
  screen = player.press("dnn")  // It's announced on the street, whichever page was showing.
  expect screen.contains("Peace has settled on the street, after 8 days.")
  expect screen.contains("paused") and screen.contains("at peace")
  expect player.press(" n").contains("Day 10  00:00 >")
  expect player.press("n".repeat(10)).contains("Day 20  00:00 >")
}

test "a street that's well arranged comes to have no snags, and then peace" {
  var player = Player.on_rounds()
  player.set_winning_street()
  expect snags_on(player.press("nnnn")) == ["02:00 Biscuit and Clem both need the bird table."]
  screen = player.press("n")
  expect screen.contains("No snags.") and not screen.contains("Clashes") and snags_on(screen) == []
  expect player.press("nn").contains("No snags.")
  peace = player.press("n")
  expect peace.contains("Peace has settled on the street, after 8 days.")
    and peace.contains("(you)")
  expect player.app.tallies[5..].map(day => day.troubles()) == [0, 0, 0]
}

test "peace that's lost can be won back, and is announced again" {
  var player = Player.paused()
  player.set_winning_street()
  expect player.press("n".repeat(8)).contains("at peace")
  expect row(player.press_at(:admiral, 0, "f" + right + "fn"), "Out").ends_with(" 1, getting worse")
  expect row(player.press("uunn"), "Out").ends_with(" 0, calm day 2 of 3")
  _ = player.press("n")
  expect player.answer() == "Peace has settled on the street, after 12 days. Space lets them go on."
}

test "there's no peace while your cat is shut out every night" {
  var player = Player.paused()
  player.set_winning_street()
  _ = player.press_at(:clem, 22, ("f" + right).repeat(8))
  for _ in 0..10 { expect not player.press("n").contains("Peace has settled") }
  expect player.app.tallies[4..].map(day => day.troubles()) == [2; 6]
  expect player.shut_outs(day: 9) == [
    "9 02:52 Clem has been shut out for an hour.",
    "9 23:52 Clem has been shut out for an hour.",
  ]

  for hour in [22, 1] { _ = player.press_at(:clem, hour, "f") }
  expect player.press("nnn").contains("Peace has settled on the street, after 13 days.")
}

test "any cat's long wait to get in is one trouble, and a short wait is none" {
  var player = Player.paused()
  player.set_winning_street()
  _ = player.press("n".repeat(8))
  _ = player.press_at(:admiral, 1, ("f" + right).repeat(4))
  _ = player.press_at(:clem, 11, "fn")
  expect player.app.tallies[8].troubles() == 5
  expect player.shut_outs(day: 9) == ["9 02:52 Admiral has been shut out for an hour."]
  expect player.read_diary().any(line => line.starts_with("9 11:52 Clem wants in."))
}

test "a night prowl that's scared off its first hour doesn't get stuck between the others" {
  var player = Player.paused()
  _ = player.press_at(:duchess, 0, ("f" + right).repeat(3))
  for _ in 0..2 { _ = player.press_at(:eric, 0, "fnnn") }
  expect player.read_diary()
    .has("7 00:00 Duchess moves the night prowl to 00:00 after smelling Eric.")
  player.set_winning_street()
  expect player.press("n".repeat(6)).contains("Peace has settled on the street, after 12 days.")
  expect player.press("r").contains("No snags.")
}
