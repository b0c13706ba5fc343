// The picture of the street, and the timetable under it.
import ../cast { Cat }
import ../picture
import ../testing/key_codes { down, left, right, up }
import ../testing/player { Player }
import ../testing/reading { row, slot }

// Only the picture of the street.
fn gardens(screen: Str) -> Text { screen.lines()[1..1 + picture.height].join("\n") }

test "the street starts with six cats asleep" {
  var player = Player.new()
  screen = player.screen()
  expect screen.contains("Day 1  00:00") and screen.contains("3 Clem (you)")
  expect Cat.all.all(cat => screen.contains("=-{cat.initial()}-= z"))
}

test "a cat that's out is drawn in the garden, and one that's shut in asks at the flap" {
  var player = Player.new()
  screen = player.wait(30)
  expect screen.lines()[1..5].any(line => line.contains("=^F^=")) and not screen.contains("=-F-=")
  expect screen.contains("=^C^= mew")
}

test "a standoff is drawn, and its scent has faded by breakfast" {
  var player = Player.new()
  screen = player.wait(20)
  expect screen.contains("*^A^* hss") and screen.contains("*^B^*") and screen.contains("•")
  later = gardens(player.wait(4 * 60))
  expect later.contains("·") and not later.contains("•")
  expect not gardens(player.wait(100)).contains("·")
}

test "the timetable starts empty, and shows who stayed and who passed" {
  var player = Player.new()
  expect row(player.screen(), "1 heap").trim() == "1 heap  ·"
  expect row(player.press("nn"), "1 heap").starts_with("1 heap  ·  A  B  B  ·  ·  ·  ·  ·  a  a  ")
}

test "the line under the timetable counts the days on which each cat used the cursor's slot" {
  var player = Player.new()
  expect player.screen().contains("The sunny shed at 00:00: still watching.")
  expect player.press("nnn" + up + up).contains("heap at 00:00, in 3 days: Admiral 3, Biscuit 1")
  expect player.press(up + left).contains("The long grass at 23:00, in 3 days: nobody")
  expect player.press(down + right + right).contains("The compost heap at 01:00")
}

test "a missed outing is marked where the cat wanted to be" {
  var player = Player.new()
  screen = player.press("n" + up + up + up + right)
  expect row(screen, "6 grass").starts_with("6 grass ·  F! ")
  expect screen.contains("The long grass at 01:00: Duchess missed a turn.")
}

test "a missed outing is marked even in a crowded slot" {
  var player = Player.new()
  screen = player.press(down + right.repeat(8) + "fn" + up + right)
  expect slot(screen, "3 shed", 9) == "c+!" and slot(screen, "4 pond", 9) == "de!"
  expect screen.contains("The sunny shed at 09:00: Eric missed a turn.")
}

test "the line under the timetable names both cats that missed a turn in one slot" {
  var player = Player.new()
  screen = player.press(up + up + "f" + right + "f" + down + "f" + left + "fn" + up + right)
  expect slot(screen, "1 heap", 1) == "!! "
  expect screen.contains("The compost heap at 01:00: Admiral and Biscuit missed a turn.")
}

test "the last day's demands are arrows under the timetable" {
  var player = Player.new()
  expect row(player.press("nnn"), "C asks").words().list() == ["C", "asks", "↓", "↕4", "↑↓", "↑↓↑↓"]
}

test "yesterday's arrows go when their hour comes round again" {
  var player = Player.new()
  expect row(player.wait(10), "C asks").starts_with("C asks  ↑")
  expect row(player.press("n"), "C asks").starts_with("C asks     ")
}
