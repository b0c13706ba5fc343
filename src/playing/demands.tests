// Your cat's demands and their explanations, on their own page and in the diary.
import ../testing/key_codes { down, home, left, up }
import ../testing/player { Player }
import ../testing/reading { row }

test "c lists your cat's demands, and d shows the whole diary" {
  var player = Player.new()
  demands = player.press("nnnc")
  expect demands.contains(
    "3 21:14 Clem wants in. She smelled Admiral, who uses the sunny shed at 20:00."
  )
  expect not demands.contains("Standoff")
  expect player.press("d").contains("Standoff")
  expect player.press(home).contains("1 08:09 Standoff by the pond: Duchess sees off Eric.")
  expect player.press("d").contains("3 Clem (you)")
}

test "a day on which your cat missed her turn gives a guess at what she wanted" {
  var player = Player.new()
  expect player.wait(9 * 60).contains("Day 1  09:00")
  expect player.read_diary().has("1 00:06 Clem wants out. Who knows why?")
  _ = player.press("n")
  diary = player.read_diary()
  expect diary.has("1 00:06 Clem wants out. Something to do with the bird table?")
  expect diary.has("1 19:06 Clem wants out. Something to do with the catmint?")
}

test "a demand that's always refused is explained by the turns that she missed" {
  var player = Player.new()
  _ = player.press(left + left + "f")  // Or she'd be locked out, and wouldn't ask at midnight.
  _ = player.press("nn")
  expect player.read_diary().has("1 00:06 Clem wants out. It's her turn at the bird table.")
  _ = player.press("nnnn")
  diary = player.read_diary()
  expect diary.has("6 00:06 Clem wants out. It's her turn at the bird table.")

  // She moved this stroll after one day.
  expect diary.has("1 19:06 Clem wants out. Something to do with the catmint?")
}

test "your cat doesn't turn back from a scent on her way home" {
  var player = Player.new()
  _ = player.press(left.repeat(4) + "f" + up + up + left + "f" + down.repeat(3) + "wn")
  expect player.app.street.is_locked(:clem, 20) and player.app.street.is_locked(:admiral, 19)
  about_clem = player.read_diary().filter(line => line.contains("Clem"))
  at = about_clem.find("1 20:20 Clem wants in. Something to do with Eric?") else panic("no scare")
  expect about_clem[at + 1] == "1 20:55 Clem wants in. Something to do with the catmint?"
}

test "a demand loses its explanation when its day drops off the timetable" {
  // She meets Admiral on the first evening, and he goes on using the shed at that hour.
  var player = Player.new()
  player.session.resize((80, 60))
  _ = player.press("n".repeat(7) + "d")
  expect row(player.press(home), "1 19:21 Clem").contains("wants in. She met Admiral, who uses")
  _ = player.press("n")
  expect row(player.press(home), "1 19:21 Clem").trim() == "1 19:21 Clem wants in."

  // The page of her demands now begins with the second day, whose demands are still explained.
  _ = player.press("c")
  first = player.press(home).lines()[reading.first_demand_row]
  expect first.starts_with("2 00:06 Clem wants out. It's her turn at the bird table.")
}
