// Scrolling the diary, your cat's demands and the snags.
import random
import ../cast { Cat }
import ../snag
import ../testing/key_codes { page_down, page_up, up }
import ../testing/player { Player }
import ../testing/reading { snags_on }
import ../testing/time { skip_days }

test "a long entry can be read to its end after a thousand days" {
  set_time_limit(120s)
  var player = Player.new()
  skip_days(edit player.app, 1000)
  for page in ["c", "d"] {
    _ = player.press(page)
    _ = player.press(up + up)  // In the diary, it begins just above the last screenful.
    words = player.listed().join(" ").words().list().join(" ")
    expect words.contains(
      "1000 10:14 Clem wants in. She smelled Duchess, who uses the sunny shed at 09:00."
    )
  }
}

test "your cat's demands keep their top row at midnight, until it's too old to be listed" {
  var player = Player.paused(skips: 12)
  _ = player.press("c" + page_up + page_up)
  for _ in 0..=3 {
    expect player.listed()[0].starts_with("9 22:52")
    _ = player.press("n")
  }

  expect player.listed()[0].starts_with("10 01:52")
}

test "your cat's demands keep their top row through quick keys, running time and a resize" {
  var player = Player.paused(skips: 12)
  _ = player.press("c" + page_up + page_up + "nn ++")
  expect player.wait(130).contains("Day 16") and player.listed()[0].starts_with("9 22:52")
  player.session.resize((120, 30))
  expect player.listed()[0].starts_with("9 22:52")
}

test "the snags stay scrolled as they change, and begin at the top when their page is opened" {
  var player = Player.on_rounds(skips: 3)
  expect snags_on(player.press(page_down))[0]
    == "10:00 Clem and Eric both need the sunny shed and the pond."
  expect snags_on(player.press_at(:duchess, 0, "w"))[0]
    == "10:00 Clem and Eric both need the sunny shed."
  _ = player.press("r")
  expect snags_on(player.press("r"))[0]
    == "00:00 Duchess and Eric both need the pond and the catmint."
}

test "the list of snags is full and can all be read, wherever it was scrolled to when it changed" (
  seed: u64,
) {
  var rng = random.new(seed), player = Player.on_rounds(skips: 1)
  for _ in 0..6 {
    _ = player.press(page_down.repeat(rng.below(6)))
    for _ in 0..6 {
      _ = player.press_at(
        Cat.all[rng.below(6)],
        rng.below(24),
        ["f", "m", "m", "w", "n"][rng.below(5)],
      )
    }

    lines = snag.all(player.app.street).map(it => it.words())
    expect snags_on(player.screen()).size == min(lines.size, 5) and player.read_snags() == lines
  }
}
