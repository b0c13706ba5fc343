// A Session runs the view with no terminal.
import ./cast { Cat }

type Player { app: App, session: ui.Session }

fn Player.new() -> Player {
  var player = Player { app: App.new(), session: ui.Session.new((80, 24)) }
  _ = player.screen()
  player
}

fn Player.screen(edit self) -> Text {
  frame = @session.render((edit provider) => with ui.View = edit provider { show(edit @app) })
  frame.text()
}

// Returns the text on the screen afterwards.
fn Player.press(edit self, keys: Str) -> Text {
  @session.send_keys(keys)
  @screen()
}

fn Player.wait(edit self, beats: Size) -> Text {
  for _ in 0..beats {
    @session.advance(beat)
    _ = @screen()
  }

  @screen()
}

test "the street starts with six cats asleep" {
  var player = Player.new()
  screen = player.screen()
  expect screen.contains("Day 1  00:00") and screen.contains("3 Clem (you)")
  expect Cat.all.all(cat => screen.contains("=-{cat.initial()}-= z"))
}

test "time passes at the chosen speed, and not while it's paused" {
  var player = Player.new()
  expect player.wait(10).contains("00:10 >")
  _ = player.press("++++")
  expect player.wait(2).contains("00:34 >>>")
  _ = player.press("- ")
  expect player.wait(5).contains("00:34 paused")
  expect player.press("n").contains("Day 2  00:00")
}

test "a cat that's out is drawn in the garden, and one that's shut in asks at the flap" {
  var player = Player.new()
  screen = player.wait(30)
  expect screen.lines()[1..5].any(line => line.contains("=^F^=")) and not screen.contains("=-F-=")
  expect screen.contains("=^C^= mew")
}

test "a standoff is drawn, and its scent has faded by breakfast" {
  var player = Player.new()
  screen = player.wait(20)
  expect screen.contains("*^A^* hss") and screen.contains("*^B^* hss") and screen.contains("•")
  later = player.wait(4 * 60)
  expect later.contains("·") and not later.contains("•")
  expect not player.wait(100).contains("·")
}
