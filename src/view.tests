// The clock's keys and the terminal's size. playing/ has the tests of each page and its keys.
import ./testing/player { Player }

test "time passes at the chosen speed, and not while it's paused" {
  var player = Player.new()
  expect player.wait(10).contains("00:10 >")
  _ = player.press("++++")
  expect player.wait(2).contains("00:34 >>>")
  _ = player.press("- ")
  expect player.wait(5).contains("00:34 paused")
  expect player.press("n").contains("Day 2  00:00")
}

test "= speeds time up and - slows it down, as far as the fastest and the slowest" {
  var player = Player.new()
  for arrows in [">>", ">>>", ">>>"] { expect player.press("=").lines()[0].ends_with(" {arrows}") }
  for arrows in [">>", ">", ">"] { expect player.press("-").lines()[0].ends_with(" {arrows}") }
}

test "a terminal that's too small says so, and time waits for a larger one" {
  var player = Player.new()
  player.session.resize(each((79, 24), (80, 23)))
  _ = player.screen()
  expect player.wait(10).contains("needs a terminal of 80 by 24")
  player.session.resize((120, 40))
  expect player.screen().contains("Day 1  00:00")
}

test "no keys at any size make the view panic" (choices: List<u8>, columns: u8, rows: u8) {
  var player = Player.new()
  for choice in choices.first_items(40) {
    events = player.session.active_events()
    player.session.send_event(events[choice % events.size])
    expect player.wait(1).contains("Out and In Again")
    if player.session.has_quit() { return }
  }

  player.session.resize((columns, rows))
  expect player.screen().lines().size <= rows
}
