// The clock's keys and the terminal's size. playing/ has the tests of each page and its keys.
import ./cast { Cat }
import ./testing/key_codes { down, escape, right }
import ./testing/player { Player }
import ./testing/reading { row, snags_on, starts }
import ./testing/time { run_until }

test "time passes at the chosen speed, and not while it's paused" {
  var player = Player.new()
  expect player.wait(10).contains("00:10 >")
  _ = player.press("++++")
  expect player.wait(2).contains("00:34 >>>")
  _ = player.press("- ")
  expect player.wait(5).contains("00:34 paused")
  expect player.press("n").contains("Day 2  00:00")
}

test "a terminal that's too small says so, and time waits for a larger one" {
  var player = Player.new()
  player.session.resize(each((79, 24), (80, 23)))
  _ = player.screen()
  expect player.wait(10).contains("needs a terminal of 80 by 24")
  player.session.resize((120, 40))
  expect player.screen().contains("Day 1  00:00")
}

test "no keys at any size make the view panic" (choices: List<u8>, columns: u8, rows: u8) {
  var player = Player.new()
  for choice in choices.first_items(40) {
    events = player.session.active_events()
    player.session.send_event(events[choice % events.size])
    expect player.wait(1).contains("Out and In Again")
    if player.session.has_quit() { return }
  }

  player.session.resize((columns, rows))
  expect player.screen().lines().size <= rows
}

test "a cat keeps its old round on the day that its meal is moved, and has learned it by the next" {
  var player = Player.on_rounds(skips: 3)
  screen = player.press_at(:eric, 5, "mn")
  expect starts(screen, :eric) == [0, 6, 18] and row(screen, "Eric").contains("><>shed==")
  expect screen.contains("Clashes 6, locked flaps 3, meals to learn 0.")
  expect player.read_diary()
    .has("4 11:59 Eric gets no time at the sunny shed on the morning patrol.")
}

test "a meal that's moved after it has been eaten takes a day longer to learn" {
  var player = Player.on_rounds(skips: 3)
  run_until(edit player.app, day: 4, hour: 12)
  day_5 = player.press_at(:eric, 5, "mn")
  expect day_5.contains("Day 5  00:00") and day_5.contains("meals to learn 1.")
  expect row(day_5, "Eric").contains("><>shed??")
  day_6 = player.press("n")
  expect day_6.contains("meals to learn 0.") and row(day_6, "Eric").contains("><>shed==")
}

test "u undoes an o that opened the flap, and not one that found it open" {
  var player = Player.paused()
  expect player.undo() == "Nothing to undo."
  _ = player.press("oo")
  _ = player.press_at(:fig, 5, "")
  expect player.undo() == "Undone. Clem's flap is locked from 00:00 to 01:00 every day."
  expect player.cursor() == (:clem, 0) and player.shows("C flap  [x][x]")
  _ = player.press_at(:fig, 5, "")
  expect player.undo() == "Nothing to undo." and player.cursor() == (:fig, 5)
}

test "u takes a meal back a move at a time, and its outing with it" {
  var player = Player.on_rounds(skips: 3)
  for hour in [5, 9, 9, 12] { _ = player.press_at(:eric, hour, "m") }
  expect player.undo() == "Undone. Eric's breakfast is now at 05:00."
  expect player.shows("Clashes 6, locked flaps 3, meals to learn 1.")
  expect player.undo() == "Undone. Eric's breakfast is now at 07:00."
  expect player.cursor() == (:eric, 7)
  screen = player.screen()
  expect starts(screen, :eric) == [0, 10, 18] and row(screen, "Eric").contains("shed==")
  expect screen.contains("Clashes 8, locked flaps 3, meals to learn 0.")
}

test "u takes a walkway down or puts it back, and passes over one that was refused" {
  var player = Player.on_rounds(skips: 3)
  for cat in [Cat.duchess, Cat.eric, Cat.biscuit] { _ = player.press_at(cat, 4, "w") }
  expect player.shows("There's no timber left.") and player.shows("Clashes 7,")
  expect player.undo() == "Undone. The walkway past the catmint is down. There's timber for 1 more."
  expect player.cursor() == (:eric, 4) and player.shows("Clashes 8,")
  _ = player.press_at(:duchess, 4, "w")
  expect player.undo() == "Undone. The walkway past the pond is up. There's timber for 1 more."
  expect player.undo() == "Undone. The walkway past the pond is down. There's timber for 2 more."
  expect player.undo() == "Nothing to undo."
}

test "the street and the rounds undo the same changes, and u does nothing on the other pages" {
  var player = Player.on_rounds(skips: 3)
  _ = player.press_at(:clem, 22, "f")
  expect player.press_at(:fig, 15, "m").contains("Clashes 6, locked flaps 2, meals to learn 1.")
  screen = player.press(each("d", "c", "?"))
  before = copy player.app
  expect player.press("u") == screen and player.app == before
  _ = player.press(escape)
  expect player.undo() == "Undone. Fig's supper is now at 17:00."
  _ = player.press_at(:eric, 17, "w")
  expect player.undo() == "Undone. The walkway past the catmint is down. There's timber for 2 more."
  expect player.undo() == "Undone. Clem's flap is locked from 22:00 to 23:00 every day."
  expect player.press("r").contains("Clashes 8, locked flaps 3, meals to learn 0.")
}

test "u reaches back to an earlier day, but the clock, the diary and the timetable don't go back" {
  var player = Player.on_rounds()
  _ = player.press_at(:admiral, 0, "f" + right + "fn")
  timetable = copy player.app.timetable
  expect player.shows("Clashes 11, locked flaps 4, meals to learn 0.")
  expect player.undo() == "Undone. Admiral's flap is open from 01:00 to 02:00 every day."
  expect player.shows("Clashes 11, locked flaps 4, meals to learn 0.")
  screen = player.press("u")
  expect screen.contains("locked flaps 3,") and player.app.timetable == timetable
  expect row(screen, "Out").contains("Day 2  00:00") and row(screen, "Out").contains("█ 22,")
  expect player.read_diary()
    .has("1 01:59 Admiral gets no time at the compost heap on the night prowl.")
}

test "a change to every hour of every flap can be undone" {
  var player = Player.new()
  _ = player.press(" " + (("f" + right).repeat(24) + down).repeat(6))
  for _ in 0..144 { expect player.undo().starts_with("Undone.") }
  for cat in Cat.all {
    for hour in 0..24 {
      is_locked = cat is :clem | :duchess and (hour >= 22 or hour < 6)
      expect player.app.street.is_locked(cat, hour) == is_locked
    }
  }

  expect player.undo() == "Nothing to undo."
}

test "u is in the line of keys that has f, m and w" {
  var player = Player.new()
  expect player.press(each("", "r", "nr"))
    .contains("f flap  m meal  w walkway  o open up for Clem  u undo")
}

test "u waits for a cat to get off the walkway, and works while time runs" {
  var player = Player.new()
  _ = player.press("f")
  _ = player.press_at(:biscuit, 0, "w")
  while player.app.street.place(:admiral) != :walkway(:birds) { player.app.beat() }
  _ = player.press_at(:fig, 5, "")
  street = copy player.app.street
  for _ in 0..2 {
    expect player.undo() == "There was a cat on that walkway. Try again once it has gone by."
    expect player.app.street == street and player.cursor() == (:biscuit, 5)
  }

  while player.app.street.places.has(:walkway(:birds)) { _ = player.wait(1) }
  expect player.undo()
    == "Undone. The walkway past the bird table is down. There's timber for 2 more."
  expect player.undo() == "Undone. Clem's flap is locked from 00:00 to 01:00 every day."
  expect player.app.is_running()
}

test "a cat that has learned a meal's move has to learn that it was undone" {
  var player = Player.on_rounds(skips: 3)
  expect starts(player.press_at(:eric, 5, "mn"), :eric) == [0, 6, 18]
  round = player.app.street.round(:eric)
  expect player.undo() == "Undone. Eric's breakfast is now at 07:00."
  expect player.app.street.round(:eric) == round
  screen = player.screen()
  expect starts(screen, :eric) == [0, 8, 18] and row(screen, "Eric").contains("><>shed??")
  expect row(player.press("n"), "Eric").contains("><>shed==")
  expect player.read_diary().has("6 00:00 Eric now expects breakfast at 07:00.")
}

test "a meal that's undone to an hour already past is served at once" {
  var player = Player.paused(skips: 3)
  _ = player.press_at(:eric, 10, "m")
  run_until(edit player.app, day: 4, hour: 8)
  expect player.undo() == "Undone. Eric's breakfast is now at 07:00, but at 08:00 on day 4."
  _ = player.press("n")
  expect player.read_diary().has("5 00:00 Eric now expects breakfast at 08:00.")
}

test "an undo that comes after the moved meal was eaten says so, and leaves a snag" {
  var player = Player.paused()
  player.set_winning_street()
  expect player.press("n".repeat(8)).contains("Peace has settled on the street, after 8 days.")
  _ = player.press("r")
  _ = player.press_at(:biscuit, 18, "m")
  run_until(edit player.app, day: 9, hour: 23)
  expect player.undo() == "Undone. Biscuit's supper is now at 15:00, but at 18:00 on day 9."
  screen = player.screen()
  expect screen.contains("Clashes 0, locked flaps 0, meals to learn 1.")
  expect snags_on(screen) == ["15:00 Biscuit has yet to learn this hour for supper."]
  expect starts(screen, :biscuit)[2] == 16 and row(screen, "Biscuit").contains("><>shed??")
}

test "an undo that comes a minute before the moved meal leaves nothing to learn" {
  var player = Player.on_rounds(skips: 3)
  _ = player.press_at(:eric, 5, "m")
  run_until(edit player.app, day: 4, hour: 4, minute: 59)
  expect player.undo() == "Undone. Eric's breakfast is now at 07:00."
  expect player.shows("Clashes 8, locked flaps 3, meals to learn 0.")
}

test "a cat learns the hour of a meal that it ate before the undo" {
  var player = Player.on_rounds(skips: 3)
  _ = player.press_at(:eric, 5, "m")
  run_until(edit player.app, day: 4, hour: 6)
  expect player.undo() == "Undone. Eric's breakfast is now at 07:00, but at 05:00 on day 4."
  screen = player.screen()
  expect screen.contains("Clashes 7, locked flaps 3, meals to learn 1.")
  expect starts(screen, :eric) == [0, 8, 18] and row(screen, "Eric").contains("><>shed??")
  _ = player.press("n")
  expect player.read_diary().has("5 00:00 Eric now expects breakfast at 05:00.")
}

test "an undo to an hour already past says when the meal is about to be served" {
  var player = Player.on_rounds(skips: 3)
  _ = player.press_at(:eric, 10, "m")
  (hour, minute) = each((8, 59), (9, 0), (9, 58))
  run_until(edit player.app, day: 4, hour, minute)
  expect player.undo() == "Undone. Eric's breakfast is now at 07:00, but at 09:00 on day 4."
  expect player.shows("Clashes 7, locked flaps 3, meals to learn 1.")
  _ = player.press("n")
  expect player.read_diary().has("5 00:00 Eric now expects breakfast at 09:00.")
}

test "a meal that was served at another hour is one to learn until the food is missed" {
  var player = Player.on_rounds(skips: 3)
  _ = player.press_at(:clem, 5, "m" + (right + "f").repeat(13))
  run_until(edit player.app, day: 4, hour: 5, minute: 30)
  answer = "Clem's breakfast is now at 07:00, but at 05:00 on day 4."
  expect player.press_at(:clem, 7, "m").contains(answer)
  run_until(edit player.app, day: 4, hour: 17, minute: 59)
  expect player.shows("Clashes 8, locked flaps 4, meals to learn 1.")
  run_until(edit player.app, day: 4, hour: 18)
  expect player.shows("meals to learn 0.")
  expect player.read_diary().has("4 18:00 Clem never got in for breakfast.")

  // It was served at that hour all the same.
  expect player.press_at(:clem, 7, "m").contains(answer)
}
