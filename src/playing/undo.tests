// Taking changes back with u. learning.tests has what the cats make of a meal that's taken back.
import ../cast { Cat }
import ../testing/key_codes { down, escape, right }
import ../testing/player { Player }
import ../testing/reading { row, starts }

test "u is in the line of keys that has f, m and w" {
  var player = Player.new()
  expect player.press(each("", "r", "nr"))
    .contains("f flap  m meal  w walkway  o open up for Clem  u undo")
}

test "u undoes an o that opened the flap, and not one that found it open" {
  var player = Player.paused()
  expect player.undo() == "Nothing to undo."
  _ = player.press("oo")
  _ = player.press_at(:fig, 5, "")
  expect player.undo() == "Undone. Clem's flap is locked from 00:00 to 01:00 every day."
  expect player.cursor() == (:clem, 0) and player.shows("C flap  [x][x]")
  _ = player.press_at(:fig, 5, "")
  expect player.undo() == "Nothing to undo." and player.cursor() == (:fig, 5)
}

test "u takes a meal back a move at a time, and its outing with it" {
  var player = Player.on_rounds(skips: 3)
  for hour in [5, 9, 9, 12] { _ = player.press_at(:eric, hour, "m") }
  expect player.undo() == "Undone. Eric's breakfast is now at 05:00."
  expect player.shows("Clashes 6, locked flaps 3, meals to learn 1.")
  expect player.undo() == "Undone. Eric's breakfast is now at 07:00."
  expect player.cursor() == (:eric, 7)
  screen = player.screen()
  expect starts(screen, :eric) == [0, 10, 18] and row(screen, "Eric").contains("shed==")
  expect screen.contains("Clashes 8, locked flaps 3, meals to learn 0.")
}

test "u takes a walkway down or puts it back, and passes over one that was refused" {
  var player = Player.on_rounds(skips: 3)
  for cat in [Cat.duchess, Cat.eric, Cat.biscuit] { _ = player.press_at(cat, 4, "w") }
  expect player.shows("There's no timber left.") and player.shows("Clashes 7,")
  expect player.undo() == "Undone. The walkway past the catmint is down. There's timber for 1 more."
  expect player.cursor() == (:eric, 4) and player.shows("Clashes 8,")
  _ = player.press_at(:duchess, 4, "w")
  expect player.undo() == "Undone. The walkway past the pond is up. There's timber for 1 more."
  expect player.undo() == "Undone. The walkway past the pond is down. There's timber for 2 more."
  expect player.undo() == "Nothing to undo."
}

test "u waits for a cat to get off the walkway, and works while time runs" {
  var player = Player.new()
  _ = player.press("f")
  _ = player.press_at(:biscuit, 0, "w")
  while player.app.street.place(:admiral) != :walkway(:birds) { player.app.beat() }
  _ = player.press_at(:fig, 5, "")
  street = copy player.app.street
  for _ in 0..2 {
    expect player.undo() == "There was a cat on that walkway. Try again once it has gone by."
    expect player.app.street == street and player.cursor() == (:biscuit, 5)
  }

  while player.app.street.places.has(:walkway(:birds)) { _ = player.wait(1) }
  expect player.undo()
    == "Undone. The walkway past the bird table is down. There's timber for 2 more."
  expect player.undo() == "Undone. Clem's flap is locked from 00:00 to 01:00 every day."
  expect player.app.is_running()
}

test "the street and the rounds undo the same changes, and u does nothing on the other pages" {
  var player = Player.on_rounds(skips: 3)
  _ = player.press_at(:clem, 22, "f")
  expect player.press_at(:fig, 15, "m").contains("Clashes 6, locked flaps 2, meals to learn 1.")
  screen = player.press(each("d", "c", "?"))
  before = copy player.app
  expect player.press("u") == screen and player.app == before
  _ = player.press(escape)
  expect player.undo() == "Undone. Fig's supper is now at 17:00."
  _ = player.press_at(:eric, 17, "w")
  expect player.undo() == "Undone. The walkway past the catmint is down. There's timber for 2 more."
  expect player.undo() == "Undone. Clem's flap is locked from 22:00 to 23:00 every day."
  expect player.press("r").contains("Clashes 8, locked flaps 3, meals to learn 0.")
}

test "u reaches back to an earlier day, but the clock, the diary and the timetable don't go back" {
  var player = Player.on_rounds()
  _ = player.press_at(:admiral, 0, "f" + right + "fn")
  timetable = copy player.app.timetable
  expect player.shows("Clashes 11, locked flaps 4, meals to learn 0.")
  expect player.undo() == "Undone. Admiral's flap is open from 01:00 to 02:00 every day."
  expect player.shows("Clashes 11, locked flaps 4, meals to learn 0.")
  screen = player.press("u")
  expect screen.contains("locked flaps 3,") and player.app.timetable == timetable
  expect row(screen, "Out").contains("Day 2  00:00") and row(screen, "Out").contains("█ 22,")
  expect player.read_diary()
    .has("1 01:59 Admiral gets no time at the compost heap on the night prowl.")
}

test "a change to every hour of every flap can be undone" {
  var player = Player.new()
  _ = player.press(" " + (("f" + right).repeat(24) + down).repeat(6))
  for _ in 0..144 { expect player.undo().starts_with("Undone.") }
  for cat in Cat.all {
    for hour in 0..24 {
      is_locked = cat is :clem | :duchess and (hour >= 22 or hour < 6)
      expect player.app.street.is_locked(cat, hour) == is_locked
    }
  }

  expect player.undo() == "Nothing to undo."
}
