// Reads the drawn timetable back, and compares it with the record that the audit checks.
import random
import ./timetable { Slot }
import ./testing/reading { cells_of }
import ./testing/time { pass }

// What the help says that a slot looks like.
fn lettering(slot: Slot) -> Text {
  var text = ""
  for index, minutes in slot.minutes {
    if minutes > 0 {
      text.push(if minutes >= 20 { "ABCDEF"[index] } else { "abcdef"[index] })
    }
  }

  text.add("!".repeat(slot.was_missed_by.count(is_missed => is_missed)))
  if text.is_empty() { return "·" }
  if text.size <= 3 { return text }
  if text.has('!') { "{text[..1]}+!" } else { "{text[..2]}+" }
}

// Whatever else is in a slot, the player can find each outing that the diary has as missed.
fn check_missed_outings(app: App, frame: Frame) {
  for entry in app.street.diary.filter(entry => app.street.now / 60 - entry.at / 60 < 24) {
    :missed_outing(cat, outing) = entry.event else continue
    row = cells_of(frame.runs()[Int(cat.haunt(outing)) + 1])
    expect row[8 + 3 * (entry.at / 60 % 24)..].first_items(3).any(cell => cell.text == "!")
  }
}

// With the cursor on any slot, the line below names just the cats that missed a turn there.
fn check_cursor_words(edit app: App) {
  for _ in Garden.all {
    for _ in 0..24 {
      slot = app.timetable.latest(app.cat.home, app.hour) else panic("a watched hour is missing")
      words = cursor_words(app)
      named = Cat.all.map(cat => words.contains(cat.title) and words.ends_with("missed a turn."))
      expect named == slot.was_missed_by
      app.move_cursor(houses: 0, hours: 1)
    }

    app.move_cursor(houses: 1, hours: 0)
  }
}

// Returns the text of every slot.
fn check_drawing(app: App) -> List<Text> {
  var frame = Frame.new((80, height)), texts = List<Text>()
  draw(edit frame, app)
  check_missed_outings(app, frame)
  for garden in Garden.all {
    row = cells_of(frame.runs()[Int(garden) + 1])
    for hour in 0..24 {
      slot = app.timetable.latest(garden, hour) else panic("a watched hour is missing")
      day_before = app.timetable.latest(garden, hour, days_earlier: 1) else Slot {}
      cells = row[8 + 3 * hour..].first_items(3)
      text = cells.map(cell => cell.text).join("")
      expect text.trim() == lettering(slot)
      texts.push(text)

      missed = Cat.all.filter(cat => slot.was_missed_by[Int(cat)])
      colors = cells.filter(cell => cell.text == "!").map(cell => cell.style.color)
      expect colors == missed.first_items(colors.size).map(cat => palette.coat(cat))
      for cell in cells {
        expect (cell.style.background == palette.standoff) == slot.had_standoff
        if "abcdef".find_bytes(cell.text.lower_ascii()) is some(index) {
          expect cell.style.bold == (day_before.minutes[index] > 0)
        }
      }
    }
  }

  texts
}

test "every slot is drawn as it's recorded, even on a crowded street" {
  var app = App.new(), texts = List<Text>()
  app.move_cursor(houses: 1, hours: 8)
  app.toggle_flap()  // This makes Duchess late, and one slot too full for its three columns.
  for _ in 0..4 {
    app.skip_to_tomorrow()
    texts.append(check_drawing(app))
  }

  for sign in ["!", "A", "a", "+"] { expect texts.any(text => text.contains(sign)) }
}

// Locks flaps and moves meals at random, and returns the text of each slot that was drawn.
fn check_meddling(seed: u64) -> List<Text> {
  var rng = random.new(seed), app = App.new(), texts = List<Text>()
  for _ in 0..4 {
    for _ in 0..12 {
      app.move_cursor(houses: rng.below(6), hours: rng.below(24))
      if rng.below(3) == 0 { app.move_meal() } else { app.toggle_flap() }
    }

    app.skip_to_tomorrow()
    pass(edit app, minutes: rng.below(1440))
    check_cursor_words(edit app)
    texts.append(check_drawing(app))
  }

  texts
}

test "every slot is drawn as it's recorded, whatever the player does" (seed: u64) {
  _ = check_meddling(seed)
}

test "some of those games have a crowded slot" {
  expect check_meddling(each(2, 9, 24)).any(text => text.ends_with("+!"))
}

// Digits stand for different cats' `!`. No garden on this street gets four cats in an hour.
fn fitted(cats: Str, misses: Str) -> Text {
  signs = [cats, misses].map(text => text.char_list().map(char => Run { text: "{char}" }))
  fit(signs[0], signs[1], more: Run { text: "+" }).map(run => run.text).join("")
}

test fitted {
  "abc", ""  => "abc"
  "abcd", "" => "ab+"
  "a", "12"  => "a12"
  "ab", "12" => "a+1"
  "abc", "1" => "a+1"
}

test "a crowded slot's ! has the color of the cat that missed, and not of one that was there" {
  var app = App.new()
  app.move_cursor(houses: 1, hours: 8)
  app.toggle_flap()
  app.skip_to_tomorrow()
  last = slot_runs(app, :shed, 9).last()
  expect last?.text == "!" and last?.style.color == palette.coat(:eric)
}

test "the cursor fills its slot, even one that hasn't been watched yet" {
  var app = App.new(), frame = Frame.new((80, height))
  app.move_cursor(houses: 1, hours: 5)
  draw(edit frame, app)
  row = cells_of(frame.runs()[Int(Garden.pond) + 1])
  expect row.find_last_where(cell => cell.style.reverse) == 8 + 3 * 5 + 2
  expect row[8..].count(cell => cell.style.reverse) == 3
}
