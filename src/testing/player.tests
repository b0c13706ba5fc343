// Plays the game by its keys, and reads its screen. A Session runs the view with no terminal.
import extra/term_ui as ui
import ../app { App }
import ../cast { Cat }
import ../view
import ./key_codes { down, enter, page_down, page_up, right }
import ./reading { list_from, scroll_through, snags_on }
import ./winning

pub type Player { pub app: App, pub session: ui.Session }

// A new game as it opens, on the help.
pub fn Player.opening() -> Player { Player { app: App.new(), session: ui.Session.new((80, 24)) } }

// A new game on the street page, with time running.
pub fn Player.new() -> Player {
  var player = Player.opening()
  _ = player.press(enter)
  player
}

// A new game on the street page, paused after this many skips to the next day.
pub fn Player.paused(skips: Size = 0) -> Player {
  var player = Player.new()
  _ = player.press(" " + "n".repeat(skips))
  player
}

// The same, with the rounds page open.
pub fn Player.on_rounds(skips: Size = 0) -> Player {
  var player = Player.paused(skips)
  _ = player.press("r")
  player
}

pub fn Player.screen(edit self) -> Text {
  frame = @session.render((edit provider) => with ui.View = edit provider { view.show(edit @app) })
  frame.text()
}

// Returns the text on the screen afterwards.
pub fn Player.press(edit self, keys: Str) -> Text {
  @session.send_keys(keys)
  @screen()
}

// Moves the cursor with the arrows, and presses these keys there.
pub fn Player.press_at(edit self, cat: Cat, hour: Int, keys: Str) -> Text {
  downs = down.repeat((Int(cat) - Int(@app.cat)).floor_mod(6))
  @press(downs + right.repeat((hour - @app.hour).floor_mod(24)) + keys)
}

pub fn Player.set_winning_street(edit self) {
  for move in winning.moves(@app.street) {
    key = match move.kind {
      :open_flap => "f"
      :move_meal(_) => "m"
      :build_walkway => "w"
    }

    _ = @press_at(move.cat, move.hour, key)
  }
}

pub fn Player.wait(edit self, beats: Size) -> Text {
  for _ in 0..beats {
    @session.advance(view.beat)
    _ = @screen()
  }

  @screen()
}

pub fn Player.cursor(self) -> (Cat, Int) { (@app.cat, @app.hour) }

pub fn Player.shows(edit self, words: Str) -> Bool { @screen().contains(words) }

// The line under the timetable or the rounds.
pub fn Player.answer(edit self) -> Text {
  at = if @app.page == :street { reading.street_answer_row } else { reading.rounds_answer_row }
  @screen().lines()[at].trim_end()
}

// Presses u, and returns the answer.
pub fn Player.undo(edit self) -> Text {
  _ = @press("u")
  @answer()
}

// The rows that are showing of the diary, or of your cat's demands.
pub fn Player.listed(edit self) -> List<Text> {
  first = if @app.page == :demands { reading.first_demand_row } else { reading.first_diary_row }
  list_from(@screen(), first)
}

// Opens the diary, scrolls through it a row at a time, and goes back to the street.
pub fn Player.read_diary(edit self) -> List<Text> {
  _ = @press("d")
  rows = scroll_through(key => {
    _ = @press(key)
    @listed()
  })

  _ = @press("d")
  rows
}

// Pages through the snags from the top, as the page says to.
pub fn Player.read_snags(edit self) -> List<Text> {
  var lines = snags_on(@press(page_up.repeat(20)))
  while @screen().contains("PgUp and PgDn show the rest") {
    unread = snags_on(@press(page_down)).filter(line => not lines.has(line))
    if unread.is_empty() { break }
    lines.extend(unread)
  }

  _ = @press(page_up.repeat(20))
  lines
}
