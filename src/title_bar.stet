// The top line of the screen: the time, and whether peace is settling.
import extra/term_ui as ui
import extra/tui { Run, Style }
import ./app { App }
import ./clock { day_of, time_text }
import ./palette
import ./peace { Outlook, Tally }

const days_charted = 8

// The first is for a calm day, so that even one trouble can be told from none.
const bars = ["_", "▁", "▂", "▃", "▄", "▅", "▆", "▇", "█"]

pub fn show(app: App) {
  now = app.street.now
  pace = if app.is_running() { app.speed.arrows } else { "paused" }
  var runs: List<Run> = [
    Run { text: "Out and In Again", style: palette.strong },
    Run { text: "  Day {day_of(now)}  {time_text(now)} " },
    Run { text: pace.pad_end(7), style: palette.faint },
  ]
  if app.tallies.last() is some(yesterday) {
    (words, style) = verdict(peace.outlook(app.tallies))
    runs.push(Run { text: "Troubles " })
    runs.push(Run { text: "{chart(app.tallies)} {yesterday.troubles()}, {words}", style })
  }

  ui.styled_text(runs, wraps: false)
}

// A bar for each recent day, on the scale of the worst day so far.
fn chart(days: [Tally]) -> Text {
  worst = max(days.map(day => day.troubles()).max() else 0, 1)
  days.last_items(days_charted)
    .map(day => bars[(day.troubles() * (bars.size - 1)).ceil_div(worst)])
    .join("")
}

fn verdict(outlook: Outlook) -> (Text, Style) {
  match outlook {
    :too_soon => ("too soon to say", palette.plain)
    :worsening => ("getting worse", palette.bad)
    :stuck => ("not settling", Style { color: :yellow })
    :settling => ("settling", palette.good)
    :calm(days) => ("calm day {days} of {peace.calm_days_needed}", palette.good)
    :peace => ("at peace", Style { ..palette.good, bold: true })
  }
}
