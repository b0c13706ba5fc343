// The page that the game opens on.
import extra/term_ui as ui
import extra/tui { Run }
import ./palette

pub fn show() {
  ui.scroll("help", () => ui.column(gap: 1, padding: (1, 0), () => {
    ui.column(() => introduction())
    paragraph(
      "The timetable",
      """
        shows the last 24 hours in each garden. A capital is a cat that stayed, a small letter
        one that passed, and bold one that came the day before too. Red is a standoff, and ! a
        missed outing. As it fills in, it explains Clem's demands: ↑ is out, ↓ is in, and ↕4 is
        four in one hour. ><> is a mealtime, or food in a house's bowl.
        """,
    )
    ui.column(() => keys())
  }))
}

fn introduction() {
  paragraph(
    "Six cats share six gardens.",
    """
      Yours is Clem, at number 3, and she wants out. Then in. Each cat goes out three times a
      day: in the small hours, after breakfast and after supper. One that's seen off, or
      scared by a fresh scent, may try another hour the next day, but the rest is up to you.
      """,
  )
  paragraph(
    "Peace",
    """
      is three days running with no standoff, no outing or meal missed, and no cat shut out for
      an hour.
      """,
  )
}

fn keys() {
  paragraph(
    "r",
    """
      shows all six rounds from day 2, with ? on an outing that's still to be learned. Below
      them are the snags that may lead to trouble: two cats that need a garden at once, a flap
      that's locked during an outing, a new mealtime.
      """,
  )
  paragraph("f", "locks or opens the flap of the house at the cursor, for that hour each day.")
  paragraph(
    "m",
    """
      moves its breakfast or supper to that hour. Once the cat has eaten at the new hour, it
      will go out an hour after that.
      """,
  )
  paragraph(
    "w",
    """
      puts a walkway along its fence, so that cats can pass the garden without setting foot in
      it, if any cat needs to. There's timber for two.
      """,
  )
  paragraph("u", "undoes your latest change, then the one before. It doesn't turn back time.")
}

fn paragraph(lead: Str, rest: Str) {
  flowing = rest.replace("\n", " ")
  ui.styled_text([Run { text: lead, style: palette.timber }, Run { text: " {flowing}" }])
}
