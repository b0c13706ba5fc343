import ./app { App }
import ./mind { Encounter }
import ./testing/time { run_until, skip_days }

fn after_days(days: Size) -> App {
  var app = App.new()
  skip_days(edit app, days)
  app
}

// What can now be said of the demands that were made on one day.
fn explained(app: App, day: Size) -> List<Text> {
  app.street.diary.filter_map(entry => {
    :asked(demand) = entry.event else return none
    if clock.day_of(entry.at) != day { return none }
    "{clock.time_text(entry.at)} {entry.event.words()} {explain(demand, app.timetable)}"
  })
}

test "on the first day, your cat goes out and in again for no reason that you can see" {
  var app = App.new()
  run_until(edit app, day: 1, hour: 9)
  expect explained(app, day: 1) == [
    "00:06 Clem wants out. Who knows why?",
    "08:06 Clem wants out. Who knows why?",
    "08:27 Clem wants in. Who knows why?",
    "08:44 Clem wants out. Who knows why?",
    "08:55 Clem wants in. Who knows why?",
  ]
}

test "a day of the timetable gives a guess, and a second one gives the reason" {
  expect explained(after_days(1), day: 1).has("19:21 Clem wants in. Something to do with Admiral?")
  expect explained(after_days(2), day: 1)
    .has("19:21 Clem wants in. She met Admiral, who uses the sunny shed at 19:00.")
  expect explained(after_days(3), day: 3).last_items(4) == [
    "21:06 Clem wants out. It's her turn at the catmint.",
    "21:14 Clem wants in. She smelled Admiral, who uses the sunny shed at 20:00.",
    "21:39 Clem wants out. She hopes that Admiral has left the sunny shed.",
    "22:52 Clem wants in. Her turn at the catmint is over.",
  ]
}

test "each kind of demand has its own guess and reason, which name what really happened" {
  scent = Encounter {
    contact: :scent,
    at: 1274,
    garden: :pond,
    rival: :eric,
    rival_at: 1250,
    backed_off: true,
  }

  demands: List<Demand> = [
    :set_out(:morning, 8),
    :come_home(:evening, 19),
    :take_refuge(scent),
    :take_refuge(Encounter { ..scent, contact: :meeting, rival_at: 1274 }),
    :try_again(scent),
  ]
  expect demands.map(demand => (guess(demand), reason(demand))) == [
    ("Something to do with the pond?", "It's her turn at the pond."),
    ("Something to do with the catmint?", "Her turn at the catmint is over."),
    ("Something to do with Eric?", "She smelled Eric, who uses the pond at 20:00."),
    ("Something to do with Eric?", "She met Eric, who uses the pond at 21:00."),
    ("Something to do with Eric?", "She hopes that Eric has left the pond."),
  ]
}

test "an explanation fades as the days that bore it out leave the timetable" {
  scare = Encounter {
    contact: :meeting,
    at: 20,
    garden: :heap,
    rival: :admiral,
    rival_at: 20,
    backed_off: true,
  }

  var app = App.new(), insights = List<Insight>()
  app.move_cursor(houses: -2, hours: 0)
  for day in 1..=9 {
    if day == 3 { app.toggle_flap() }  // From now on Admiral is shut in for that hour.
    app.skip_to_tomorrow()
    insights.push(insight(:take_refuge(scare), app.timetable))
  }

  expect insights
    == [:guess, :certain, :certain, :certain, :certain, :certain, :certain, :guess, :mystery]
}

test "a turn that your cat takes only in its second hour is still explained" {
  var app = App.new()
  app.move_cursor(houses: 0, hours: 1)
  app.toggle_flap()  // It's still locked for the first hour of her night prowl.
  app.skip_to_tomorrow()
  expect app.timetable.days_seen(:clem, :birds, 0) == 0
  expect insight(:set_out(:night, 0), app.timetable) == :guess
}
