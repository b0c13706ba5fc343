fn watch(minutes: Size) -> Timetable {
  var street = Street.new(), timetable = Timetable.new()
  for _ in 0..minutes {
    street.tick()
    timetable.observe(street)
  }

  timetable
}

test "the timetable fills in as the hours pass" {
  timetable = watch(90)
  expect timetable.latest(:heap, 0) is some(slot)
    and slot.had_standoff
    and Cat.all.filter(cat => slot.has(cat)) == [:admiral, :biscuit]
  expect timetable.latest(:shed, 1) == Slot {}
  expect timetable.latest(:heap, 2) is none and timetable.latest(:heap, 0, days_earlier: 1) is none
}

test "an hour that hasn't come yet today shows yesterday" {
  timetable = watch(clock.minutes_per_day + 90)
  expect timetable.latest(:birds, 9) is some(slot) and slot.has(:admiral)
  expect timetable.latest(:heap, 0)?.has(:biscuit) == false
  expect timetable.latest(:heap, 0, days_earlier: 1)?.has(:biscuit) == true
}

test "only the last week is counted" {
  timetable = watch(10 * clock.minutes_per_day)
  expect timetable.days_watched() == 7 and timetable.days_seen(:admiral, :heap, 0) == 7
  expect timetable.days_seen(:biscuit, :heap, 0) == 0
}
