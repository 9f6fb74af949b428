import ./fixtures { dawn, hours, monday, pin, span, tuesday, with_essay }
import ./timetable { Appointment }

test "appointments that overlap go side by side" {
  var (planner, essay) = with_essay()
  pin(edit planner, essay, span(monday, 1300, 1400))
  for when in [hours(930, 1030), hours(1100, 1300)] {
    planner.replace_appointment(
      none,
      Appointment { title: "Call", hours: when, repeat: :once(monday) },
      dawn,
    )
  }

  expect blocks_on(planner, monday).map(it => (it.lane, it.lanes))
    == [(0, 2), (1, 2), (0, 2), (0, 1)]
  expect blocks_on(planner, tuesday).is_empty()
}

test "the calendar grows to show a late session" {
  var (planner, essay) = with_essay()
  pin(edit planner, essay, span(monday, 2210, 2310))
  expect hours_to_show(planner, [tuesday]) == hours(800, 1900)
  expect hours_to_show(planner, [monday, tuesday]) == hours(800, 2400)
}
