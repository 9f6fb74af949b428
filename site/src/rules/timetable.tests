import time
import ./fixtures { at, hours, monday, span, tuesday, wednesday }

expect "{time.Date.from_day_number(monday)}" == "2027-03-01" and weekday_of(monday) == 0

fn term() -> Timetable {
  var timetable = Timetable.usual()
  timetable.study_hours[1] = none
  timetable.appointments = [
    Appointment { title: "Dentist", hours: hours(1100, 1300), repeat: :once(monday) },
    Appointment { title: "Lecture", hours: hours(1000, 1200), repeat: :weekly([0, 2]) },
    Appointment { title: "Shift", hours: hours(1700, 2400), repeat: :weekly([2]) },
  ]
  timetable
}

test "gaps leave out nights, days off and appointments, even those that overlap" {
  expect term().gaps(at(monday, 907), at(wednesday, 2300), []) == [
    span(monday, 907, 1000),
    span(monday, 1300, 1800),
    span(wednesday, 900, 1000),
    span(wednesday, 1200, 1700),
  ]
}

test "a weekly appointment comes back, and a single one doesn't" {
  day = monday + 7
  expect term().gaps(at(day, 0), at(day, 1500), []) == [span(day, 900, 1000), span(day, 1200, 1500)]
}

test "time that's taken isn't free" {
  taken = [span(monday, 1400, 1500), span(monday, 800, 1000)]
  expect term().gaps(at(monday, 0), at(tuesday, 0), taken)
    == [span(monday, 1300, 1400), span(monday, 1500, 1800)]
}

test "there's no time before a moment that has passed" {
  expect term().gaps(at(wednesday, 900), at(monday, 900), []).is_empty()
}

test "a span may touch an appointment, but not overlap it" {
  expect term().clash(span(monday, 900, 1000)) is none
  expect term().clash(span(monday, 900, 1001))?.title == "Lecture"
}
