import ./fixtures { at, dawn, hours, monday, morning_essay, pin, span, split, tuesday, with_essay }

test "an earlier deadline returns the sessions that would be late" {
  var (planner, essay) = with_essay()
  kept = pin(edit planner, essay, span(monday, 1300, 1400))
  pin(edit planner, essay, span(tuesday, 900, 1030))
  planner.edit_assignment(
    essay,
    Assignment { ..planner.assignments[essay], due: at(monday, 1400) },
    dawn,
  )
  expect planner.sessions.keys() == [kept] and split(planner, essay) == (0, 60, 140)
}

test "what stays of an interrupted session may be a single minute" {
  var (planner, essay, id) = morning_essay()
  edited = Assignment { ..planner.assignments[essay], due: at(monday, 959) }
  planner.edit_assignment(essay, edited, at(monday, 701))
  expect planner.sessions[id].span == span(monday, 700, 701)
  expect split(planner, essay) == (0, 1, 179)
}

test "a deadline can't come before a planned minute that has gone by" {
  var (planner, essay, _) = morning_essay()
  edited = Assignment { ..planner.assignments[essay], due: at(monday, 859) }
  expect planner.edit_assignment(essay, edited, at(monday, 900)) fails :in_the_past
  expect planner.edit_assignment(essay, edited, at(monday, 1100)) fails :in_the_past
  planner.edit_assignment(essay, edited, at(monday, 859))
  expect split(planner, essay) == (0, 119, 61)
}

test "an estimate can't drop below what she has done and placed" {
  var (planner, essay) = with_essay()
  pin(edit planner, essay, span(monday, 1300, 1500))
  edited = Assignment { ..planner.assignments[essay], estimate: 129, credited: 10 }
  expect planner.edit_assignment(essay, edited, dawn) fails :estimate_too_low(130)
  planner.edit_assignment(essay, Assignment { ..edited, estimate: 130 }, dawn)
  expect split(planner, essay) == (10, 120, 0)
}

test "a new appointment displaces a session to come, and leaves one that's over" {
  var (planner, essay) = with_essay()
  past = pin(edit planner, essay, span(monday, 900, 1000))
  pin(edit planner, essay, span(tuesday, 900, 1000))
  gym = Appointment { title: "Gym", hours: hours(930, 1000), repeat: :weekly([0, 1]) }
  planner.replace_appointment(none, gym, at(monday, 1200))
  expect planner.sessions.keys() == [past]
  planner.replace_appointment(gym, none, dawn)
  expect planner.replace_appointment(gym, none, dawn) fails :gone
}

test "an assignment's sessions go with it" {
  var (planner, essay) = with_essay()
  pin(edit planner, essay, span(monday, 900, 1000))
  planner.remove_assignment(essay)
  expect planner.sessions.is_empty() and planner.assignments.is_empty()
}

test "a change to an assignment or a session that has been deleted is refused" {
  var (planner, essay) = with_essay()
  id = pin(edit planner, essay, span(monday, 900, 1000))
  deleted = copy planner.assignments[essay]
  planner.remove_assignment(essay)
  expect planner.edit_assignment(essay, deleted, dawn) fails :gone
  expect planner.finish(essay, dawn) fails :gone
  expect planner.mark(id, 0, dawn) fails :gone
  expect pin(edit planner, essay, span(monday, 900, 1000)) fails :gone
}
