import ./fixtures { at, dawn, monday, morning_essay, pin, span, split, with_essay }

const evening = at(monday, 2000)

test "done, half done and missed each return the right minutes to the list" {
  var (planner, essay) = with_essay()
  id = pin(edit planner, essay, span(monday, 1300, 1430))
  planner.mark(id, 90, evening)
  expect split(planner, essay) == (90, 0, 110)
  planner.mark(id, 45, evening)
  expect split(planner, essay) == (45, 0, 155)
  planner.mark(id, 0, evening)
  expect split(planner, essay) == (0, 0, 200)
  expect planner.mark(id, 91, evening) fails :too_long(90)
}

test "missed minutes that were planned again can't also be done" {
  var (planner, essay) = with_essay()
  id = pin(edit planner, essay, span(monday, 1300, 1430))
  planner.mark(id, 0, evening)
  pin(edit planner, essay, span(monday, 2000, 2300))
  expect planner.mark(id, 90, evening) fails :too_long(20)
}

test "work done early frees its time, and a session she can't make keeps it blocked" {
  var (planner, essay) = with_essay()
  early = pin(edit planner, essay, span(monday, 1300, 1400))
  planner.mark(early, 60, dawn)
  missed = pin(edit planner, essay, span(monday, 1300, 1400))
  planner.mark(missed, 0, dawn)
  expect split(planner, essay) == (60, 0, 140)
  expect pin(edit planner, essay, span(monday, 1300, 1400)) fails :clash("Essay")
}

test "a later mark leaves other credited work alone, and the time that was freed stays free" {
  var (planner, essay, id) = morning_essay()
  edited = Assignment { ..planner.assignments[essay], estimate: 300, credited: 45 }
  planner.edit_assignment(essay, edited, dawn)
  planner.mark(id, 180, at(monday, 900))
  planner.mark(id, 150, evening)
  expect split(planner, essay) == (195, 0, 105) and planner.assignments[essay].credited == 75
  planner.mark(id, 0, evening)
  expect split(planner, essay) == (45, 0, 255)
  expect planner.sessions[id].span == span(monday, 700, 900)
  expect planner.mark(id, 181, evening) fails :too_long(180)
}

test "removing a marked session leaves other credited work alone" {
  var (planner, essay, id) = morning_essay()
  edited = Assignment { ..planner.assignments[essay], estimate: 300, credited: 45 }
  planner.edit_assignment(essay, edited, dawn)
  planner.mark(id, 180, at(monday, 900))
  planner.remove_session(id)
  expect split(planner, essay) == (45, 0, 255)
}

test "finishing keeps the record, and clears the plans" {
  var (planner, essay) = with_essay()
  first = pin(edit planner, essay, span(monday, 1300, 1400))
  pin(edit planner, essay, span(monday, 2100, 2200))
  planner.mark(first, 30, evening)
  planner.finish(essay)
  expect split(planner, essay) == (200, 0, 0) and planner.sessions.keys() == [first]
}

test "a session waits to be marked from the minute that it ends" {
  var (planner, essay) = with_essay()
  later = pin(edit planner, essay, span(monday, 1500, 1600))
  earlier = pin(edit planner, essay, span(monday, 1300, 1400))
  expect planner.unmarked(at(monday, 1559)) == [earlier]
  expect planner.unmarked(at(monday, 1600)) == [earlier, later]
}
