import ./fixtures {
  all_in_pencil, at, dawn, friday, homework, hours, lecture_week, monday, pin, span, split, tuesday,
  unplanned_essay, wednesday, week_with, with_essay,
}
import ./warnings { gap_warnings }

fn times(planner: Planner, id: Int) -> List<Span> {
  own = planner.sessions.values().filter(it => it.assignment == id)
  own.map(it => it.span).sorted_by(it => it.start)
}

test "the soonest deadline goes first, in sittings of up to two hours with breaks" {
  var (planner, essay) = with_essay()
  lab = planner.add_assignment(homework("Lab", 90, at(monday, 1800)))
  planner.fill(dawn)
  expect times(planner, lab) == [span(monday, 900, 1000), span(monday, 1200, 1230)]
  expect times(planner, essay) == [span(monday, 1245, 1445), span(monday, 1500, 1620)]
}

test "breaks are given up when a later deadline needs the minutes" {
  var (planner, essay) = with_essay()
  lab = planner.add_assignment(homework("Lab", 393, at(tuesday, 1100)))
  planner.fill(at(monday, 907))
  expect times(planner, lab) == [span(monday, 907, 1000), span(monday, 1200, 1740)]

  // The last twenty minutes of Monday are too few for a sitting, but they finish the essay.
  expect times(planner, essay) == [span(monday, 1740, 1800), span(tuesday, 900, 1200)]
}

test "work isn't left out for the sake of an earlier assignment's break" {
  var planner = week_with([(monday, hours(940, 1040)), (monday, hours(1100, 1130))])
  quiz = planner.add_assignment(homework("Quiz", 10, at(monday, 1100)))
  notes = planner.add_assignment(homework("Notes", 15, at(monday, 1100), shortest_sitting: 10))
  lab = planner.add_assignment(homework("Lab", 120, at(monday, 1300), shortest_sitting: 25))
  email = planner.add_assignment(homework("Email", 5, at(monday, 1800)))
  expect gap_warnings(planner, dawn).is_empty()
  planner.fill(dawn)
  expect times(planner, quiz) == [span(monday, 900, 910)]
  expect times(planner, notes) == [span(monday, 1045, 1100)]
  expect times(planner, lab) == [span(monday, 910, 940), span(monday, 1130, 1300)]

  // The five minutes before the notes stay a break, since no deadline needs them.
  expect times(planner, email) == [span(monday, 1300, 1305)]
}

test "a break that's as long as a sitting goes to work that has no other place" {
  var planner = week_with([(monday, hours(1155, 1225))])
  planner.add_assignment(homework("Essay", 120, at(monday, 1130)))
  planner.add_assignment(homework("Lab", 45, at(monday, 1230)))
  quiz = planner.add_assignment(homework("Quiz", 95, at(monday, 1230), shortest_sitting: 15))
  planner.fill(dawn)
  expect times(planner, quiz) == [span(monday, 1100, 1115)]
}

test "an assignment's last minutes take an earlier gap, before less urgent work does" {
  var planner = lecture_week()
  mural = planner.add_assignment(homework("Mural", 150, at(monday, 1400), shortest_sitting: 90))
  quiz = planner.add_assignment(homework("Quiz", 60, at(tuesday, 1400)))
  expect gap_warnings(planner, dawn).is_empty()
  planner.fill(dawn)
  expect times(planner, mural) == [span(monday, 900, 930), span(monday, 1200, 1400)]
  expect times(planner, quiz) == [span(monday, 930, 1000), span(monday, 1400, 1430)]
}

test "it works around her sessions, and stops at the deadline" {
  var (planner, essay) = with_essay()
  pin(edit planner, essay, span(monday, 1300, 1400))
  lab = planner.add_assignment(homework("Lab", 300, at(monday, 1500)))
  planner.fill(dawn)
  expect times(planner, lab)
    == [span(monday, 900, 1000), span(monday, 1200, 1300), span(monday, 1400, 1500)]
  expect split(planner, lab) == (0, 180, 120)
  expect times(planner, essay)[0] == span(monday, 1300, 1400)
}

test "urgent work takes the place of what was only penciled in" {
  var (planner, essay) = with_essay()
  planner.fill(dawn)
  quiz = planner.add_assignment(homework("Quiz", 60, at(monday, 1000)))
  planner.fill(dawn)
  expect times(planner, quiz) == [span(monday, 900, 1000)]
  expect split(planner, essay) == (0, 200, 0)
}

test "filling again doesn't take away the place of work that had one" {
  var planner = week_with([
    (monday, hours(1000, 1030)),
    (monday, hours(1300, 1330)),
    (monday, hours(1400, 1500)),
  ])
  essay = planner.add_assignment(homework("Essay", 180, at(monday, 1500), shortest_sitting: 90))
  quiz = planner.add_assignment(homework("Quiz", 60, at(monday, 1500), shortest_sitting: 60))
  planner.fill(dawn)
  expect planner.total_unplanned() == 0

  // Once the long session is hers, the essay's other half hour would fit in the quiz's only gap.
  long = span(monday, 1030, 1300)
  moving = planner.sessions.keys().first_where(id => planner.sessions[id].span == long)
  planner.place(Placement { assignment: essay, span: long, moving }, dawn)
  lab = planner.add_assignment(homework("Lab", 240, at(tuesday, 1800), shortest_sitting: 60))
  expect gap_warnings(planner, dawn).is_empty()
  planner.fill(dawn)
  expect times(planner, quiz) == [span(monday, 900, 1000)]
  expect times(planner, essay) == [long, span(monday, 1330, 1400)]
  expect times(planner, lab) == [span(monday, 1500, 1700), span(tuesday, 900, 1100)]
}

test "a penciled session gives way to hers, to new study hours and to a lower estimate" {
  var (planner, essay) = with_essay()
  planner.fill(dawn)
  quiz = planner.add_assignment(homework("Quiz", 30, at(tuesday, 1000)))
  pin(edit planner, quiz, span(monday, 930, 1000))
  expect times(planner, essay) == [span(monday, 1200, 1320), span(monday, 1345, 1445)]

  var timetable = copy planner.timetable
  timetable.study_hours[0] = hours(1300, 1800)
  planner.set_timetable(timetable, dawn)
  expect split(planner, essay) == (0, 60, 140) and split(planner, quiz) == (0, 30, 0)

  planner.edit_assignment(essay, Assignment { ..planner.assignments[essay], estimate: 50 }, dawn)
  expect split(planner, essay) == (0, 0, 50)
}

test "study hours that run through midnight are split there, and a day off gets no work" {
  var timetable = Timetable.usual()
  timetable.study_hours[0] = hours(2300, 2400)
  timetable.study_hours[1] = hours(0, 100)
  timetable.study_hours[2] = none
  var planner = Planner(timetable: timetable)
  mural = planner.add_assignment(homework("Mural", 90, at(wednesday, 1800), shortest_sitting: 90))
  essay = planner.add_assignment(homework("Essay", 150, at(wednesday, 2400)))
  planner.fill(dawn)
  expect times(planner, mural).is_empty()
  expect times(planner, essay) == [span(monday, 2300, 2400), span(tuesday, 0, 100)]
}

test "overdue work isn't planned" {
  var planner = lecture_week()
  planner.add_assignment(homework("Quiz", 60, at(monday, 500)))
  planner.fill(dawn)
  expect planner.sessions.is_empty()
}

fn loads(planner: Planner) -> List<Int> { List.filled_by(5, i => planner.load(monday + i)) }

test "a limit spreads the work over the days, and breaks don't count toward it" {
  var (planner, essay) = unplanned_essay(limit: 180)
  planner.fill(dawn)
  expect loads(planner) == [180, 180, 180, 60, 0]
  expect times(planner, essay)[..2] == [span(monday, 900, 1100), span(monday, 1115, 1215)]
}

test "no day goes past its limit, even to save a deadline" {
  var (planner, essay) = unplanned_essay(due: at(wednesday, 1000), limit: 180)
  pin(edit planner, essay, span(monday, 600, 700))
  planner.fill(at(monday, 900))
  expect loads(planner) == [180, 180, 60, 0, 0] and split(planner, essay) == (0, 420, 180)
}

test "urgent work has first call on a day's minutes" {
  var (planner, essay) = unplanned_essay(limit: 180)
  planner.fill(dawn)
  quiz = planner.add_assignment(homework("Quiz", 160, at(monday, 1800)))
  planner.fill(dawn)

  // Monday's last twenty minutes are too few for a sitting of the essay.
  expect split(planner, quiz) == (0, 160, 0) and split(planner, essay) == (0, 600, 0)
  expect loads(planner) == [160, 180, 180, 180, 60]
}

test "a two-hour sitting is given up if it would waste the rest of a day's limit" {
  var (planner, essay) =
    unplanned_essay(estimate: 360, due: at(tuesday, 1800), limit: 180, shortest_sitting: 90)
  planner.fill(dawn)
  expect times(planner, essay) == [span(monday, 900, 1200), span(tuesday, 900, 1200)]
}

test "an assignment's last minutes go back to a day whose limit is too low for a sitting" {
  var (planner, essay) =
    unplanned_essay(estimate: 200, due: at(tuesday, 1800), limit: 180, shortest_sitting: 90)
  planner.set_date_limit(monday, DateLimit { minutes: 20 }, dawn)
  planner.fill(dawn)
  expect times(planner, essay) == [span(monday, 900, 920), span(tuesday, 900, 1200)]
}

test "filling doesn't keep penciled times that are over a limit, and then settles" {
  var (pinned, essay) = unplanned_essay(estimate: 240, due: at(monday, 1800), limit: 180)
  pin(edit pinned, essay, span(monday, 1400, 1800))
  lab = pinned.add_assignment(homework("Lab", 60, at(friday, 1800)))
  pin(edit pinned, lab, span(friday, 900, 1000))
  var planner = all_in_pencil(pinned)
  planner.fill(dawn)
  expect loads(planner) == [180, 60, 0, 0, 0]
  once = planner.sessions_in_order()
  planner.fill(dawn)
  expect planner.sessions_in_order() == once
}
