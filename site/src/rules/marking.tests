import ./fixtures {
  all_in_pencil, at, dawn, early_essay, homework, hours, monday, morning_essay, pin, span, split,
  tuesday, with_essay,
}

const evening = at(monday, 2000)

test "done, half done and missed each return the right minutes to the list" {
  var (planner, essay) = with_essay()
  id = pin(edit planner, essay, span(monday, 1300, 1430))
  planner.mark(id, 90, evening)
  expect split(planner, essay) == (90, 0, 110)
  planner.mark(id, 45, evening)
  expect split(planner, essay) == (45, 0, 155)
  planner.mark(id, 0, evening)
  expect split(planner, essay) == (0, 0, 200)
  expect planner.mark(id, 201, evening) fails :over_estimate(200, false)
}

test "a session can run over from the minute that it ends, by up to 24 hours in all" {
  var (planner, essay, id) = early_essay(estimate: 1800)
  for too_soon in [500, 600, 759] {
    expect planner.mark(id, 121, at(monday, too_soon)) fails :mark_out_of_range(120)
  }

  expect planner.mark(id, 1441, at(monday, 800)) fails :mark_out_of_range(1440)
  planner.mark(id, 1440, at(monday, 800))
  expect split(planner, essay) == (1440, 0, 360) and planner.assignments[essay].credited == 0
  expect planner.sessions[id].span == span(monday, 600, 800)
  expect (planner.load(monday), planner.load(tuesday)) == (1440, 0)
}

test "a session can have run over after any mark that didn't cut it short" {
  var (planner, essay, id) = early_essay()
  planner.mark(id, 0, at(monday, each(500, 700, 900)))
  planner.mark(id, 150, evening)
  expect split(planner, essay) == (150, 0, 150)
}

test "a session that a mark cut short can't have run over, even by one minute" {
  var (planner, _, id) = early_essay()
  planner.mark(id, 60, at(monday, 759))
  expect planner.mark(id, 121, evening) fails :mark_out_of_range(120)
}

test "a session that an appointment ended can have run over" {
  var (planner, essay, id) = early_essay()
  call = Appointment { title: "Call", hours: hours(700, 730), repeat: :once(monday) }
  planner.replace_appointment(none, call, at(monday, 700))
  planner.mark(id, 150, evening)
  expect split(planner, essay) == (150, 0, 150)
}

test "extra minutes can use up even a limit of 24 hours, but not a day that has none" {
  (limit, load) = each((some(1440), 1440), (none, 1400 + 540))
  var (planner, _, id) = early_essay(estimate: 3000, due: at(monday, 1800), limit: limit)
  planner.mark(id, 1400, at(monday, 900))
  planner.fill(at(monday, 900))
  expect planner.load(monday) == load
}

test "extra minutes that are unplanned erase nothing, even on a day that they put over" {
  var (planner, essay, id) = early_essay(limit: 180)
  planner.fill(at(monday, 900))
  planner.edit_assignment(essay, Assignment { ..planner.assignments[essay], estimate: 330 }, dawn)
  planner.mark(id, 150, at(monday, 900))
  expect split(planner, essay) == (150, 180, 0) and planner.load(monday) == 210
}

test "a penciled session gives way to a mark until it has begun, and then it's hers" {
  var (planner, essay, id) = early_essay(estimate: 180)
  planner.fill(at(monday, 900))
  expect planner.mark(id, 121, at(monday, 901)) fails :over_estimate(120, true)
  expect planner.mark(id, 181, at(monday, 900)) fails :over_estimate(180, false)
  planner.mark(id, 121, at(monday, 900))
  expect split(planner, essay) == (121, 0, 59)
}

test "a refusal tells of no other plans if the rest are marked, or another assignment's" {
  var (planner, essay, id) = early_essay()
  planner.mark(pin(edit planner, essay, span(monday, 800, 900)), 60, evening)
  quiz = planner.add_assignment(homework("Quiz", 60, at(tuesday, 1800)))
  pin(edit planner, quiz, span(tuesday, 900, 1000))
  expect planner.mark(id, 241, evening) fails :over_estimate(240, false)
}

test "missed minutes that she has placed again can't also be done" {
  var (planner, essay) = with_essay()
  id = pin(edit planner, essay, span(monday, 1300, 1430))
  planner.mark(id, 0, evening)
  pin(edit planner, essay, span(monday, 2000, 2300))
  expect planner.mark(id, 90, evening) fails :over_estimate(20, true)
}

test "work done early frees its time, and a session she can't make keeps it blocked" {
  var (planner, essay) = with_essay()
  early = pin(edit planner, essay, span(monday, 1300, 1400))
  planner.mark(early, 60, dawn)
  missed = pin(edit planner, essay, span(monday, 1300, 1400))
  planner.mark(missed, 0, dawn)
  expect split(planner, essay) == (60, 0, 140)
  expect pin(edit planner, essay, span(monday, 1300, 1400)) fails :clash("Essay")
}

test "a later mark leaves other credited work alone, and the time that was freed stays free" {
  var (planner, essay, id) = morning_essay()
  edited = Assignment { ..planner.assignments[essay], estimate: 300, credited: 45 }
  planner.edit_assignment(essay, edited, dawn)
  planner.mark(id, 180, at(monday, 900))
  planner.mark(id, 150, evening)
  expect split(planner, essay) == (195, 0, 105) and planner.assignments[essay].credited == 75
  planner.mark(id, 0, evening)
  expect split(planner, essay) == (45, 0, 255)
  expect planner.sessions[id].span == span(monday, 700, 900)
  expect planner.mark(id, 181, evening) fails :mark_out_of_range(180)
}

test "removing a marked session leaves other credited work alone" {
  var (planner, essay, id) = morning_essay()
  edited = Assignment { ..planner.assignments[essay], estimate: 300, credited: 45 }
  planner.edit_assignment(essay, edited, dawn)
  planner.mark(id, 180, at(monday, 900))
  planner.remove_session(id)
  expect split(planner, essay) == (45, 0, 255)
}

test "finishing keeps the record, and clears the plans" {
  var (planner, essay) = with_essay()
  first = pin(edit planner, essay, span(monday, 1300, 1400))
  pin(edit planner, essay, span(monday, 2100, 2200))
  planner.mark(first, 30, evening)
  planner.finish(essay, evening)
  expect split(planner, essay) == (200, 0, 0) and planner.sessions.keys() == [first]
}

test "finishing marks what has begun just as Done would, and removes what starts this minute" {
  var (planner, essay, early) = early_essay()
  later = pin(edit planner, essay, span(monday, 900, 1000))
  if each(false, true) { planner = all_in_pencil(planner) }
  now = at(monday, each(900, 901, 959, 1000))
  var by_hand = copy planner
  by_hand.mark(early, 120, now)
  if now > at(monday, 900) { by_hand.mark(later, 60, now) } else { by_hand.remove_session(later) }
  planner.finish(essay, now)
  expect planner.has_same_sessions(by_hand) and split(planner, essay) == (300, 0, 0)
}

test "a session waits to be marked from the minute that it ends" {
  var (planner, essay) = with_essay()
  later = pin(edit planner, essay, span(monday, 1500, 1600))
  earlier = pin(edit planner, essay, span(monday, 1300, 1400))
  expect planner.waiting_for_marks(at(monday, 1559)) == [earlier]
  expect planner.waiting_for_marks(at(monday, 1600)) == [earlier, later]
}
