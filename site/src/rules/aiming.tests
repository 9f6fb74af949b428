import ./fixtures { at, dawn, homework, monday, pin, span, tuesday, unplanned_essay, with_essay }

fn landing(planner: Planner, held: Held, minute: Minute) -> Span? {
  aim(planner, held, minute, dawn)?.span
}

test "a dropped assignment is cut to its gap, and slides to stay inside it" {
  (planner, essay) = with_essay()
  expect landing(planner, :assignment(essay), at(monday, 940)) == span(monday, 900, 1000)
  expect landing(planner, :assignment(essay), at(monday, 1325)) == span(monday, 1315, 1515)
  expect landing(planner, :assignment(essay), at(monday, 1750)) == span(monday, 1600, 1800)
  expect landing(planner, :assignment(essay), at(monday, 2350)) == span(monday, 2200, 2400)
  expect landing(planner, :assignment(essay), at(tuesday, 1150)) == span(tuesday, 1000, 1200)
}

test "a drop beside a penciled session leaves it alone, and one on top doesn't" {
  var (planner, _) = with_essay()
  planner.fill(dawn)
  quiz = planner.add_assignment(homework("Quiz", 15, at(tuesday, 1200)))
  expect landing(planner, :assignment(quiz), at(monday, 1325)) == span(monday, 1320, 1335)
  expect landing(planner, :assignment(quiz), at(monday, 1319)) == span(monday, 1315, 1330)
}

test "a moved session keeps its length and the place where it's held" {
  var (planner, essay) = with_essay()
  id = pin(edit planner, essay, span(monday, 1300, 1430))
  expect landing(planner, :session(id, 45), at(monday, 1412)) == span(monday, 1330, 1500)
  expect landing(planner, :session(id, 45), at(monday, 1205)) == span(monday, 1200, 1330)
}

test "a stretch stops at the shortest sitting, an appointment, and the estimate" {
  var (planner, essay) = with_essay()
  early = pin(edit planner, essay, span(monday, 830, 930))
  late = pin(edit planner, essay, span(monday, 1300, 1430))
  expect landing(planner, :end_of_session(late), at(monday, 900)) == span(monday, 1300, 1400)
  expect landing(planner, :end_of_session(early), at(monday, 1100)) == span(monday, 830, 1000)
  expect landing(planner, :end_of_session(late), at(monday, 1800)) == span(monday, 1300, 1520)
}

test "she can drop work on a day off" {
  var (planner, essay) = with_essay()
  var timetable = copy planner.timetable
  timetable.study_hours[0] = none
  planner.set_timetable(timetable, dawn)
  expect landing(planner, :assignment(essay), at(monday, 940)) == span(monday, 800, 1000)
  expect suggest(planner, essay, dawn).span == span(tuesday, 900, 1200)
}

test "with no gap left, the form starts from a shortest sitting soon" {
  (planner, essay) = with_essay()
  expect suggest(planner, essay, at(tuesday, 1130)).span == span(tuesday, 1145, 1245)
}

test "the form starts from a time within her limits if there is one, and a drop ignores them" {
  var (planner, essay) = unplanned_essay(due: at(tuesday, 1800), limit: 60)
  expect landing(planner, :assignment(essay), at(monday, 900)) == span(monday, 900, 1100)
  pin(edit planner, essay, span(monday, 900, 1000))
  expect suggest(planner, essay, dawn).span == span(tuesday, 900, 1000)
  pin(edit planner, essay, span(tuesday, 900, 1000))
  expect suggest(planner, essay, dawn).span == span(monday, 1000, 1200)
}
