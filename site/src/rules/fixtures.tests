// Times and records for the tests of the rules. Their week begins on Monday, March 1, 2027.
import json
import ./planner { Placement, Planner }
import ./spans { Hours, Minute, Span, midnight }
import ./timetable { Appointment, Limit, Timetable }
import ./work { Assignment }

pub const monday = 20_878
pub const tuesday = monday + 1
pub const wednesday = monday + 2
pub const friday = monday + 4

// A time is written as its digits, so 930 is half past nine.
fn clock(digits: Int) -> Int { digits / 100 * 60 + digits % 100 }

pub fn at(day: Int, digits: Int) -> Minute { midnight(day) + clock(digits) }
pub fn hours(from: Int, to: Int) -> Hours { Hours { from: clock(from), to: clock(to) } }
pub fn span(day: Int, from: Int, to: Int) -> Span { hours(from, to).on(day) }

// She studies from nine to six, and has a lecture from ten to twelve on Mondays.
pub fn lecture_week() -> Planner {
  lecture = Appointment { title: "Lecture", hours: hours(1000, 1200), repeat: :weekly([0]) }
  Planner(timetable: Timetable { ..Timetable.usual(), appointments: [lecture] })
}

// She studies from nine to six, and has an appointment at each of these days and hours.
pub fn week_with(booked: [(Int, Hours)]) -> Planner {
  appointments =
    booked.map(((day, when)) => Appointment { title: "Visit", hours: when, repeat: :once(day) })
  Planner(timetable: Timetable { ..Timetable.usual(), appointments })
}

pub fn homework(title: Str, estimate: Int, due: Minute, shortest_sitting: Int = 30) -> Assignment {
  Assignment { title, estimate, due, shortest_sitting }
}

pub fn with_essay() -> (Planner, Int) {
  var planner = lecture_week()
  essay = planner.add_assignment(homework("Essay", 200, at(tuesday, 1200), shortest_sitting: 60))
  (planner, essay)
}

pub const dawn = at(monday, 600)

pub fn pin(edit planner: Planner, assignment: Int, when: Span) -> ignorable Int {
  planner.place(Placement { assignment, span: when }, dawn)
}

// She studies from seven to six. Her three-hour essay is due today at noon, and is all in one
// session, from seven to ten. Returns the ids of the essay and of that session too.
pub fn morning_essay() -> (Planner, Int, Int) {
  var planner = Planner(timetable: Timetable { study_hours: [some(hours(700, 1800)); 7] })
  essay = planner.add_assignment(homework("Essay", 180, at(monday, 1200)))
  session = pin(edit planner, essay, span(monday, 700, 1000))
  (planner, essay, session)
}

// She studies from nine to six, and has one essay with no sessions yet. Any limit is every day's.
pub fn unplanned_essay(
  estimate: Int = 600,
  due: Minute = at(friday, 1800),
  limit: Limit? = none,
  shortest_sitting: Int = 30,
) -> (Planner, Int) {
  var planner = Planner(timetable: Timetable { ..Timetable.usual(), weekday_limits: [limit; 7] })
  essay = planner.add_assignment(homework("Essay", estimate, due, shortest_sitting))
  (planner, essay)
}

// The same essay's only session is on Monday, from six to eight. Returns that session's id too.
pub fn early_essay(
  estimate: Int = 300,
  due: Minute = at(friday, 1800),
  limit: Limit? = none,
) -> (Planner, Int, Int) {
  var (planner, essay) = unplanned_essay(estimate, due, limit)
  session = pin(edit planner, essay, span(monday, 600, 800))
  (planner, essay, session)
}

// Only filling can pencil a session in, so this edits the saved text.
pub fn all_in_pencil(planner: Planner) -> Planner {
  text = json.encode(planner).replace(`"is_pinned":true`, `"is_pinned":false`)
  json.try_decode<Planner>(text) else panic("the planner doesn't read back")
}

// The essay's only sessions are penciled in on Tuesday, from nine to eleven and from two to three.
pub fn penciled_tuesday() -> (Planner, Int) {
  var (planner, essay) = unplanned_essay(limit: 180)
  pin(edit planner, essay, span(tuesday, 900, 1100))
  pin(edit planner, essay, span(tuesday, 1400, 1500))
  (all_in_pencil(planner), essay)
}

// Returns an assignment's done, planned and unplanned minutes.
pub fn split(planner: Planner, id: Int) -> (Int, Int, Int) {
  progress = planner.progress(id)
  (progress.done, progress.planned, progress.unplanned)
}
