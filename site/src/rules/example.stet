// The week that a first visit shows.
import ./outlook { outlooks }
import ./planner { Placement, Planner }
import ./spans { Hours, Minute, Span, Weekday, day_of, midnight }
import ./timetable { Appointment, Timetable }
import ./work { Assignment, Color }

pub fn example(now: Minute) -> Planner {
  today = day_of(now)
  var planner = Planner(timetable: term_timetable())
  essay = planner.add_assignment(coursework("History essay", 8, at(today + 2, 12), 45, :amber))
  problems = planner.add_assignment(coursework("Problem set 4", 5, at(today + 4, 17), 30, :blue))
  planner.add_assignment(coursework("Lab report", 6, at(today + 6, 16), 60, :green))
  planner.add_assignment(coursework("Term project", 14, at(today + 11, 17), 90, :violet))

  {
    add_sessions(edit planner, essay, problems, today)
    make_tight(edit planner, essay, now)
  } catch _ {
    panic("the example breaks a rule")
  }

  planner
}

fn add_sessions(edit planner: Planner, essay: Int, problems: Int, today: Int) {
  yesterday = midnight(today - 1)
  done = planner.place(
    Placement { assignment: problems, span: hours(1930, 2030).on(today - 1) },
    yesterday,
  )
  planner.mark(done, 60, midnight(today))
  planner.place(Placement { assignment: essay, span: hours(2030, 2230).on(today - 1) }, yesterday)

  for (assignment, day) in [(essay, today + 1), (problems, today + 3)] {
    gaps = planner.timetable.gaps(midnight(day), midnight(day + 1), [])
    planner.place(Placement { assignment, span: Span.lasting(gaps[0].start, 90) }, yesterday)
  }
}

// Leaves the essay under two hours to spare, whatever day it is. A visitor who says that she missed
// last night's session then sees a shortage warning.
fn make_tight(edit planner: Planner, essay: Int, now: Minute) {
  outlook = outlooks(planner, now)[0]
  extra = (outlook.free - outlook.work - 90).floor_div(30) * 30
  before = planner.assignments[essay]
  planner.edit_assignment(essay, Assignment { ..before, estimate: before.estimate + extra }, now)
}

fn term_timetable() -> Timetable {
  var study_hours = [some(hours(900, 1900)); 7]
  study_hours[5] = hours(1000, 1700)
  study_hours[6] = hours(1300, 1800)
  appointments: List<Appointment> = [
    weekly("Statistics", [0, 2, 4], hours(900, 1100)),
    weekly("History seminar", [1, 3], hours(1030, 1230)),
    weekly("Lunch", [0, 1, 2, 3, 4], hours(1230, 1330)),
    weekly("Biology lab", [1], hours(1430, 1730)),
    weekly("Café shift", [0, 3], hours(1600, 1900)),
    weekly("Choir", [2], hours(1730, 1900)),
    weekly("Volleyball", [4], hours(1600, 1800)),
    weekly("Café shift", [5], hours(1300, 1700)),
  ]
  Timetable { study_hours, appointments }
}

fn weekly(title: Str, weekdays: List<Weekday>, hours: Hours) -> Appointment {
  Appointment { title, hours, repeat: :weekly(weekdays) }
}

fn coursework(
  title: Str,
  hours: Int,
  due: Minute,
  shortest_sitting: Int,
  color: Color,
) -> Assignment {
  Assignment { title, estimate: hours * 60, due, shortest_sitting, color }
}

fn at(day: Int, hour: Int) -> Minute { midnight(day) + hour * 60 }

// A time is written as its digits, so 930 is half past nine.
fn hours(from: Int, to: Int) -> Hours {
  Hours { from: from / 100 * 60 + from % 100, to: to / 100 * 60 + to % 100 }
}
