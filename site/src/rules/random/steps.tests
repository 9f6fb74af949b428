// Uses a planner at random for over a week. The files here that are named for a rule start their
// tests from `after_steps`, or from crowded_days.tests.
import ../fixtures { dawn, homework, hours, lecture_week, monday }
import ../planner { Placement, Planner, Refusal }
import ../spans { Hours, Minute, Span, Weekday }
import ../timetable { Appointment, DateLimit, Limit }
import ../work { Assignment }

pub type Pick = Int where 0 <= it < 8
pub type Length = Int where 1 <= it <= 12
pub type DayNumber = Int where 0 <= it < 10
pub type Tick = Int where 0 <= it <= 28
pub data When { day: DayNumber, tick: Tick }
pub type StudyDay = usual | off | from_midnight | until_midnight | all_day | brief
pub type Cap = unlimited | nothing | all_hours | minutes(Length)
pub type Week = [StudyDay; 7]

pub type Step =
  | add(Length, When, Length)
  | revise(Pick, Length, When, Length)
  | delete(Pick)
  | place(Pick, When, Length)
  | place_before_midnight(Pick, DayNumber, Length)
  | move(Pick, When)
  | pin(Pick)
  | remove(Pick)
  | mark(Pick, Pick)
  | mark_halfway(Pick, Pick)
  | run_over(Pick, Length)
  | book(When, Length)
  | book_weekly(Weekday, Weekday, Tick, Length)
  | cancel(Pick)
  | study(Weekday, StudyDay)
  | limit_week(Cap)
  | limit_weekday(Weekday, Cap)
  | limit_date(DayNumber, Cap?)
  | finish(Pick)
  | pass_time(Length)
  | begin(Pick)
  | book_soon(Length, Length)
  | hurry(Pick, Pick)
  | pass_day
  | fill

fn hours_of(day: StudyDay) -> Hours? {
  match day {
    :usual => hours(900, 1800)
    :off => none
    :from_midnight => hours(0, 215)
    :until_midnight => hours(2140, 2400)
    :all_day => hours(0, 2400)
    :brief => hours(1307, 1400)
  }
}

fn limit_of(cap: Cap) -> Limit? {
  match cap {
    :unlimited => none
    :nothing => 0
    :all_hours => 1440
    :minutes(size) => size * 29
  }
}

// The odd multiples keep times from lining up with the hours. The last tick is midnight.
fn time_at(when: When) -> Minute { (monday + when.day) * 1440 + min(when.tick * 53, 1440) }

fn hours_at(tick: Tick, size: Length) -> Hours {
  from = min(tick * 53, 1439)
  Hours { from, to: min(from + size * 19, 1440) }
}

pub fn work_of(size: Length, due: When, sitting: Length) -> Assignment {
  homework("Work", size * size * 23, time_at(due), shortest_sitting: sitting * 13)
}

pub fn pick(ids: [Int], choice: Pick) -> Int {
  if ids.is_empty() { fail Refusal.gone }
  ids[choice % ids.size]
}

pub fn take_step(edit planner: Planner, edit now: Minute, step: Step) {
  (assignments, sessions) = (planner.assignments.keys(), planner.sessions.keys())
  match step {
    :add(size, due, sitting) => planner.add_assignment(work_of(size, due, sitting))
    :revise(which, size, due, sitting) => {
      planner.edit_assignment(pick(assignments, which), work_of(size, due, sitting), now)
    }
    :delete(which) => planner.remove_assignment(pick(assignments, which))
    :place(which, start, size) => {
      span = Span.lasting(time_at(start), size * 17)
      planner.place(Placement { assignment: pick(assignments, which), span }, now)
    }
    :place_before_midnight(which, day, size) => {
      span = Span.lasting((monday + day + 1) * 1440 - size * 17, size * 17)
      planner.place(Placement { assignment: pick(assignments, which), span }, now)
    }
    :move(which, start) => {
      id = pick(sessions, which)
      session = planner.sessions[id]
      span = Span.lasting(time_at(start), session.span.minutes())
      planner.place(Placement { assignment: session.assignment, span, moving: id }, now)
    }
    :pin(which) => {
      id = pick(sessions, which)
      session = planner.sessions[id]
      planner.place(
        Placement { assignment: session.assignment, span: session.span, moving: id },
        now,
      )
    }
    :remove(which) => planner.remove_session(pick(sessions, which))
    :mark(which, worked) => planner.mark(pick(sessions, which), worked * 15, now)
    :mark_halfway(which, worked) => {
      id = pick(sessions, which)
      span = planner.sessions[id].span
      now = max(now, span.start + span.minutes() / 2)
      planner.mark(id, worked * 15, now)
    }
    :run_over(which, extra) => {
      id = pick(sessions, which)
      span = planner.sessions[id].span
      now = max(now, span.end)
      planner.mark(id, span.minutes() + extra * extra * 9, now)
    }
    :book(start, size) => {
      repeat = timetable.Repeat.once(monday + start.day)
      visit = Appointment { title: "Visit", hours: hours_at(start.tick, size), repeat }
      planner.replace_appointment(none, visit, now)
    }
    :book_weekly(one, other, tick, size) => {
      club = Appointment {
        title: "Club",
        hours: hours_at(tick, size),
        repeat: :weekly([one, other]),
      }

      planner.replace_appointment(none, club, now)
    }
    :cancel(which) => {
      canceled = copy (planner.timetable.appointments.get(which) else fail Refusal.gone)
      planner.replace_appointment(canceled, none, now)
    }
    :study(weekday, day) => {
      var changed = copy planner.timetable
      changed.study_hours[weekday] = hours_of(day)
      planner.set_timetable(changed, now)
    }
    :limit_week(cap) => planner.set_weekday_limits([limit_of(cap); 7], now)
    :limit_weekday(weekday, cap) => {
      var limits = copy planner.timetable.weekday_limits
      limits[weekday] = limit_of(cap)
      planner.set_weekday_limits(limits, now)
    }
    :limit_date(day, cap) => {
      planner.set_date_limit(monday + day, cap.map(it => DateLimit { minutes: limit_of(it) }), now)
    }
    :finish(which) => planner.finish(pick(assignments, which), now)
    :pass_time(size) => now += size * 31
    :begin(which) => {
      span = planner.sessions[pick(sessions, which)].span
      now = max(now, span.start + span.minutes() / 2)
    }
    :book_soon(delay, size) => {
      from = min(now % 1440 + (delay - 1) * 7, 1439)
      soon = Hours { from, to: min(from + size * 19, 1440) }
      call = Appointment { title: "Call", hours: soon, repeat: :once(now / 1440) }
      planner.replace_appointment(none, call, now)
    }
    :hurry(which, delay) => {
      id = pick(assignments, which)
      due = now + (delay - 2) * 11
      planner.edit_assignment(id, Assignment { ..planner.assignments[id], due }, now)
    }
    :pass_day => now += 1440
    :fill => planner.fill(now)
  }
}

// Starts with three assignments and these study hours, and returns the planner and the time that
// the steps leave.
pub fn after_steps(week: Week, steps: [Step]) -> (Planner, Minute) {
  var planner = lecture_week(), now: Minute = dawn
  for weekday, day in week { take_step(edit planner, edit now, :study(weekday, day)) }
  planner.add_assignment(homework("Essay", 500, time_at(When { day: 2, tick: 10 })))
  planner.add_assignment(homework("Lab", 300, time_at(When { day: 1, tick: 13 })))
  planner.add_assignment(
    homework("Project", 1900, time_at(When { day: 9, tick: 28 }), shortest_sitting: 70)
  )
  for step in steps {
    // A refusal is a fair answer to a random step.
    take_step(edit planner, edit now, step) catch Refusal(_) { continue }
  }

  (planner, now)
}
