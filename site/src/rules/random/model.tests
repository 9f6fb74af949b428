// The parts of the slow models that several rules' tests share. They're written from README.md's
// words, and mustn't call the code that they check, or a slip there would change both.
import ../fixtures { monday }
import ../planner { Planner }
import ../work { Session }

pub fn is_booked(planner: Planner, minute: Int) -> Bool {
  (day, time) = (minute / 1440, minute % 1440)
  planner.timetable.appointments.any(it => {
    is_today = match it.repeat {
      :once(only_day) => only_day == day
      :weekly(weekdays) => weekdays.any(weekday => weekday == (day - monday) % 7)
    }

    is_today and it.hours.from <= time < it.hours.to
  })
}

// Whether she would study in this minute, if it had no session.
pub fn is_for_study(planner: Planner, minute: Int) -> Bool {
  study = planner.timetable.study_hours[(minute / 1440 - monday) % 7] else return false
  study.from <= minute % 1440 < study.to and not is_booked(planner, minute)
}

// Returns what a day's limit leaves beside these sessions, which is negative if they're over it.
// With no limit, that's the whole day.
pub fn spare_on(planner: Planner, day: Int, sessions: [Session]) -> Int {
  limit = match planner.timetable.date_limits.get(day) {
    some(own) => own.minutes
    none => planner.timetable.weekday_limits[(day - monday) % 7]
  }

  load =
    sessions.filter(it => it.span.start / 1440 == day).sum(it => it.worked else it.span.minutes())
  most = limit else return 1440
  most - load
}

pub fn work_left(planner: Planner, id: Int, now: Int) -> Int {
  own = planner.sessions.values().filter(it => it.assignment == id)
  behind_her = own.sum(it => it.worked else (now - it.span.start).clamp(0, it.span.minutes()))
  planner.assignments[id].estimate - planner.assignments[id].credited - behind_her
}
