// Changing an assignment or the timetable. Sessions that no longer fit go back to the list.
part of planner

pub fn Planner.edit_assignment(edit self, id: Int, edited: Assignment, now: Minute) {
  claim if fails { identical(self, old self) } else { @assignments[id] == edited }

  before = @assignments.get(id) else fail Refusal.gone
  var trimmed = self
  trimmed.release(it => it.assignment == id and it.is_planned() and it.span.end > edited.due)

  room = edited.estimate - edited.credited
  if trimmed.in_sessions(id) > room or edited.shortest_sitting > before.shortest_sitting {
    trimmed.release(it => it.assignment == id and it.is_tentative(now))
  }

  if trimmed.in_sessions(id) > room {
    fail Refusal.estimate_too_low(trimmed.in_sessions(id) + edited.credited)
  }

  trimmed.assignments[id] = edited
  self = trimmed
}

pub fn Planner.remove_assignment(edit self, id: Int) {
  @release(it => it.assignment == id)
  @assignments.swap_remove(id)
}

// An appointment displaces any planned session. New study hours displace only tentative ones.
pub fn Planner.set_timetable(edit self, timetable: Timetable, now: Minute) {
  @timetable = timetable
  @release(it => it.is_planned() and clashes_from(now, it.span, timetable))
  @release(it => it.is_tentative(now) and not timetable.is_study_time(it.span))
}

fn clashes_from(now: Minute, span: Span, timetable: Timetable) -> Bool {
  span.end > now and timetable.clash(Span { ..span, start: max(span.start, now) }) is not none
}

// With no `before` this adds an appointment, and with no `after` it removes one.
pub fn Planner.replace_appointment(
  edit self,
  before: Appointment?,
  after: Appointment?,
  now: Minute,
) {
  var timetable = copy @timetable
  if before is some(outdated) {
    timetable.appointments.remove(timetable.appointments.find(outdated) else fail Refusal.gone)
  }

  if after is some(appointment) { timetable.appointments.push(appointment) }
  @set_timetable(timetable, now)
}
