// Which dialog is open.
import ../rules/drafts { Mistake }
import ../rules/planner { Placement, Planner, Refusal }
import ../rules/timetable { Appointment }
import ../wording
import ./store

pub type Subject =
  | session(id: Int)
  | assignment(id: Int?)
  | appointment(existing: Appointment?, start: Int)
  | placement(Placement)
  | study_hours
  | date_limit(day: Int)
  | files
  | help

pub var subject: Subject? = none

// Why the open form wasn't saved.
pub var problem: Text? = none

// The planner that the open form was filled in from.
var when_opened = Planner()

pub fn open(opened: Subject) {
  (@subject, @problem, @when_opened) = (opened, none, store.planner)
}

pub fn close() { @subject = none }

// Closes the dialog if `save` succeeds, and otherwise has it say why not.
pub fn submit(save: fn() fails Mistake | Refusal) {
  if @subject is some(subject) and is_outdated(subject, @when_opened, store.planner) {
    leave = if subject is :session(_) { "Close it" } else { "Cancel" }
    @problem = "Another tab has changed this. {leave}, and open it again."
    return
  }

  save() catch failure {
    @problem = match failure {
      Mistake(mistake) => mistake.message
      Refusal(refusal) => wording.reason(refusal)
    }

    return
  }

  close()
}

// A form saves all of its fields, so an outdated one would undo whatever has changed since.
fn is_outdated(subject: Subject, then: Planner, now: Planner) -> Bool {
  match subject {
    :session(id) => then.sessions.get(id) != now.sessions.get(id)
    :assignment(edited) =>
      edited is some(id) and then.assignments.get(id) != now.assignments.get(id)
    :appointment(edited, _) => edited is some(it) and not now.timetable.appointments.has(it)
    :placement(it) => it.moving is some(id) and then.sessions.get(id) != now.sessions.get(id)
    :study_hours => then.timetable.study_hours != now.timetable.study_hours
      or then.timetable.weekday_limits != now.timetable.weekday_limits
    :date_limit(day) => then.timetable.date_limits.get(day) != now.timetable.date_limits.get(day)
    :files | :help => false
  }
}

live is_subject_gone = match @subject {
  some(:session(id)) => not store.planner.sessions.has(id)
  some(:assignment(some(id))) => not store.planner.assignments.has(id)
  some(:placement(placement)) => not store.planner.assignments.has(placement.assignment)
  else => false
}

// Another tab may remove what a dialog is about.
task close_when_gone {
  run while @is_subject_gone

  close()
}
