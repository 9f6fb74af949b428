// Which dialog is open.
import ../rules/drafts { Mistake }
import ../rules/planner { Placement, Refusal }
import ../rules/timetable { Appointment }
import ../wording
import ./store

pub type Subject =
  | session(id: Int)
  | assignment(id: Int?)
  | appointment(existing: Appointment?, start: Int)
  | placement(Placement)
  | study_hours
  | files
  | help

pub var subject: Subject? = none

// Why the open form wasn't saved.
pub var problem: Text? = none

pub fn open(opened: Subject) { (@subject, @problem) = (opened, none) }
pub fn close() { @subject = none }

// Closes the dialog if `save` succeeds, and otherwise has it say why not.
pub fn submit(save: fn() fails Mistake | Refusal) {
  save() catch failure {
    @problem = match failure {
      Mistake(mistake) => mistake.message
      Refusal(refusal) => wording.reason(refusal)
    }

    return
  }

  close()
}

live is_subject_gone = match @subject {
  some(:session(id)) => not store.planner.sessions.has(id)
  some(:assignment(some(id))) => not store.planner.assignments.has(id)
  some(:placement(placement)) => not store.planner.assignments.has(placement.assignment)
  else => false
}

// Another tab may remove what a dialog is about.
task close_when_gone {
  run while @is_subject_gone

  close()
}
