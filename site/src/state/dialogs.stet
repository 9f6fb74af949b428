// Which dialog is open.
import ./store

pub type Subject = | session(id: Int)

pub var subject: Subject? = none

pub fn open(opened: Subject) { @subject = opened }
pub fn close() { @subject = none }

live is_subject_gone = match @subject {
  some(:session(id)) => not store.planner.sessions.has(id)
  else => false
}

// Another tab may remove what a dialog is about.
task close_when_gone {
  run while @is_subject_gone

  close()
}
