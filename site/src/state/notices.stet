// Tells her where a change has moved her minutes. These read no state, and go only by what they're
// given.
import locale
import widgets/toasts
import ../rules/planner { Planner }
import ../rules/spans { Minute }
import ../wording

// Takes each assignment's title and minutes, and says nothing if there are no minutes.
pub fn report_returned(returned: [(Text, Int)]) {
  parts = returned
    .filter(((_, minutes)) => minutes > 0)
    .map(((title, minutes)) => "{wording.length(minutes)} of {title}")
  if not parts.is_empty() { toasts.show("{locale.list(parts)} went back to the list.") }
}

// Tells of the sessions that a change has pushed off the calendar, or interrupted.
pub fn report_sent_back(before: Planner, after: Planner, now: Minute) {
  returned = before.assignments.map((id, it) => (it.title, minutes_lost(before, after, id, now)))
  report_returned(returned)
}

fn minutes_lost(before: Planner, after: Planner, assignment: Int, now: Minute) -> Int {
  before.sessions.keys().sum(id => {
    share = before.sessions[id].share_of(assignment)
    kept = after.sessions.get(id) else return share

    // If a session that hasn't begun is shorter, that's because she asked for it.
    if kept.span.start < now { share - kept.share_of(assignment) } else { 0 }
  })
}

// Tells of the minutes that a mark returned, or if it returned none, of those that are done.
pub fn report_mark(before: Planner, after: Planner, id: Int, worked: Int) {
  session = before.sessions[id]
  title = after.assignments[session.assignment].title
  returned = before.accounted_for(session) - worked
  if returned > 0 { return report_returned([(title, returned)]) }

  extra = worked - session.planned_length()
  ahead = worked - (after.sessions.get(id)?.worked else 0)
  toasts.show(work_done(title, worked, extra, ahead), kind: :success)
}

// Of the minutes worked, `extra` were more than planned, and `ahead` were done off the calendar.
fn work_done(title: Str, worked: Int, extra: Int, ahead: Int) -> Text {
  done = "{wording.length(worked)} of {title} done"
  if extra > 0 {
    "{done}, {wording.length(extra)} more than planned."
  } else if ahead == 0 {
    "{done}."
  } else if ahead < worked {
    "{done}, {wording.length(ahead)} of it ahead of time."
  } else {
    "Done ahead of time, so that slot is free again."
  }
}

// Tells of the pencil that a mark erased, which is any other session that has gone.
pub fn report_erased(before: Planner, after: Planner, marked: Int) {
  owner = before.sessions[marked].assignment
  gone = before.sessions.keys().filter(id => id != marked and not after.sessions.has(id))
  erased = gone.sum(id => before.sessions[id].share_of(owner))
  if erased > 0 {
    title = after.assignments[owner].title
    toasts.show("Erased {wording.length(erased)} of penciled {title} to make room.")
  }
}
