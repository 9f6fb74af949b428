// The changes that the student can ask for. A notice that compares the planner before and after is
// worked out in notices.stet.
import widgets/toasts
import ../rules/planner { Backup, Placement, Planner, Refusal }
import ../rules/spans { Hours, Minute, day_of }
import ../rules/timetable { Appointment, DateLimit, Limit, Timetable }
import ../rules/work { Assignment }
import ../wording
import ./clock
import ./notices
import ./store
import ./week

pub fn fill() {
  before = copy store.planner
  store.change((it, now) => {
    var filled = copy it
    filled.fill(now)

    // Filling gives its sessions new ids, which alone isn't worth a step of Undo.
    if not filled.has_same_sessions(it) { it = filled }
  })

  left = store.planner.total_unplanned()
  if left > 0 {
    toasts.show("Penciled in all that fits. There's no room for {wording.length(left)}.")
  } else if store.planner == before {
    toasts.show("There's nothing left to plan.")
  } else {
    toasts.show("Everything has a place before its deadline.", kind: :success)
  }
}

pub fn erase_penciled_sessions() { store.change((it, now) => it.erase_penciled_sessions(now)) }

pub fn start_afresh() { store.replace_with(Planner()) }

pub fn restore(backup: Backup) {
  store.replace_with(backup.planner)
  toasts.show("Restored. Undo brings back what you had.", kind: :success)
  notices.report_sent_back(backup.written, store.planner, clock.now)
}

pub fn place(placement: Placement) {
  change_with_notice((it, now) => it.place(placement, now))
  week.show(day_of(placement.span.start))
}

pub fn mark(id: Int, worked: Int) {
  before = copy store.planner
  if not before.sessions.has(id) { fail Refusal.gone }
  store.change((it, now) => it.mark(id, worked, now))
  notices.report_mark(before, store.planner, id, worked)
  notices.report_erased(before, store.planner, id)
}

pub fn remove_session(id: Int) {
  session = copy (store.planner.sessions.get(id) else return)
  returned = store.planner.accounted_for(session)
  store.change((it, _) => it.remove_session(id))
  notices.report_returned([(store.planner.assignments[session.assignment].title, returned)])
}

pub fn report(refusal: Refusal) { toasts.show(wording.reason(refusal)) }

pub fn save_assignment(id: Int?, assignment: Assignment) {
  existing = id else return store.change((it, _) => it.add_assignment(assignment))
  change_with_notice((it, now) => it.edit_assignment(existing, assignment, now))
}

pub fn remove_assignment(id: Int) {
  store.change((it, _) => it.remove_assignment(id))
  toasts.show("Deleted, with its sessions. Undo brings it back.")
}

pub fn finish(id: Int) {
  store.change((it, now) => it.finish(id, now)) catch refusal { return report(refusal) }
  toasts.show("{store.planner.assignments[id].title} is finished.", kind: :success)
}

pub fn replace_appointment(before: Appointment?, after: Appointment?) {
  change_with_notice((it, now) => it.replace_appointment(before, after, now))
}

pub fn set_study_hours(study_hours: [Hours?; 7], limits: [Limit?; 7]) {
  change_with_notice((it, now) => {
    // The hours go first, since what they send back may bring a day within its limit.
    it.set_timetable(Timetable { ..it.timetable, study_hours }, now)
    it.set_weekday_limits(limits, now)
  })
}

pub fn set_date_limit(day: Int, own: DateLimit?) {
  change_with_notice((it, now) => it.set_date_limit(day, own, now))
}

// Makes a change that may push sessions off the calendar, and tells her if it does.
fn change_with_notice<E>(make: pure fn(edit Planner, Minute) fails E) fails E {
  before = copy store.planner
  store.change(make)
  notices.report_sent_back(before, store.planner, clock.now)
}
