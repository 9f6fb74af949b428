// What a change has to leave alone, and what it has to clear away.
import ../fixtures { monday }
import ../planner { Planner, Refusal }
import ../spans { Minute }
import ./model { is_booked, is_for_study, work_left }
import ./steps { Length, Pick, Step, StudyDay, Week, after_steps, take_step }

test "no change to appointments, study hours or a deadline changes the work that's left" (
  week: Week,
  steps: List<Step>,
  which: Pick,
  size: Length,
  day: StudyDay,
) {
  set_time_limit(120s)
  (filled, then) = after_steps(week, steps + [:fill])
  var before = filled, now: Minute = then
  take_step(edit before, edit now, :begin(which)) catch Refusal(_) { return }
  today = (now / 1440 - monday) % 7
  var changes: List<Step> = [:book_soon(1, size), :book_soon(size, 1), :study(today, day)]
  for id in 0..3 { changes += [:cancel(id), :hurry(id, which)] }
  for change in changes {
    var after = copy before
    take_step(edit after, edit now, change) catch Refusal(_) { continue }
    for id, _ in before.assignments {
      expect work_left(after, id, now) == work_left(before, id, now)
    }
  }
}

// Returns the part of each session that has gone by, with its assignment.
fn time_gone_by(planner: Planner, now: Int) -> List<(Int, Int, Int)> {
  begun = planner.sessions_in_order().filter(it => it.span.start < now)
  begun.map(it => (it.assignment, it.span.start, min(it.span.end, now)))
}

test "only deleting, moving or removing takes a minute that has gone by out of a session" (
  week: Week,
  steps: List<Step>,
  which: Pick,
  changes: List<Step>,
) {
  set_time_limit(120s)
  (filled, then) = after_steps(week, steps + [:fill])
  var before = filled, midway: Minute = then
  take_step(edit before, edit midway, :begin(which)) catch Refusal(_) { return }
  for change in changes.filter(it => it is not :delete(_) | :move(_, _) | :remove(_)) {
    var after = copy before, now: Minute = midway
    take_step(edit after, edit now, change) catch Refusal(_) { continue }
    expect time_gone_by(after, now) == time_gone_by(before, now)
  }
}

test "no session to come is during an appointment, or penciled in outside her study hours" (
  week: Week,
  steps: List<Step>,
) {
  (planner, now) = after_steps(week, steps)
  for _, session in planner.sessions {
    if session.worked is not none { continue }
    is_hers = session.is_pinned or session.span.start < now
    for minute in max(now, session.span.start)..session.span.end {
      expect if is_hers { not is_booked(planner, minute) } else { is_for_study(planner, minute) }
    }
  }
}
