// The deadlines' figures, against a count of one minute at a time.
import ../outlook { outlooks }
import ../planner { Planner }
import ../work { Session }
import ./model { is_for_study, spare_on, work_left }
import ./steps { Step, Week, after_steps }

// Whether work that's due by `due` could be done in this minute, if she had no limits.
fn is_usable(planner: Planner, minute: Int, due: Int, now: Int) -> Bool {
  for _, session in planner.sessions {
    if not (session.span.start <= minute < session.span.end) { continue }
    if session.worked == 0 { return false }
    if session.worked is not none { continue }
    if planner.assignments[session.assignment].due <= due { return true }
    if session.is_pinned or session.span.start < now { return false }
  }

  is_for_study(planner, minute)
}

fn her_sessions(planner: Planner, now: Int) -> List<Session> {
  planner.sessions.values()
    .filter(it => it.is_pinned or it.worked is not none or it.span.start < now)
}

test "each deadline's figures match a count of every minute" (week: Week, steps: List<Step>) {
  set_time_limit(120s)
  (planner, now) = after_steps(week, steps)
  for outlook in outlooks(planner, now).filter(it => it.due > now) {
    due_by_then =
      planner.assignments.keys().filter(id => now < planner.assignments[id].due <= outlook.due)
    work = due_by_then.sum(id => work_left(planner, id, now))
    hers = her_sessions(planner, now)
    var free = 0, held_back = 0, spare = 0
    for minute in now..outlook.due {
      if minute == now or minute % 1440 == 0 { spare = spare_on(planner, minute / 1440, hers) }
      if not is_usable(planner, minute, outlook.due, now) { continue }
      if hers.any(it => it.worked is none and it.span.start <= minute < it.span.end) {
        free += 1
      } else if spare > 0 {
        (free, spare) = (free + 1, spare - 1)
      } else {
        held_back += 1
      }
    }

    expect outlook.held_back == held_back
    expect (outlook.work, outlook.free, outlook.missing) == (work, free, max(0, work - free))
    own = due_by_then.filter(id => planner.assignments[id].due == outlook.due)
    expect outlook.has_earlier_work == (work > own.sum(id => work_left(planner, id, now)))
  }
}
