// The warnings, against what filling really leaves out.
import ../outlook { outlooks }
import ../warnings { gap_warnings }
import ../work { Assignment }
import ./steps { Step, Week, after_steps }

test "if any sitting will do, filling leaves out exactly the worst shortage" (
  week: Week,
  steps: List<Step>,
) {
  var (planner, now) = after_steps(week, steps)
  for id in planner.assignments.keys() {
    planner.edit_assignment(id, Assignment { ..planner.assignments[id], shortest_sitting: 1 }, now)
  }

  expect gap_warnings(planner, now).is_empty()
  worst = outlooks(planner, now).filter(it => it.due > now).map(it => it.missing).max() else 0
  planner.fill(now)
  ahead = planner.assignments.keys().filter(id => planner.assignments[id].due > now)
  expect ahead.sum(id => planner.unplanned(id)) == worst
}

test "what filling leaves out is either exactly the shortage, or has a warning of its own" (
  week: Week,
  steps: List<Step>,
) {
  var (planner, now) = after_steps(week, steps)
  shortages = Map.of(outlooks(planner, now), it => (it.due, it.missing))
  warned = gap_warnings(planner, now)
  planner.fill(now)

  ahead = planner.by_deadline().filter(id => planner.assignments[id].due > now)
  var unexplained = List<(Assignment, Int)>()
  for id in ahead {
    (assignment, minutes) = (planner.assignments[id], planner.progress(id).unplanned)
    due_by_then = ahead.filter(other => planner.assignments[other].due <= assignment.due)
    total = due_by_then.sum(other => planner.progress(other).unplanned)
    if minutes > 0 and total != shortages[assignment.due] {
      unexplained.push((assignment, minutes))
    }
  }

  expect warned == unexplained
}

test "filling changes no warning, and filling again changes no session" (
  week: Week,
  steps: List<Step>,
) {
  var (planner, now) = after_steps(week, steps)
  before = (outlooks(planner, now), gap_warnings(planner, now))
  planner.fill(now)
  expect (outlooks(planner, now), gap_warnings(planner, now)) == before

  once = planner.sessions_in_order()
  planner.fill(now)
  expect planner.sessions_in_order() == once
}
