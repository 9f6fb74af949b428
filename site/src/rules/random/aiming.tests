// Dragging, against the gaps that filling finds.
import ../aiming
import ./steps { Step, Week, after_steps }

test "she can drop an assignment wherever filling finds room for a full sitting" (
  week: Week,
  steps: List<Step>,
) {
  var (planner, now) = after_steps(week, steps)
  planner.fill(now)
  penciled = planner.sessions.values().filter(it => it.is_penciled(now))
  planner.erase_penciled_sessions(now)
  for session in penciled {
    id = session.assignment
    if session.span.minutes() < planner.assignments[id].shortest_sitting { continue }
    expect planner.refusal(aiming.suggest(planner, id, now), now) is none
    for minute in [session.span.start, session.span.end - 1] {
      expect aiming.aim(planner, :assignment(id), minute, now) is some(drop)
        and planner.refusal(drop, now) is none
    }
  }
}
