// Marks, against a running total and against a planner with no pencil.
import json
import ../planner { Planner, Refusal }
import ../spans { Minute }
import ../work { Progress }
import ./steps { Length, Pick, Step, Week, after_steps, pick }

type Quarters = Int where 0 <= it <= 7

test "several marks of a session, with reloads between them, count as the last, less what they erased" (
  week: Week,
  steps: List<Step>,
  which: Pick,
  marks: List<(Quarters, Pick)>,
) {
  set_time_limit(120s)
  (before, then) = after_steps(week, steps + [:fill])
  id = pick(
    before.sessions.keys().filter(id => before.sessions[id].is_planned()),
    which,
  ) catch Refusal(_) {
    return
  }

  session = before.sessions[id]
  was = before.progress(session.assignment)
  var planner = copy before, now: Minute = max(then, session.span.start + 1), is_cut_short = false
  var erased = 0
  for (quarters, delay) in marks {
    worked = session.span.minutes() * quarters / 4
    now += delay * 5
    extra = worked - session.span.minutes()
    can_run_over = now >= session.span.end and not is_cut_short
    if extra > 0 and not (can_run_over and worked <= 1440) {
      expect planner.mark(id, worked, now) fails :mark_out_of_range(_)
      continue
    }

    pencil = planner.sessions_in_order()
      .filter(it => it.assignment == session.assignment and it.is_penciled(now))
      .map(it => it.span.minutes())
    if extra > was.unplanned + erased + pencil.sum() {
      expect planner.mark(id, worked, now) fails :over_estimate(_, _)
      continue
    }

    for minutes in pencil.reversed() {
      if extra > was.unplanned + erased { erased += minutes }
    }

    planner.mark(id, worked, now)
    planner = json.decode<Planner>(json.encode(planner))
    if worked > 0 and now < session.span.end { is_cut_short = true }
    expect planner.progress(session.assignment) == Progress {
      done: was.done + worked,
      planned: was.planned - session.span.minutes() - erased,
      unplanned: was.unplanned + session.span.minutes() - worked + erased,
    }
  }

  planner.remove_session(id)
  expect planner.progress(session.assignment).done == was.done
}

test "a mark is refused only if it would be with no pencil, and erases no more than it needs" (
  week: Week,
  steps: List<Step>,
  which: Pick,
  first: Quarters,
  size: Length,
) {
  set_time_limit(120s)
  var (before, now) = after_steps(week, steps + [:fill])
  id = pick(before.sessions.keys(), which) catch Refusal(_) { return }
  session = copy before.sessions[id]
  now = max(now, session.span.end)
  before.mark(id, session.span.minutes() * first / 7, now) catch Refusal(_) { return }
  before.fill(now)

  worked = size * size * 7
  var after = copy before, bare = copy before
  bare.erase_penciled_sessions(now)
  bare.mark(id, worked, now) catch Refusal(_) {
    expect after.mark(id, worked, now) fails _
    expect after == before
    return
  }

  // The pencil goes back on, earliest first, for as long as the estimate has room for it.
  var room = bare.progress(session.assignment).unplanned, expected = bare.sessions.values()
  for penciled in before.sessions_in_order().filter(it => it.is_penciled(now)) {
    if penciled.assignment == session.assignment { room -= penciled.span.minutes() }
    if penciled.assignment != session.assignment or room >= 0 { expected.push(penciled) }
  }

  after.mark(id, worked, now)
  expect after.sessions_in_order() == expected.sorted_by(it => it.span.start)
  expect after.assignments == bare.assignments
}
