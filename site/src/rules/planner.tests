// Compares the planner with a count of one minute at a time.
import random
import ./aiming
import ./fixtures { dawn, monday }
import ./outlook { outlooks }
import ./random/crowded_days { crowded_day, crowded_limited_days, exactly_full_day }
import ./random/model { is_booked, is_for_study, spare_on, work_left }
import ./random/steps {
  Length, Pick, Step, StudyDay, Week, When, after_steps, pick, take_step, work_of,
}
import ./warnings { gap_warnings }

// Whether work that's due by `due` could be done in this minute, if she had no limits.
fn is_usable(planner: Planner, minute: Int, due: Int, now: Int) -> Bool {
  for _, session in planner.sessions {
    if not (session.span.start <= minute < session.span.end) { continue }
    if session.worked == 0 { return false }
    if session.worked is not none { continue }
    if planner.assignments[session.assignment].due <= due { return true }
    if session.is_pinned or session.span.start < now { return false }
  }

  is_for_study(planner, minute)
}

fn her_sessions(planner: Planner, now: Int) -> List<Session> {
  planner.sessions.values()
    .filter(it => it.is_pinned or it.worked is not none or it.span.start < now)
}

test "each deadline's figures match a count of every minute" (week: Week, steps: List<Step>) {
  set_time_limit(120s)
  (planner, now) = after_steps(week, steps)
  for outlook in outlooks(planner, now).filter(it => it.due > now) {
    due_by_then =
      planner.assignments.keys().filter(id => now < planner.assignments[id].due <= outlook.due)
    work = due_by_then.sum(id => work_left(planner, id, now))
    hers = her_sessions(planner, now)
    var free = 0, held_back = 0, spare = 0
    for minute in now..outlook.due {
      if minute == now or minute % 1440 == 0 { spare = spare_on(planner, minute / 1440, hers) }
      if not is_usable(planner, minute, outlook.due, now) { continue }
      if hers.any(it => it.worked is none and it.span.start <= minute < it.span.end) {
        free += 1
      } else if spare > 0 {
        (free, spare) = (free + 1, spare - 1)
      } else {
        held_back += 1
      }
    }

    expect outlook.held_back == held_back
    expect (outlook.work, outlook.free, outlook.missing) == (work, free, max(0, work - free))
    own = due_by_then.filter(id => planner.assignments[id].due == outlook.due)
    expect outlook.has_earlier_work == (work > own.sum(id => work_left(planner, id, now)))
  }
}

test "no change to appointments, study hours or a deadline changes the work that's left" (
  week: Week,
  steps: List<Step>,
  which: Pick,
  size: Length,
  day: StudyDay,
) {
  set_time_limit(120s)
  (filled, then) = after_steps(week, steps + [:fill])
  var before = filled, now: Minute = then
  take_step(edit before, edit now, :begin(which)) catch Refusal(_) { return }
  today = (now / 1440 - monday) % 7
  var changes: List<Step> = [:book_soon(1, size), :book_soon(size, 1), :study(today, day)]
  for id in 0..3 { changes += [:cancel(id), :hurry(id, which)] }
  for change in changes {
    var after = copy before
    take_step(edit after, edit now, change) catch Refusal(_) { continue }
    for id, _ in before.assignments {
      expect work_left(after, id, now) == work_left(before, id, now)
    }
  }
}

// Returns the part of each session that has gone by, with its assignment.
fn time_gone_by(planner: Planner, now: Int) -> List<(Int, Int, Int)> {
  begun = planner.sessions_in_order().filter(it => it.span.start < now)
  begun.map(it => (it.assignment, it.span.start, min(it.span.end, now)))
}

test "only deleting, moving or removing takes a minute that has gone by out of a session" (
  week: Week,
  steps: List<Step>,
  which: Pick,
  changes: List<Step>,
) {
  set_time_limit(120s)
  (filled, then) = after_steps(week, steps + [:fill])
  var before = filled, midway: Minute = then
  take_step(edit before, edit midway, :begin(which)) catch Refusal(_) { return }
  for change in changes.filter(it => it is not :delete(_) | :move(_, _) | :remove(_)) {
    var after = copy before, now: Minute = midway
    take_step(edit after, edit now, change) catch Refusal(_) { continue }
    expect time_gone_by(after, now) == time_gone_by(before, now)
  }
}

type Quarters = Int where 0 <= it <= 7

test "several marks of a session, with reloads between them, count as the last, less what they erased" (
  week: Week,
  steps: List<Step>,
  which: Pick,
  marks: List<(Quarters, Pick)>,
) {
  set_time_limit(120s)
  (before, then) = after_steps(week, steps + [:fill])
  id = pick(
    before.sessions.keys().filter(id => before.sessions[id].is_planned()),
    which,
  ) catch Refusal(_) {
    return
  }

  session = before.sessions[id]
  was = before.progress(session.assignment)
  var planner = copy before, now: Minute = max(then, session.span.start + 1), is_cut_short = false
  var erased = 0
  for (quarters, delay) in marks {
    worked = session.span.minutes() * quarters / 4
    now += delay * 5
    extra = worked - session.span.minutes()
    can_run_over = now >= session.span.end and not is_cut_short
    if extra > 0 and not (can_run_over and worked <= 1440) {
      expect planner.mark(id, worked, now) fails :mark_out_of_range(_)
      continue
    }

    pencil = planner.sessions_in_order()
      .filter(it => it.assignment == session.assignment and it.is_penciled(now))
      .map(it => it.span.minutes())
    if extra > was.unplanned + erased + pencil.sum() {
      expect planner.mark(id, worked, now) fails :over_estimate(_, _)
      continue
    }

    for minutes in pencil.reversed() {
      if extra > was.unplanned + erased { erased += minutes }
    }

    planner.mark(id, worked, now)
    planner = json.decode<Planner>(json.encode(planner))
    if worked > 0 and now < session.span.end { is_cut_short = true }
    expect planner.progress(session.assignment) == Progress {
      done: was.done + worked,
      planned: was.planned - session.span.minutes() - erased,
      unplanned: was.unplanned + session.span.minutes() - worked + erased,
    }
  }

  planner.remove_session(id)
  expect planner.progress(session.assignment).done == was.done
}

test "a mark is refused only if it would be with no pencil, and erases no more than it needs" (
  week: Week,
  steps: List<Step>,
  which: Pick,
  first: Quarters,
  size: Length,
) {
  set_time_limit(120s)
  var (before, now) = after_steps(week, steps + [:fill])
  id = pick(before.sessions.keys(), which) catch Refusal(_) { return }
  session = copy before.sessions[id]
  now = max(now, session.span.end)
  before.mark(id, session.span.minutes() * first / 7, now) catch Refusal(_) { return }
  before.fill(now)

  worked = size * size * 7
  var after = copy before, bare = copy before
  bare.erase_penciled_sessions(now)
  bare.mark(id, worked, now) catch Refusal(_) {
    expect after.mark(id, worked, now) fails _
    expect after == before
    return
  }

  // The pencil goes back on, earliest first, for as long as the estimate has room for it.
  var room = bare.progress(session.assignment).unplanned, expected = bare.sessions.values()
  for penciled in before.sessions_in_order().filter(it => it.is_penciled(now)) {
    if penciled.assignment == session.assignment { room -= penciled.span.minutes() }
    if penciled.assignment != session.assignment or room >= 0 { expected.push(penciled) }
  }

  after.mark(id, worked, now)
  expect after.sessions_in_order() == expected.sorted_by(it => it.span.start)
  expect after.assignments == bare.assignments
}

test "if any sitting will do, filling leaves out exactly the worst shortage" (
  week: Week,
  steps: List<Step>,
) {
  var (planner, now) = after_steps(week, steps)
  for id in planner.assignments.keys() {
    planner.edit_assignment(id, Assignment { ..planner.assignments[id], shortest_sitting: 1 }, now)
  }

  expect gap_warnings(planner, now).is_empty()
  worst = outlooks(planner, now).filter(it => it.due > now).map(it => it.missing).max() else 0
  planner.fill(now)
  ahead = planner.assignments.keys().filter(id => planner.assignments[id].due > now)
  expect ahead.sum(id => planner.unplanned(id)) == worst
}

test "what filling leaves out is either exactly the shortage, or has a warning of its own" (
  week: Week,
  steps: List<Step>,
) {
  var (planner, now) = after_steps(week, steps)
  shortages = Map.of(outlooks(planner, now), it => (it.due, it.missing))
  warned = gap_warnings(planner, now)
  planner.fill(now)

  ahead = planner.by_deadline().filter(id => planner.assignments[id].due > now)
  var unexplained = List<(Assignment, Int)>()
  for id in ahead {
    (assignment, minutes) = (planner.assignments[id], planner.progress(id).unplanned)
    due_by_then = ahead.filter(other => planner.assignments[other].due <= assignment.due)
    total = due_by_then.sum(other => planner.progress(other).unplanned)
    if minutes > 0 and total != shortages[assignment.due] {
      unexplained.push((assignment, minutes))
    }
  }

  expect warned == unexplained
}

test "filling changes no warning, and filling again changes no session" (
  week: Week,
  steps: List<Step>,
) {
  var (planner, now) = after_steps(week, steps)
  before = (outlooks(planner, now), gap_warnings(planner, now))
  planner.fill(now)
  expect (outlooks(planner, now), gap_warnings(planner, now)) == before

  once = planner.sessions_in_order()
  planner.fill(now)
  expect planner.sessions_in_order() == once
}

test "no session to come is during an appointment, or penciled in outside her study hours" (
  week: Week,
  steps: List<Step>,
) {
  (planner, now) = after_steps(week, steps)
  for _, session in planner.sessions {
    if session.worked is not none { continue }
    is_hers = session.is_pinned or session.span.start < now
    for minute in max(now, session.span.start)..session.span.end {
      expect if is_hers { not is_booked(planner, minute) } else { is_for_study(planner, minute) }
    }
  }
}

// Returns the longest stretch of one day that filling could have given to this assignment. Time
// that's penciled in for less urgent work counts, as do its minutes of the day's limit, since this
// work has the first call on them.
fn longest_gap_for(planner: Planner, id: Int, now: Int) -> Int {
  due = planner.assignments[id].due
  in_the_way = planner.sessions.values().filter(it => {
    is_less_urgent = (planner.assignments[it.assignment].due, it.assignment) > (due, id)
    it.is_pinned or it.worked is not none or it.span.start < now or not is_less_urgent
  })

  var longest = 0, run = 0, spare = 0
  for minute in now..due {
    if minute == now or minute % 1440 == 0 {
      (run, spare) = (0, spare_on(planner, minute / 1440, in_the_way))
    }

    is_open = is_for_study(planner, minute)
      and not in_the_way.any(it => it.span.start <= minute < it.span.end)
    run = if is_open { run + 1 } else { 0 }
    longest = max(longest, min(run, spare))
  }

  longest
}

// Fills a minute at a time with no breaks, and returns what's left out of each assignment in turn.
fn left_out_without_breaks(take planner: Planner, ids: [Int], now: Minute) -> List<Int> {
  planner.erase_penciled_sessions(now)
  var taken = planner.sessions.values(), left_out = List<Int>()
  for id in ids {
    assignment = planner.assignments[id]
    var left = planner.progress(id).unplanned, run = 0

    // The second time through is for a last few minutes, which may fit where a sitting didn't.
    for _ in 0..2 {
      for minute in now..=assignment.due {
        is_open = minute < assignment.due
          and is_for_study(planner, minute)
          and not taken.any(it => it.span.start <= minute < it.span.end)
        if not is_open or minute % 1440 == 0 {
          useful = if run == 0 {
            0
          } else {
            min(run, spare_on(planner, (minute - 1) / 1440, taken))
          }

          if left > 0 and useful >= min(left, assignment.shortest_sitting) {
            span = Span.lasting(minute - run, min(left, useful))
            taken.push(Session { assignment: id, span, is_pinned: false })
            left -= span.minutes()
          }

          run = 0
        }

        if is_open { run += 1 }
      }
    }

    left_out.push(left)
  }

  left_out
}

fn expect_a_fair_filling(take planner: Planner, now: Minute) {
  ids = planner.assignments.keys().sorted_by(id => (planner.assignments[id].due, id))
  without_breaks = left_out_without_breaks(planner, ids, now)
  planner.fill(now)

  sessions = planner.sessions.values()
  for session in sessions.filter(it => it.is_penciled(now)) {
    expect spare_on(planner, session.span.start / 1440, sessions) >= 0
  }

  // The most urgent assignment that fares differently with breaks has to fare better.
  expect ids.map(id => planner.progress(id).unplanned) <= without_breaks
  for id, assignment in planner.assignments {
    left = planner.progress(id).unplanned
    if left > 0 {
      expect longest_gap_for(planner, id, now) < min(left, assignment.shortest_sitting)
    }

    added = planner.sessions_in_order().filter(it => it.assignment == id and it.is_penciled(now))
    short = added.count(it => it.span.minutes() < assignment.shortest_sitting)
    expect short == 0 or (short == 1 and left == 0)
  }
}

test "filling keeps to the shortest sittings, and leaves out only what has no gap that long" (
  week: Week,
  steps: List<Step>,
) {
  (planner, now) = after_steps(week, steps)
  expect_a_fair_filling(planner, now)
}

test "filling does the same on a crowded day" (seed: u32) {
  set_time_limit(120s)
  var dice = random.new(seed)
  for _ in 0..20 { expect_a_fair_filling(crowded_day(edit dice), dawn) }
}

test "filling does the same on crowded days with limits, and loses no ground later" (seed: u32) {
  set_time_limit(120s)
  var dice = random.new(seed)
  for _ in 0..5 {
    var planner = crowded_limited_days(edit dice), now: Minute = dawn
    expect_a_fair_filling(planner, now)
    planner.fill(now)
    take_step(edit planner, edit now, :pin(dice.below(8))) catch Refusal(_) { continue }
    expect_no_ground_lost(planner, now)
  }
}

test "a limit of 24 hours changes no figure, warning or filling" (week: Week, steps: List<Step>) {
  var (free, now) = after_steps(week, steps)
  free.set_timetable(
    Timetable { ..free.timetable, weekday_limits: [none; 7], date_limits: Map() },
    now,
  )
  var limited = copy free

  // A session that ran over adds more load than it takes time, so its day can reach any limit.
  for _, session in free.sessions {
    day = session.span.start / 1440
    if (session.worked else 0) > session.span.minutes() and day == now / 1440 {
      limited.set_date_limit(day, DateLimit { minutes: none }, now)
    }
  }

  limited.set_weekday_limits([some(1440); 7], now)
  expect (outlooks(limited, now), gap_warnings(limited, now))
    == (outlooks(free, now), gap_warnings(free, now))
  free.fill(now)
  limited.fill(now)
  expect limited.has_same_sessions(free)
}

fn expect_no_ground_lost(planner: Planner, now: Minute) {
  var filled = copy planner
  filled.fill(now)
  expect gap_warnings(filled, now) == gap_warnings(planner, now)
  for id in planner.by_deadline().filter(id => planner.assignments[id].due > now) {
    if planner.progress(id).unplanned > 0 { break }
    expect filled.progress(id).unplanned == 0
  }
}

test "work that's all planned loses its place only if more urgent work had none" (
  seed: u32,
  later: List<Length>,
) {
  set_time_limit(120s)
  var planned = exactly_full_day(seed)
  planned.fill(dawn)
  for size in later {
    planned.add_assignment(work_of(size, When { day: 1, tick: 28 }, size))
  }

  for which in 0..5 {
    steps: List<Step> = [:pin(which), :mark_halfway(which, 1), :mark(which, 1), :cancel(which)]
    for step in steps + [:finish(which), :pass_time(6 + which)] {
      var planner = copy planned, now: Minute = dawn
      take_step(edit planner, edit now, step) catch Refusal(_) { continue }
      expect_no_ground_lost(planner, now)
    }
  }
}

test "she can drop an assignment wherever filling finds room for a full sitting" (
  week: Week,
  steps: List<Step>,
) {
  var (planner, now) = after_steps(week, steps)
  planner.fill(now)
  penciled = planner.sessions.values().filter(it => it.is_penciled(now))
  planner.erase_penciled_sessions(now)
  for session in penciled {
    id = session.assignment
    if session.span.minutes() < planner.assignments[id].shortest_sitting { continue }
    expect planner.refusal(aiming.suggest(planner, id, now), now) is none
    for minute in [session.span.start, session.span.end - 1] {
      expect aiming.aim(planner, :assignment(id), minute, now) is some(drop)
        and planner.refusal(drop, now) is none
    }
  }
}
