// Filling, against a search and a filling that both go one minute at a time.
import random
import ../fixtures { dawn }
import ../planner { Planner, Refusal }
import ../spans { Minute, Span }
import ../warnings { gap_warnings }
import ../work { Session }
import ./crowded_days { crowded_day, crowded_limited_days, exactly_full_day }
import ./model { is_for_study, spare_on }
import ./steps { Length, Step, Week, When, after_steps, take_step, work_of }

// Returns the longest stretch of one day that filling could have given to this assignment. Time
// that's penciled in for less urgent work counts, as do its minutes of the day's limit, since this
// work has the first call on them.
fn longest_gap_for(planner: Planner, id: Int, now: Int) -> Int {
  due = planner.assignments[id].due
  in_the_way = planner.sessions.values().filter(it => {
    is_less_urgent = (planner.assignments[it.assignment].due, it.assignment) > (due, id)
    it.is_pinned or it.worked is not none or it.span.start < now or not is_less_urgent
  })

  var longest = 0, run = 0, spare = 0
  for minute in now..due {
    if minute == now or minute % 1440 == 0 {
      (run, spare) = (0, spare_on(planner, minute / 1440, in_the_way))
    }

    is_open = is_for_study(planner, minute)
      and not in_the_way.any(it => it.span.start <= minute < it.span.end)
    run = if is_open { run + 1 } else { 0 }
    longest = max(longest, min(run, spare))
  }

  longest
}

// Fills a minute at a time with no breaks, and returns what's left out of each assignment in turn.
fn left_out_without_breaks(take planner: Planner, ids: [Int], now: Minute) -> List<Int> {
  planner.erase_penciled_sessions(now)
  var taken = planner.sessions.values(), left_out = List<Int>()
  for id in ids {
    assignment = planner.assignments[id]
    var left = planner.progress(id).unplanned, run = 0

    // The second time through is for a last few minutes, which may fit where a sitting didn't.
    for _ in 0..2 {
      for minute in now..=assignment.due {
        is_open = minute < assignment.due
          and is_for_study(planner, minute)
          and not taken.any(it => it.span.start <= minute < it.span.end)
        if not is_open or minute % 1440 == 0 {
          useful = if run == 0 {
            0
          } else {
            min(run, spare_on(planner, (minute - 1) / 1440, taken))
          }

          if left > 0 and useful >= min(left, assignment.shortest_sitting) {
            span = Span.lasting(minute - run, min(left, useful))
            taken.push(Session { assignment: id, span, is_pinned: false })
            left -= span.minutes()
          }

          run = 0
        }

        if is_open { run += 1 }
      }
    }

    left_out.push(left)
  }

  left_out
}

// Filling keeps to the limits and the shortest sittings, misses no gap that's long enough, and
// loses nothing by its breaks.
fn expect_a_fair_filling(take planner: Planner, now: Minute) {
  ids = planner.assignments.keys().sorted_by(id => (planner.assignments[id].due, id))
  without_breaks = left_out_without_breaks(planner, ids, now)
  planner.fill(now)

  sessions = planner.sessions.values()
  for session in sessions.filter(it => it.is_penciled(now)) {
    expect spare_on(planner, session.span.start / 1440, sessions) >= 0
  }

  // The most urgent assignment that fares differently with breaks has to fare better.
  expect ids.map(id => planner.progress(id).unplanned) <= without_breaks
  for id, assignment in planner.assignments {
    left = planner.progress(id).unplanned
    if left > 0 {
      expect longest_gap_for(planner, id, now) < min(left, assignment.shortest_sitting)
    }

    added = planner.sessions_in_order().filter(it => it.assignment == id and it.is_penciled(now))
    short = added.count(it => it.span.minutes() < assignment.shortest_sitting)
    expect short == 0 or (short == 1 and left == 0)
  }
}

test "filling keeps to the shortest sittings, and leaves out only what has no gap that long" (
  week: Week,
  steps: List<Step>,
) {
  (planner, now) = after_steps(week, steps)
  expect_a_fair_filling(planner, now)
}

test "on a crowded day, filling keeps to the shortest sittings and loses nothing by its breaks" (
  seed: u32,
) {
  set_time_limit(120s)
  var dice = random.new(seed)
  for _ in 0..20 { expect_a_fair_filling(crowded_day(edit dice), dawn) }
}

// Filling changes no warning about gaps, and the most urgent work that's all planned stays so.
fn expect_no_ground_lost(planner: Planner, now: Minute) {
  var filled = copy planner
  filled.fill(now)
  expect gap_warnings(filled, now) == gap_warnings(planner, now)
  for id in planner.by_deadline().filter(id => planner.assignments[id].due > now) {
    if planner.progress(id).unplanned > 0 { break }
    expect filled.progress(id).unplanned == 0
  }
}

test "work that's all planned loses its place only if more urgent work had none" (
  seed: u32,
  later: List<Length>,
) {
  set_time_limit(120s)
  var planned = exactly_full_day(seed)
  planned.fill(dawn)
  for size in later {
    planned.add_assignment(work_of(size, When { day: 1, tick: 28 }, size))
  }

  for which in 0..5 {
    steps: List<Step> = [:pin(which), :mark_halfway(which, 1), :mark(which, 1), :cancel(which)]
    for step in steps + [:finish(which), :pass_time(6 + which)] {
      var planner = copy planned, now: Minute = dawn
      take_step(edit planner, edit now, step) catch Refusal(_) { continue }
      expect_no_ground_lost(planner, now)
    }
  }
}

test "on crowded days, filling keeps to the limits and sittings, and planned work stays planned" (
  seed: u32,
) {
  set_time_limit(120s)
  var dice = random.new(seed)
  for _ in 0..5 {
    var planner = crowded_limited_days(edit dice), now: Minute = dawn
    expect_a_fair_filling(planner, now)
    planner.fill(now)
    take_step(edit planner, edit now, :pin(dice.below(8))) catch Refusal(_) { continue }
    expect_no_ground_lost(planner, now)
  }
}
