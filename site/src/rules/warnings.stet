// Which work gets a warning about gaps, and the order in which she sees the warnings. A shortage is
// one of a deadline's figures, so outlook.stet works that out.
import ./outlook { Outlook, outlook_for, shortage }
import ./planner { Planner }
import ./spans { Minute }
import ./work { Assignment }

pub type Warning = shortage(Outlook) | gaps(Assignment, minutes: Int)

// An earlier deadline that isn't overdue is short by at least as many minutes.
spec fn is_repeat(short: Outlook, outlooks: [Outlook], now: Minute) -> Bool {
  any other in outlooks {
    now < other.due < short.due and other.missing >= short.missing
  }
}

// Only the first few warnings are in view, so one that tells her nothing new goes last.
spec fn rank(warning: Warning, outlooks: [Outlook], now: Minute) -> (Int, Int) {
  match warning {
    :shortage(short) => (if is_repeat(short, outlooks, now) { 3 } else { 1 }, short.due)
    :gaps(assignment, _) => (2, assignment.due)
  }
}

pub fn in_order(
  outlooks: [Outlook],
  about_gaps: [(Assignment, Int)],
  now: Minute,
) -> List<Warning> {
  // None is dropped, repeated or made up.
  claim is_permutation(
    result,
    outlooks.filter(it => it.missing > 0).map(it => Warning.shortage(it))
      + about_gaps.map(((assignment, minutes)) => Warning.gaps(assignment, minutes)),
  )

  claim every later in 0..result.size {
    every sooner in 0..later {
      rank(result[sooner], outlooks, now) <= rank(result[later], outlooks, now)
    }
  }

  claim never panics

  shortages = outlooks.filter(it => it.missing > 0).map(it => Warning.shortage(it))
  gaps = about_gaps.map(((assignment, minutes)) => Warning.gaps(assignment, minutes))
  (shortages + gaps).sorted_by(warning => match warning {
    :shortage(short) if is_worst_yet(short, outlooks, now) => (1, short.due)
    :gaps(assignment, _) => (2, assignment.due)
    :shortage(repeat) => (3, repeat.due)
  })
}

fn is_worst_yet(short: Outlook, outlooks: [Outlook], now: Minute) -> Bool {
  claim result == not is_repeat(short, outlooks, now)

  outlooks.filter(it => now < it.due < short.due).all(it => it.missing < short.missing)
}

// Returns the assignments that get a warning about gaps. Filling can't finish planning them, and
// leaves out more than the deadline's shortage says. Each comes with all of its minutes that would
// be left out.
pub fn gap_warnings(planner: Planner, now: Minute) -> List<(Assignment, Int)> {
  spec after = after_filling(planner, now)

  // Whatever filling leaves out is either covered by its deadline's shortage, or named in full.
  claim every id, assignment in planner.assignments {
    left_out(after, id, now) == 0
      or left_out_by(after, assignment.due, now) <= shortage(planner, assignment.due, now)
      or result.has((assignment, left_out(after, id, now)))
  }

  // The gaps are never blamed for overdue work, or for what a lack of time explains.
  claim every (assignment, minutes) in result {
    minutes > 0
      and assignment.due > now
      and left_out_by(after, assignment.due, now) > shortage(planner, assignment.due, now)
  }

  // A warning gives all of its assignment's minutes that are left out.
  claim every named in result {
    any id, assignment in planner.assignments { named == (assignment, left_out(after, id, now)) }
  }

  claim never panics except [planner.add_under_next_id]

  left_over = unplanned_work(after_filling(planner, now), now)
  left_over.filter(((assignment, minutes)) => {
    due = assignment.due
    minutes > 0 and minutes_due_by(left_over, due) > outlook_for(planner, due, now).missing
  })
}

// Pairs each assignment with its unplanned minutes, soonest deadline first. Overdue work has none
// here, since no gap could take it.
fn unplanned_work(planner: Planner, now: Minute) -> List<(Assignment, Int)> {
  claim every id, assignment in planner.assignments {
    result.has((assignment, left_out(planner, id, now)))
  }

  claim every pair in result {
    any id, assignment in planner.assignments { pair == (assignment, left_out(planner, id, now)) }
  }

  claim every due: Minute {
    result.sum(((assignment, minutes)) => if assignment.due <= due { minutes } else { 0 })
      == left_out_by(planner, due, now)
  }

  claim result.size == planner.assignments.size
  claim every (assignment, minutes) in result { 0 <= minutes <= assignment.estimate }

  ids = planner.by_deadline()
  pairs = ids.map(id => {
    assignment = planner.assignments[id]
    (assignment, if assignment.due > now { planner.unplanned(id) } else { 0 })
  })

  prove pairs == ids.map(id => (planner.assignments[id], left_out(planner, id, now)))
  pairs
}

fn minutes_due_by(work: [(Assignment, Int)], due: Minute) -> Int {
  work.sum(((assignment, minutes)) => if assignment.due <= due { minutes } else { 0 })
}

fn after_filling(planner: Planner, now: Minute) -> Planner {
  claim identical(result.assignments, planner.assignments)

  // So when a warning blames the gaps, none that's long enough was there for that assignment.
  claim every id, _ in result.assignments { result.has_had_its_turn(id, now) }

  var filled = planner
  filled.fill(now)
  filled
}

// An assignment's minutes that have no place, unless it's overdue.
spec fn left_out(planner: Planner, id: Int, now: Minute) -> Int {
  assignment = planner.assignments[id]
  if assignment.due <= now { return 0 }
  assignment.estimate - assignment.credited - planner.sessions.values().sum(it => it.share_of(id))
}

spec fn left_out_by(planner: Planner, due: Minute, now: Minute) -> Int {
  planner.assignments.keys().sum(id => {
    if planner.assignments[id].due <= due { left_out(planner, id, now) } else { 0 }
  })
}
