// For each deadline, the work that remains against the free time that remains.
import ./planner { Placement, Planner }
import ./spans { Minute }
import ./work { Assignment }

// `titles` names the unfinished assignments that are due then. `work` includes whatever is due
// earlier, since that needs the same hours.
pub data Outlook { key due: Minute, titles: List<Text>, work: Int, free: Int, missing: Int }

// Returns an outlook for each deadline that has unfinished work, soonest first.
pub fn outlooks(planner: Planner, now: Minute) -> List<Outlook> {
  claim every it in result { it == outlook_for(planner, it.due, now) }
  claim every id, assignment in planner.assignments {
    planner.is_finished(id) or result.any(it => it.due == assignment.due)
  }

  var found = List<Outlook>()
  ids = planner.by_deadline()
  for i, id in ids {
    invariant every seen in ids[..i] {
      planner.is_finished(seen) or found.any(it => it.due == planner.assignments[seen].due)
    }

    due = planner.assignments[id].due
    if not planner.is_finished(id) and not found.any(it => it.due == due) {
      found.push(outlook_for(planner, due, now))
    }
  }

  found
}

fn outlook_for(planner: Planner, due: Minute, now: Minute) -> Outlook {
  // The shortage is exactly the minutes that need a place, less the minutes that are free for them.
  spec open = planner.timetable.count_free(now, due, planner.fixed_spans(now))
  claim result.missing == max(0, loose_minutes(planner, due, now) - open)
  claim result.due == due and result.missing == max(0, result.work - result.free)
  claim every id, assignment in planner.assignments {
    if assignment.due == due and not planner.is_finished(id) { result.titles.has(assignment.title) }
  }

  unfinished = planner.assignments.keys()
    .filter(id => planner.assignments[id].due == due and not planner.is_finished(id))
  gaps = planner.timetable.gaps(now, due, planner.fixed_spans(now))

  // A fixed session is both work to do and time to do it in, even outside her study hours.
  fixed = planned_ahead(planner, due, now, is_tentative: false)
  work = loose_minutes(planner, due, now) + fixed
  free = gaps.sum(gap => gap.minutes()) + fixed
  titles = unfinished.map(id => planner.assignments[id].title)
  Outlook { due, titles, work, free, missing: max(0, work - free) }
}

// Returns the work that has no fixed place yet. Penciled work counts, since filling can move it.
fn loose_minutes(planner: Planner, due: Minute, now: Minute) -> Int {
  unplanned = planner.assignments.keys().sum(id => {
    if counts_toward(planner.assignments[id].due, due, now) { planner.unplanned(id) } else { 0 }
  })

  unplanned + planned_ahead(planner, due, now, is_tentative: true)
}

// Planned minutes that have gone by are taken to have been worked, until she says otherwise.
fn planned_ahead(planner: Planner, due: Minute, now: Minute, is_tentative: Bool) -> Int {
  sessions = planner.sessions.values().filter(it => {
    it.is_planned()
      and it.is_tentative(now) == is_tentative
      and counts_toward(planner.assignments[it.assignment].due, due, now)
  })

  sessions.sum(it => it.span.minutes_from(now))
}

// Overdue work can't be planned, so it takes no time from the deadlines after it.
fn counts_toward(own_deadline: Minute, deadline: Minute, now: Minute) -> Bool {
  own_deadline == deadline or now < own_deadline < deadline
}

// Returns the assignments that filling can't finish planning, where short gaps leave out more than
// the deadline's shortage says. Each comes with all of its minutes that would be left out.
pub fn stranded(planner: Planner, now: Minute) -> List<(Assignment, Int)> {
  spec after = after_filling(planner, now)

  // Whatever filling leaves out is either covered by its deadline's shortage, or named in full.
  claim every id, assignment in planner.assignments {
    left_out(after, id, now) == 0
      or left_out_by(after, assignment.due, now)
        <= outlook_for(planner, assignment.due, now).missing
      or result.has((assignment, left_out(after, id, now)))
  }

  // The gaps are never blamed for overdue work, or for what a lack of time explains.
  claim every (assignment, minutes) in result {
    minutes > 0
      and assignment.due > now
      and left_out_by(after, assignment.due, now)
        > outlook_for(planner, assignment.due, now).missing
  }

  // A warning gives all of its assignment's minutes that are left out.
  claim every named in result {
    any id, assignment in planner.assignments { named == (assignment, left_out(after, id, now)) }
  }

  left_over = unplanned_work(after_filling(planner, now), now)
  left_over.filter(((assignment, minutes)) => {
    due = assignment.due
    minutes > 0 and minutes_due_by(left_over, due) > outlook_for(planner, due, now).missing
  })
}

// Pairs each assignment with its unplanned minutes, soonest deadline first. Overdue work has none
// here, since no gap could take it.
fn unplanned_work(planner: Planner, now: Minute) -> List<(Assignment, Int)> {
  claim every id, assignment in planner.assignments {
    result.has((assignment, left_out(planner, id, now)))
  }

  claim every pair in result {
    any id, assignment in planner.assignments { pair == (assignment, left_out(planner, id, now)) }
  }

  claim every due: Minute {
    result.sum(((assignment, minutes)) => if assignment.due <= due { minutes } else { 0 })
      == left_out_by(planner, due, now)
  }

  ids = planner.by_deadline()
  pairs = ids.map(id => {
    assignment = planner.assignments[id]
    (assignment, if assignment.due > now { planner.unplanned(id) } else { 0 })
  })

  prove pairs == ids.map(id => (planner.assignments[id], left_out(planner, id, now)))
  pairs
}

fn minutes_due_by(work: [(Assignment, Int)], due: Minute) -> Int {
  work.sum(((assignment, minutes)) => if assignment.due <= due { minutes } else { 0 })
}

fn after_filling(planner: Planner, now: Minute) -> Planner {
  claim identical(result.assignments, planner.assignments)

  var filled = planner
  filled.fill(now)
  filled
}

// An assignment's minutes that have no place, unless it's overdue.
spec fn left_out(planner: Planner, id: Int, now: Minute) -> Int {
  assignment = planner.assignments[id]
  if assignment.due <= now { return 0 }
  assignment.estimate - assignment.credited - planner.sessions.values().sum(it => it.share_of(id))
}

spec fn left_out_by(planner: Planner, due: Minute, now: Minute) -> Int {
  planner.assignments.keys().sum(id => {
    if planner.assignments[id].due <= due { left_out(planner, id, now) } else { 0 }
  })
}

// Returns the first deadline that a placement would leave short, or shorter than it is.
pub fn squeezed_by(planner: Planner, placement: Placement, now: Minute) -> Outlook? {
  var placed = copy planner
  placed.place(placement, now) catch _ { return none }
  outlooks(placed, now).first_where(it => {
    it.missing > 0 and it.missing > outlook_for(planner, it.due, now).missing
  })
}
