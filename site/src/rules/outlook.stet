// For each deadline, the work that remains against the free time that remains.
import ./planner { Planner }
import ./spans { Minute, Span, day_of, midnight }
import ./work { Session }

part proofs/outlook

// `titles` names the unfinished assignments that are due then. `work` includes whatever is due
// earlier, since that needs the same hours, and `has_earlier_work` says whether that adds to it.
// `held_back` is how much more would be `free` if she had no daily limits, and `missing` is the
// shortage.
pub data Outlook {
  key due: Minute,
  titles: List<Text>,
  work: Int,
  has_earlier_work: Bool,
  free: Int,
  held_back: Int,
  missing: Int,
}

// The spec functions from here to `outlooks` say what the figures mean. They mustn't call the code
// that works the figures out, or a slip there would change both.

pub spec fn shortage(planner: Planner, due: Minute, now: Minute) -> Int {
  opaque

  max(0, work_due_by(planner, due, now) - free_time(planner, due, now))
}

// All that she has yet to do of the work that's due by a deadline.
spec fn work_due_by(planner: Planner, due: Minute, now: Minute) -> Int {
  planner.assignments.keys()
    .sum(id => if is_due_by(planner, id, due, now) { still_to_do(planner, id, now) } else { 0 })
}

// Overdue work counts only toward its own deadline.
spec fn is_due_by(planner: Planner, id: Int, due: Minute, now: Minute) -> Bool {
  assignment = planner.assignments.get(id) else return false
  if assignment.due <= now { assignment.due == due } else { assignment.due <= due }
}

spec fn still_to_do(planner: Planner, id: Int, now: Minute) -> Int {
  assignment = planner.assignments.get(id) else return 0
  assignment.estimate
    - assignment.credited
    - planner.sessions.values().sum(it => behind_her(it, id, now))
}

// What she has marked as worked, or else the part of the session that has gone by.
spec fn behind_her(session: Session, id: Int, now: Minute) -> Int {
  if session.assignment != id { return 0 }
  session.worked else max(0, min(now, session.span.end) - session.span.start)
}

spec fn free_time(planner: Planner, due: Minute, now: Minute) -> Int {
  time_before(planner, due, now) - beyond_limits(planner, due, now)
}

spec fn beyond_limits(planner: Planner, due: Minute, now: Minute) -> Int {
  range_list(now.floor_div(1440), due.floor_div(1440) + 1)
    .sum(day => beyond_limit_on(planner, day, due, now))
}

// A day's vacant minutes count only up to its limit, less the load of her own sessions.
spec fn beyond_limit_on(planner: Planner, day: Int, due: Minute, now: Minute) -> Int {
  limit = planner.timetable.most_work(day) else return 0
  hers = planner.sessions.values().sum(it => if it.is_hers(now) { it.weight_on(day) } else { 0 })
  vacant = vacant_between(planner, max(now, day * 1440), min(due, day * 1440 + 1440), now)
  vacant - min(vacant, max(0, limit - hers))
}

spec fn vacant_between(planner: Planner, from: Int, until: Int, now: Minute) -> Int {
  range_list(from, until).count(minute => is_vacant(planner, minute, now))
}

// The minutes before a deadline in which its work could be done if she had no limits, counted one
// at a time.
spec fn time_before(planner: Planner, due: Minute, now: Minute) -> Int {
  range_list(now, due).count(minute => {
    is_vacant(planner, minute, now) or any session in planner.sessions.values() {
      is_set_aside(planner, session, due, now) and session.span.start <= minute < session.span.end
    }
  })
}

spec fn is_vacant(planner: Planner, minute: Int, now: Minute) -> Bool {
  planner.timetable.is_in_hours(minute)
    and not planner.timetable.is_booked(minute)
    and not any session in planner.sessions.values() {
      session.is_hers(now) and session.span.start <= minute < session.span.end
    }
}

// Whether this is a session of hers that's planned for the work due by a deadline.
spec fn is_set_aside(planner: Planner, session: Session, due: Minute, now: Minute) -> Bool {
  session.is_hers(now)
    and session.worked is none
    and is_due_by(planner, session.assignment, due, now)
}

// Returns an outlook for each deadline that has unfinished work, soonest first.
pub fn outlooks(planner: Planner, now: Minute) -> List<Outlook> {
  claim every it in result { it == outlook_for(planner, it.due, now) }
  claim every id, assignment in planner.assignments {
    planner.is_finished(id) or result.any(it => it.due == assignment.due)
  }

  claim every it in result {
    any id, assignment in planner.assignments {
      assignment.due == it.due and not planner.is_finished(id)
    }
  }

  claim every i in 1..result.size { result[i - 1].due < result[i].due }
  claim never panics

  var found = List<Outlook>()
  ids = planner.by_deadline()
  for i, id in ids {
    invariant every seen in ids[..i] {
      planner.is_finished(seen) or found.any(it => it.due == planner.assignments[seen].due)
    }

    invariant every it in found {
      every k in i..ids.size { it.due <= planner.assignments[ids[k]].due }
    }

    due = planner.assignments[id].due
    if not planner.is_finished(id) and not found.any(it => it.due == due) {
      found.push(outlook_for(planner, due, now))
    }
  }

  found
}

pub fn outlook_for(planner: Planner, due: Minute, now: Minute) -> Outlook {
  claim never panics
  claim result.work == work_due_by(planner, due, now)
  claim result.has_earlier_work == any id, assignment in planner.assignments {
    assignment.due != due and is_due_by(planner, id, due, now) and still_to_do(planner, id, now) > 0
  }

  claim result.free == free_time(planner, due, now)
  claim result.held_back == beyond_limits(planner, due, now)

  // Limits never add free time, or take away her own sessions, and with none nothing is held back.
  claim result.held_back >= 0 and result.free >= ahead_by(planner, due, now, true)
  claim if every day: Int { planner.timetable.most_work(day) is none } { result.held_back == 0 }

  claim result.due == due and result.missing == shortage(planner, due, now)
  claim every id, assignment in planner.assignments {
    if assignment.due == due and not planner.is_finished(id) { result.titles.has(assignment.title) }
  }

  claim every title in result.titles {
    any id, assignment in planner.assignments {
      assignment.title == title and assignment.due == due and not planner.is_finished(id)
    }
  }

  proof work_is_unplanned_or_ahead(planner, due, now)
  proof time_is_vacant_or_set_aside(planner, due, now)

  // A session of hers is both work to do and time to do it in, even outside her study hours.
  hers = planned_ahead(planner, due, now, is_penciled: false)
  work = unplanned_or_penciled(planner, due, now) + hers
  taken = planner.her_spans(now)
  held_back = minutes_held_back(planner, taken, due, now)
  free = vacant_minutes(planner, taken, now, due, now) - held_back + hers
  Outlook {
    due,
    titles: unfinished_titles(planner, due),
    work,
    has_earlier_work: planner.assignments.any(
      (id, it) => now < it.due < due and has_work_left(planner, id, now)
    ),
    free,
    held_back,
    missing: max(0, work - free),
  }
}

fn has_work_left(planner: Planner, id: Int, now: Minute) -> Bool {
  proved require planner.assignments.has(id)
  claim result == (still_to_do(planner, id, now) > 0)
  claim never panics

  planner.unplanned(id) > 0
    or planner.sessions.values()
      .any(it => it.assignment == id and it.is_planned() and it.span.end > now)
}

fn unfinished_titles(planner: Planner, due: Minute) -> List<Text> {
  planner.assignments.keys()
    .filter(id => planner.assignments[id].due == due and not planner.is_finished(id))
    .map(id => planner.assignments[id].title)
}

fn vacant_minutes(
  planner: Planner,
  taken: [Span],
  from: Minute,
  until: Minute,
  now: Minute,
) -> Int {
  proved require now <= from and leaves_vacant(planner, taken, now)
  claim result == vacant_between(planner, from, until, now)
  claim 0 <= result <= until
  claim never panics

  proof free_is_vacant(planner, taken, from, until, now)
  planner.timetable.gaps(from, until, taken).sum(gap => gap.minutes())
}

fn minutes_held_back(planner: Planner, taken: [Span], due: Minute, now: Minute) -> Int {
  proved require leaves_vacant(planner, taken, now)
  claim result == beyond_limits(planner, due, now)
  claim 0 <= result <= vacant_between(planner, now, due, now)
  claim never panics

  hers = planner.sessions.values()
    .filter(it => not it.is_penciled(now) and day_of(it.span.start) >= day_of(now))
  var held_back = 0
  for day in day_of(now)..day_of(due) + 1 {
    invariant held_back
      == range_list(day_of(now), day).sum(it => beyond_limit_on(planner, it, due, now))
    invariant 0 <= held_back <= vacant_between(planner, now, min(due, day * 1440), now)

    (from, until) = (max(now, midnight(day)), min(due, midnight(day + 1)))
    proof vacant_adds_up(planner, from, until, now)
    limit = planner.timetable.limit_on(day) else continue
    vacant = vacant_minutes(planner, taken, from, until, now)
    load = hers.sum(it => it.load_on(day))
    prove load
      == planner.sessions.values().sum(it => if it.is_hers(now) { it.weight_on(day) } else { 0 })
    held_back += max(0, vacant - max(0, limit - load))
  }

  held_back
}

// Returns the work that's in no session of hers. Filling plans all of this afresh.
fn unplanned_or_penciled(planner: Planner, due: Minute, now: Minute) -> Int {
  claim result == unplanned_by(planner, due, now) + ahead_by(planner, due, now, false)
  claim 0 <= result <= 2 * most_minutes
  claim never panics

  unplanned = planner.assignments.keys().sum(id => {
    if counts_toward(planner.assignments[id].due, due, now) { planner.unplanned(id) } else { 0 }
  })

  prove 0 <= unplanned <= 60_000 * planner.assignments.keys().size
  unplanned + planned_ahead(planner, due, now, is_penciled: true)
}

// Planned minutes that have gone by are taken to have been worked, until she says otherwise.
fn planned_ahead(planner: Planner, due: Minute, now: Minute, is_penciled: Bool) -> Int {
  claim result == ahead_by(planner, due, now, not is_penciled)
  claim 0 <= result <= most_minutes
  claim never panics

  sessions = planner.sessions.values().filter(it => {
    it.is_planned()
      and it.is_penciled(now) == is_penciled
      and counts_toward(planner.assignments[it.assignment].due, due, now)
  })

  sessions.sum(it => it.span.minutes_from(now))
}

// Overdue work can't be planned, so it takes no time from the deadlines after it.
fn counts_toward(own_deadline: Minute, deadline: Minute, now: Minute) -> Bool {
  own_deadline == deadline or now < own_deadline < deadline
}
