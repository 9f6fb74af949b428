// Why the quick sums in outlook.stet come to what its spec functions say.
part of outlook

// No sum can overflow, since a Map has under 2^32 entries, and no estimate has 2^16 minutes.
const most_minutes = 1 << 48

spec fn unplanned_by(planner: Planner, due: Minute, now: Minute) -> Int {
  planner.assignments.keys()
    .sum(id => if is_due_by(planner, id, due, now) { planner.left_to_plan(id) } else { 0 })
}

spec fn ahead(session: Session, now: Minute) -> Int {
  if session.worked is none { max(0, session.span.end - max(session.span.start, now)) } else { 0 }
}

// The planned minutes to come, in either her sessions or the penciled ones.
spec fn ahead_by(planner: Planner, due: Minute, now: Minute, is_hers: Bool) -> Int {
  planner.sessions.values().sum(it => {
    if it.is_hers(now) == is_hers and is_due_by(planner, it.assignment, due, now) {
      ahead(it, now)
    } else {
      0
    }
  })
}

spec fn ahead_of(sessions: [Session], id: Int, now: Minute) -> Int {
  sessions.sum(it => if it.assignment == id { ahead(it, now) } else { 0 })
}

proof fn work_is_unplanned_or_ahead(planner: Planner, due: Minute, now: Minute) {
  claim work_due_by(planner, due, now)
    == unplanned_by(planner, due, now)
      + ahead_by(planner, due, now, true)
      + ahead_by(planner, due, now, false)

  sessions = planner.sessions.values()
  prove every id in planner.assignments.keys() {
    still_to_do(planner, id, now) == planner.left_to_plan(id) + ahead_of(sessions, id, now)
  }

  sums_by_assignment(planner, sessions, due, now)
  prove work_due_by(planner, due, now)
    == unplanned_by(planner, due, now)
      + planner.assignments.keys()
        .sum(id => if is_due_by(planner, id, due, now) { ahead_of(sessions, id, now) } else { 0 })
}

proof fn sums_by_assignment(planner: Planner, sessions: [Session], due: Minute, now: Minute) {
  claim planner.assignments.keys()
      .sum(id => if is_due_by(planner, id, due, now) { ahead_of(sessions, id, now) } else { 0 })
    == sessions.sum(it => if is_due_by(planner, it.assignment, due, now) {
      ahead(it, now)
    } else {
      0
    })

  if sessions.size == 0 { return }
  (rest, last) = (sessions[..sessions.size - 1], sessions[sessions.size - 1])
  sums_by_assignment(planner, rest, due, now)

  // The last session adds to just one assignment's total.
  prove every id: Int {
    ahead_of(sessions, id, now)
      == ahead_of(rest, id, now) + if last.assignment == id { ahead(last, now) } else { 0 }
  }

  prove planner.assignments.keys()
      .sum(id => if is_due_by(planner, id, due, now) and last.assignment == id {
        ahead(last, now)
      } else {
        0
      })
    == if is_due_by(planner, last.assignment, due, now) { ahead(last, now) } else { 0 }
}

// From now on, the time that isn't `taken` is free just when it's vacant.
spec fn leaves_vacant(planner: Planner, taken: [Span], now: Minute) -> Bool {
  every minute: Minute {
    minute < now or planner.timetable.is_free(minute, taken) == is_vacant(planner, minute, now)
  }
}

proof fn free_is_vacant(planner: Planner, taken: [Span], from: Minute, until: Minute, now: Minute) {
  require now <= from and leaves_vacant(planner, taken, now)
  claim planner.timetable.count_free(from, until, taken)
    == vacant_between(planner, from, until, now)
  decreases until

  if until > from { free_is_vacant(planner, taken, from, until - 1, now) }
}

proof fn vacant_adds_up(planner: Planner, from: Minute, until: Minute, now: Minute) {
  require now <= from
  claim vacant_between(planner, now, until, now)
    == vacant_between(planner, now, min(from, until), now)
      + vacant_between(planner, from, until, now)
  decreases until

  if until > from { vacant_adds_up(planner, from, until - 1, now) }
}

proof fn time_is_vacant_or_set_aside(planner: Planner, due: Minute, now: Minute) {
  claim time_before(planner, due, now)
    == range_list(now, due).count(minute => is_vacant(planner, minute, now))
      + ahead_by(planner, due, now, true)

  set_aside_adds_up(planner, planner.sessions.size, due, now)
  prove time_before(planner, due, now)
    == range_list(now, due).count(minute => is_vacant(planner, minute, now))
      + range_list(now, due)
        .count(minute => is_in_first(planner, planner.sessions.size, minute, due, now))
}

spec fn is_in_first(planner: Planner, count: Int, minute: Int, due: Minute, now: Minute) -> Bool {
  any i, session in planner.sessions.values() {
    i < count
      and is_set_aside(planner, session, due, now)
      and session.span.start <= minute < session.span.end
  }
}

// Sessions don't overlap, so each adds all of its minutes to the count.
proof fn set_aside_adds_up(planner: Planner, count: Int, due: Minute, now: Minute) {
  require 0 <= count <= planner.sessions.size
  claim range_list(now, due).count(minute => is_in_first(planner, count, minute, due, now))
    == planner.sessions.values()[..count]
      .sum(it => if is_set_aside(planner, it, due, now) { ahead(it, now) } else { 0 })

  if count == 0 { return }
  set_aside_adds_up(planner, count - 1, due, now)
  last = planner.sessions.values()[count - 1]
  minutes = range_list(now, due)
  before = minutes.count(minute => is_in_first(planner, count - 1, minute, due, now))
  after = minutes.count(minute => is_in_first(planner, count, minute, due, now))
  if is_set_aside(planner, last, due, now) {
    counts_a_span(last.span, now, due)
    prove every minute in last.span.start..last.span.end {
      not is_in_first(planner, count - 1, minute, due, now)
    }

    prove after == before + minutes.count(minute => last.span.start <= minute < last.span.end)
  } else {
    prove after == before
  }
}

proof fn counts_a_span(span: Span, from: Minute, until: Minute) {
  claim range_list(from, until).count(minute => span.start <= minute < span.end)
    == max(0, min(span.end, until) - max(span.start, from))
  decreases until

  if until > from { counts_a_span(span, from, until - 1) }
}
