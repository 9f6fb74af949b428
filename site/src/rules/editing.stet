// Changing an assignment or the timetable. What's still to come of a session that no longer fits
// goes back to the list.
part of planner

// Each minute that has gone by is still in its session, which is marked just as it was.
spec fn Planner.keeps_the_past_of(self, before: Planner, now: Minute) -> Bool {
  every id, was in before.sessions {
    if was.span.start < now {
      @sessions.get(id) is some(it)
        and (it.assignment, it.worked, it.span.start)
          == (was.assignment, was.worked, was.span.start)
        and it.span.end >= min(now, was.span.end)
    }
  }
}

// What stays of a session that's sent back.
spec fn part_gone_by(session: Session, now: Minute) -> Session? {
  claim if result is some(it) { it.span.end == now }

  if not (session.worked is none and session.span.start < now < session.span.end) { return none }
  Session { ..session, span: Span { ..session.span, end: now } }
}

// No session is new, and none has changed except by ending now.
spec fn Planner.only_sends_back(self, before: Planner, now: Minute) -> Bool {
  every id, session in @sessions {
    before.sessions.get(id) is some(was) and (session == was or session == part_gone_by(was, now))
  }
}

pub fn Planner.edit_assignment(edit self, id: Int, edited: Assignment, now: Minute) {
  claim if fails { identical(self, old self) } else { @assignments[id] == edited }
  claim @keeps_the_past_of(old self, now)
  claim @only_sends_back(old self, now) and @changes_only(id, old self)

  // A session of hers is sent back only if it's still planned, and would end after the new
  // deadline.
  claim every other, session in old @sessions {
    if session.is_hers(now) and (session.worked is not none or session.span.end <= edited.due) {
      @sessions.get(other) == session
    }
  }

  // An edit that leaves room for all of its sessions is never refused, unless the new deadline
  // comes before a planned minute that has gone by.
  spec is_too_early = any _, it in old @sessions {
    it.assignment == id
      and it.worked is none
      and it.span.start < now
      and edited.due < min(now, it.span.end)
  }

  claim if (old @assignments).has(id)
      and not is_too_early
      and (old @sessions).values().sum(it => it.share_of(id)) <= edited.estimate - edited.credited {
    succeeds
  }

  before = @assignments.get(id) else fail Refusal.gone
  var trimmed = self
  trimmed.interrupt(now, it => is_late(it, id, edited.due))

  // Minutes that have gone by can neither be sent back, nor stay planned past the deadline.
  if trimmed.sessions.any((_, it) => is_late(it, id, edited.due) and it.span.start < now) {
    fail Refusal.in_the_past
  }

  trimmed.send_back(it => is_late(it, id, edited.due))

  room = edited.estimate - edited.credited
  if trimmed.in_sessions(id) > room or edited.shortest_sitting > before.shortest_sitting {
    trimmed.send_back(it => it.assignment == id and it.is_penciled(now))
  }

  if trimmed.in_sessions(id) > room {
    fail Refusal.estimate_too_low(trimmed.in_sessions(id) + edited.credited)
  }

  trimmed.assignments[id] = edited
  self = trimmed
}

fn is_late(session: Session, assignment: Int, due: Minute) -> Bool {
  session.assignment == assignment and session.is_planned() and session.span.end > due
}

// Ends the session that's under way at the present minute, if it can't go on.
fn Planner.interrupt(edit self, now: Minute, cannot_go_on: pure fn(Session) -> Bool) {
  claim identical(@assignments, old @assignments) and identical(@timetable, old @timetable)
  claim @only_sends_back(old self, now)
  claim every id, was in old @sessions {
    if was.worked is none and was.span.start < now < was.span.end and cannot_go_on(was) {
      @sessions.get(id) == part_gone_by(was, now)
    } else {
      @sessions.get(id) == was
    }
  }

  claim every id: Int { @in_sessions(id) <= (old self).in_sessions(id) }

  id = @sessions.keys().first_where(id => @sessions[id].is_under_way(now)) else return
  session = @sessions[id]
  if session.is_planned() and cannot_go_on(session) {
    @sessions[id] = Session { ..session, span: Span { ..session.span, end: now } }
  }
}

pub fn Planner.remove_assignment(edit self, id: Int) {
  claim not @assignments.has(id)
  claim @adds_no_session_to(old self) and @changes_only(id, old self)

  @send_back(it => it.assignment == id)
  @assignments.swap_remove(id)
}

// An appointment displaces any planned session. New study hours displace only penciled ones.
pub fn Planner.set_timetable(edit self, timetable: Timetable, now: Minute) {
  claim identical(@timetable, timetable) and @has_adapted_to_timetable(old self, now)
  claim @keeps_the_past_of(old self, now)

  @timetable = timetable
  @interrupt(now, it => has_to_go(it, timetable, now))
  @send_back(it => has_to_go(it, timetable, now))
}

fn has_to_go(session: Session, timetable: Timetable, now: Minute) -> Bool {
  claim result == not may_stay(session, timetable, now)

  (session.is_planned() and clashes_from(now, session.span, timetable))
    or (session.is_penciled(now) and not timetable.is_study_time(session.span))
}

fn clashes_from(now: Minute, span: Span, timetable: Timetable) -> Bool {
  span.end > now and timetable.clash(Span { ..span, start: max(span.start, now) }) is not none
}

// A session stays unless it's in an appointment's way, or only penciled in outside her study hours.
spec fn may_stay(session: Session, timetable: Timetable, now: Minute) -> Bool {
  span = session.span
  is_in_hours = every minute in span.start..span.end { timetable.is_in_hours(minute) }
  not is_in_the_way(session, timetable, now) and (session.is_hers(now) or is_in_hours)
}

// Just the sessions that may not stay in the new timetable have been sent back.
spec fn Planner.has_adapted_to_timetable(self, before: Planner, now: Minute) -> Bool {
  @is_clear_from(now)
    and @only_sends_back(before, now)
    and identical(@assignments, before.assignments)
    and every id, session in before.sessions {
      if may_stay(session, @timetable, now) {
        @sessions.get(id) == session
      } else {
        @sessions.get(id) == part_gone_by(session, now)
      }
    }
}

// With no `before` this adds an appointment, and with no `after` it removes one.
pub fn Planner.replace_appointment(
  edit self,
  before: Appointment?,
  after: Appointment?,
  now: Minute,
) {
  claim if fails { identical(self, old self) } else { @has_adapted_to_timetable(old self, now) }
  claim @keeps_the_past_of(old self, now)
  claim identical(@timetable, Timetable { ..old @timetable, appointments: @timetable.appointments })
  claim if succeeds and after is some(added) { @timetable.appointments.has(added) }
  claim every other in (old @timetable).appointments {
    other == before or @timetable.appointments.has(other)
  }

  // It's refused only if `before` has gone. Otherwise that's removed, and nothing else is added.
  spec had = (old @timetable).appointments
  claim fails == (before is some(outdated) and not had.has(outdated))
  claim every it in @timetable.appointments { it == after or had.has(it) }
  claim if succeeds and before is some(outdated) and after != before {
    @timetable.appointments.count(it => it == outdated) == had.count(it => it == outdated) - 1
  }

  var timetable = copy @timetable
  if before is some(outdated) {
    timetable.appointments.remove(timetable.appointments.find(outdated) else fail Refusal.gone)
  }

  if after is some(appointment) { timetable.appointments.push(appointment) }
  @set_timetable(timetable, now)
}
