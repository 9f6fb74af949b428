// Automatic filling.
part of planner

// Pencils in all the unplanned work that fits, in deadline order. What was penciled in before is
// planned afresh, so that new and urgent work can go ahead of it.
pub fn Planner.fill(edit self, now: Minute) {
  // It never moves a session that she placed, has begun or has marked.
  claim every id, session in old @sessions {
    if session.is_pinned or session.span.start < now or session.worked is not none {
      @sessions.get(id) == session
    }
  }

  // Whatever it adds is between now and the deadline, in her study hours, and clear of
  // appointments.
  claim every id, session in @sessions {
    (old @sessions).get(id) == session or @is_well_placed(session, now)
  }

  claim identical(@assignments, old @assignments) and identical(@timetable, old @timetable)

  @clear_tentative(now)
  spec kept = @sessions
  needs = @by_deadline().map(id => @need(id)).filter(it => it.minutes > 0)
  last = needs.last() else return
  var room = cutting.Room(@timetable.gaps(now, last.due, @fixed_spans(now)))
  for i, need in needs {
    invariant identical(@assignments, old @assignments) and identical(@timetable, old @timetable)
    invariant every id, session in kept { @sessions.get(id) == session }
    invariant every id, session in @sessions { kept.has(id) or @is_well_placed(session, now) }

    for span in room.give(need, needs[i + 1..]) {
      invariant identical(@assignments, old @assignments) and identical(@timetable, old @timetable)
      invariant every id, session in kept { @sessions.get(id) == session }
      invariant every id, session in @sessions { kept.has(id) or @is_well_placed(session, now) }

      @pencil_in(Placement { assignment: need.assignment, span }, now)
    }
  }
}

spec fn Planner.is_well_placed(self, session: Session, now: Minute) -> Bool {
  assignment = @assignments.get(session.assignment) else return false
  now <= session.span.start
    and session.span.end <= assignment.due
    and @timetable.is_study_time(session.span)
    and @timetable.clash(session.span) is none
}

pub fn Planner.clear_tentative(edit self, now: Minute) {
  claim identical(@assignments, old @assignments) and identical(@timetable, old @timetable)
  claim every id, session in old @sessions {
    not session.is_hers(now) or @sessions.get(id) == session
  }

  claim every id, session in @sessions {
    session.is_hers(now) and (old @sessions).get(id) == session
  }

  @release(it => it.is_tentative(now))
}

pub fn Planner.need(self, id: Int) -> cutting.Need {
  assignment = @assignments[id]
  cutting.Need {
    assignment: id,
    minutes: @unplanned(id),
    shortest: assignment.shortest_sitting,
    due: assignment.due,
  }
}

fn Planner.pencil_in(edit self, placement: Placement, now: Minute) {
  require placement.moving is none
  claim identical(@assignments, old @assignments) and identical(@timetable, old @timetable)
  claim every id, session in old @sessions { @sessions.get(id) == session }
  claim every id, session in @sessions { (old @sessions).has(id) or @is_well_placed(session, now) }

  span = placement.span
  is_free = @timetable.is_study_time(span) and not @sessions.any((_, it) => it.span.overlaps(span))
  if not is_free or @refusal(placement, now) is not none { panic("filling broke a rule") }
  @sessions[@next_id] = Session { assignment: placement.assignment, span, is_pinned: false }
  @next_id += 1
}
