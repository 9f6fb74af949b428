// Automatic filling.
part of planner

// Pencils in all the unplanned work that fits, in deadline order. What was penciled in before is
// planned again, so that new and urgent work can go ahead of it.
pub fn Planner.fill(edit self, now: Minute) {
  // It never moves a session that she placed, has begun or has marked.
  claim every id, session in old @sessions {
    if session.is_pinned or session.span.start < now or session.worked is not none {
      @sessions.get(id) == session
    }
  }

  // Whatever it adds is in pencil, between now and the deadline, in her study hours, and clear of
  // appointments.
  claim every _, session in @sessions { session.is_hers(now) or @is_well_placed(session, now) }
  claim every id, session in @sessions {
    if session.is_hers(now) { (old @sessions).get(id) == session }
  }

  // No day that has anything in pencil is over its limit.
  claim every day: Int { @respects_limit(day, now) }

  // It keeps to the shortest sittings, and in deadline order it uses every gap that she could.
  claim every id, _ in @assignments { @keeps_to_sittings(id, now) }
  claim every id, _ in @assignments { @has_had_its_turn(id, now) }

  claim identical(@assignments, old @assignments) and identical(@timetable, old @timetable)
  claim never panics except [add_under_next_id]
  claim terminates

  planned_before = @planned_in_full(now)
  penciled = @sessions.values().filter(it => it.is_penciled(now))
  @erase_penciled_sessions(now)
  spec cleared = self

  // Filling doesn't search, so a fresh start may miss a fit that she already had.
  var afresh = copy self
  afresh.take_turns(none, now)
  if afresh.planned_in_full(now) >= planned_before {
    self = afresh
  } else {
    @take_turns(penciled, now)

    // What she had may have been over a limit, and then keeping it may gain nothing.
    if afresh.planned_in_full(now) >= @planned_in_full(now) { self = afresh }
  }

  // Nothing that's in pencil is left over from before.
  prove every id, session in @sessions { session.is_hers(now) == cleared.sessions.has(id) }
}

// Counts the assignments in deadline order, up to the first that has minutes to plan and isn't
// overdue.
fn Planner.planned_in_full(self, now: Minute) -> Int {
  ids = @by_deadline()
  ids.find_where(id => @assignments[id].due > now and @unplanned(id) > 0) else ids.size
}

// Pencils in each assignment in turn. With `keeping`, each has those times again if it can.
fn Planner.take_turns(edit self, keeping: List<Session>?, now: Minute) {
  proved require every _, session in @sessions { session.is_hers(now) }
  claim @only_pencils_in(old self, now) and every day: Int { @respects_limit(day, now) }
  claim every id, _ in @assignments { @keeps_to_sittings(id, now) }
  claim every id, _ in @assignments { @has_had_its_turn(id, now) }

  spec cleared = self
  needs = @needs()
  last = needs.last() else return
  var room = @room_until(last.due, now)
  for i, need in needs {
    invariant @only_pencils_in(cleared, now) and @has_room(room, last.due, now)
    invariant every day: Int { @respects_limit(day, now) }
    invariant every k, it in needs {
      if k < i {
        @keeps_to_sittings(it.assignment, now) and @has_had_its_turn(it.assignment, now)
      } else {
        @is_waiting(it, now)
      }
    }

    invariant every _, session in @sessions {
      session.is_hers(now) or needs[..i].any(it => it.assignment == session.assignment)
    }

    invariant every id, _ in @assignments {
      cleared.left_to_plan(id) > 0 or (@keeps_to_sittings(id, now) and @has_had_its_turn(id, now))
    }

    prove every k in i + 1..needs.size { needs[k].assignment != need.assignment }
    @take_turn(need, needs[i + 1..], keeping, edit room, last.due, now)
  }
}

spec fn Planner.is_well_placed(self, session: Session, now: Minute) -> Bool {
  assignment = @assignments.get(session.assignment) else return false
  now <= session.span.start
    and session.span.end <= assignment.due
    and @timetable.is_for_study(session.span)
}

// At most one of an assignment's penciled sessions is shorter than its shortest sitting, and only
// if nothing is left to plan.
spec fn Planner.keeps_to_sittings(self, id: Int, now: Minute) -> Bool {
  assignment = @assignments.get(id) else return false
  every _, session in @sessions {
    length = session.span.end - session.span.start
    if session.assignment == id
        and not session.is_hers(now)
        and length < assignment.shortest_sitting {
      @left_to_plan(id) == 0 and every _, other in @sessions {
        other.assignment != id
          or other.is_hers(now)
          or other.span == session.span
          or other.span.end - other.span.start >= assignment.shortest_sitting
      }
    }
  }
}

// If any of an assignment is left out, there's no place for a sitting of it, or for all that's
// left, even in the time and the daily minutes that have been penciled in for less urgent work.
pub spec fn Planner.has_had_its_turn(self, id: Int, now: Minute) -> Bool {
  @left_to_plan(id) == 0 or every span: Span {
    if @would_suit(id, span, now) {
      any _, session in @sessions {
        not session.span.is_apart_from(span)
          and (session.is_hers(now) or not @is_more_urgent(id, session.assignment))
      }
    }
  }
}

spec fn Planner.would_suit(self, id: Int, span: Span, now: Minute) -> Bool {
  assignment = @assignments.get(id) else return false
  now <= span.start
    and span.end <= assignment.due
    and span.end - span.start >= min(assignment.shortest_sitting, @left_to_plan(id))
    and @timetable.is_for_study(span)
    and @is_within_limit_for(id, span, now)
}

spec fn Planner.is_within_limit_for(self, id: Int, span: Span, now: Minute) -> Bool {
  day = span.start.floor_div(1440)
  limit = @timetable.most_work(day) else return true
  @load_ahead_of(id, day, now) + span.end - span.start <= limit
}

// A day's load, less what's only penciled in for work that's less urgent than this.
spec fn Planner.load_ahead_of(self, id: Int, day: Int, now: Minute) -> Int {
  opaque

  @sessions.values().sum(it => {
    if it.is_hers(now) or not @is_more_urgent(id, it.assignment) { it.weight_on(day) } else { 0 }
  })
}

// The menu's "Erase penciled sessions", which is also how filling begins.
pub fn Planner.erase_penciled_sessions(edit self, now: Minute) {
  claim identical(@assignments, old @assignments) and identical(@timetable, old @timetable)
  claim every id, session in old @sessions {
    not session.is_hers(now) or @sessions.get(id) == session
  }

  claim every id, session in @sessions {
    session.is_hers(now) and (old @sessions).get(id) == session
  }

  @send_back(it => it.is_penciled(now))
}

pub fn Planner.need(self, id: Int) -> cutting.Need {
  assignment = @assignments[id]
  cutting.Need {
    assignment: id,
    minutes: @unplanned(id),
    shortest: assignment.shortest_sitting,
    due: assignment.due,
  }
}

// Returns the work that's left to plan, most urgent first.
fn Planner.needs(self) -> List<cutting.Need> {
  claim every need in result { @describes(need) and need.minutes > 0 }
  claim every id, _ in @assignments {
    @left_to_plan(id) == 0 or result.any(it => it.assignment == id)
  }

  claim every later in 0..result.size {
    every sooner in 0..later {
      @is_more_urgent(result[sooner].assignment, result[later].assignment)
    }
  }

  @by_deadline().map(id => @need(id)).filter(it => it.minutes > 0)
}

fn Planner.room_until(self, until: Minute, now: Minute) -> cutting.Room {
  proved require every _, session in @sessions { session.is_hers(now) }
  claim @has_room(result, until, now)

  taken = @her_spans(now)
  prove every span: Span {
    if now <= span.start { @timetable.is_all_free(span, taken) == @is_open(span, now) }
  } by {
    prove every _, session in @sessions {
      session.span.is_apart_from(span)
        or not @timetable.is_free(max(span.start, session.span.start), taken)
    }
  }

  cutting.Room(@timetable.gaps(now, until, taken), @allowance_until(until, now))
}

// Pencils in as much of one assignment as the room has a place for.
fn Planner.take_turn(
  edit self,
  need: cutting.Need,
  later: [cutting.Need],
  keeping: List<Session>?,
  edit room: cutting.Room,
  until: Minute,
  now: Minute,
) {
  proved require @is_waiting(need, now) and @has_room(room, until, now) and need.due <= until
  proved require every _, session in @sessions {
    session.is_hers(now) or not @is_more_urgent(need.assignment, session.assignment)
  }

  claim @only_pencils_in(old self, now) and @has_room(room, until, now)
  claim every day: Int {
    if (old self).respects_limit(day, now) { @respects_limit(day, now) }
  }

  claim @keeps_to_sittings(need.assignment, now)
  claim @has_had_its_turn(need.assignment, now)
  claim every id, session in @sessions {
    (old @sessions).has(id) or session.assignment == need.assignment
  }

  claim every other: cutting.Need {
    if other.assignment != need.assignment and (old self).is_waiting(other, now) {
      @is_waiting(other, now)
    }
  }

  claim every id: Int {
    if id != need.assignment and (old self).keeps_to_sittings(id, now) {
      @keeps_to_sittings(id, now)
    }
  }

  claim every id: Int {
    if (old self).has_had_its_turn(id, now) { @has_had_its_turn(id, now) }
  }

  spec allowed = room.allowance
  sittings = if keeping is some(sessions) {
    had = sessions.filter(it => it.assignment == need.assignment).map(it => it.span)
    room.give_back(need, later, had)
  } else {
    room.give(need, later)
  }

  @pencil_in_all(need, sittings, now)
  proof spends_the_allowance(
    self,
    old self,
    allowed,
    room.allowance,
    need.assignment,
    sittings,
    until,
    now,
  )
  proof closes_just_the_sittings(self, old self, need.assignment, sittings, now)
  proof other_turns_stand(self, old self, need.assignment, sittings, now)
  proof only_the_last_is_short(self, old self, need, sittings, now)
  proof no_gap_is_missed(self, need, room, until, now)
}

fn Planner.pencil_in_all(edit self, need: cutting.Need, sittings: [Span], now: Minute) {
  proved require @describes(need) and need.accepts(sittings) and spans.are_apart(sittings)
  proved require every span in sittings { @is_open(span, now) }
  claim @has_gained(old self, need.assignment, sittings)

  for i, span in sittings {
    invariant @has_gained(old self, need.assignment, sittings[..i])

    prove spans.total_length(sittings[..i])
        + span.end
        - span.start
        + spans.total_length(sittings[i + 1..])
      == spans.total_length(sittings)
    prove spans.total_length(sittings[i + 1..]) >= 0
    @pencil_in(need.assignment, span, now)
  }
}

fn Planner.pencil_in(edit self, assignment: Int, span: Span, now: Minute) {
  // Filling keeps the rules that she has to, and displaces nothing.
  proved require @is_open(span, now)
  proved require @allows(Placement { assignment, span }, now)
  claim @has_gained(old self, assignment, [span])

  add_under_next_id(edit @sessions, edit @next_id, Session { assignment, span, is_pinned: false })
}

// This is the one place where filling could panic, after 2^56 ids or four billion sessions.
fn add_under_next_id(edit sessions: Map<Int, Session>, edit next_id: Size, session: Session) {
  sessions[next_id] = session
  next_id += 1
}
