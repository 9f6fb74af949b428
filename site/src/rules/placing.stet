// Putting sessions on the calendar by hand, and taking them off.
part of planner

// A new session, or with `moving`, a new time for one that's already planned.
pub data Placement { assignment: Int, span: Span, moving: Int? = none }

// The rules for where a session may go, and how long it may be.
spec fn Planner.allows(self, placement: Placement, now: Minute) -> Bool {
  assignment = @assignments.get(placement.assignment) else return false
  var length_before = 0
  if placement.moving is some(id) {
    moved = @sessions.get(id) else return false
    if moved.assignment != placement.assignment or moved.worked is not none { return false }
    length_before = moved.span.end - moved.span.start
  }

  span = placement.span
  length = span.end - span.start
  left = @left_to_plan(placement.assignment) + length_before - length
  now <= span.start
    and span.end <= assignment.due
    and span.is_in_one_day()
    and (every minute in span.start..span.end { not @timetable.is_booked(minute) })
    and (every id, other in @sessions {
      id == placement.moving or not other.is_hers(now) or other.span.is_apart_from(span)
    })
    and left >= 0
    and (length >= assignment.shortest_sitting or left == 0 or length == length_before)
}

// Returns why a session can't go there, or none if it can.
pub fn Planner.refusal(self, placement: Placement, now: Minute) -> Refusal? {
  claim (result is none) == @allows(placement, now)

  span = placement.span
  assignment = @assignments.get(placement.assignment) else return :gone
  own_minutes = @minutes_moved(placement) else return :gone
  available = @unplanned(placement.assignment) + own_minutes

  if span.start < now { return :in_the_past }
  if span.end > assignment.due { return :after_deadline }
  if day_of(span.start) != day_of(span.end - 1) { return :past_midnight }
  if @timetable.clash(span) is some(appointment) { return :clash(appointment.title) }
  for id, other in @sessions {
    if id != placement.moving and not other.is_penciled(now) and other.span.overlaps(span) {
      return :clash(@assignments[other.assignment].title)
    }
  }

  if span.minutes() > available { return :too_long(available) }

  // A short session is allowed if it finishes the assignment, or is only being moved.
  is_excused = span.minutes() == available or span.minutes() == own_minutes
  if span.minutes() < assignment.shortest_sitting and not is_excused {
    return :too_short(assignment.shortest_sitting)
  }

  none
}

// Returns none if the session to move is no longer planned.
fn Planner.minutes_moved(self, placement: Placement) -> Int? {
  id = placement.moving else return 0
  session = try @sessions.get(id)
  if not session.is_planned() or session.assignment != placement.assignment { return none }
  session.span.minutes()
}

// Pins a session there, and returns its id. Penciled sessions in its way go back to the list,
// and then those that its day has no minutes left for.
pub fn Planner.place(edit self, placement: Placement, now: Minute) -> ignorable Int {
  claim if fails { identical(self, old self) }
  claim succeeds == (old self).allows(placement, now)
  claim if succeeds {
    @sessions.get(result)
      == Session { assignment: placement.assignment, span: placement.span, is_pinned: true }
  }

  claim if succeeds {
    result == placement.moving or not (old @sessions).has(result)
  }

  claim if succeeds and placement.moving is some(moved) { result == moved }

  // Placing one session never costs her another, unless that was only penciled in, and either in
  // its way or one too many for its day.
  claim every other, session in old @sessions {
    if other != placement.moving and session.is_hers(now) { @sessions.get(other) == session }
  }

  claim if succeeds {
    every other, session in old @sessions {
      if other != placement.moving and session.span.is_apart_from(placement.span) {
        @sessions.has(other) != (old self).crowds_out(placement, session, now)
      }
    }
  }

  claim if succeeds { @respects_limit(placement.span.start.floor_div(1440), now) }

  claim if succeeds {
    every other, session in @sessions { other == result or (old @sessions).get(other) == session }
  }

  claim identical(@assignments, old @assignments) and identical(@timetable, old @timetable)

  if @refusal(placement, now) is some(refusal) { fail refusal }
  @remove_moved_and_covered(placement, now)
  id = placement.moving else @next_id
  @next_id += 1
  @sessions[id] = Session {
    assignment: placement.assignment,
    span: placement.span,
    is_pinned: true,
  }

  prove every minute: Int {
    load_through(@sessions.values(), placement.span.start.floor_div(1440), minute, now)
      == placement.span.minutes() + (old self).load_beside(placement, minute, now)
  }

  @send_back_past_limits(now, day => day == day_of(placement.span.start))
  id
}

// Whether a session would be one too many for the placement's day.
spec fn Planner.crowds_out(self, placement: Placement, session: Session, now: Minute) -> Bool {
  day = placement.span.start.floor_div(1440)
  not session.is_hers(now)
    and session.span.start.floor_div(1440) == day
    and @timetable.most_work(day) is some(limit)
    and limit
      < placement.span.end - placement.span.start + @load_beside(placement, session.span.start, now)
}

// The load of the placement's day, less what it moves or covers, and the penciled sessions that
// start after a minute.
spec fn Planner.load_beside(self, placement: Placement, minute: Int, now: Minute) -> Int {
  opaque

  span = placement.span
  moved = if placement.moving is some(id) and @sessions.get(id) is some(it) {
    weight_beside(it, span, minute, now)
  } else {
    0
  }

  @sessions.values().sum(it => weight_beside(it, span, minute, now)) - moved
}

spec fn weight_beside(session: Session, span: Span, minute: Int, now: Minute) -> Int {
  is_counted =
    session.span.is_apart_from(span) and (session.is_hers(now) or session.span.start <= minute)
  if is_counted { session.weight_on(span.start.floor_div(1440)) } else { 0 }
}

// Takes away the session that's being moved, and the penciled ones that are in the way.
fn Planner.remove_moved_and_covered(edit self, placement: Placement, now: Minute) {
  proved require @allows(placement, now)
  claim identical(@assignments, old @assignments) and identical(@timetable, old @timetable)
  claim @next_id == old @next_id and @adds_no_session_to(old self)
  claim every id, session in old @sessions {
    @sessions.has(id) == (id != placement.moving and session.span.is_apart_from(placement.span))
  }

  claim @left_to_plan(placement.assignment) >= placement.span.minutes()
  claim every minute: Int {
    load_through(@sessions.values(), placement.span.start.floor_div(1440), minute, now)
      == (old self).load_beside(placement, minute, now)
  }

  if placement.moving is some(id) { @sessions.swap_remove(id) }
  spec others = @sessions.values()
  prove every minute: Int {
    (old self).load_beside(placement, minute, now)
      == others.sum(it => weight_beside(it, placement.span, minute, now))
  }

  @send_back(session => session.span.overlaps(placement.span))
}

// Whatever the session accounted for goes back to the list, with what's left of its mark's credit.
pub fn Planner.remove_session(edit self, id: Int) {
  claim not @sessions.has(id)
  claim every other: Int {
    other == id or @sessions.get(other) == (old @sessions).get(other)
  }

  claim if (old @sessions).get(id) is some(was) {
    owner = (old @assignments)[was.assignment]
    @changes_only(was.assignment, old self)
      and @assignments.get(was.assignment)
        == Assignment { ..owner, credited: max(0, owner.credited - was.ahead) }
      and @left_to_plan(was.assignment)
        == (old self).left_to_plan(was.assignment) + (old self).accounted_for(was)
  }

  // Only a marked session has any credit to take back.
  claim if (old @sessions).get(id)?.worked is none { identical(@assignments, old @assignments) }

  session = @sessions.swap_remove(id) else return
  taken_back = @still_credited(session)
  if taken_back > 0 { @assignments[session.assignment].credited -= taken_back }
}
