// What the proof of filling keeps track of along the way.
part of planner

spec fn Planner.describes(self, need: cutting.Need) -> Bool {
  assignment = @assignments.get(need.assignment) else return false
  need.minutes == @left_to_plan(need.assignment)
    and need.shortest == assignment.shortest_sitting
    and need.due == assignment.due
}

spec fn Planner.is_waiting(self, need: cutting.Need, now: Minute) -> Bool {
  @describes(need) and every _, session in @sessions {
    session.is_hers(now) or session.assignment != need.assignment
  }
}

spec fn Planner.is_open(self, span: Span, now: Minute) -> Bool {
  now <= span.start
    and @timetable.is_for_study(span)
    and every _, session in @sessions { session.span.is_apart_from(span) }
}

// The room is exactly the open time up to `until`, and what the limits leave of those days.
spec fn Planner.has_room(self, room: cutting.Room, until: Minute, now: Minute) -> Bool {
  @has_allowance(room.allowance, until, now) and every span: Span {
    room.has(span) == (span.end <= until and @is_open(span, now))
  }
}

spec fn Planner.has_allowance(self, allowance: Allowance, until: Minute, now: Minute) -> Bool {
  every day in now.floor_div(1440)..=until.floor_div(1440) { @allows_for(day, allowance) }
}

spec fn Planner.allows_for(self, day: Int, allowance: Allowance) -> Bool {
  limit = @timetable.most_work(day) else return not allowance.by_day.has(day)
  allowance.by_day.has(day) and allowance.by_day[day] == max(0, limit - @total_load(day))
}

spec fn Planner.keeps_all_of(self, before: Planner) -> Bool {
  identical(@assignments, before.assignments)
    and identical(@timetable, before.timetable)
    and every id, session in before.sessions { @sessions.get(id) == session }
}

spec fn Planner.only_pencils_in(self, before: Planner, now: Minute) -> Bool {
  @keeps_all_of(before) and every id, session in @sessions {
    before.sessions.has(id) or (not session.is_hers(now) and @is_well_placed(session, now))
  }
}

// The only change is that these sittings have been penciled in for the assignment.
spec fn Planner.has_gained(self, before: Planner, assignment: Int, sittings: [Span]) -> Bool {
  @keeps_all_of(before)
    and (every id, session in @sessions {
      before.sessions.has(id)
        or (session.assignment == assignment
          and not session.is_pinned
          and session.worked is none
          and sittings.has(session.span))
    })
    and (every span in sittings {
      any id, session in @sessions { not before.sessions.has(id) and session.span == span }
    })
    and @left_to_plan(assignment) == before.left_to_plan(assignment) - spans.total_length(sittings)
    and @has_gained_load(before, sittings)
    and every id: Int {
      id == assignment or @left_to_plan(id) == before.left_to_plan(id)
    }
}

spec fn Planner.has_gained_load(self, before: Planner, sittings: [Span]) -> Bool {
  opaque

  (every day: Int {
    @total_load(day) == before.total_load(day) + spans.minutes_on(sittings, day)
  })
    and every id: Int, day: Int, now: Minute {
      @load_ahead_of(id, day, now) >= before.load_ahead_of(id, day, now)
    }
}

// One assignment's sittings change nothing for those that are waiting or have had their turn.
proof fn other_turns_stand(
  after: Planner,
  before: Planner,
  assignment: Int,
  sittings: [Span],
  now: Minute,
) {
  require after.has_gained(before, assignment, sittings)
  claim every other: cutting.Need {
    if other.assignment != assignment and before.is_waiting(other, now) {
      after.is_waiting(other, now)
    }
  }

  claim every id: Int {
    if id != assignment and before.keeps_to_sittings(id, now) { after.keeps_to_sittings(id, now) }
  }

  claim every id: Int {
    if id != assignment and before.has_had_its_turn(id, now) { after.has_had_its_turn(id, now) }
  }

  prove every id: Int, span: Span {
    if id != assignment and after.would_suit(id, span, now) { before.would_suit(id, span, now) }
  }
}

proof fn closes_just_the_sittings(
  after: Planner,
  before: Planner,
  assignment: Int,
  sittings: [Span],
  now: Minute,
) {
  require after.has_gained(before, assignment, sittings)
  claim every span: Span {
    after.is_open(span, now) == (before.is_open(span, now) and span.avoids(sittings))
  }
}

proof fn only_the_last_is_short(
  after: Planner,
  before: Planner,
  need: cutting.Need,
  sittings: [Span],
  now: Minute,
) {
  require before.is_waiting(need, now) and after.has_gained(before, need.assignment, sittings)
  require need.accepts(sittings) and spans.are_apart(sittings)
  claim after.keeps_to_sittings(need.assignment, now)

  prove every _, session in after.sessions {
    session.assignment != need.assignment or session.is_hers(now) or sittings.has(session.span)
  }
}

// If the room has no useful gap left, then each one has a session in it that isn't less urgent.
proof fn no_gap_is_missed(
  planner: Planner,
  need: cutting.Need,
  room: cutting.Room,
  until: Minute,
  now: Minute,
) {
  require planner.has_room(room, until, now) and need.due <= until
  require planner.assignments.get(need.assignment) is some(it)
    and it.due == need.due
    and it.shortest_sitting == need.shortest
  require every _, session in planner.sessions {
    session.is_hers(now) or not planner.is_more_urgent(need.assignment, session.assignment)
  }

  require every span: Span {
    not (room.has(span)
      and room.allowance.covers(span)
      and need.could_use(span, planner.left_to_plan(need.assignment)))
  }

  claim planner.has_had_its_turn(need.assignment, now)

  prove every day: Int {
    planner.load_ahead_of(need.assignment, day, now) == planner.total_load(day)
  }
}
