// Recording how the work went.
part of planner

// No assignment's estimate, deadline or other terms have changed, and none has lost more of its
// credited work than `taken_back`.
spec fn Planner.only_credits(self, before: Planner, taken_back: Int) -> Bool {
  every id, was in before.assignments {
    @assignments.get(id) is some(it)
      and it.credited >= was.credited - taken_back
      and (it.title, it.estimate, it.due, it.shortest_sitting, it.color)
        == (was.title, was.estimate, was.due, was.shortest_sitting, was.color)
  }
}

// Returns the minutes that a session's next mark would replace. Those that were credited ahead of
// time count only as far as they're still there.
pub fn Planner.accounted_for(self, session: Session) -> Int {
  require @assignments.has(session.assignment)
  claim result
    == (session.worked else (session.span.end - session.span.start))
      + min(session.ahead, @assignments[session.assignment].credited)

  session.share_of(session.assignment) + @still_credited(session)
}

fn Planner.still_credited(self, session: Session) -> Int {
  min(session.ahead, @assignments[session.assignment].credited)
}

// What a mark does to its own session and to the minutes done, whether or not it erases any pencil.
spec fn Planner.has_recorded(self, before: Planner, id: Int, worked: Int, now: Minute) -> Bool {
  was = before.sessions.get(id) else return false
  after = @sessions.get(id)

  // No other session's minutes move between planned and done.
  planned = if was.worked is none { was.span.minutes() } else { 0 }
  is_counted = @minutes_done(was.assignment)
    == before.minutes_done(was.assignment) + planned - before.accounted_for(was) + worked

  // The next mark would replace just this one's minutes, and go by the same start and length.
  is_replaceable = if after is some(marked) {
    marked.assignment == was.assignment
      and marked.worked is not none
      and @accounted_for(marked) == worked
      and marked.planned_length() == was.planned_length()
      and marked.span.start == was.span.start
      and marked.freed >= was.freed
  } else {
    true
  }

  // A session that's missed or over keeps its time, and one that's under way ends now.
  has_its_time = if worked == 0 or was.span.end <= now {
    kept = if was.freed == 0 { worked } else { min(worked, was.span.minutes()) }
    after == Session { ..was, worked: kept, ahead: worked - kept }
  } else if was.span.start < now {
    after is some(marked)
      and marked.span == Span { ..was.span, end: now }
      and marked.worked == min(worked, now - was.span.start)
      and marked.ahead == max(0, worked - (now - was.span.start))
  } else {
    // Work that's done never holds on to time that's still to come.
    after is none
  }

  // If it's over and wasn't cut short, all of the minutes count toward its own day's load, and none
  // is put down as done off the calendar.
  is_in_load = @assignments == before.assignments and every day: Int {
    added = if day == was.span.start.floor_div(1440) { worked } else { 0 }
    @her_load(day, now) == before.her_load(day, now) - was.weight_on(day) + added
  }

  is_counted and is_replaceable and has_its_time and (is_in_load or not was.has_run_its_course(now))
}

// Records the minutes that she worked. Any of the session's that she didn't work go back to the
// list, and any beyond its length come out of the list, or failing that, out of its assignment's
// pencil. What stays on the calendar can be marked again, which replaces all of this mark but the
// erasing.
pub fn Planner.mark(edit self, id: Int, worked: Int, now: Minute) {
  claim if fails { identical(self, old self) } else { @has_recorded(old self, id, worked, now) }

  // If there are enough unplanned minutes, only those change, and no other session does.
  claim if succeeds and (old @sessions).get(id) is some(was) {
    left = (old self).left_to_plan(was.assignment) + (old self).accounted_for(was) - worked
    if left >= 0 {
      @left_to_plan(was.assignment) == left and every other: Int {
        other == id or @sessions.get(other) == (old @sessions).get(other)
      }
    } else {
      @has_erased_just_enough(old self, was.assignment, @left_to_plan(was.assignment), now)
    }
  }

  // Of the minutes that pencil can have, it takes just its own. Later on that may leave more of
  // them, since a session that it erased can't then have begun.
  claim if succeeds and (old @sessions).get(id) is some(was) {
    (owner, replaced) = (was.assignment, (old self).accounted_for(was))
    every time: Minute {
      had = (old self).left_or_penciled(owner, time) + if was.is_hers(time) { replaced } else { 0 }
      has = @left_or_penciled(owner, time) + worked
      has == had
        or (has > had and time > now and worked > (old self).left_to_plan(owner) + replaced)
    }
  }

  // It never changes an estimate, another assignment's sessions, or another session that she has
  // placed, begun or marked.
  claim @only_credits(old self, (old @sessions).get(id)?.ahead else 0)
  claim if (old @sessions).get(id) is some(was) { @changes_only(was.assignment, old self) }
  claim every other, session in old @sessions {
    if other != id and session.is_hers(now) { @sessions.get(other) == session }
  }

  claim every other, session in @sessions { other == id or (old @sessions).get(other) == session }

  // A planned session can always be marked, with anything from none of its minutes to all of them.
  claim if (old @sessions).get(id) is some(was) and was.worked is none {
    succeeds or not (0 <= worked <= was.span.end - was.span.start)
  }

  // Only a session that has run its course takes more than its length, and then up to 24 hours.
  // Every mark is limited too by what she has placed, begun or done elsewhere, but never by pencil.
  claim succeeds
    == ((old @sessions).get(id) is some(was)
      and 0 <= worked <= 24 * 60
      and (worked <= was.planned_length() or was.has_run_its_course(now))
      and worked
        <= (old self).left_or_penciled(was.assignment, now) + (old self).accounted_for(was))

  claim never panics
  claim terminates

  session = @sessions.get(id) else fail Refusal.gone
  (owner, longest) = (session.assignment, session.longest_mark(now))
  if not (0 <= worked <= longest) { fail Refusal.mark_out_of_range(longest) }

  available = @unplanned(owner) + @penciled_minutes(owner, now) + @accounted_for(session)
  if worked > available {
    has_other_plans = @sessions.any((other, it) => {
      other != id and it.assignment == owner and it.is_planned() and not it.is_penciled(now)
    })

    fail Refusal.over_estimate(available, has_other_plans)
  }

  @erase_pencil_for_mark(owner, worked - @accounted_for(session), now)
  prove @sessions.get(id) == session
  @record(id, worked, now)
}

// Makes a mark that the assignment has enough unplanned minutes for.
fn Planner.record(edit self, id: Int, worked: Int, now: Minute) {
  proved require @sessions.get(id) is some(it)
    and 0 <= worked <= it.longest_mark(now)
    and worked <= @left_to_plan(it.assignment) + @accounted_for(it)

  spec was = (old @sessions)[id]
  spec gain = worked - (old self).accounted_for(was)
  claim @left_to_plan(was.assignment) == (old self).left_to_plan(was.assignment) - gain
  claim @has_recorded(old self, id, worked, now)
  claim every time: Minute {
    @left_or_penciled(was.assignment, time)
      == (old self).left_or_penciled(was.assignment, time)
        - if was.is_hers(time) { gain } else { worked }
  }

  claim every other: Int {
    other == id or @sessions.get(other) == (old @sessions).get(other)
  }

  claim @changes_only(was.assignment, old self) and @only_credits(old self, was.ahead)

  session = @sessions[id]
  (owner, span, length) = (session.assignment, session.span, session.planned_length())
  taken_back = @still_credited(session)

  // Work that's done ahead of time no longer needs its place on the calendar. A session that she
  // knows she'll miss does keep its place, or filling would put the work straight back there.
  if worked == 0 or span.start < now {
    kept = if worked == 0 { span } else { Span { ..span, end: min(span.end, now) } }
    freed = length - kept.minutes()
    ahead = if freed == 0 { 0 } else { max(0, worked - kept.minutes()) }
    @sessions[id] = Session { ..session, span: kept, worked: worked - ahead, freed, ahead }
    @assignments[owner].credited += ahead - taken_back
  } else {
    @remove_session(id)
    @assignments[owner].credited += worked
  }
}

// Returns the minutes of an assignment's penciled sessions that haven't begun.
fn Planner.penciled_minutes(self, id: Int, now: Minute) -> Int {
  require @assignments.has(id)
  claim result == @left_or_penciled(id, now) - @left_to_plan(id) and result >= 0

  @sessions.values().sum(it => if it.is_penciled(now) { it.share_of(id) } else { 0 })
}

// Erases an assignment's penciled sessions, latest first, until it has that many minutes unplanned.
fn Planner.erase_pencil_for_mark(edit self, owner: Int, needed: Int, now: Minute) {
  proved require @assignments.has(owner) and needed <= @left_or_penciled(owner, now)
  claim @left_to_plan(owner) >= needed
  claim @only_erases_pencil(old self, owner, now)
  claim if (old self).left_to_plan(owner) >= needed {
    identical(self, old self)
  } else {
    @has_erased_just_enough(old self, owner, @left_to_plan(owner) - needed, now)
  }

  claim never panics
  claim terminates

  spec before = self
  while @unplanned(owner) < needed {
    decreases @sessions.size
    invariant @only_erases_pencil(before, owner, now)
    invariant identical(self, before)
      or (before.left_to_plan(owner) < needed
        and @has_erased_just_enough(before, owner, @left_to_plan(owner) - needed, now))

    ids = @sessions.keys()
      .filter(id => @sessions[id].assignment == owner and @sessions[id].is_penciled(now))
    latest = ids.max_by(id => @sessions[id].span.start) else {
      prove @left_to_plan(owner) == @left_or_penciled(owner, now)
      break
    }

    spec erased = @sessions[latest]
    @sessions.swap_remove(latest)
    prove before.sessions.get(latest) == erased
    prove every other, it in before.sessions {
      if it.assignment == owner and not it.is_hers(now) {
        @sessions.has(other) == (it.span.start < erased.span.start)
      }
    }
  }
}

// All that has changed is that some of this assignment's penciled sessions have gone.
spec fn Planner.only_erases_pencil(self, before: Planner, owner: Int, now: Minute) -> Bool {
  identical(@assignments, before.assignments)
    and identical(@timetable, before.timetable)
    and @adds_no_session_to(before)
    and (every id, it in before.sessions {
      @sessions.get(id) == it or (it.assignment == owner and not it.is_hers(now))
    })
    and @minutes_done(owner) == before.minutes_done(owner)
    and (every day: Int { @her_load(day, now) == before.her_load(day, now) })
    and every time: Minute {
      gained = @left_or_penciled(owner, time) - before.left_or_penciled(owner, time)
      gained == 0 or (gained > 0 and time > now)
    }
}

// The assignment's penciled sessions that have gone all came after those that stay, and the
// earliest of them wouldn't fit in the minutes that are spare.
spec fn Planner.has_erased_just_enough(
  self,
  before: Planner,
  owner: Int,
  spare: Int,
  now: Minute,
) -> Bool {
  any id, earliest in before.sessions {
    not @sessions.has(id)
      and earliest.assignment == owner
      and not earliest.is_hers(now)
      and earliest.span.end - earliest.span.start > spare
      and every other, it in before.sessions {
        if it.assignment == owner and not it.is_hers(now) {
          @sessions.has(other) == (it.span.start < earliest.span.start)
        }
      }
  }
}

// Returns none if the mark is refused.
spec fn after_marking(planner: Planner, id: Int, worked: Int, now: Minute) -> Planner? {
  var after = planner
  after.mark(id, worked, now) catch _ { return none }
  after
}

// Once a session has been marked, a later mark is accepted or refused just as it would have been
// alone, and leaves the same minutes, except that a session that was cut short can't have run over,
// and pencil that was erased stays erased. This holds for any planner, and so for any number of
// marks.
pub proof fn only_the_last_mark_counts(
  planner: Planner,
  id: Int,
  first: Int,
  then: Minute,
  last: Int,
  now: Minute,
) {
  claim if after_marking(planner, id, first, then) is some(marked)
      and marked.sessions.get(id) is some(session) {
    owner = session.assignment
    room = planner.left_to_plan(owner) + planner.accounted_for(planner.sessions[id])
    match (after_marking(marked, id, last, now), after_marking(planner, id, last, now)) {
      (some(again), some(alone)) => again.progress(owner).done == alone.progress(owner).done
        and (max(first, last) > room or again.progress(owner) == alone.progress(owner))
      (none, none) => true
      (none, some(_)) => session.freed > 0 and last > session.planned_length()

      // The first mark may have erased a session that would have begun by now.
      (some(_), none) => first > room and then < now
    }
  }
}

// A session that has begun and is unmarked, once she has pressed Done.
spec fn as_done(session: Session, now: Minute) -> Session {
  span = Span { ..session.span, end: min(session.span.end, now) }
  to_come = session.span.end - span.end
  Session { ..session, span, worked: span.end - span.start, freed: to_come, ahead: to_come }
}

// Counts all that's left of an assignment as done, and frees the time that was planned for it.
pub fn Planner.finish(edit self, id: Int, now: Minute) {
  claim if succeeds { @unplanned(id) == 0 }
  claim if succeeds {
    every _, it in @sessions { it.assignment != id or not it.is_planned() }
  }

  claim succeeds == (old @assignments).has(id)
  claim @changes_only(id, old self) and every other, _ in @sessions { (old @sessions).has(other) }
  claim @only_credits(old self, 0)

  // The sessions that she has marked stay on the calendar, and its others are done if they've
  // begun.
  claim every other, was in old @sessions {
    if was.worked is not none or was.assignment != id {
      @sessions.get(other) == was
    } else if was.span.start < now {
      @sessions.get(other) == as_done(was, now)
    } else {
      not @sessions.has(other)
    }
  }

  // No minute that has gone by leaves its session, or stops counting as worked.
  claim every other, was in old @sessions {
    if was.span.start < now {
      gone_by = min(now, was.span.end) - was.span.start
      @sessions.get(other) is some(it)
        and (it.assignment, it.span.start) == (was.assignment, was.span.start)
        and it.span.end - it.span.start >= gone_by
        and (it.worked else gone_by) == (was.worked else gone_by)
    }
  }

  if not @assignments.has(id) { fail Refusal.gone }
  before = copy self
  for other, session in before.sessions {
    invariant @changes_only(id, before) and @only_credits(before, 0)
    invariant every key, _ in @sessions { before.sessions.has(key) }
    invariant every i, one in @sessions {
      every j, another in @sessions { i == j or not one.span.overlaps(another.span) }
    }

    invariant every key, was in before.sessions {
      if was.assignment == id
          and was.worked is none
          and was.span.start < now
          and not _rest.has(key) {
        @sessions.get(key) == as_done(was, now)
      } else {
        @sessions.get(key) == was
      }
    }

    if session.assignment == id and session.is_planned() and session.span.start < now {
      @record(other, session.span.minutes(), now)
    }
  }

  @send_back(it => it.assignment == id and it.is_planned())
  rest = @unplanned(id)
  @assignments[id].credited += rest
}

// Returns the ids of the sessions that are over and haven't been marked, oldest first.
pub fn Planner.waiting_for_marks(self, now: Minute) -> List<Int> {
  ids = @sessions.keys().filter(id => @sessions[id].is_planned() and @sessions[id].span.end <= now)
  ids.sorted_by(id => @sessions[id].span.start)
}
