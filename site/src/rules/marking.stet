// Recording how the work went. The words that only the proofs need are in proofs/marking.stet.
part of planner

// Records the minutes that she worked. Any of the session's that she didn't work go back to the
// list, and any beyond its length come out of the list, or failing that, out of its assignment's
// pencil. What stays on the calendar can be marked again, which replaces all of this mark but the
// erasing.
pub fn Planner.mark(edit self, id: Int, worked: Int, now: Minute) {
  // These are the promises to her, and each is spelled out below.
  claim succeeds == (old self).allows_mark(id, worked, now)
  claim if fails { identical(self, old self) }
  claim if succeeds { @has_counted_as_done(old self, id, worked) }
  claim if succeeds { @has_settled_with_the_list(old self, id, worked, now) }
  claim if succeeds { @has_kept_or_freed_its_time(old self, id, worked, now) }
  claim if succeeds { @has_counted_in_the_load(old self, id, worked, now) }
  claim @has_spared_the_rest(old self, id, now)
  claim never panics
  claim terminates

  // This one only carries the proof of `only_the_last_mark_counts`.
  claim if succeeds { @is_ready_for_another_mark(old self, id, worked, now) }

  session = @sessions.get(id) else fail Refusal.gone
  (owner, longest) = (session.assignment, session.longest_mark(now))
  if not (0 <= worked <= longest) { fail Refusal.mark_out_of_range(longest) }

  available = @unplanned(owner) + @penciled_minutes(owner, now) + @accounted_for(session)
  if worked > available {
    has_other_plans = @sessions.any((other, it) => {
      other != id and it.assignment == owner and it.is_planned() and not it.is_penciled(now)
    })

    fail Refusal.over_estimate(available, has_other_plans)
  }

  @erase_pencil_for_mark(owner, worked - @accounted_for(session), now)
  prove @sessions.get(id) == session
  @record(id, worked, now)
}

// Only a session that has run its course takes more than its length, and then up to 24 hours.
// Every mark is limited too by what she has placed, begun or done elsewhere, but never by pencil.
spec fn Planner.allows_mark(self, id: Int, worked: Int, now: Minute) -> Bool {
  session = @sessions.get(id) else return false
  0 <= worked <= 24 * 60
    and (worked <= session.planned_length() or session.has_run_its_course(now))
    and worked <= @left_or_penciled(session.assignment, now) + @accounted_for(session)
}

// Just the minutes that she records become done, in place of any earlier mark's.
spec fn Planner.has_counted_as_done(self, before: Planner, id: Int, worked: Int) -> Bool {
  was = before.sessions.get(id) else return false
  planned = if was.worked is none { was.span.minutes() } else { 0 }
  @minutes_done(was.assignment)
    == before.minutes_done(was.assignment) + planned - before.accounted_for(was) + worked
}

// If there are enough unplanned minutes, only those change, and no other session does. Otherwise
// the assignment's pencil gives way.
spec fn Planner.has_settled_with_the_list(
  self,
  before: Planner,
  id: Int,
  worked: Int,
  now: Minute,
) -> Bool {
  was = before.sessions.get(id) else return false
  left = before.left_to_plan(was.assignment) + before.accounted_for(was) - worked
  if left >= 0 {
    @left_to_plan(was.assignment) == left and every other: Int {
      other == id or @sessions.get(other) == before.sessions.get(other)
    }
  } else {
    @has_erased_just_enough(before, was.assignment, @left_to_plan(was.assignment), now)
  }
}

// The assignment's penciled sessions that have gone all came after those that stay, and the
// earliest of them wouldn't fit in the minutes that are spare.
spec fn Planner.has_erased_just_enough(
  self,
  before: Planner,
  owner: Int,
  spare: Int,
  now: Minute,
) -> Bool {
  any id, earliest in before.sessions {
    not @sessions.has(id)
      and earliest.assignment == owner
      and not earliest.is_hers(now)
      and earliest.span.end - earliest.span.start > spare
      and every other, it in before.sessions {
        if it.assignment == owner and not it.is_hers(now) {
          @sessions.has(other) == (it.span.start < earliest.span.start)
        }
      }
  }
}

// A session that's missed or over keeps its time, and one that's under way ends now.
spec fn Planner.has_kept_or_freed_its_time(
  self,
  before: Planner,
  id: Int,
  worked: Int,
  now: Minute,
) -> Bool {
  was = before.sessions.get(id) else return false
  after = @sessions.get(id)
  if worked == 0 or was.span.end <= now {
    kept = if was.freed == 0 { worked } else { min(worked, was.span.minutes()) }
    after == Session { ..was, worked: kept, ahead: worked - kept }
  } else if was.span.start < now {
    after is some(marked)
      and marked.span == Span { ..was.span, end: now }
      and marked.worked == min(worked, now - was.span.start)
      and marked.ahead == max(0, worked - (now - was.span.start))
  } else {
    // Work that's done never holds on to time that's still to come.
    after is none
  }
}

// If the session is over and wasn't cut short, all of the minutes count toward its own day's load,
// and none is put down as done off the calendar.
spec fn Planner.has_counted_in_the_load(
  self,
  before: Planner,
  id: Int,
  worked: Int,
  now: Minute,
) -> Bool {
  was = before.sessions.get(id) else return false
  if not was.has_run_its_course(now) { return true }
  @assignments == before.assignments and every day: Int {
    added = if day == was.span.start.floor_div(1440) { worked } else { 0 }
    @her_load(day, now) == before.her_load(day, now) - was.weight_on(day) + added
  }
}

// A mark never changes an estimate, another assignment's sessions, or another session of hers, and
// it adds no session.
spec fn Planner.has_spared_the_rest(self, before: Planner, id: Int, now: Minute) -> Bool {
  was = before.sessions.get(id) else return identical(self, before)
  @only_credits(before, was.ahead)
    and @changes_only(was.assignment, before)
    and (every other, session in before.sessions {
      other == id or not session.is_hers(now) or @sessions.get(other) == session
    })
    and every other, session in @sessions { other == id or before.sessions.get(other) == session }
}

// No assignment's estimate, deadline or other terms have changed, and none has lost more of its
// credited work than `taken_back`.
spec fn Planner.only_credits(self, before: Planner, taken_back: Int) -> Bool {
  every id, was in before.assignments {
    @assignments.get(id) is some(it)
      and it.credited >= was.credited - taken_back
      and (it.title, it.estimate, it.due, it.shortest_sitting, it.color)
        == (was.title, was.estimate, was.due, was.shortest_sitting, was.color)
  }
}

// Returns none if the mark is refused.
spec fn after_marking(planner: Planner, id: Int, worked: Int, now: Minute) -> Planner? {
  var after = planner
  after.mark(id, worked, now) catch _ { return none }
  after
}

// Once a session has been marked, a later mark is accepted or refused just as it would have been
// alone, and leaves the same minutes, except that a session that was cut short can't have run over,
// and pencil that was erased stays erased. This holds for any planner, and so for any number of
// marks.
pub proof fn only_the_last_mark_counts(
  planner: Planner,
  id: Int,
  first: Int,
  then: Minute,
  last: Int,
  now: Minute,
) {
  claim if after_marking(planner, id, first, then) is some(marked)
      and marked.sessions.get(id) is some(session) {
    owner = session.assignment
    room = planner.left_to_plan(owner) + planner.accounted_for(planner.sessions[id])
    match (after_marking(marked, id, last, now), after_marking(planner, id, last, now)) {
      (some(again), some(alone)) => again.progress(owner).done == alone.progress(owner).done
        and (max(first, last) > room or again.progress(owner) == alone.progress(owner))
      (none, none) => true
      (none, some(_)) => session.freed > 0 and last > session.planned_length()

      // The first mark may have erased a session that would have begun by now.
      (some(_), none) => first > room and then < now
    }
  }
}

// Returns the minutes that a session's next mark would replace. Those that were credited ahead of
// time count only as far as they're still there.
pub fn Planner.accounted_for(self, session: Session) -> Int {
  require @assignments.has(session.assignment)
  claim result
    == (session.worked else (session.span.end - session.span.start))
      + min(session.ahead, @assignments[session.assignment].credited)

  session.share_of(session.assignment) + @still_credited(session)
}

fn Planner.still_credited(self, session: Session) -> Int {
  min(session.ahead, @assignments[session.assignment].credited)
}

// Makes a mark that the assignment has enough unplanned minutes for.
fn Planner.record(edit self, id: Int, worked: Int, now: Minute) {
  proved require @sessions.get(id) is some(it)
    and 0 <= worked <= it.longest_mark(now)
    and worked <= @left_to_plan(it.assignment) + @accounted_for(it)

  // These only carry the proofs of `mark` and `finish`.
  spec was = (old @sessions)[id]
  spec gain = worked - (old self).accounted_for(was)
  claim @left_to_plan(was.assignment) == (old self).left_to_plan(was.assignment) - gain
  claim @has_counted_as_done(old self, id, worked) and @is_replaceable(old self, id, worked)
  claim @has_kept_or_freed_its_time(old self, id, worked, now)
  claim @has_counted_in_the_load(old self, id, worked, now)
  claim every time: Minute {
    @left_or_penciled(was.assignment, time)
      == (old self).left_or_penciled(was.assignment, time)
        - if was.is_hers(time) { gain } else { worked }
  }

  claim every other: Int {
    other == id or @sessions.get(other) == (old @sessions).get(other)
  }

  claim @changes_only(was.assignment, old self) and @only_credits(old self, was.ahead)

  session = @sessions[id]
  (owner, span, length) = (session.assignment, session.span, session.planned_length())
  taken_back = @still_credited(session)

  // Work that's done ahead of time no longer needs its place on the calendar. A session that she
  // knows she'll miss does keep its place, or filling would put the work straight back there.
  if worked == 0 or span.start < now {
    kept = if worked == 0 { span } else { Span { ..span, end: min(span.end, now) } }
    freed = length - kept.minutes()
    ahead = if freed == 0 { 0 } else { max(0, worked - kept.minutes()) }
    @sessions[id] = Session { ..session, span: kept, worked: worked - ahead, freed, ahead }
    @assignments[owner].credited += ahead - taken_back
  } else {
    @remove_session(id)
    @assignments[owner].credited += worked
  }
}

// Returns the minutes of an assignment's penciled sessions that haven't begun.
fn Planner.penciled_minutes(self, id: Int, now: Minute) -> Int {
  require @assignments.has(id)
  claim result == @left_or_penciled(id, now) - @left_to_plan(id) and result >= 0

  @sessions.values().sum(it => if it.is_penciled(now) { it.share_of(id) } else { 0 })
}

// Erases an assignment's penciled sessions, latest first, until it has that many minutes unplanned.
fn Planner.erase_pencil_for_mark(edit self, owner: Int, needed: Int, now: Minute) {
  proved require @assignments.has(owner) and needed <= @left_or_penciled(owner, now)

  // These only carry the proof of `mark`.
  claim @left_to_plan(owner) >= needed
  claim @only_erases_pencil(old self, owner, now)
  claim if (old self).left_to_plan(owner) >= needed {
    identical(self, old self)
  } else {
    @has_erased_just_enough(old self, owner, @left_to_plan(owner) - needed, now)
  }

  claim never panics
  claim terminates

  spec before = self
  while @unplanned(owner) < needed {
    decreases @sessions.size
    invariant @only_erases_pencil(before, owner, now)
    invariant identical(self, before)
      or (before.left_to_plan(owner) < needed
        and @has_erased_just_enough(before, owner, @left_to_plan(owner) - needed, now))

    ids = @sessions.keys()
      .filter(id => @sessions[id].assignment == owner and @sessions[id].is_penciled(now))
    latest = ids.max_by(id => @sessions[id].span.start) else {
      prove @left_to_plan(owner) == @left_or_penciled(owner, now)
      break
    }

    spec erased = @sessions[latest]
    @sessions.swap_remove(latest)
    prove before.sessions.get(latest) == erased
    prove every other, it in before.sessions {
      if it.assignment == owner and not it.is_hers(now) {
        @sessions.has(other) == (it.span.start < erased.span.start)
      }
    }
  }
}

// A session that has begun and is unmarked, once she has pressed Done.
spec fn as_done(session: Session, now: Minute) -> Session {
  span = Span { ..session.span, end: min(session.span.end, now) }
  to_come = session.span.end - span.end
  Session { ..session, span, worked: span.end - span.start, freed: to_come, ahead: to_come }
}

// Counts all that's left of an assignment as done, and frees the time that was planned for it.
pub fn Planner.finish(edit self, id: Int, now: Minute) {
  claim if succeeds { @unplanned(id) == 0 }
  claim if succeeds {
    every _, it in @sessions { it.assignment != id or not it.is_planned() }
  }

  claim succeeds == (old @assignments).has(id)
  claim @changes_only(id, old self) and every other, _ in @sessions { (old @sessions).has(other) }
  claim @only_credits(old self, 0)

  // The sessions that she has marked stay on the calendar, and its others are done if they've
  // begun.
  claim every other, was in old @sessions {
    if was.worked is not none or was.assignment != id {
      @sessions.get(other) == was
    } else if was.span.start < now {
      @sessions.get(other) == as_done(was, now)
    } else {
      not @sessions.has(other)
    }
  }

  // No minute that has gone by leaves its session, or stops counting as worked.
  claim every other, was in old @sessions {
    if was.span.start < now {
      gone_by = min(now, was.span.end) - was.span.start
      @sessions.get(other) is some(it)
        and (it.assignment, it.span.start) == (was.assignment, was.span.start)
        and it.span.end - it.span.start >= gone_by
        and (it.worked else gone_by) == (was.worked else gone_by)
    }
  }

  if not @assignments.has(id) { fail Refusal.gone }
  before = copy self
  for other, session in before.sessions {
    invariant @changes_only(id, before) and @only_credits(before, 0)
    invariant every key, _ in @sessions { before.sessions.has(key) }
    invariant every i, one in @sessions {
      every j, another in @sessions { i == j or not one.span.overlaps(another.span) }
    }

    invariant every key, was in before.sessions {
      if was.assignment == id
          and was.worked is none
          and was.span.start < now
          and not _rest.has(key) {
        @sessions.get(key) == as_done(was, now)
      } else {
        @sessions.get(key) == was
      }
    }

    if session.assignment == id and session.is_planned() and session.span.start < now {
      @record(other, session.span.minutes(), now)
    }
  }

  @send_back(it => it.assignment == id and it.is_planned())
  rest = @unplanned(id)
  @assignments[id].credited += rest
}

// Returns the ids of the sessions that are over and haven't been marked, oldest first.
pub fn Planner.waiting_for_marks(self, now: Minute) -> List<Int> {
  ids = @sessions.keys().filter(id => @sessions[id].is_planned() and @sessions[id].span.end <= now)
  ids.sorted_by(id => @sessions[id].span.start)
}
