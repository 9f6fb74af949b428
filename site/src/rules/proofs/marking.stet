// What the proofs about marking keep track of along the way. None of this is a promise to her.
part of planner

// All that `only_the_last_mark_counts` has to know of a mark, beyond its promises.
spec fn Planner.is_ready_for_another_mark(
  self,
  before: Planner,
  id: Int,
  worked: Int,
  now: Minute,
) -> Bool {
  @is_replaceable(before, id, worked) and @has_taken_just_its_own(before, id, worked, now)
}

// The next mark would replace just this one's minutes, and go by the same start and length.
spec fn Planner.is_replaceable(self, before: Planner, id: Int, worked: Int) -> Bool {
  was = before.sessions.get(id) else return false
  marked = @sessions.get(id) else return true
  marked.assignment == was.assignment
    and marked.worked is not none
    and @accounted_for(marked) == worked
    and marked.planned_length() == was.planned_length()
    and marked.span.start == was.span.start
    and marked.freed >= was.freed
}

// Of the minutes that pencil can have, a mark takes just its own. Later on that may leave more of
// them, since a session that it erased can't then have begun.
spec fn Planner.has_taken_just_its_own(
  self,
  before: Planner,
  id: Int,
  worked: Int,
  now: Minute,
) -> Bool {
  was = before.sessions.get(id) else return false
  (owner, replaced) = (was.assignment, before.accounted_for(was))
  every time: Minute {
    had = before.left_or_penciled(owner, time) + if was.is_hers(time) { replaced } else { 0 }
    has = @left_or_penciled(owner, time) + worked
    has == had or (has > had and time > now and worked > before.left_to_plan(owner) + replaced)
  }
}

// All that has changed is that some of this assignment's penciled sessions have gone.
spec fn Planner.only_erases_pencil(self, before: Planner, owner: Int, now: Minute) -> Bool {
  identical(@assignments, before.assignments)
    and identical(@timetable, before.timetable)
    and @adds_no_session_to(before)
    and (every id, it in before.sessions {
      @sessions.get(id) == it or (it.assignment == owner and not it.is_hers(now))
    })
    and @minutes_done(owner) == before.minutes_done(owner)
    and (every day: Int { @her_load(day, now) == before.her_load(day, now) })
    and every time: Minute {
      gained = @left_or_penciled(owner, time) - before.left_or_penciled(owner, time)
      gained == 0 or (gained > 0 and time > now)
    }
}
