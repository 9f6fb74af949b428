// Recording how the work went.
part of planner

// Records that she worked for some of a session's minutes, and returns the others to the list.
// A session that's marked by mistake can be marked again.
pub fn Planner.mark(edit self, id: Int, worked: Int, now: Minute) {
  claim if fails { identical(self, old self) }
  claim if succeeds and (old @sessions).get(id) is some(was) {
    @unplanned(was.assignment)
      == (old self).unplanned(was.assignment) + (was.worked else was.span.minutes()) - worked
  }

  session = @sessions.get(id) else fail Refusal.gone
  owner = session.assignment
  available = min(session.span.minutes(), @unplanned(owner) + session.share_of(owner))
  if not (0 <= worked <= available) { fail Refusal.too_long(available) }

  // Work that's done ahead of time no longer needs its place on the calendar. A session that she
  // knows she'll miss does keep its place, or filling would put the work straight back there.
  if worked > 0 and session.span.start > now {
    @remove_session(id)
    @assignments[owner].credited += worked
  } else {
    @sessions[id] = Session { ..session, worked }
  }
}

// Counts all that's left of an assignment as done, and frees the time that was planned for it.
pub fn Planner.finish(edit self, id: Int) {
  claim if succeeds { @unplanned(id) == 0 }
  claim if succeeds {
    every _, it in @sessions { it.assignment != id or not it.is_planned() }
  }

  if not @assignments.has(id) { fail Refusal.gone }
  @release(it => it.assignment == id and it.is_planned())
  rest = @unplanned(id)
  @assignments[id].credited += rest
}

// Returns the ids of the sessions that are over and haven't been marked, oldest first.
pub fn Planner.unmarked(self, now: Minute) -> List<Int> {
  ids = @sessions.keys().filter(id => @sessions[id].is_planned() and @sessions[id].span.end <= now)
  ids.sorted_by(id => @sessions[id].span.start)
}
