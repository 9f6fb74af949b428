// All that the student has planned. Only this module can change a Planner, and each change is
// proved to keep the claims on its type. A saved one is tested against them as it's read.
import json { Json }
import ./allowance { Allowance }
import ./cutting
import ./spans { Minute, Span, day_of }
import ./timetable { Appointment, DateLimit, Limit, Timetable }
import ./work { Assignment, Progress, Session }

part backup
part editing
part filling
part limiting
part marking
part placing
part proofs/filling
part proofs/limiting
part proofs/marking

pub type Planner {
  pub readonly timetable: Timetable,
  pub readonly assignments: Map<Int, Assignment> = Map(),
  pub readonly sessions: Map<Int, Session> = Map(),
  next_id: Size = 1,
}
  // No assignment has more minutes done and planned than its estimate.
  claim every id, assignment in @assignments {
    @sessions.values().sum(it => it.share_of(id)) <= assignment.estimate - assignment.credited
  }
  // Every session belongs to an assignment, and none is planned past its deadline.
  claim every _, session in @sessions {
    @assignments.get(session.assignment) is some(assignment)
      and (not session.is_planned() or session.span.end <= assignment.due)
  }
  // No two sessions overlap.
  // allow(slow-guard): A term has a few hundred sessions.
  claim every i, one in @sessions {
    every j, other in @sessions { i == j or not one.span.overlaps(other.span) }
  }
  claim every id, _ in @assignments { id < @next_id }
  claim every id, _ in @sessions { id < @next_id }
  // No change puts a session over an appointment. A new timetable clears its own way, from now on.
  claim every method except [set_timetable, replace_appointment] {
    every now: Minute {
      if (old self).is_clear_from(now) { @is_clear_from(now) }
    }
  }

pub Planner is Json

// Why a change can't be made. `too_short` and `too_long` are about a session that she's placing,
// and the last two are about a mark. `available` is what the estimate leaves for the session.
pub type Refusal =
  | gone
  | in_the_past
  | past_midnight
  | after_deadline
  | clash(title: Text)
  | too_short(shortest: Int)
  | too_long(available: Int)
  | estimate_too_low(least: Int)
  | mark_out_of_range(longest: Int)
  | over_estimate(available: Int, has_other_plans: Bool)

// Whether what's still to come of each planned session is clear of appointments. This depends on
// the time, so it can't be a claim on the type.
pub spec fn Planner.is_clear_from(self, now: Minute) -> Bool {
  every _, session in @sessions { not is_in_the_way(session, @timetable, now) }
}

spec fn is_in_the_way(session: Session, timetable: Timetable, now: Minute) -> Bool {
  session.worked is none
    and any minute in max(now, session.span.start)..session.span.end { timetable.is_booked(minute) }
}

spec fn Planner.adds_no_session_to(self, before: Planner) -> Bool {
  every id, session in @sessions { before.sessions.get(id) == session }
}

// The timetable is as it was, and so are the other assignments and their sessions.
spec fn Planner.changes_only(self, assignment: Int, before: Planner) -> Bool {
  identical(@timetable, before.timetable)
    and (every id: Int {
      id == assignment or @assignments.get(id) == before.assignments.get(id)
    })
    and every id, session in before.sessions {
      session.assignment == assignment or @sessions.get(id) == session
    }
}

pub fn Planner.new(take timetable: Timetable = Timetable.usual()) -> Planner {
  Planner { timetable }
}

pub fn Planner.add_assignment(edit self, assignment: Assignment) -> ignorable Int {
  claim @assignments.get(result) == assignment
  claim every id, other in old @assignments { id != result and @assignments.get(id) == other }
  claim identical(@sessions, old @sessions) and identical(@timetable, old @timetable)

  id = @next_id
  @assignments[id] = assignment
  @next_id += 1
  id
}

// Takes whole sessions off the calendar, which sends their minutes back to the list. There's no
// count to update, since the unplanned minutes are whatever the sessions leave of an estimate.
fn Planner.send_back(edit self, is_unwanted: pure fn(Session) -> Bool) {
  spec before = @sessions.values()
  @sessions.retain((_, session) => not is_unwanted(session))

  // So no assignment can have gone over its estimate.
  prove every id: Int {
    @sessions.values().sum(it => it.share_of(id)) <= before.sum(it => it.share_of(id))
  }
}

// An assignment's minutes that are neither done nor planned.
pub spec fn Planner.left_to_plan(self, id: Int) -> Int {
  assignment = @assignments.get(id) else return 0
  assignment.estimate - assignment.credited - @sessions.values().sum(it => it.share_of(id))
}

// An assignment's minutes that are either unplanned, or only penciled in.
spec fn Planner.left_or_penciled(self, id: Int, now: Minute) -> Int {
  claim result >= @left_to_plan(id)

  assignment = @assignments.get(id) else return 0
  hers = @sessions.values().sum(it => if it.is_hers(now) { it.share_of(id) } else { 0 })
  assignment.estimate - assignment.credited - hers
}

spec fn Planner.minutes_done(self, id: Int) -> Int {
  assignment = @assignments.get(id) else return 0
  assignment.credited
    + @sessions.values().sum(it => if it.assignment == id { it.worked else 0 } else { 0 })
}

pub fn Planner.unplanned(self, id: Int) -> Int {
  claim result == @left_to_plan(id)
  claim 0 <= result <= @assignments[id].estimate

  assignment = @assignments[id]
  assignment.estimate - assignment.credited - @in_sessions(id)
}

fn Planner.in_sessions(self, id: Int) -> Int { @sessions.values().sum(it => it.share_of(id)) }

pub fn Planner.progress(self, id: Int) -> Progress {
  require @assignments.has(id)
  claim result.done + result.planned + result.unplanned == @assignments[id].estimate
  claim result.done >= 0 and result.planned >= 0 and result.unplanned >= 0
  claim result.done == @minutes_done(id) and result.unplanned == @left_to_plan(id)
  claim result.planned
    == @sessions.values().sum(it => if it.is_planned() { it.share_of(id) } else { 0 })

  var done = @assignments[id].credited, planned = 0
  sessions = @sessions.values()
  for i, session in sessions {
    invariant done + planned == @assignments[id].credited + sessions[..i].sum(it => it.share_of(id))
    invariant planned == sessions[..i].sum(it => if it.is_planned() { it.share_of(id) } else { 0 })

    if session.assignment != id { continue }
    match session.worked {
      some(minutes) => done += minutes
      none => planned += session.span.minutes()
    }
  }

  Progress { done, planned, unplanned: @unplanned(id) }
}

// Deadline order. In a tie, the older assignment comes first.
pub spec fn Planner.is_more_urgent(self, id: Int, other: Int) -> Bool {
  due = @assignments.get(id)?.due else return false
  other_due = @assignments.get(other)?.due else return false
  due < other_due or (due == other_due and id < other)
}

// Returns the assignments' ids, most urgent first.
pub fn Planner.by_deadline(self) -> List<Int> {
  claim is_permutation(result, @assignments.keys())
  claim every later in 0..result.size {
    every sooner in 0..later { @is_more_urgent(result[sooner], result[later]) }
  }

  @assignments.keys().sorted_by(id => (@assignments[id].due, id))
}

pub fn Planner.is_finished(self, id: Int) -> Bool {
  require @assignments.has(id)
  claim result == (@minutes_done(id) == @assignments[id].estimate)

  @progress(id).remaining() == 0
}

// Returns the times of her sessions that haven't ended, which filling has to work around.
pub fn Planner.her_spans(self, now: Minute) -> List<Span> {
  claim every span in result {
    any session in @sessions.values() { session.is_hers(now) and session.span == span }
  }

  claim every session in @sessions.values() {
    if session.is_hers(now) and session.span.end > now { result.has(session.span) }
  }

  @sessions.values().filter(it => it.span.end > now and not it.is_penciled(now)).map(it => it.span)
}

pub fn Planner.total_unplanned(self) -> Int { @assignments.keys().sum(id => @unplanned(id)) }

pub fn Planner.sessions_in_order(self) -> List<Session> {
  @sessions.values().sorted_by(it => it.span.start)
}

pub fn Planner.has_same_sessions(self, other: Planner) -> Bool {
  @sessions_in_order() == other.sessions_in_order()
}
