// Where a dragged thing would land, and what that would cost her.
import ./allowance { Allowance }
import ./cutting
import ./outlook { Outlook, outlook_for, outlooks }
import ./planner { Placement, Planner }
import ./spans { Minute, Span, day_of, whole_day }
import ./work { Assignment }

pub const snap_minutes = 15

// `grip` is how many minutes from its start a session was picked up.
pub type Held = assignment(id: Int) | session(id: Int, grip: Int) | end_of_session(id: Int)

pub fn Held.assignment_in(self, planner: Planner) -> Assignment? {
  planner.assignments.get(match self {
    :assignment(id) => id
    :session(id, _) | :end_of_session(id) => (try planner.sessions.get(id)).assignment
  })
}

// Returns the placement that a drop at this minute asks for, which the planner may still refuse.
pub fn aim(planner: Planner, held: Held, minute: Minute, now: Minute) -> Placement? {
  match held {
    :assignment(id) => aim_new(planner, id, minute, now)
    :session(id, grip) => aim_move(planner, id, grip, minute, now)
    :end_of_session(id) => aim_end(planner, id, minute, now)
  }
}

// Returns the next sitting that filling would choose, or else a starting point for her to edit.
pub fn suggest(planner: Planner, id: Int, now: Minute) -> Placement {
  need = planner.need(id)
  taken = planner.sessions.values().map(it => it.span)
  gaps = planner.timetable.gaps(now, need.due, taken)

  // She may go over a limit by hand, so a gap beyond one is a better start than none.
  for allowance in [planner.allowance_until(need.due, now), Allowance {}] {
    var room = cutting.Room(gaps, allowance)
    span = room.give(need, []).first() else continue
    return Placement { assignment: id, span }
  }

  Placement { assignment: id, span: Span.lasting(snap(now + snap_minutes), need.shortest) }
}

// Returns the first deadline that a placement would leave short, or shorter than it is.
pub fn squeezed_by(planner: Planner, placement: Placement, now: Minute) -> Outlook? {
  var placed = copy planner
  placed.place(placement, now) catch _ { return none }
  outlooks(placed, now).first_where(it => {
    it.missing > 0 and it.missing > outlook_for(planner, it.due, now).missing
  })
}

// A new session is cut to suit the gap that it's over.
fn aim_new(planner: Planner, id: Int, minute: Minute, now: Minute) -> Placement? {
  shortest = (try planner.assignments.get(id)).shortest_sitting
  left = planner.unplanned(id)
  least = if left == 0 { shortest } else { min(left, shortest) }
  start = minute - minute % snap_minutes
  asked = Placement { assignment: id, span: Span.lasting(start, least) }
  for room in rooms_around(planner, asked, minute, now) {
    minutes = cutting.best_length(left, room.minutes(), shortest) else continue
    return Placement { ..asked, span: slide_into(room, start, minutes) }
  }

  asked
}

fn aim_move(planner: Planner, id: Int, grip: Int, minute: Minute, now: Minute) -> Placement? {
  session = try planner.sessions.get(id)
  (start, minutes) = (snap(minute - grip), session.span.minutes())
  asked = Placement {
    assignment: session.assignment,
    span: Span.lasting(start, minutes),
    moving: id,
  }

  rooms = rooms_around(planner, asked, minute, now)
  room = rooms.first_where(it => it.minutes() >= minutes) else return asked
  Placement { ..asked, span: slide_into(room, start, minutes) }
}

// A stretch stops at whatever is in its way, or when the assignment runs out of minutes. If it had
// none to begin with, the stretch goes on to be refused, so that she sees why.
fn aim_end(planner: Planner, id: Int, minute: Minute, now: Minute) -> Placement? {
  session = try planner.sessions.get(id)
  span = session.span
  unchanged = Placement { assignment: session.assignment, span, moving: id }
  rooms = rooms_around(planner, unchanged, span.start, now)
  room = rooms.last() else return unchanged

  left = planner.unplanned(session.assignment)
  shortest = min(planner.assignments[session.assignment].shortest_sitting, span.minutes())
  latest = if left == 0 { room.end } else { min(room.end, span.end + left) }
  end = max(min(snap(minute), latest), span.start + shortest)
  Placement { ..unchanged, span: Span { ..span, end } }
}

fn snap(minute: Int) -> Int { (minute + snap_minutes / 2) / snap_minutes * snap_minutes }

fn slide_into(room: Span, start: Int, minutes: Int) -> Span {
  Span.lasting(start.clamp(room.start, room.end - minutes), minutes)
}

// Returns up to two stretches of time round a minute. The first is empty study time, and the last
// also takes in penciled sessions and the hours when she doesn't usually study.
fn rooms_around(planner: Planner, placement: Placement, minute: Minute, now: Minute) -> List<Span> {
  due = planner.assignments[placement.assignment].due
  if not (now <= minute < due) { return [] }

  day = day_of(minute)
  var immovable =
    planner.timetable.appointments.filter(it => it.is_on(day)).map(it => it.hours.on(day))
  var penciled = List<Span>()
  for id, session in planner.sessions {
    if id == placement.moving { continue }
    if session.is_penciled(now) {
      penciled.push(session.span)
    } else {
      immovable.push(session.span)
    }
  }

  in_time = Span { start: now, end: due }
  wide = room_around(minute, shared(whole_day(day), in_time), immovable) else return []
  study = planner.timetable.study_span(day) else return [wide]
  if not study.has(minute) { return [wide] }
  [room_around(minute, shared(wide, study), penciled) else return [wide], wide]
}

fn room_around(minute: Minute, take room: Span, obstacles: [Span]) -> Span? {
  for obstacle in obstacles {
    if obstacle.has(minute) { return none }
    if obstacle.end <= minute { room.start = max(room.start, obstacle.end) }
    if obstacle.start > minute { room.end = min(room.end, obstacle.start) }
  }

  room
}

fn shared(one: Span, other: Span) -> Span {
  require one.overlaps(other)

  Span { start: max(one.start, other.start), end: min(one.end, other.end) }
}
