// Uses a planner at random for a few days, and compares it with a count of one minute at a time.
import ./fixtures { dawn, homework, lecture_week, monday }
import ./outlook { outlooks, stranded }
import ./spans { Hours, weekday_of }

type Pick = Int where 0 <= it < 8
type Tick = Int where 0 <= it < 60
type Length = Int where 1 <= it <= 12

type Step =
  | add(Length, Tick, Length)
  | revise(Pick, Length, Tick)
  | place(Pick, Tick, Length)
  | move(Pick, Tick)
  | mark(Pick, Pick)
  | book(Pick, Pick, Length)
  | finish(Pick)
  | pass_time(Length)
  | fill

// The odd multiples keep times from lining up with the hours.
fn time_at(tick: Tick) -> Minute { dawn + tick * 53 }

fn pick(ids: [Int], choice: Pick) -> Int {
  if ids.is_empty() { fail Refusal.gone }
  ids[choice % ids.size]
}

fn take_step(edit planner: Planner, edit now: Minute, step: Step) {
  match step {
    :add(size, due, sitting) => planner.add_assignment(
      homework("Work", size * 47, time_at(due), shortest_sitting: sitting * 13)
    )
    :revise(which, size, due) => {
      planner.edit_assignment(
        pick(planner.assignments.keys(), which),
        homework("Work", size * 47, time_at(due)),
        now,
      )
    }
    :place(which, start, size) => {
      assignment = pick(planner.assignments.keys(), which)
      planner.place(Placement { assignment, span: Span.lasting(time_at(start), size * 17) }, now)
    }
    :move(which, start) => {
      id = pick(planner.sessions.keys(), which)
      session = planner.sessions[id]
      span = Span.lasting(time_at(start), session.span.minutes())
      planner.place(Placement { assignment: session.assignment, span, moving: id }, now)
    }
    :mark(which, worked) => planner.mark(pick(planner.sessions.keys(), which), worked * 15, now)
    :book(day, hour, size) => {
      hours = Hours { from: 480 + hour * 70, to: 480 + hour * 70 + size * 19 }
      planner.replace_appointment(
        none,
        Appointment { title: "Visit", hours, repeat: :once(monday + day % 3) },
        now,
      )
    }
    :finish(which) => planner.finish(pick(planner.assignments.keys(), which))
    :pass_time(size) => now += size * 31
    :fill => planner.fill(now)
  }
}

fn after_steps(steps: [Step]) -> (Planner, Minute) {
  var planner = lecture_week(), now: Minute = dawn
  planner.add_assignment(homework("Essay", 500, time_at(58)))
  planner.add_assignment(homework("Lab", 300, time_at(33)))
  for step in steps {
    // A refusal is a fair answer to a random step.
    take_step(edit planner, edit now, step) catch Refusal(_) { continue }
  }

  (planner, now)
}

// Whether work that's due by `due` could be done in this minute.
fn is_usable(planner: Planner, minute: Int, due: Int, now: Int) -> Bool {
  if planner.sessions.values().first_where(it => it.span.start <= minute < it.span.end)
      is some(session) {
    if session.worked is not none { return false }
    if planner.assignments[session.assignment].due <= due { return true }
    if session.is_pinned or session.span.start < now { return false }
  }

  (day, time) = (minute / 1440, minute % 1440)
  is_booked = planner.timetable.appointments.any(it => {
    is_today = it.repeat == :once(day) or (it.title == "Lecture" and weekday_of(day) == 0)
    is_today and it.hours.from <= time < it.hours.to
  })

  540 <= time < 1080 and not is_booked
}

fn work_left(planner: Planner, id: Int, now: Int) -> Int {
  own = planner.sessions.values().filter(it => it.assignment == id)
  behind_her = own.sum(it => it.worked else (now - it.span.start).clamp(0, it.span.minutes()))
  planner.assignments[id].estimate - planner.assignments[id].credited - behind_her
}

test "each deadline's figures match a count of every minute" (steps: List<Step>) {
  set_time_limit(120s)
  (planner, now) = after_steps(steps)
  for outlook in outlooks(planner, now).filter(it => it.due > now) {
    due_by_then =
      planner.assignments.keys().filter(id => now < planner.assignments[id].due <= outlook.due)
    work = due_by_then.sum(id => work_left(planner, id, now))
    var free = 0
    for minute in now..outlook.due {
      if is_usable(planner, minute, outlook.due, now) { free += 1 }
    }

    expect (outlook.work, outlook.free, outlook.missing) == (work, free, max(0, work - free))
  }
}

test "if any sitting will do, filling leaves out exactly the worst shortage" (steps: List<Step>) {
  var (planner, now) = after_steps(steps)
  for id in planner.assignments.keys() {
    planner.edit_assignment(id, Assignment { ..planner.assignments[id], shortest_sitting: 1 }, now)
  }

  expect stranded(planner, now).is_empty()
  worst = outlooks(planner, now).filter(it => it.due > now).map(it => it.missing).max() else 0
  planner.fill(now)
  ahead = planner.assignments.keys().filter(id => planner.assignments[id].due > now)
  expect ahead.sum(id => planner.unplanned(id)) == worst
}

test "what filling leaves out is either exactly the shortage, or has a warning of its own" (
  steps: List<Step>,
) {
  var (planner, now) = after_steps(steps)
  shortages = Map.of(outlooks(planner, now), it => (it.due, it.missing))
  warned = stranded(planner, now)
  planner.fill(now)

  ahead = planner.by_deadline().filter(id => planner.assignments[id].due > now)
  var unexplained = List<(Assignment, Int)>()
  for id in ahead {
    (assignment, minutes) = (planner.assignments[id], planner.progress(id).unplanned)
    due_by_then = ahead.filter(other => planner.assignments[other].due <= assignment.due)
    total = due_by_then.sum(other => planner.progress(other).unplanned)
    if minutes > 0 and total != shortages[assignment.due] {
      unexplained.push((assignment, minutes))
    }
  }

  expect warned == unexplained
}

test "filling changes no warning, and filling again changes no session" (steps: List<Step>) {
  var (planner, now) = after_steps(steps)
  before = (outlooks(planner, now), stranded(planner, now))
  planner.fill(now)
  expect (outlooks(planner, now), stranded(planner, now)) == before

  once = planner.sessions_in_order()
  planner.fill(now)
  expect planner.sessions_in_order() == once
}
