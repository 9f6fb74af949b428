// Why filling and sending sessions back leave each day within its limit.
part of planner

// The latest penciled session that stays wasn't one too many, and nothing in pencil comes after it.
proof fn sending_back_is_enough(after: Planner, before: Planner, day: Int, now: Minute) {
  require every minute: Int {
    load_through(after.sessions.values(), day, minute, now)
      <= load_through(before.sessions.values(), day, minute, now)
  }

  require every _, it in after.sessions {
    it.span.start.floor_div(1440) != day
      or not is_one_too_many(it, before.sessions.values(), after.timetable.most_work(day), now)
  }

  claim after.respects_limit(day, now)

  sessions = after.sessions.values()
  penciled = sessions.filter(it => not it.is_hers(now) and it.span.start.floor_div(1440) == day)
  if penciled.max_by(it => it.span.start) is some(latest) {
    prove every it in sessions {
      it.is_hers(now) or it.span.start <= latest.span.start or it.weight_on(day) == 0
    }

    prove after.total_load(day) == load_through(sessions, day, latest.span.start, now)
  }
}

// Sittings that are within the allowance put no day over, and leave just what the limits do.
proof fn spends_the_allowance(
  after: Planner,
  before: Planner,
  had: Allowance,
  left: Allowance,
  assignment: Int,
  sittings: [Span],
  until: Minute,
  now: Minute,
) {
  require after.has_gained(before, assignment, sittings)
  require before.has_allowance(had, until, now) and left.is_left_of(had, sittings)
  require every span in sittings { now <= span.start and span.end <= until }
  claim after.has_allowance(left, until, now)
  claim every day: Int {
    if before.respects_limit(day, now) { after.respects_limit(day, now) }
  }

  prove every day: Int { spans.minutes_on(sittings, day) >= 0 }
  prove every day: Int {
    if before.respects_limit(day, now) { after.respects_limit(day, now) }
  } by {
    if sittings.any(it => it.start.floor_div(1440) == day) {
      prove spans.minutes_on(sittings, day) > 0
      prove before.allows_for(day, had)
    } else {
      prove spans.minutes_on(sittings, day) == 0
    }
  }
}
