// Daily limits. Penciled sessions give way to them, and hers never do.
part of planner

pub spec fn Planner.total_load(self, day: Int) -> Int {
  @sessions.values().sum(it => it.weight_on(day))
}

// The part of a day's load that she has placed, begun or marked.
spec fn Planner.her_load(self, day: Int, now: Minute) -> Int {
  @sessions.values().sum(it => if it.is_hers(now) { it.weight_on(day) } else { 0 })
}

// A day is either within its limit, or has nothing left on it that's only penciled in.
spec fn Planner.respects_limit(self, day: Int, now: Minute) -> Bool {
  limit = @timetable.most_work(day) else return true
  @total_load(day) <= limit or every _, session in @sessions {
    session.is_hers(now) or session.span.start.floor_div(1440) != day
  }
}

// Whether a session is only penciled in, and its day would still be over if all the later penciled
// ones went back. So these are the ones that go, if they go latest first until the day fits.
spec fn is_one_too_many(session: Session, sessions: [Session], limit: Limit?, now: Minute) -> Bool {
  start = session.span.start
  not session.is_hers(now)
    and limit is some(most)
    and most < load_through(sessions, start.floor_div(1440), start, now)
}

// A day's load, less the penciled sessions that start after a minute.
spec fn load_through(sessions: [Session], day: Int, minute: Int, now: Minute) -> Int {
  sessions.sum(it => if it.is_hers(now) or it.span.start <= minute { it.weight_on(day) } else { 0 })
}

// The assignments are as they were, and so are the sessions, except for each that's one too many on
// these days.
spec fn Planner.has_sent_back_past_limits(
  self,
  before: Planner,
  is_affected: fn(Int) -> Bool,
  now: Minute,
) -> Bool {
  identical(@assignments, before.assignments)
    and @adds_no_session_to(before)
    and every id, session in before.sessions {
      day = session.span.start.floor_div(1440)
      @sessions.has(id)
        != (is_affected(day)
          and is_one_too_many(session, before.sessions.values(), @timetable.most_work(day), now))
    }
}

pub fn Planner.load(self, day: Int) -> Int {
  claim result == @total_load(day)
  claim result >= 0

  @sessions.values().sum(it => it.load_on(day))
}

// Returns what the limits leave of each day, beside all of the sessions that are there.
pub fn Planner.allowance_until(self, until: Minute, now: Minute) -> Allowance {
  claim @has_allowance(result, until, now)

  var by_day = Map<Int, Size>()
  for day in day_of(now)..day_of(until) + 1 {
    if @timetable.limit_on(day) is some(limit) { by_day[day] = max(0, limit - @load(day)) }
  }

  Allowance { by_day }
}

// A date that has its own setting keeps that, and its sessions.
pub fn Planner.set_weekday_limits(edit self, weekday_limits: [Limit?; 7], now: Minute) {
  claim identical(@timetable, Timetable { ..old @timetable, weekday_limits })
  claim @has_sent_back_past_limits(old self, day => not @timetable.date_limits.has(day), now)
  claim every day: Int { @timetable.date_limits.has(day) or @respects_limit(day, now) }

  @timetable.weekday_limits = weekday_limits
  dates = copy @timetable.date_limits
  @send_back_past_limits(now, day => not dates.has(day))
}

// With none for `own`, the date goes back to its weekday's limit.
pub fn Planner.set_date_limit(edit self, date: Int, own: DateLimit?, now: Minute) {
  claim fails == (date < now.floor_div(1440))
  claim if fails { identical(self, old self) } else { @timetable.date_limits.get(date) == own }
  claim identical(@timetable, Timetable { ..old @timetable, date_limits: @timetable.date_limits })
  claim every day: Int {
    day == date or @timetable.date_limits.get(day) == (old @timetable).date_limits.get(day)
  }

  claim if succeeds {
    @has_sent_back_past_limits(old self, day => day == date, now) and @respects_limit(date, now)
  }

  if date < day_of(now) { fail Refusal.in_the_past }
  match own {
    some(limit) => @timetable.date_limits[date] = limit
    none => @timetable.date_limits.swap_remove(date)
  }

  @send_back_past_limits(now, day => day == date)
}

// Sends back penciled sessions, latest first, until each of these days is within its limit.
fn Planner.send_back_past_limits(edit self, now: Minute, is_affected: pure fn(Int) -> Bool) {
  claim identical(@timetable, old @timetable)
    and @has_sent_back_past_limits(old self, is_affected, now)
  claim every day: Int { not is_affected(day) or @respects_limit(day, now) }

  before = copy self
  @send_back(it => is_affected(day_of(it.span.start)) and before.is_past_limit(it, now))
  prove every day: Int {
    every minute: Int {
      load_through(@sessions.values(), day, minute, now)
        <= load_through(before.sessions.values(), day, minute, now)
    }
  }

  prove every day: Int { not is_affected(day) or @respects_limit(day, now) } by {
    if is_affected(day) { sending_back_is_enough(self, before, day, now) }
  }
}

fn Planner.is_past_limit(self, session: Session, now: Minute) -> Bool {
  spec most = @timetable.most_work(session.span.start.floor_div(1440))
  claim result == is_one_too_many(session, @sessions.values(), most, now)

  day = day_of(session.span.start)
  limit = @timetable.limit_on(day) else return false
  session.is_penciled(now)
    and limit < @sessions.values().sum(it => {
      if it.is_penciled(now) and it.span.start > session.span.start { 0 } else { it.load_on(day) }
    })
}
