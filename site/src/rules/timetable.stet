// The shape of the student's week: when and how long she's willing to study, and her
// appointments.
import json { Json }
import ./spans {
  Day, Hours, Minute, Span, Weekday, are_in_order, clock_time_of, day_of, midnight, minutes_a_day,
  weekday_of,
}

pub const usual_hours = Hours { from: 9 * 60, to: 18 * 60 }

pub type Repeat = once(Day) | weekly(List<Weekday>)

pub data Appointment is Json { title: Text, hours: Hours, repeat: Repeat }

pub fn Appointment.is_on(self, day: Int) -> Bool {
  match @repeat {
    :once(only_day) => day == only_day
    :weekly(weekdays) => weekdays.has(weekday_of(day))
  }
}

// The most minutes of work that she wants in a day.
pub type Limit = Int where 0 <= it <= minutes_a_day

// One date's own setting, which may be to have no limit.
pub data DateLimit is Json { minutes: Limit? }

// Both weeks begin with Monday. `study_hours` has none for a day off.
pub data Timetable is Json {
  study_hours: [Hours?; 7],
  appointments: List<Appointment> = [],
  weekday_limits: [Limit?; 7] = [none; 7],
  date_limits: Map<Int, DateLimit> = Map(),
}

pub fn Timetable.usual() -> Timetable { Timetable { study_hours: [some(usual_hours); 7] } }

// These three say what a timetable means. They share nothing with the code that's held to them.
pub spec fn Timetable.most_work(self, day: Int) -> Limit? {
  if @date_limits.has(day) {
    @date_limits[day].minutes
  } else {
    @weekday_limits[(day + 3).floor_mod(7)]
  }
}

pub spec fn Timetable.is_in_hours(self, minute: Int) -> Bool {
  @study_hours[(minute.floor_div(1440) + 3).floor_mod(7)] is some(study)
    and study.from <= minute.floor_mod(1440) < study.to
}

pub spec fn Timetable.is_booked(self, minute: Int) -> Bool {
  any appointment in @appointments { appointment.is_during(minute) }
}

spec fn Appointment.is_during(self, minute: Int) -> Bool {
  day = minute.floor_div(1440)
  is_that_day = match @repeat {
    :once(only_day) => only_day == day
    :weekly(weekdays) => any weekday in weekdays { weekday == (day + 3).floor_mod(7) }
  }

  is_that_day and @hours.from <= minute.floor_mod(1440) < @hours.to
}

// Whether filling may use a span, if no session is there.
pub spec fn Timetable.is_for_study(self, span: Span) -> Bool {
  span.is_in_one_day()
    and every minute in span.start..span.end { @is_in_hours(minute) and not @is_booked(minute) }
}

pub fn Timetable.limit_on(self, day: Int) -> Limit? {
  claim result == @most_work(day)

  own = @date_limits.get(day) else return @weekday_limits[weekday_of(day)]
  own.minutes
}

pub fn Timetable.study_span(self, day: Int) -> Span? { (try @study_hours[weekday_of(day)]).on(day) }

pub fn Timetable.is_study_time(self, span: Span) -> Bool {
  claim result
    == (span.is_in_one_day() and every minute in span.start..span.end { @is_in_hours(minute) })

  @study_span(day_of(span.start)) is some(study) and study.contains(span)
}

// Returns an appointment that's in the way of a span, which lies within one day.
pub fn Timetable.clash(self, span: Span) -> Appointment? {
  claim if span.is_in_one_day() {
    (result is none) == every minute in span.start..span.end { not @is_booked(minute) }
  }

  day = day_of(span.start)
  prove every it in @appointments {
    first = max(span.start, day * 1440 + it.hours.from)
    if it.is_on(day) and first < day * 1440 + it.hours.to { @is_booked(first) }
  }

  @appointments.first_where(it => it.is_on(day) and it.hours.on(day).overlaps(span))
}

// Free time is a minute of her study hours with no appointment, that isn't `taken`.
pub fn Timetable.is_free(self, minute: Int, taken: [Span]) -> Bool {
  spec is_taken = any span in taken { span.start <= minute < span.end }
  claim result == (@is_in_hours(minute) and not @is_booked(minute) and not is_taken)

  (day, time) = (day_of(minute), clock_time_of(minute))
  study = @study_hours[weekday_of(day)] else return false
  study.has(time)
    and not @appointments.any(it => it.is_on(day) and it.hours.has(time))
    and not taken.any(span => span.has(minute))
}

// Counts the free minutes one at a time. The claims measure the real code against this.
pub spec fn Timetable.count_free(self, from: Minute, until: Minute, taken: [Span]) -> Int {
  decreases until

  if until <= from { return 0 }
  @count_free(from, until - 1, taken) + if @is_free(until - 1, taken) { 1 } else { 0 }
}

pub spec fn Timetable.is_all_free(self, span: Span, taken: [Span]) -> Bool {
  span.is_in_one_day() and every minute in span.start..span.end { @is_free(minute, taken) }
}

// Returns the stretches of free time between two minutes, in order. None runs past midnight.
pub fn Timetable.gaps(self, from: Minute, until: Minute, taken: [Span]) -> List<Span> {
  claim result.sum(gap => gap.minutes()) == @count_free(from, until, taken)
  claim every gap in result { from <= gap.start < gap.end <= until }
  claim every gap in result {
    every minute in gap.start..gap.end { @is_free(minute, taken) }
  }

  claim are_in_order(result) and every gap in result { gap.is_in_one_day() }

  // Free time is split only at midnight, so a long stretch is never mistaken for two short ones.
  claim every span: Span {
    if from <= span.start and span.end <= until and @is_all_free(span, taken) {
      span.fits_in(result)
    }
  }

  var gaps = List<Span>(), start = from
  while start < until {
    // The gaps so far hold every free minute before `start`.
    invariant gaps.sum(gap => gap.minutes()) == @count_free(from, start, taken)
    invariant are_in_order(gaps) and every gap in gaps { gap.end <= start and gap.is_in_one_day() }
    invariant every span: Span {
      if from <= span.start < start and span.end <= until and @is_all_free(span, taken) {
        span.fits_in(gaps)
      }
    }

    end = min(@next_edge(start, taken), until)
    prove every minute in start..=end {
      @count_free(from, minute, taken)
        == @count_free(from, start, taken) + if @is_free(start, taken) { minute - start } else { 0 }
    }

    if @is_free(start, taken) { gaps.push(Span { start, end }) }
    start = end
  }

  gaps
}

// Returns the next minute at which anything begins or ends.
fn Timetable.next_edge(self, after: Minute, taken: [Span]) -> Int {
  claim after < result <= midnight(day_of(after) + 1)
  claim if @is_free(after, taken) {
    result == midnight(day_of(after) + 1) or not @is_free(result, taken)
  }

  claim every minute in after..result { @is_free(minute, taken) == @is_free(after, taken) }

  day = day_of(after)
  var edge = midnight(day + 1)
  if @study_span(day) is some(study) { edge = nearer_edge(study, after, edge) }
  for i, appointment in @appointments {
    invariant after < edge <= midnight(day + 1)
    invariant if @is_free(after, taken) { edge == midnight(day + 1) or not @is_free(edge, taken) }
    invariant if @study_span(day) is some(study) { has_no_edge(study, after, edge) }
    invariant every it in @appointments[..i] {
      if it.is_on(day) { has_no_edge(it.hours.on(day), after, edge) }
    }

    if appointment.is_on(day) { edge = nearer_edge(appointment.hours.on(day), after, edge) }
  }

  spec timetable_edge = edge
  for i, span in taken {
    invariant after < edge <= timetable_edge
    invariant if @is_free(after, taken) { edge == midnight(day + 1) or not @is_free(edge, taken) }
    invariant every it in taken[..i] { has_no_edge(it, after, edge) }

    edge = nearer_edge(span, after, edge)
  }

  prove every minute in after..edge { day_of(minute) == day }
  edge
}

spec fn has_no_edge(span: Span, after: Int, before: Int) -> Bool {
  not (after < span.start < before) and not (after < span.end < before)
}

fn nearer_edge(span: Span, after: Int, edge: Int) -> Int {
  if span.start > after { return min(span.start, edge) }
  if span.end > after { min(span.end, edge) } else { edge }
}
