// The planner counts time in whole minutes on the wall clock, so a lecture at nine stays at nine
// when the clocks change.
import json { Json }
import time

pub const minutes_a_day = 1440

// Days and minutes are both counted from the start of 1970. They stop at the year 2200, so that a
// damaged file can't send the planner through millions of days.
const day_limit = 84_006

pub type Day = Int where 0 <= it < day_limit
pub type Minute = Int where 0 <= it <= day_limit * minutes_a_day

// Minutes since midnight. The midnight that ends the day is 1440.
pub type ClockTime = Int where 0 <= it <= minutes_a_day

// Monday is 0.
pub type Weekday = Int where 0 <= it < 7

pub fn day_of(minute: Int) -> Int { minute.floor_div(minutes_a_day) }
pub fn clock_time_of(minute: Int) -> ClockTime { minute.floor_mod(minutes_a_day) }
pub fn midnight(day: Int) -> Int { day * minutes_a_day }

// The first day of 1970 was a Thursday.
pub fn weekday_of(day: Int) -> Weekday { (day + 3).floor_mod(7) }

pub fn date_of(day: Int) -> time.Date { time.Date.from_day_number(day) }

pub fn time_of(minute: Int) -> time.TimeOfDay {
  time.TimeOfDay.from_ms_since_midnight(clock_time_of(minute) * 1m.ms())
}

pub fn clock_time_from(of_day: time.TimeOfDay) -> ClockTime { of_day.hour * 60 + of_day.minute }

// The minutes from `start` up to, but not including, `end`.
pub data Span is Json { start: Minute, end: Minute } where start < end

pub fn whole_day(day: Int) -> Span { Span { start: midnight(day), end: midnight(day + 1) } }

pub fn Span.lasting(start: Int, minutes: Int) -> Span { Span { start, end: start + minutes } }
pub fn Span.minutes(self) -> Int { @end - @start }
pub fn Span.has(self, minute: Int) -> Bool { @start <= minute < @end }
pub fn Span.contains(self, other: Span) -> Bool { @start <= other.start and other.end <= @end }

pub fn Span.overlaps(self, other: Span) -> Bool {
  claim result == not @is_apart_from(other)

  @start < other.end and other.start < @end
}

pub spec fn Span.is_in_one_day(self) -> Bool {
  @start.floor_div(1440) == (@end - 1).floor_div(1440)
}

pub spec fn Span.is_apart_from(self, other: Span) -> Bool {
  @end <= other.start or other.end <= @start
}

pub spec fn Span.avoids(self, others: [Span]) -> Bool {
  every other in others { @is_apart_from(other) }
}

pub spec fn Span.fits_in(self, gaps: [Span]) -> Bool {
  any gap in gaps { gap.start <= @start and @end <= gap.end }
}

// Each span ends before the next begins.
pub spec fn are_in_order(spans: [Span]) -> Bool {
  every later in 0..spans.size {
    every earlier in 0..later { spans[earlier].end <= spans[later].start }
  }
}

pub spec fn are_apart(spans: [Span]) -> Bool {
  every later in 0..spans.size {
    every earlier in 0..later { spans[earlier].is_apart_from(spans[later]) }
  }
}

pub spec fn total_length(spans: [Span]) -> Int { spans.sum(it => it.end - it.start) }

pub spec fn minutes_on(spans: [Span], day: Int) -> Int {
  spans.sum(it => if it.start.floor_div(1440) == day { it.end - it.start } else { 0 })
}

// Returns how much of the span is still to come.
pub fn Span.minutes_from(self, now: Minute) -> Int { max(0, @end - max(@start, now)) }

// A part of any day, such as from 9:00 to 10:30.
pub data Hours is Json { from: ClockTime, to: ClockTime } where from < to

pub fn Hours.has(self, time: ClockTime) -> Bool { @from <= time < @to }

pub fn Hours.on(self, day: Int) -> Span {
  Span { start: midnight(day) + @from, end: midnight(day) + @to }
}
