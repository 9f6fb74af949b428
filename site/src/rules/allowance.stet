// The minutes that filling may still add to each day.
import ./spans { Minute, Span, day_of, minutes_on }

// A day that isn't here has no limit.
pub data Allowance { by_day: Map<Int, Size> = Map() }

pub spec fn Allowance.covers(self, span: Span) -> Bool {
  left = @by_day.get(span.start.floor_div(1440)) else return true
  span.end - span.start <= left
}

// The sittings were within what each day had before, and this is the rest.
pub spec fn Allowance.is_left_of(self, before: Allowance, sittings: [Span]) -> Bool {
  every day: Int {
    @by_day.has(day) == before.by_day.has(day)
      and (not @by_day.has(day) or @by_day[day] == before.by_day[day] - minutes_on(sittings, day))
  }
}

// Returns how long a sitting can be, if it starts then and has to be over by `end`.
pub fn Allowance.longest(self, start: Int, end: Minute) -> Int {
  left = @by_day.get(day_of(start)) else return end - start
  min(end - start, left)
}

pub fn Allowance.spend(edit self, sitting: Span) {
  proved require @covers(sitting)
  claim @is_left_of(old self, [sitting])

  if edit @by_day.get(day_of(sitting.start)) is some(left) { left -= sitting.minutes() }
}
