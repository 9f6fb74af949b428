// Cuts work into sittings that fit the gaps, and the daily limits.
import ./allowance { Allowance }
import ./spans { Minute, Span, are_apart, are_in_order, total_length }
import ./work { Sitting }

const longest_easy_sitting = 120
const quarter_hour = 15

pub data Need { assignment: Int, minutes: Size, shortest: Sitting, due: Minute }

// Whether these sittings are on time and no more than is needed. Only the last may be short, and
// only if it finishes the work.
pub spec fn Need.accepts(self, sittings: [Span]) -> Bool {
  total_length(sittings) <= @minutes and every i, sitting in sittings {
    is_the_end = i == sittings.size - 1 and total_length(sittings) == @minutes
    sitting.end <= @due and (sitting.end - sitting.start >= @shortest or is_the_end)
  }
}

// Whether a span would do for another sitting, with this many minutes left to place.
pub spec fn Need.could_use(self, span: Span, left: Int) -> Bool {
  left > 0 and span.end <= @due and span.end - span.start >= min(@shortest, left)
}

// Returns the first of the gaps that has such a span at its start.
fn Need.first_use(self, gaps: [Span], allowance: Allowance, left: Size) -> Span? {
  gaps.first_where(it => allowance.longest(it.start, min(it.end, @due)) >= min(@shortest, left))
}

// An easy pace starts on the quarter hour, and has a break after each sitting. A packed one uses
// every minute.
type Pace = easy | packed

// What one assignment took, the gaps and allowance that it left, and the minutes that found no
// place.
type Cut { sittings: List<Span> = [], gaps: List<Span> = [], allowance: Allowance, unplaced: Size }

// The time that a filling has yet to give out. `spaced` is what's `open`, less the breaks so far.
pub type Room { open: List<Span>, spaced: List<Span>, pub readonly allowance: Allowance }
  claim are_in_order(@open) and are_in_order(@spaced)
  claim every gap in @open { gap.is_in_one_day() }
  claim every gap in @spaced { gap.fits_in(@open) }

pub spec fn Room.has(self, span: Span) -> Bool { span.fits_in(@open) }

pub fn Room.new(gaps: [Span], take allowance: Allowance) -> Room {
  proved require are_in_order(gaps) and every gap in gaps { gap.is_in_one_day() }
  claim identical(result.allowance, allowance)
  claim every span: Span { result.has(span) == span.fits_in(gaps) }

  Room { open: gaps, spaced: gaps, allowance }
}

// The sittings suit the assignment and came out of the room, which has nothing more that it could
// use.
pub spec fn Room.has_given(self, before: Room, need: Need, sittings: [Span]) -> Bool {
  need.accepts(sittings)
    and are_apart(sittings)
    and (every sitting in sittings { before.has(sitting) })
    and (every span: Span { @has(span) == (before.has(span) and span.avoids(sittings)) })
    and @allowance.is_left_of(before.allowance, sittings)
    and every span: Span {
      not (@has(span)
        and @allowance.covers(span)
        and need.could_use(span, need.minutes - total_length(sittings)))
    }
}

// Gives an assignment the earliest gaps, and returns its sittings. It goes at an easy pace, unless
// that would cost it or a later one any minutes.
pub fn Room.give(edit self, need: Need, later: [Need]) -> List<Span> {
  claim @has_given(old self, need, result)

  (easy, packed) = (cut(need, @spaced, @allowance, :easy), pack(need, @spaced, @allowance))
  chosen = if is_as_good(easy, packed, later) { easy } else { packed }
  open = without(@open, chosen.sittings)
  if chosen.unplaced == 0 or need.first_use(open, chosen.allowance, chosen.unplaced) is none {
    self = Room { open, spaced: chosen.gaps, allowance: chosen.allowance }
    return chosen.sittings
  }

  // Work would be left out for the sake of an earlier assignment's break.
  Cut { sittings, allowance, .. } = pack(need, @open, @allowance)
  self = Room { open: without(@open, sittings), spaced: without(@spaced, sittings), allowance }
  sittings
}

// Gives an assignment the times that it had before, if they still hold all of it. Otherwise it gets
// the earliest gaps, and no breaks are kept for others, so that filling again would do the same.
pub fn Room.give_back(edit self, need: Need, later: [Need], had: [Span]) -> List<Span> {
  claim @has_given(old self, need, result)

  elsewhere = without(@open, had)
  kept = pack(need, without(@open, elsewhere), @allowance)
  if kept.unplaced == 0 {
    self = Room(without(@open, kept.sittings), kept.allowance)
    return kept.sittings
  }

  self = Room(@open, @allowance)
  @give(need, later)
}

// Returns what's left of the gaps once the sittings have been taken out.
fn without(gaps: [Span], sittings: [Span]) -> List<Span> {
  proved require are_in_order(gaps)
  claim are_in_order(result)
  claim every span: Span {
    span.fits_in(result) == (span.fits_in(gaps) and span.avoids(sittings))
  }

  var left: List<Span> = gaps
  for sitting in sittings { left = around(left, sitting) }

  left
}

fn around(gaps: [Span], sitting: Span) -> List<Span> {
  proved require are_in_order(gaps)
  claim are_in_order(result)
  claim every span: Span {
    span.fits_in(result) == (span.fits_in(gaps) and span.is_apart_from(sitting))
  }

  var left = List<Span>()
  for gap in gaps {
    if gap.start < sitting.start { left.push(Span { ..gap, end: min(gap.end, sitting.start) }) }
    if sitting.end < gap.end {
      left.push(Span { ..gap, start: max(gap.start, sitting.end) })
    }
  }

  left
}

spec fn come_before(spans: [Span], gaps: [Span], first: Size) -> Bool {
  every span in spans {
    every i in first..gaps.size { span.end <= gaps[i].start }
  }
}

fn is_as_good(take one: Cut, take other: Cut, later: [Need]) -> Bool {
  proved require are_in_order(one.gaps) and every gap in one.gaps { gap.is_in_one_day() }
  proved require are_in_order(other.gaps) and every gap in other.gaps { gap.is_in_one_day() }

  for next in later {
    if one.unplaced > other.unplaced { return false }
    (one, other) = (pack(next, one.gaps, one.allowance), pack(next, other.gaps, other.allowance))
  }

  one.unplaced <= other.unplaced
}

// Cuts at a packed pace, and then goes back to put any last few minutes in a gap that it passed
// over.
fn pack(need: Need, gaps: [Span], take allowance: Allowance) -> Cut {
  proved require are_in_order(gaps) and every gap in gaps { gap.is_in_one_day() }
  claim result.accounts_for(need) and result.divides(gaps)
  claim result.allowance.is_left_of(allowance, result.sittings)
  claim every span: Span {
    not (span.fits_in(gaps)
      and span.avoids(result.sittings)
      and result.allowance.covers(span)
      and need.could_use(span, result.unplaced))
  }

  var made = cut(need, gaps, allowance, :packed)
  if not (0 < made.unplaced < need.shortest) { return made }

  passed_over = without(gaps, made.sittings)
  gap = need.first_use(passed_over, made.allowance, made.unplaced) else return made
  last = Span.lasting(gap.start, made.unplaced)
  made.allowance.spend(last)
  Cut { ..made, sittings: made.sittings + [last], gaps: around(passed_over, last), unplaced: 0 }
}

fn cut(need: Need, gaps: [Span], take allowance: Allowance, pace: Pace) -> Cut {
  claim result.accounts_for(need) and result.allowance.is_left_of(allowance, result.sittings)
  claim if are_in_order(gaps) { result.divides(gaps) }
  claim if pace is :packed and result.unplaced > 0 { result.uses_up(gaps, need) }

  var made = Cut { allowance, unplaced: need.minutes }
  for i, gap in gaps {
    // All that has been cut so far came out of the earlier gaps.
    invariant if are_in_order(gaps) {
      made.divides(gaps) and come_before(made.sittings, gaps, i) and come_before(made.gaps, gaps, i)
    }

    var from: Int = gap.start
    loop {
      invariant if are_in_order(gaps) {
        made.divides(gaps)
          and come_before(made.gaps, gaps, i)
          and every it in made.sittings { it.end <= min(from, gap.end) }
      }

      invariant if pace is :packed and made.unplaced > 0 {
        made.uses_up(gaps[..i], need) and (from == gap.start or made.fills(gap, need))
      }

      if made.unplaced == 0 { break }
      start = if pace is :easy { from.ceil_div(quarter_hour) * quarter_hour } else { from }
      room = made.allowance.longest(start, min(gap.end, need.due))
      minutes = sitting_length(made.unplaced, room, need.shortest, pace) else break
      sitting = Span.lasting(start, minutes)
      made.sittings.push(sitting)
      made.allowance.spend(sitting)
      made.unplaced -= minutes
      from = start + minutes + if pace is :easy { quarter_hour } else { 0 }
    }

    if from < gap.end { made.gaps.push(Span { ..gap, start: from }) }
  }

  made
}

spec fn Cut.accounts_for(self, need: Need) -> Bool {
  need.accepts(@sittings) and @unplaced == need.minutes - total_length(@sittings)
}

// The sittings and the gaps that are left all come out of these gaps, and none overlaps another.
spec fn Cut.divides(self, whole: [Span]) -> Bool {
  are_apart(@sittings)
    and are_in_order(@gaps)
    and (every sitting in @sittings { sitting.fits_in(whole) })
    and every gap in @gaps { gap.fits_in(whole) and gap.avoids(@sittings) }
}

spec fn Cut.uses_up(self, whole: [Span], need: Need) -> Bool {
  every gap in whole {
    min(gap.end, need.due) - gap.start < need.shortest or @fills(gap, need)
  }
}

// Either one sitting takes all of the gap, or its day has too few minutes left for another.
spec fn Cut.fills(self, gap: Span, need: Need) -> Bool {
  (@allowance.by_day.get(gap.start.floor_div(1440)) is some(left) and left < need.shortest)
    or any sitting in @sittings {
      sitting.start == gap.start and sitting.end == min(gap.end, need.due)
    }
}

// Returns a comfortable length for a sitting in this much room, or failing that, any useful one.
pub fn best_length(left: Int, room: Int, shortest: Sitting) -> Int? {
  sitting_length(left, room, shortest, :easy) else sitting_length(left, room, shortest, :packed)
}

// Returns how long the next sitting should be, or none if there's no useful one in this room.
fn sitting_length(left: Int, room: Int, shortest: Sitting, pace: Pace) -> Int? {
  claim if result is some(minutes) { 0 < minutes <= min(left, room) }
  claim if result is some(minutes) { minutes >= shortest or minutes == left }
  claim if pace is :packed and left > 0 and room >= shortest { result == min(left, room) }

  if left <= 0 or room < min(left, shortest) { return none }
  if pace is :packed { return min(left, room) }

  // An easy pace never leaves a scrap that's too short to be useful.
  longest = max(longest_easy_sitting, shortest)
  can_split = left >= 2 * shortest
  if left <= room and (left <= longest or not can_split) { return left }
  if can_split { min(min(room, longest), left - shortest) } else { none }
}
