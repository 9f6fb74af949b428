// Cuts work into sittings that fit the gaps. This only proposes, and the planner checks each one.
import ./spans { Minute, Span }
import ./work { Sitting }

const longest_easy_sitting = 120
const quarter_hour = 15

pub data Need { assignment: Int, minutes: Int, shortest: Sitting, due: Minute }

// An easy pace starts on the quarter hour, and has a break after each sitting. A packed one uses
// every minute.
type Pace = easy | packed

// What one assignment took, the gaps that it left, and the minutes that found no place.
type Cut { sittings: List<Span> = [], gaps: List<Span> = [], unplaced: Int }

// The time that a filling has yet to give out. `spaced` is what's `open`, less the breaks so far.
pub type Room { open: List<Span>, spaced: List<Span> }

pub fn Room.new(gaps: [Span]) -> Room { Room { open: gaps, spaced: gaps } }

// Gives an assignment the earliest gaps, and returns its sittings. It goes at an easy pace, unless
// that would cost it or a later one any minutes.
pub fn Room.give(edit self, need: Need, later: [Need]) -> List<Span> {
  (easy, packed) = (cut(need, @spaced, :easy), cut(need, @spaced, :packed))
  chosen = if is_as_good(easy, packed, later) { easy } else { packed }
  open = without(@open, chosen.sittings)
  if chosen.unplaced == 0 or open.all(it => min(it.end, need.due) - it.start < need.shortest) {
    self = Room { open, spaced: chosen.gaps }
    return chosen.sittings
  }

  // Work would be left out for the sake of an earlier assignment's break.
  sittings = cut(need, @open, :packed).sittings
  self = Room { open: without(@open, sittings), spaced: without(@spaced, sittings) }
  sittings
}

// Returns what's left of the gaps once the sittings have been taken out.
fn without(take gaps: List<Span>, sittings: [Span]) -> List<Span> {
  for sitting in sittings { gaps = around(gaps, sitting) }
  gaps
}

fn around(gaps: [Span], sitting: Span) -> List<Span> {
  var left = List<Span>()
  for gap in gaps {
    if gap.start < sitting.start { left.push(Span { ..gap, end: min(gap.end, sitting.start) }) }
    if sitting.end < gap.end {
      left.push(Span { ..gap, start: max(gap.start, sitting.end) })
    }
  }

  left
}

fn is_as_good(one: Cut, other: Cut, later: [Need]) -> Bool {
  if one.unplaced > other.unplaced { return false }
  next = later.first() else return true
  is_as_good(cut(next, one.gaps, :packed), cut(next, other.gaps, :packed), later[1..])
}

fn cut(need: Need, gaps: [Span], pace: Pace) -> Cut {
  var made = Cut { unplaced: need.minutes }
  for gap in gaps {
    var from: Int = gap.start
    loop {
      start = if pace is :easy { from.ceil_div(quarter_hour) * quarter_hour } else { from }
      room = min(gap.end, need.due) - start
      minutes = sitting_length(made.unplaced, room, need.shortest, pace) else break
      made.sittings.push(Span.lasting(start, minutes))
      made.unplaced -= minutes
      from = start + minutes + if pace is :easy { quarter_hour } else { 0 }
    }

    if from < gap.end { made.gaps.push(Span { ..gap, start: from }) }
  }

  made
}

// Returns a comfortable length for a sitting in this much room, or failing that, any useful one.
pub fn best_length(left: Int, room: Int, shortest: Sitting) -> Int? {
  sitting_length(left, room, shortest, :easy) else sitting_length(left, room, shortest, :packed)
}

// Returns how long the next sitting should be, or none if there's no useful one in this room.
fn sitting_length(left: Int, room: Int, shortest: Sitting, pace: Pace) -> Int? {
  claim if result is some(minutes) { 0 < minutes <= min(left, room) }
  claim if result is some(minutes) { minutes >= shortest or minutes == left }

  if left <= 0 or room < min(left, shortest) { return none }
  if pace is :packed { return min(left, room) }

  // An easy pace never leaves a scrap that's too short to be useful.
  longest = max(longest_easy_sitting, shortest)
  can_split = left >= 2 * shortest
  if left <= room and (left <= longest or not can_split) { return left }
  if can_split { min(min(room, longest), left - shortest) } else { none }
}
