// Cuts work into sittings that fit the gaps. This only proposes, and the planner checks each one.
import ./spans { Minute, Span }
import ./work { Sitting }

const longest_easy_sitting = 120
const quarter_hour = 15

pub data Need { assignment: Int, minutes: Int, shortest: Sitting, due: Minute }

// An easy pace starts on the quarter hour, and has a break after each sitting. A packed one uses
// every minute.
type Pace = easy | packed

// What one assignment took, the gaps that it left, and the minutes that found no place.
type Cut { sittings: List<Span> = [], gaps: List<Span> = [], unplaced: Int }

// Each assignment in turn takes the earliest gaps. It goes at an easy pace, unless that would cost
// it or a later one any minutes.
pub fn propose(needs: [Need], take gaps: List<Span>) -> List<(Int, Span)> {
  var proposed = List<(Int, Span)>()
  for i, need in needs {
    (easy, packed) = (cut(need, gaps, :easy), cut(need, gaps, :packed))
    chosen = if is_as_good(easy, packed, needs[i + 1..]) { easy } else { packed }
    for sitting in chosen.sittings { proposed.push((need.assignment, sitting)) }
    gaps = chosen.gaps
  }

  proposed
}

fn is_as_good(one: Cut, other: Cut, later: [Need]) -> Bool {
  if one.unplaced > other.unplaced { return false }
  next = later.first() else return true
  is_as_good(cut(next, one.gaps, :packed), cut(next, other.gaps, :packed), later[1..])
}

fn cut(need: Need, gaps: [Span], pace: Pace) -> Cut {
  var made = Cut { unplaced: need.minutes }
  for gap in gaps {
    var from: Int = gap.start
    loop {
      start = if pace is :easy { from.ceil_div(quarter_hour) * quarter_hour } else { from }
      room = min(gap.end, need.due) - start
      minutes = sitting_length(made.unplaced, room, need.shortest, pace) else break
      made.sittings.push(Span.lasting(start, minutes))
      made.unplaced -= minutes
      from = start + minutes + if pace is :easy { quarter_hour } else { 0 }
    }

    if from < gap.end { made.gaps.push(Span { ..gap, start: from }) }
  }

  made
}

// Returns a comfortable length for a sitting in this much room, or failing that, any useful one.
pub fn best_length(left: Int, room: Int, shortest: Sitting) -> Int? {
  sitting_length(left, room, shortest, :easy) else sitting_length(left, room, shortest, :packed)
}

// Returns how long the next sitting should be, or none if there's no useful one in this room.
fn sitting_length(left: Int, room: Int, shortest: Sitting, pace: Pace) -> Int? {
  claim if result is some(minutes) { 0 < minutes <= min(left, room) }
  claim if result is some(minutes) { minutes >= shortest or minutes == left }

  if left <= 0 or room < min(left, shortest) { return none }
  if pace is :packed { return min(left, room) }

  // An easy pace never leaves a scrap that's too short to be useful.
  longest = max(longest_easy_sitting, shortest)
  can_split = left >= 2 * shortest
  if left <= room and (left <= longest or not can_split) { return left }
  if can_split { min(min(room, longest), left - shortest) } else { none }
}
