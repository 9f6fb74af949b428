// What the calendar draws for a day, and where.
import ./planner { Planner }
import ./spans { Hours, Minute, Span, clock_time_of, day_of, midnight, minutes_a_day }

pub type Entry = appointment(index: Int) | session(id: Int)

// Blocks that overlap share the day's width, each in one of its `lanes`.
pub data Block { key entry: Entry, span: Span, lane: Int = 0, lanes: Int = 1 }

pub fn blocks_on(planner: Planner, day: Int) -> List<Block> {
  var blocks = List<Block>()
  for index, appointment in planner.timetable.appointments {
    if appointment.is_on(day) {
      blocks.push(Block { entry: :appointment(index), span: appointment.hours.on(day) })
    }
  }

  for id, session in planner.sessions {
    if day_of(session.span.start) == day {
      blocks.push(Block { entry: :session(id), span: session.span })
    }
  }

  overlapping_groups(blocks).flat_map(group => in_lanes(group))
}

fn overlapping_groups(blocks: [Block]) -> List<List<Block>> {
  var groups = List<List<Block>>(), group_end = 0
  for block in blocks.sorted_by(it => it.span.start) {
    if block.span.start >= group_end { groups.push([]) }
    groups[groups.size - 1].push(block)
    group_end = max(group_end, block.span.end)
  }

  groups
}

fn in_lanes(group: [Block]) -> List<Block> {
  var placed = List<Block>(), lanes = 1
  for block in group {
    var lane = 0
    while placed.any(it => it.lane == lane and it.span.overlaps(block.span)) { lane += 1 }
    placed.push(Block { ..block, lane })
    lanes = max(lanes, lane + 1)
  }

  placed.map(it => Block { ..it, lanes })
}

// Returns the study time that's left on a day with nothing in it, not even in pencil.
pub fn open_minutes(planner: Planner, day: Int, now: Minute) -> Int {
  taken = planner.sessions.values().map(it => it.span)
  planner.timetable.gaps(max(now, midnight(day)), midnight(day + 1), taken).sum(it => it.minutes())
}

// Returns the hours to draw on these days. They take in every block, and an hour on each side of
// her study hours, where she can squeeze in a session.
pub fn hours_to_show(planner: Planner, days: [Int]) -> Hours {
  var from = 9 * 60, to = 17 * 60
  for hours in planner.timetable.study_hours {
    study = hours else continue
    (from, to) = (min(from, study.from - 60), max(to, study.to + 60))
  }

  for block in days.flat_map(day => blocks_on(planner, day)) {
    start = clock_time_of(block.span.start)
    (from, to) = (min(from, start), max(to, start + block.span.minutes()))
  }

  Hours { from: max(from, 0) / 60 * 60, to: min(to, minutes_a_day).ceil_div(60) * 60 }
}
