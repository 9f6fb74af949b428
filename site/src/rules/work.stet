// Assignments, and the sessions that they're cut into.
import json { Json }
import ./spans { Minute, Span, day_of, minutes_a_day }

pub const max_estimate_hours = 1000

pub type Estimate = Int where 1 <= it <= max_estimate_hours * 60
pub type Sitting = Int where 1 <= it <= minutes_a_day
pub type Color = blue | green | amber | violet | teal | pink

// `credited` is the work that was done outside any session: the form's "Done off the calendar".
pub data Assignment is Json {
  title: Text,
  estimate: Estimate,
  due: Minute,
  shortest_sitting: Sitting,
  credited: Int = 0,
  color: Color = :blue,
} where 0 <= credited <= estimate

// A session is pinned if the student placed it, and isn't if filling did. `worked` is none until
// she marks it, is 0 if she missed it, and is more than its length if it ran over. `freed` is the
// minutes that marking has cut off its end, and `ahead` is how many of those its latest mark
// credited to the assignment.
pub data Session is Json {
  assignment: Int,
  span: Span,
  is_pinned: Bool,
  worked: Int? = none,
  freed: Int = 0,
  ahead: Int = 0,
}
  where day_of(span.start) == day_of(span.end - 1)
    and 0 <= (worked else 0) <= minutes_a_day
    and ((worked else 0) <= span.minutes() or freed == 0)
    and 0 <= ahead <= freed <= minutes_a_day - span.minutes()
    and (worked is not none or freed == 0)

// Marks go by the length that a session had just before its first mark.
pub fn Session.planned_length(self) -> Int {
  claim result == @span.end - @span.start + @freed

  @span.minutes() + @freed
}

// Whether a session has ended, and no mark has cut it short. The claims go by this, and not by the
// code.
pub spec fn Session.has_run_its_course(self, now: Minute) -> Bool {
  @span.end <= now and @freed == 0
}

// Returns the most minutes that a mark can record. A session can have run over only if it has
// ended, and no mark has cut it short.
pub fn Session.longest_mark(self, now: Minute) -> Int {
  if @span.end <= now and @freed == 0 { minutes_a_day } else { @planned_length() }
}

pub fn Session.is_planned(self) -> Bool { @worked is none }

pub fn Session.is_under_way(self, now: Minute) -> Bool { @span.start < now < @span.end }

// Whether she has placed, begun or marked this session. The claims go by this, and not by the code.
pub spec fn Session.is_hers(self, now: Minute) -> Bool {
  @is_pinned or @span.start < now or @worked is not none
}

// Whether this session is only in pencil, so that the page may still take it back. Every session
// is either penciled or hers. The code goes by this, and the claims check it against `is_hers`.
pub fn Session.is_penciled(self, now: Minute) -> Bool {
  @is_planned() and not @is_pinned and @span.start >= now
}

// Returns how much of an assignment's estimate this session accounts for.
pub fn Session.share_of(self, assignment: Int) -> Int {
  // The claims about minutes all rely on this one.
  claim if @assignment != assignment { result == 0 }
  claim if @assignment == assignment { result == (@worked else (@span.end - @span.start)) }

  if @assignment == assignment { @worked else @span.minutes() } else { 0 }
}

// What a session adds to a day's load. The claims go by this, and not by the code.
pub spec fn Session.weight_on(self, day: Int) -> Int {
  if @span.start.floor_div(1440) == day { @worked else (@span.end - @span.start) } else { 0 }
}

pub fn Session.load_on(self, day: Int) -> Int {
  claim result == @weight_on(day)
  claim 0 <= result <= minutes_a_day

  if day_of(@span.start) == day { @share_of(@assignment) } else { 0 }
}

// How a session is drawn. One that filling placed is drawn in pencil until it ends, though it's
// hers once it has begun.
pub table Status | label: Str {
  pinned         | "placed by you"
  penciled       | "penciled in"
  unmarked       | "not marked yet"
  done           | "done"
  partly_done    | "partly done"
  missed         | "missed"
}

pub fn Session.status(self, now: Minute) -> Status {
  if @worked is some(minutes) {
    return if minutes == 0 {
      :missed
    } else if minutes < @span.minutes() {
      :partly_done
    } else {
      :done
    }
  }

  if @span.end <= now { :unmarked } else if @is_pinned { :pinned } else { :penciled }
}

// Where an assignment's minutes are.
pub data Progress { done: Int, planned: Int, unplanned: Int }

pub fn Progress.remaining(self) -> Int { @planned + @unplanned }
