// What's typed in a form, and how it's checked and turned into a record.
import time { Date, TimeOfDay }
import unicode
import ./spans { Minute, clock_time_from, date_of, day_of, midnight, time_of }
import ./work { Assignment, Color, Estimate, Sitting, max_estimate_hours }

// Further off than this, a date is much more likely to be a slip in typing the year.
const max_years_away = 5

pub data Mistake { message: Text }

fn refuse(message: Str) -> never { fail Mistake { message } }

// A length of time in two fields, either of which may be blank.
pub data LengthDraft { hours: u16? = none, minutes: u16? = none }

pub fn LengthDraft.from(minutes: Int) -> LengthDraft {
  LengthDraft { hours: u16(minutes / 60), minutes: u16(minutes % 60) }
}

pub fn LengthDraft.total(self) -> Int { Int(@hours else 0) * 60 + Int(@minutes else 0) }

pub data AssignmentDraft {
  title: Text,
  estimate: LengthDraft,
  due_date: Date?,
  due_time: TimeOfDay?,
  shortest_sitting: LengthDraft,
  credited: LengthDraft,
  color: Color,
}

pub fn AssignmentDraft.from(assignment: Assignment) -> AssignmentDraft {
  AssignmentDraft {
    title: assignment.title,
    estimate: LengthDraft.from(assignment.estimate),
    due_date: date_of(day_of(assignment.due)),
    due_time: time_of(assignment.due),
    shortest_sitting: LengthDraft.from(assignment.shortest_sitting),
    credited: LengthDraft.from(assignment.credited),
    color: assignment.color,
  }
}

// A new assignment is due in a week, and has the color that's been used least.
pub fn AssignmentDraft.new(others: [Assignment], today: Int) -> AssignmentDraft {
  color = Color.all.sorted_by(color => others.count(it => it.color == color))[0]
  due = midnight(today + 7) + 17 * 60
  AssignmentDraft.from(Assignment { title: "", estimate: 120, due, shortest_sitting: 30, color })
}

// An overdue assignment can be edited, and keep its `present_due`.
pub fn AssignmentDraft.read(self, now: Minute, present_due: Minute?) -> Assignment {
  title = read_title(@title)
  estimate = Estimate.of(@estimate.total())
    else refuse("Give an estimate from 1 minute to {max_estimate_hours} hours.")
  shortest_sitting = Sitting.of(@shortest_sitting.total())
    else refuse("Give a shortest sitting from 1 minute to 24 hours.")
  due = read_minute(@due_date, @due_time, now)
  credited = @credited.total()
  if due <= now and due != present_due { refuse("That deadline has already passed.") }
  if credited > estimate {
    refuse("You've done more than the estimate, so raise that too.")
  }

  Assignment { title, estimate, due, shortest_sitting, credited, color: @color }
}

fn read_title(typed: Str) -> Text {
  title = unicode.trim(typed)
  if title.is_empty() { refuse("Give it a title.") }
  title
}

fn read_day(date: Date?, now: Minute) -> Int {
  day = date?.day_number() else refuse("Choose a date.")
  if (day - day_of(now)).abs() > max_years_away * 366 {
    refuse("Choose a date within {max_years_away} years of today.")
  }

  day
}

fn read_minute(date: Date?, of_day: TimeOfDay?, now: Minute) -> Minute {
  midnight(read_day(date, now)) + clock_time_from(of_day else refuse("Choose a time."))
}
