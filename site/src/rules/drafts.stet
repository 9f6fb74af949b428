// What's typed in a form, and how it's checked and turned into a record. A draft's `from` fills it
// in from a value, and `read` turns it back into one. `new` is for a thing that she's adding.
import time { Date, TimeOfDay }
import unicode
import ./spans {
  Hours, Minute, Span, clock_time_from, clock_time_of, date_of, day_of, midnight, minutes_a_day,
  time_of, weekday_of,
}
import ./timetable { Appointment, DateLimit, Limit }
import ./work { Assignment, Color, Estimate, Sitting, max_estimate_hours }

// Further off than this, a date is much more likely to be a slip in typing the year.
const max_years_away = 5

pub data Mistake { message: Text }

fn refuse(message: Str) -> never { fail Mistake { message } }

// A length of time in two fields, either of which may be blank.
pub data LengthDraft { hours: u16? = none, minutes: u16? = none }

pub fn LengthDraft.from(minutes: Int) -> LengthDraft {
  LengthDraft { hours: u16(minutes / 60), minutes: u16(minutes % 60) }
}

pub fn LengthDraft.total(self) -> Int { Int(@hours else 0) * 60 + Int(@minutes else 0) }

pub data AssignmentDraft {
  title: Text,
  estimate: LengthDraft,
  due_date: Date?,
  due_time: TimeOfDay?,
  shortest_sitting: LengthDraft,
  credited: LengthDraft,
  color: Color,
}

pub fn AssignmentDraft.from(assignment: Assignment) -> AssignmentDraft {
  AssignmentDraft {
    title: assignment.title,
    estimate: LengthDraft.from(assignment.estimate),
    due_date: date_of(day_of(assignment.due)),
    due_time: time_of(assignment.due),
    shortest_sitting: LengthDraft.from(assignment.shortest_sitting),
    credited: LengthDraft.from(assignment.credited),
    color: assignment.color,
  }
}

// A new assignment is due in a week, and has the color that's been used least.
pub fn AssignmentDraft.new(others: [Assignment], today: Int) -> AssignmentDraft {
  color = Color.all.sorted_by(color => others.count(it => it.color == color))[0]
  due = midnight(today + 7) + 17 * 60
  AssignmentDraft.from(Assignment { title: "", estimate: 120, due, shortest_sitting: 30, color })
}

// An overdue assignment can be edited, and keep its `present_due`.
pub fn AssignmentDraft.read(self, now: Minute, present_due: Minute?) -> Assignment {
  title = read_title(@title)
  estimate = Estimate.of(@estimate.total())
    else refuse("Give an estimate from 1 minute to {max_estimate_hours} hours.")
  shortest_sitting = Sitting.of(@shortest_sitting.total())
    else refuse("Give a shortest sitting from 1 minute to 24 hours.")
  due = read_minute(@due_date, @due_time, now)
  credited = @credited.total()
  if due <= now and due != present_due { refuse("That deadline has already passed.") }
  if credited > estimate {
    refuse("You've done more than the estimate, so raise that too.")
  }

  Assignment { title, estimate, due, shortest_sitting, credited, color: @color }
}

pub data SessionDraft { date: Date?, start: TimeOfDay?, length: LengthDraft }

pub fn SessionDraft.from(span: Span) -> SessionDraft {
  SessionDraft {
    date: date_of(day_of(span.start)),
    start: time_of(span.start),
    length: LengthDraft.from(span.minutes()),
  }
}

pub fn SessionDraft.read(self, now: Minute) -> Span {
  if @length.total() == 0 { refuse("Give it a length.") }
  Span.lasting(read_minute(@date, @start, now), @length.total())
}

pub data HoursDraft { start: TimeOfDay?, end: TimeOfDay? }

fn HoursDraft.from(hours: Hours) -> HoursDraft {
  HoursDraft { start: time_of(hours.from), end: time_of(hours.to) }
}

fn HoursDraft.read(self) -> Hours {
  from = clock_time_from(@start else refuse("Choose a time to start."))
  typed_end = clock_time_from(@end else refuse("Choose a time to end."))
  to = if typed_end == 0 { minutes_a_day } else { typed_end }
  if to <= from {
    refuse("The end has to be after the start, and no later than midnight.")
  }

  Hours { from, to }
}

pub data AppointmentDraft {
  title: Text,
  hours: HoursDraft,
  is_weekly: Bool,
  is_on: List<Bool>,
  date: Date?,
}

// `day` is the one that she opened it on.
pub fn AppointmentDraft.from(appointment: Appointment, day: Int) -> AppointmentDraft {
  monday = day - weekday_of(day)
  AppointmentDraft {
    title: appointment.title,
    hours: HoursDraft.from(appointment.hours),
    is_weekly: appointment.repeat is :weekly(_),
    is_on: List.filled_by(7, weekday => appointment.is_on(monday + weekday)),
    date: date_of(day),
  }
}

// A new appointment lasts for an hour from `start`.
pub fn AppointmentDraft.new(start: Minute) -> AppointmentDraft {
  (day, from) = (day_of(start), clock_time_of(start))
  hours = Hours { from, to: min(from + 60, minutes_a_day) }
  AppointmentDraft.from(Appointment { title: "", hours, repeat: :once(day) }, day)
}

pub fn AppointmentDraft.read(self, now: Minute) -> Appointment {
  (title, hours) = (read_title(@title), @hours.read())
  if not @is_weekly {
    return Appointment { title, hours, repeat: :once(read_day(@date, now)) }
  }

  var weekdays = List<spans.Weekday>()
  for weekday in 0..7 {
    if @is_on[weekday] { weekdays.push(weekday) }
  }

  if weekdays.is_empty() { refuse("Choose at least one day.") }
  Appointment { title, hours, repeat: :weekly(weekdays) }
}

pub data StudyDayDraft { is_on: Bool, hours: HoursDraft }

pub fn StudyDayDraft.from(hours: Hours?) -> StudyDayDraft {
  StudyDayDraft {
    is_on: hours is not none,
    hours: HoursDraft.from(hours else timetable.usual_hours),
  }
}

pub fn read_study_hours(days: [StudyDayDraft]) -> [Hours?; 7] {
  var study_hours: [Hours?; 7] = [none; 7]
  for weekday, day in days {
    if day.is_on { study_hours[weekday] = day.hours.read() }
  }

  study_hours
}

// A limit in two fields. Unlike a length's, they take a minus sign, so that `read` can say why not.
pub data LimitDraft { hours: i32? = none, minutes: i32? = none }

// A part that's zero is left blank, except that a limit of zero has to show something.
pub fn LimitDraft.from(limit: Limit?) -> LimitDraft {
  total = limit else return LimitDraft {}
  (hours, minutes) = (i32(total / 60), i32(total % 60))
  if minutes == 0 { return LimitDraft { hours } }
  if hours == 0 { LimitDraft { minutes } } else { LimitDraft { hours, minutes } }
}

// Returns none if both fields are blank.
pub fn LimitDraft.read(self) -> Limit? {
  if @hours is none and @minutes is none { return none }
  (hours, minutes) = (Int(@hours else 0), Int(@minutes else 0))
  if hours < 0 or minutes < 0 { refuse("A limit can't be negative.") }
  Limit.of(hours * 60 + minutes) else refuse("A limit can't be more than 24 hours.")
}

spec fn LimitDraft.saves(self, limit: Limit?) -> Bool {
  saved = @read() catch _ { return false }
  saved == limit
}

// A limit's fields are saved as they opened if she leaves them alone. Erasing either of them can't
// turn it into a limit of zero.
pub proof fn only_she_sets_a_limit_of_zero(limit: Limit?) {
  spec opened = LimitDraft.from(limit)
  claim opened.saves(limit)
  claim limit == 0 or not LimitDraft { ..opened, hours: none }.saves(0)
  claim limit == 0 or not LimitDraft { ..opened, minutes: none }.saves(0)
}

pub fn read_weekday_limits(days: [LimitDraft]) -> [Limit?; 7] {
  var limits: [Limit?; 7] = [none; 7]
  for weekday, day in days { limits[weekday] = day.read() }

  limits
}

pub type DateChoice = as_weekday | no_limit | own_limit

pub data DateLimitDraft { choice: DateChoice, limit: LimitDraft }

pub fn DateLimitDraft.from(own: DateLimit?) -> DateLimitDraft {
  setting = own else return DateLimitDraft { choice: :as_weekday, limit: LimitDraft {} }
  DateLimitDraft {
    choice: if setting.minutes is none { :no_limit } else { :own_limit },
    limit: LimitDraft.from(setting.minutes),
  }
}

// Returns none if the date is to go by its weekday.
pub fn DateLimitDraft.read(self) -> DateLimit? {
  match @choice {
    :as_weekday => none
    :own_limit => DateLimit { minutes: @limit.read() }
    :no_limit => DateLimit { minutes: none }
  }
}

fn read_title(typed: Str) -> Text {
  title = unicode.trim(typed)
  if title.is_empty() { refuse("Give it a title.") }
  title
}

fn read_day(date: Date?, now: Minute) -> Int {
  day = date?.day_number() else refuse("Choose a date.")
  if (day - day_of(now)).abs() > max_years_away * 366 {
    refuse("Choose a date within {max_years_away} years of today.")
  }

  day
}

fn read_minute(date: Date?, of_day: TimeOfDay?, now: Minute) -> Minute {
  midnight(read_day(date, now)) + clock_time_from(of_day else refuse("Choose a time."))
}
