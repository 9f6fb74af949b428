// How the page writes times and lengths of time.
import locale
import ./rules/planner { Refusal }
import ./rules/spans { Span, Weekday, date_of, day_of, time_of, weekday_of }

pub fn length(minutes: Int) -> Text {
  if minutes < 60 { return "{minutes}m" }
  if minutes % 60 == 0 { "{minutes / 60}h" } else { "{minutes / 60}h {minutes % 60}m" }
}

expect [0, 59, 60, 135].map(it => length(it)) == ["0m", "59m", "1h", "2h 15m"]

// Writes "2:30pm", or "14:30" if the reader does. The locale's own form is too wide for a block.
pub fn clock(minute: Int) -> Text {
  of_day = time_of(minute)
  minutes = ":{of_day.minute.zero_pad(2)}"
  if locale.time(time_of(13 * 60)).contains("13") { return "{of_day.hour}{minutes}" }

  hour = (of_day.hour + 11) % 12 + 1
  half = if of_day.hour < 12 { "am" } else { "pm" }
  if of_day.minute == 0 { "{hour}{half}" } else { "{hour}{minutes}{half}" }
}

// The start has no "am" or "pm" if it's in the same half of the day as the end.
pub fn range(span: Span) -> Text {
  (from, to) = (clock(span.start), clock(span.end))
  if span.minutes() < 12 * 60 and from.ends_with("am") == to.ends_with("am") {
    "{from.replace("am", "").replace("pm", "")}–{to}"
  } else {
    "{from}–{to}"
  }
}

// The locale counts Monday as 1.
pub fn weekday_name(of_week: Weekday, short: Bool = true) -> Text {
  locale.weekday_name(of_week + 1, short: short)
}

pub fn weekday(day: Int) -> Text { weekday_name(weekday_of(day)) }

// Names a day as it would be in the middle of a sentence.
pub fn day_name(day: Int, today: Int) -> Text {
  match day - today {
    -1 => "yesterday"
    0 => "today"
    1 => "tomorrow"
    -180..=180 => "{weekday(day)}, {locale.date(date_of(day), :month_and_day)}"
    else => locale.date(date_of(day))
  }
}

pub fn moment(minute: Int, today: Int) -> Text {
  "{day_name(day_of(minute), today)} at {clock(minute)}"
}

pub fn when(span: Span, today: Int) -> Text {
  "{day_name(day_of(span.start), today)}, {range(span)}"
}

pub fn reason(refusal: Refusal) -> Text {
  match refusal {
    :gone => "That has since been changed or removed."
    :in_the_past => "That time has passed."
    :past_midnight => "A session has to end by midnight."
    :after_deadline => "That's after the deadline."
    :clash(title) => "That overlaps {title}."
    :too_short(shortest) => "The shortest useful sitting is {length(shortest)}."
    :too_long(0) => "All of this assignment is already done or planned."
    :too_long(available) => "The estimate leaves only {length(available)} for this session."
    :estimate_too_low(least) =>
      "The estimate has to cover the {length(least)} that you've done or placed."
    :mark_out_of_range(longest) => "You can record from 0m to {length(longest)} for this session."
    :over_estimate(available, has_other_plans) => {
      or_else = if has_other_plans { ", or shorten or remove another of its sessions" } else { "" }
      "{reason(:too_long(available))} Raise the estimate to record more{or_else}."
    }
  }
}
