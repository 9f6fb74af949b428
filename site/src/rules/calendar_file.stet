// Writes the sessions to come as an iCalendar file (RFC 5545), for a phone's calendar.
import ./planner { Planner }
import ./spans { Minute, date_of, day_of, time_of }

const max_line_bytes = 75

// The times have no zone, so a calendar takes them as local. `written` is a minute in UTC.
pub fn write(planner: Planner, now: Minute, written: Minute) -> Text {
  var lines: List<Text> = ["BEGIN:VCALENDAR", "VERSION:2.0", "PRODID:-//Tasks Into Free Hours//EN"]
  for session in planner.sessions_in_order() {
    if not session.is_planned() or session.span.end <= now { continue }
    lines += [
      "BEGIN:VEVENT",
      "UID:free-hours-{session.assignment}-{session.span.start}",
      "DTSTAMP:{stamp(written)}Z",
      "DTSTART:{stamp(session.span.start)}",
      "DTEND:{stamp(session.span.end)}",
      "SUMMARY:{escaped(planner.assignments[session.assignment].title)}",
      "END:VEVENT",
    ]
  }

  lines.push("END:VCALENDAR")
  lines.map(line => folded(line)).join("")
}

fn stamp(minute: Minute) -> Text {
  (date, time) = ("{date_of(day_of(minute))}", time_of(minute))
  "{date.replace("-", "")}T{time.hour.zero_pad(2)}{time.minute.zero_pad(2)}00"
}

fn escaped(text: Str) -> Text {
  text
    .replace(`\`, `\\`)
    .replace(";", `\;`)
    .replace(",", `\,`)
    .replace("\r", "")
    .replace("\n", `\n`)
}

// A long line goes on in the next, after a space.
fn folded(line: Str) -> Text {
  var pieces = List<Text>(), rest = line
  while not rest.is_empty() {
    piece = rest.first_bytes(max_line_bytes - 1)
    pieces.push(piece)
    rest = rest[piece.size..]
  }

  pieces.join("\r\n ") + "\r\n"
}

expect escaped("a,b;c\\d\n") == `a\,b\;c\\d\n`
expect folded("a" + "é".repeat(37)) == "a{"é".repeat(36)}\r\n é\r\n"
