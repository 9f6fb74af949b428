import ./fixtures {
  all_in_pencil, at, dawn, hours, monday, morning_essay, penciled_tuesday, pin, span, tuesday,
  unplanned_essay, wednesday,
}

fn all_times(planner: Planner) -> List<Span> { planner.sessions_in_order().map(it => it.span) }

fn id_at(planner: Planner, start: Minute) -> Int {
  planner.sessions.keys().filter(id => planner.sessions[id].span.start == start)[0]
}

test "a day's load is its unmarked sessions, and the minutes worked in its marked ones" {
  var (planner, essay, id) = morning_essay()
  planner.edit_assignment(essay, Assignment { ..planner.assignments[essay], estimate: 300 }, dawn)
  pin(edit planner, essay, span(monday, 1100, 1130))
  expect (planner.load(monday), planner.load(tuesday)) == (210, 0)

  // The hour that's done ahead of time is off the calendar.
  planner.mark(id, 180, at(monday, 900))
  expect planner.load(monday) == 150
  planner.mark(id, 0, at(monday, 900))
  expect planner.load(monday) == 30
}

test "a lower limit sends back whole sessions, latest first, until the day is within it" {
  (morning, afternoon) = (span(tuesday, 900, 1100), span(tuesday, 1400, 1500))
  for (limit, kept) in [(180, 2), (179, 1), (120, 1), (119, 0), (60, 0)] {
    var (planner, _) = penciled_tuesday()
    if each(true, false) {
      planner.set_weekday_limits([some(limit); 7], dawn)
    } else {
      planner.set_date_limit(tuesday, DateLimit { minutes: limit }, dawn)
    }

    expect all_times(planner) == [morning, afternoon][..kept]
  }
}

test "a limit spares a session that has begun, and one that starts this minute hasn't" {
  for (now, kept) in [(at(tuesday, 900), 0), (at(tuesday, 901), 1)] {
    var (planner, _) = penciled_tuesday()
    planner.set_weekday_limits([some(0); 7], now)
    expect planner.sessions.size == kept
  }
}

test "a date's own setting outranks its weekday's, until it's put back" {
  var (planner, _) = penciled_tuesday()
  planner.set_date_limit(tuesday, DateLimit { minutes: none }, dawn)
  planner.set_weekday_limits([some(150); 7], dawn)
  expect planner.timetable.limit_on(tuesday) is none and planner.load(tuesday) == 180
  expect planner.timetable.limit_on(tuesday + 7) == 150
  expect json.try_decode<Planner>(json.encode(planner)) == planner
  planner.set_date_limit(tuesday, none, dawn)
  expect planner.timetable.limit_on(tuesday) == 150 and planner.load(tuesday) == 120
  expect planner.set_date_limit(monday, none, at(tuesday, 0)) fails :in_the_past
}

test "a session that she places, moves or stretches may go over, and penciled ones go back" {
  var (planner, essay) = penciled_tuesday()
  id = pin(edit planner, essay, span(wednesday, 1600, 1700))
  expect planner.load(tuesday) == 180
  planner.place(Placement { assignment: essay, span: span(tuesday, 1600, 1700), moving: id }, dawn)
  expect all_times(planner) == [span(tuesday, 900, 1100), span(tuesday, 1600, 1700)]
  planner.place(Placement { assignment: essay, span: span(tuesday, 1600, 2000), moving: id }, dawn)
  expect all_times(planner) == [span(tuesday, 1600, 2000)]
}

test "what a session replaces doesn't count against its day" {
  var (planner, essay) = penciled_tuesday()
  pin(edit planner, essay, span(tuesday, 1000, 1200))
  expect all_times(planner) == [span(tuesday, 1000, 1200), span(tuesday, 1400, 1500)]
  moving = id_at(planner, at(tuesday, 1000))
  planner.place(Placement { assignment: essay, span: span(tuesday, 900, 1100), moving }, dawn)
  expect all_times(planner) == [span(tuesday, 900, 1100), span(tuesday, 1400, 1500)]
}

test "a day that a mark puts over keeps its sessions, until a change that's about that day" {
  var (pinned, essay) = unplanned_essay(limit: 180)
  early = pin(edit pinned, essay, span(monday, 600, 800))
  pin(edit pinned, essay, span(monday, 1400, 1600))
  var planner = all_in_pencil(pinned)
  now = at(monday, 900)
  planner.mark(early, 0, now)
  planner.mark(early, 120, now)
  visit = Appointment { title: "Visit", hours: hours(1000, 1100), repeat: :once(monday) }
  planner.replace_appointment(none, visit, now)
  planner.set_date_limit(tuesday, DateLimit { minutes: 60 }, now)
  pin(edit planner, essay, span(tuesday, 900, 1100))
  expect planner.load(monday) == 240
  expect Backup.read(json.encode(planner), now)?.planner == planner
  planner.set_weekday_limits([some(180); 7], now)
  expect planner.load(monday) == 120
}

test "a saved limit has to be from 0 to 24 hours" {
  saved = json.encode(unplanned_essay(limit: 180).0)
  for (limit, is_read) in [(-1, false), (0, true), (1440, true), (1441, false)] {
    expect (json.try_decode<Planner>(saved.replace("[180,", "[{limit},")) is not none) == is_read
  }
}
