import ./fixtures { at, dawn, monday, pin, span, split, tuesday, with_essay }

test "an assignment is split into sessions, and only the last may be short" {
  var (planner, essay) = with_essay()
  pin(edit planner, essay, span(monday, 900, 1000))
  expect pin(edit planner, essay, span(monday, 1500, 1520)) fails :too_short(60)
  pin(edit planner, essay, span(tuesday, 1000, 1200))
  expect split(planner, essay) == (0, 180, 20)
  expect pin(edit planner, essay, span(monday, 1500, 1521)) fails :too_long(20)
  pin(edit planner, essay, span(monday, 1500, 1520))
  expect split(planner, essay) == (0, 200, 0)
}

test "a session can't go in the past, past its deadline, or over an appointment or a session of hers" {
  var (planner, essay) = with_essay()
  pin(edit planner, essay, span(monday, 1300, 1400))
  overnight = Span.lasting(at(monday, 2330), 60)
  expect pin(edit planner, essay, span(monday, 559, 700)) fails :in_the_past
  expect pin(edit planner, essay, span(tuesday, 1101, 1201)) fails :after_deadline
  expect pin(edit planner, essay, overnight) fails :past_midnight
  expect pin(edit planner, essay, span(monday, 901, 1001)) fails :clash("Lecture")
  expect pin(edit planner, essay, span(monday, 1359, 1500)) fails :clash("Essay")
}

test "a session can be stretched over its own time, and removed" {
  var (planner, essay) = with_essay()
  id = pin(edit planner, essay, span(monday, 1300, 1600))
  stretched = Placement { assignment: essay, span: span(monday, 1300, 1620), moving: id }
  expect planner.place(stretched, dawn) == id
  expect split(planner, essay) == (0, 200, 0)
  planner.remove_session(id)
  expect split(planner, essay) == (0, 0, 200)
  expect planner.place(stretched, dawn) fails :gone
}

test "a saved planner is read back, unless it breaks a rule" {
  var (planner, essay) = with_essay()
  pin(edit planner, essay, span(monday, 1300, 1600))
  saved = json.encode(planner)
  expect json.try_decode<Planner>(saved) == planner
  expect json.try_decode<Planner>(saved.replace(`"estimate":200`, `"estimate":179`)) is none
}

test "each of the planner's rules is checked as it's read" {
  var (planner, essay) = with_essay()
  pin(edit planner, essay, span(monday, 1300, 1400))
  pin(edit planner, essay, span(monday, 1400, 1500))
  saved = json.encode(planner)
  for (part, allowed, broken) in [
    ("\"start\":{at(monday, 1400)}", at(monday, 1401), at(monday, 1359)),
    ("\"due\":{at(tuesday, 1200)}", at(monday, 1500), at(monday, 1459)),
    ("\"assignment\":{essay}", essay, essay + 1),
    ("\"next_id\":{essay + 3}", essay + 4, essay + 2),
  ] {
    (name, _) = part.cut(':')
    expect json.try_decode<Planner>(saved.replace(part, "{name}:{allowed}")) is not none
    expect json.try_decode<Planner>(saved.replace(part, "{name}:{broken}")) is none
  }
}
