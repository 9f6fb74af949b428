import test_tabs { css, open_blank_tab, wait }
import ../rules/fixtures {
  at, dawn, friday, homework, hours, monday, pin, span, unplanned_essay, wednesday, with_essay,
}
import ../rules/timetable { Appointment }
import ./pages { headings, measures, open_with, open_with_session, sessions, shares }

with test_tabs

test "each day shows its blocks, its deadlines and its open time" {
  tab = open_with_session()
  expect tab.texts(css(".heading"))[..2] == ["Mon 1 5h 30m open", "Tue 2 9h open Due: Essay"]
  expect tab.texts(css(".day:first-child .block")) == ["Lecture 10am–12pm", "Essay 1–2:30pm"]
  expect tab.count(css(".day:nth-child(2) .due")) == 1
}

test "blocks, deadlines and the present are drawn at their times" {
  tab = open_with_session()
  days = tab.bounding_box(css("#days"))
  hour = days.height / 11.0
  expect tab.texts(css(".ruler span"))[0] == "8am" and tab.count(css(".ruler span")) == 11
  for (selector, hours_down) in [
    (".now", 1.0), (".appointment", 2.0), (".due", 4.0), (".session", 5.0),
  ] {
    expect (tab.bounding_box(css(selector)).y - days.y - hours_down * hour).abs() < 3.0
  }

  expect (tab.bounding_box(css(".session")).height - 1.5 * hour).abs() < 3.0
}

// A test can't read which of two things is drawn in front, so look at the picture for that.
test "a deadline that crosses a session shows on both sides of its words" {
  var (planner, essay) = unplanned_essay(estimate: 300)
  pin(edit planner, essay, span(wednesday, 1630, 1730))
  planner.add_assignment(homework("Quiz", 60, at(wednesday, 1700)))
  tab = open_with(planner)
  tab.resize(1366, 900)
  tab.screenshot("crossed-session")
  expect sessions(tab) == ["Essay 4:30–5:30pm"]
  block = tab.bounding_box(css(".session"))
  line = tab.bounding_box(css(".day:nth-child(3) .due"))
  flag = tab.bounding_box(css(".day:nth-child(3) .due span"))
  expect line.overlaps(block) and line.x < block.x
  expect flag.overlaps(line) and flag.x > block.x + 0.8 * block.width
}

test "the next week has the lecture again, and not the session" {
  tab = open_with_session()
  tab.click("Later days")
  expect tab.is_visible("Mar 8 – Mar 14, 2027")
  expect tab.texts(css(".block")) == ["Lecture 10am–12pm"]
  tab.click("Today")
  expect sessions(tab) == ["Essay 1–2:30pm"]
}

test "the calendar moves on at midnight" {
  set_time_limit(120s)
  tab = open_with_session()
  wait(15h)
  expect tab.is_visible("Mar 2 – Mar 8, 2027")
}

test "today is the reader's own" {
  tab = open_blank_tab()
  tab.set_time_zone("Pacific/Honolulu")
  tab.visit("/")
  expect tab.texts(css(".today h3")) == ["Sun 28"]
}

test "a reader with a 24-hour clock sees one" {
  tab = open_blank_tab()
  tab.set_language("en-GB")
  tab.visit("/")
  expect tab.texts(css(".appointment"))[1] == "Lunch 12:30–13:30"
}

test "appointments that overlap don't hide each other" {
  var (planner, _) = with_essay()
  planner.replace_appointment(
    none,
    Appointment { title: "Call", hours: hours(1100, 1300), repeat: :once(monday) },
    dawn,
  )
  boxes = open_with(planner).bounding_boxes(css(".appointment"))
  expect boxes.size == 2 and not boxes[0].overlaps(boxes[1])
}

test "only a deadline that's short is flagged in red" {
  var (planner, _) = with_essay()
  planner.add_assignment(homework("Lab", 420, at(monday, 1800)))
  tab = open_with(planner)
  expect tab.texts(css(".flag.short")) == ["Due: Essay"]
  expect tab.count(css(".due")) == 2 and tab.count(css(".due.short")) == 1
}

test "a session that she places may put its day over, and filling then goes round that day" {
  set_time_limit(120s)
  var (planner, _) = unplanned_essay(limit: 180)
  planner.fill(at(monday, 900))
  planner.add_assignment(homework("Reading", 240, at(friday, 1800)))
  tab = open_with(planner)
  filled = sessions(tab)
  tab.click("Plan Reading")
  tab.type("Date", "2027-03-02")
  tab.type("Start", "14:00")
  tab.type("Length, hours", "4")
  tab.click("Save")
  expect tab.is_visible("3h of Essay went back to the list.")
  expect headings(tab)[1] == "1h over 3h" and tab.texts(css(".over")) == ["1h over 3h"]
  expect measures(tab) == ["Work 14h", "Free 16h"]
  tab.click("Undo")
  expect sessions(tab) == filled and tab.is_disabled("Undo")
  tab.click("Redo")
  tab.click("Fill the rest")
  expect headings(tab)[..5] == ["3h of 3h", "1h over 3h", "3h of 3h", "3h of 3h", "1h of 3h"]
  expect tab.texts(css(".day:nth-child(2) .session")) == ["Reading 2–6pm"]
  expect shares(tab)[0] == "0m done 10h planned 0m unplanned"
}
