import test_tabs { css }
import ../rules/fixtures { at, homework, lecture_week, monday, pin, span, unplanned_essay }
import ./pages {
  headings, measures, notices, open_with, open_with_essay, open_with_session, sessions,
}

with test_tabs

test "the form suggests the next gap that's long enough" {
  tab = open_with_essay()
  for _ in 0..2 {
    tab.click("Plan Essay")
    tab.click("Save")
  }

  expect sessions(tab) == ["Essay 9–10am", "Essay 12–1:20pm"]
}

test "rescheduling holds a session to the same rules as dragging" {
  tab = open_with_session()
  tab.click(css(".session"))
  tab.click("Reschedule")
  for (field, typed, message) in [
    ("Length, hours", "4", "The estimate leaves only 3h 20m for this session."),
    ("Length, hours", "0", "The shortest useful sitting is 1h."),
    ("Start", "23:45", "A session has to end by midnight."),
    ("Length, minutes", "", "Give it a length."),
  ] {
    tab.type(field, typed)
    tab.click("Save")
    expect tab.is_visible(message)
  }

  tab.type("Start", "20:05")
  tab.type("Length, minutes", "70")
  tab.click("Save")
  expect sessions(tab) == ["Essay 8:05–9:15pm"]
}

test "rescheduling a session that's under way moves the whole of it, with no notice" {
  var (planner, essay) = unplanned_essay(estimate: 300, limit: 180)
  pin(edit planner, essay, span(monday, 700, 1000))
  tab = open_with(planner)
  expect measures(tab) == ["Work 3h", "Free 13h"]
  tab.press_in(css(".session"), "enter")
  tab.click("Reschedule")
  tab.type("Date", "2027-03-02")
  tab.type("Start", "09:00")
  tab.click("Save")
  expect tab.is_visible("Essay, tomorrow, 9am–12pm, placed by you") and notices(tab) == []
  expect measures(tab) == ["Work 5h", "Free 15h"] and headings(tab)[..2] == ["0m of 3h", "3h of 3h"]
}

test "the calendar turns to a session that's planned out of sight" {
  var planner = lecture_week()
  planner.add_assignment(homework("Thesis", 60, at(monday + 30, 900)))
  tab = open_with(planner)
  tab.click("Plan Thesis")
  tab.type("Date", "2027-03-17")
  tab.click("Save")
  expect tab.is_visible("Mar 15 – Mar 21, 2027") and sessions(tab) == ["Thesis 9–10am"]
}
