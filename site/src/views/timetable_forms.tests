import test_tabs { BrowserTab, css }
import ../rules/fixtures { at, monday, morning_essay, span }
import ../rules/planner { Placement }
import ./pages {
  measures, open_with, open_with_essay, open_with_session, sessions, shares, warnings,
}

with test_tabs

test "an appointment takes free time, and returns the session that it covers" {
  tab = open_with_session()
  tab.click("Add appointment")
  tab.type("Title", "Shift")
  tab.type("From", "14:00")
  tab.type("Until", "13:00")
  tab.click("Save")
  expect tab.is_visible("The end has to be after the start, and no later than midnight.")
  tab.type("Until", "00:00")
  tab.click("Save")
  expect tab.is_visible("1h 30m of Essay went back to the list.") and sessions(tab).is_empty()
  expect tab.texts(css(".measure")) == ["Work 3h 20m", "Free 6h"]
  tab.click("Later days")
  expect tab.texts(css(".block")) == ["Lecture 10am–12pm"]
}

test "a weekly appointment needs a day, and can be moved or deleted" {
  tab = open_with_essay()
  tab.click("Lecture, today, 10am–12pm")
  tab.click("Mon")
  tab.click("Save")
  expect tab.is_visible("Choose at least one day.")
  tab.click("Tue")
  tab.click("Save")
  expect tab.texts(css(".heading small"))[..2] == ["9h open", "7h open"]
  tab.click("Lecture, tomorrow, 10am–12pm")
  tab.click("Delete every week")
  expect tab.count(css(".block")) == 0
}

test "shorter study hours and a day off bring a warning" {
  tab = open_with_essay()
  tab.click("Study hours")
  tab.type("Mon, until", "14:00")
  tab.click("Tue")
  tab.click("Save")
  expect tab.is_visible("20 minutes short for Essay, due tomorrow at 12pm.")
}

test "a double click on an empty spot starts an appointment there" {
  tab = open_with_essay()
  wednesday = css(".day:nth-child(3)")
  tab.point_at(wednesday, 30.0, tab.bounding_box(wednesday).height * 6.7 / 11.0)
  tab.double_click(wednesday)
  expect (tab.value("Date"), tab.value("From"), tab.value("Until"))
    == ("2027-03-03", "14:30", "15:30")
}

fn add_call(tab: BrowserTab, from: Str = "09:30", until: Str = "10:30") {
  tab.click("Add appointment")
  tab.type("Title", "Call")
  tab.type("From", from)
  tab.type("Until", until)
  tab.click("Save")
}

test "an appointment sends back only the rest of a session that's under way" {
  tab = open_with(morning_essay(is_pinned: each(true, false)).0)
  add_call(tab)
  expect sessions(tab) == ["Essay 7–9am"] and tab.is_visible("1h of Essay went back to the list.")
  expect shares(tab) == ["0m done 2h planned 1h unplanned"]
  expect measures(tab) == ["Work 1h", "Free 2h"] and warnings(tab) == []
  tab.click("Undo")
  expect tab.texts(css(".block")) == ["Essay 7–10am"]
}

test "she's asked how an interrupted session went" {
  tab = open_with(morning_essay().0)
  add_call(tab)
  expect tab.is_visible("How did Essay go today, 7–9am?")
  tab.click("Missed")
  expect shares(tab) == ["0m done 0m planned 3h unplanned"]
  expect tab.is_visible("60 minutes short for Essay, due today at 12pm.")
  tab.click("Undo")
  tab.click("Done")
  expect shares(tab) == ["2h done 0m planned 1h unplanned"]
}

test "an appointment that's over leaves a session that's under way" {
  tab = open_with(morning_essay().0)
  add_call(tab, from: "07:30", until: "08:30")
  expect tab.texts(css(".block")) == ["Essay 7–10am", "Call 7:30–8:30am"]
}

test "a session that starts this minute goes back whole" {
  var (planner, essay, id) = morning_essay()
  later = Placement { assignment: essay, span: span(monday, 900, 1200), moving: id }
  planner.place(later, at(monday, 900))
  tab = open_with(planner)
  add_call(tab)
  expect sessions(tab) == [] and tab.is_visible("3h of Essay went back to the list.")
  expect tab.is_visible("60 minutes short for Essay, due today at 12pm.")
}
