import test_tabs { css }
import ./pages { open_with_essay, open_with_session, sessions }

with test_tabs

test "an appointment takes free time, and returns the session that it covers" {
  tab = open_with_session()
  tab.click("Add appointment")
  tab.type("Title", "Shift")
  tab.type("From", "14:00")
  tab.type("Until", "13:00")
  tab.click("Save")
  expect tab.is_visible("The end has to be after the start, and no later than midnight.")
  tab.type("Until", "00:00")
  tab.click("Save")
  expect tab.is_visible("1h 30m of Essay went back to the list.") and sessions(tab).is_empty()
  expect tab.texts(css(".measure")) == ["Work 3h 20m", "Free 6h"]
  tab.click("Later days")
  expect tab.texts(css(".block")) == ["Lecture 10–12pm"]
}

test "a weekly appointment needs a day, and can be moved or deleted" {
  tab = open_with_essay()
  tab.click("Lecture, today, 10–12pm")
  tab.click("Mon")
  tab.click("Save")
  expect tab.is_visible("Choose at least one day.")
  tab.click("Tue")
  tab.click("Save")
  expect tab.texts(css(".heading small"))[..2] == ["9h open", "7h open"]
  tab.click("Lecture, tomorrow, 10–12pm")
  tab.click("Delete every week")
  expect tab.count(css(".block")) == 0
}

test "shorter study hours and a day off bring a warning" {
  tab = open_with_essay()
  tab.click("Study hours")
  tab.type("Mon, until", "14:00")
  tab.click("Tue")
  tab.click("Save")
  expect tab.is_visible("20 minutes short for Essay, due tomorrow at 12pm.")
}

test "a double click on an empty spot starts an appointment there" {
  tab = open_with_essay()
  wednesday = css(".day:nth-child(3)")
  tab.point_at(wednesday, 30.0, tab.bounding_box(wednesday).height * 6.7 / 11.0)
  tab.double_click(wednesday)
  expect (tab.value("Date"), tab.value("From"), tab.value("Until"))
    == ("2027-03-03", "14:30", "15:30")
}
