// Follows the worked example in README.md, step by step. Change the two together.
import test_tabs { css, open_blank_tab, wait }
import ./rules/fixtures { monday }
import ./rules/spans { date_of }
import ./views/pages { headings, measures, notices, sessions, shares, warnings }

with test_tabs

test "the worked example runs as shown, on each day of the week, early or late" {
  set_time_limit(120s)

  // She opens the page at that hour, that many days after Monday.
  (day, hour) = each((1, 0), (2, 8), (3, 11), (4, 14), (5, 17), (6, 20), (7, 23))
  tab = open_blank_tab()
  wait(24h * day + 1h * (hour - 9))
  tab.visit("/")
  tomorrow = "{date_of(monday + day + 1)}"

  tab.click("Start my own")
  tab.click("Clear it all")

  tab.click("Study hours")
  tab.click(["Mon", "Tue", "Wed", "Thu", "Fri", "Sat", "Sun"][day % 7])
  tab.click("Save")
  expect headings(tab)[..2] == ["0m open", "9h open"]

  tab.click("Add appointment")
  tab.type("Title", "Shift")
  tab.type("From", "13:00")
  tab.type("Until", "18:00")
  tab.type("Date", tomorrow)
  tab.click("Save")
  expect headings(tab)[1] == "4h open"

  tab.click("Add assignment")
  tab.type("Title", "Essay")
  tab.type("Estimate, hours", "3")
  tab.type("Due on", tomorrow)
  tab.type("Due at", "18:00")
  tab.click("Save")
  expect shares(tab) == ["0m done 0m planned 3h unplanned"]
  expect measures(tab) == ["Work 3h", "Free 4h"] and tab.texts(css(".verdict")) == ["1h spare"]

  tab.click("Fill the rest")
  expect sessions(tab) == ["Essay 9–11am", "Essay 11:15am–12:15pm"]
  expect notices(tab) == ["Everything has a place before its deadline."]

  tab.click("Essay, tomorrow, 9–11am, penciled in")
  tab.click("Missed")
  expect notices(tab)[0] == "2h of Essay went back to the list."
  expect shares(tab) == ["0m done 1h planned 2h unplanned"]
  expect warnings(tab)
    == ["60 minutes short for Essay, due tomorrow at 6pm. You have 3h of work and 2h free."]

  tab.click("Shift, tomorrow, 1–6pm")
  tab.type("From", "14:00")
  tab.click("Save")
  expect warnings(tab) == []
  tab.click("Fill the rest")
  expect sessions(tab) == ["Essay missed", "Essay 11am–2pm"]
}
