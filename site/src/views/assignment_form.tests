import test_tabs { BrowserTab, css, open_tab }
import ../rules/fixtures {
  at, dawn, early_essay, homework, lecture_week, monday, morning_essay, pin, span, tuesday,
  unplanned_essay,
}
import ./pages {
  headings, measures, notices, open_with, open_with_essay, open_with_session, sessions, shares,
  warnings,
}

with test_tabs

test "a new assignment takes its place by deadline, and warns at once if it can't fit" {
  tab = open_with_essay()
  tab.click("Add assignment")
  tab.type("Title", " Quiz ")
  tab.type("Estimate, hours", "")
  tab.type("Estimate, minutes", "97")
  tab.type("Due on", "2027-03-01")
  tab.type("Due at", "12:30")
  tab.click("Save")
  expect tab.texts(css(".assignment h3")) == ["Quiz", "Essay"]
  expect tab.is_visible("7 minutes short for Quiz, due today at 12:30pm.")
}

test "each mistake is explained, and nothing is saved" {
  tab = open_with_essay()
  for (field, typed, message) in [
    ("Title", "  ", "Give it a title."),
    ("Estimate, hours", "0", "Give an estimate from 1 minute to 1000 hours."),
    ("Shortest useful sitting, minutes", "", "Give a shortest sitting from 1 minute to 24 hours."),
    ("Due on", "", "Choose a date."),
    ("Due on", "2027-02-28", "That deadline has already passed."),
    ("Due on", "9027-03-01", "Choose a date within 5 years of today."),
    ("Due at", "", "Choose a time."),
    ("Done off the calendar, hours", "3", "You've done more than the estimate, so raise that too."),
  ] {
    tab.click("Add assignment")
    expect tab.value("Title") == "" and tab.count(css("dialog .alert")) == 0
    tab.type("Title", "Quiz")
    tab.type(field, typed)
    tab.click("Save")
    expect tab.is_visible(message)
    tab.click("Cancel")
  }

  expect shares(tab).size == 1
}

test "a length's field takes no minus sign, so the form stays open and nothing is saved" {
  tab = open_with(early_essay(limit: 180).0)
  saved = tab.stored(:local, "planner")
  tab.click("Edit Essay")
  tab.type("Estimate, hours", "-1")
  tab.click("Save")
  expect tab.is_visible("Edit assignment") and tab.count(css("dialog .alert")) == 0
  expect tab.stored(:local, "planner") == saved
}

test "an estimate has to cover her sessions, but an earlier deadline returns them" {
  tab = open_with_session()
  tab.click("Edit Essay")
  tab.type("Estimate, hours", "1")
  tab.click("Save")
  expect tab.is_visible("The estimate has to cover the 1h 30m that you've done or placed.")
  tab.type("Due on", "2027-03-01")
  tab.click("Save")
  expect tab.is_visible("1h 30m of Essay went back to the list.")
  expect shares(tab) == ["0m done 0m planned 1h 20m unplanned"]
}

test "an earlier deadline sends back only the rest of a session that's under way" {
  tab = open_with(morning_essay().0)
  tab.click("Edit Essay")
  tab.type("Due at", "09:30")
  tab.click("Save")
  expect sessions(tab) == ["Essay 7–9am"] and tab.is_visible("1h of Essay went back to the list.")
  expect measures(tab) == ["Work 1h", "Free 30m"]
  expect tab.is_visible("30 minutes short for Essay, due today at 9:30am.")
}

fn set_shortest_sitting(tab: BrowserTab, minutes: Int) {
  tab.click("Edit Essay")
  tab.type("Shortest useful sitting, minutes", "{minutes}")
  tab.click("Save")
}

test "raising the shortest sitting sends back all of the pencil, and lowering it doesn't" {
  tab = open_with(early_essay().0)
  tab.click("Fill the rest")
  set_shortest_sitting(tab, 20)
  expect sessions(tab) == ["Essay 6–8am", "Essay 9–11am", "Essay 11:15am–12:15pm"]
  set_shortest_sitting(tab, 25)
  expect sessions(tab) == ["Essay 6–8am"] and tab.is_visible("3h of Essay went back to the list.")
}

test "finishing clears an assignment's plans and its deadline" {
  tab = open_with_session()
  tab.click("Finish Essay")
  expect shares(tab) == ["3h 20m done 0m planned 0m unplanned"]
  expect tab.count(css(".session, .deadline, .due")) == 0
}

// The essay's one session has used two of today's three hours, and the quiz needs all three.
fn open_with_essay_and_quiz() -> BrowserTab {
  var (planner, _, _) = early_essay(estimate: 120, limit: 180)
  planner.add_assignment(homework("Quiz", 180, at(monday, 1800)))
  open_with(planner)
}

test "finishing keeps today's work in its load, and so keeps a true warning" {
  tab = open_with_essay_and_quiz()
  tab.click("Finish Essay")
  expect tab.is_visible("Essay, today, 6–8am, done") and tab.is_visible("Essay is finished.")
  expect shares(tab)[1] == "2h done 0m planned 0m unplanned" and headings(tab)[0] == "2h of 3h"
  expect tab.is_visible("120 minutes short for Quiz, due today at 6pm.")
  tab.click("Fill the rest")
  expect shares(tab)[0] == "0m done 1h planned 2h unplanned"
  expect tab.is_visible("Penciled in all that fits. There's no room for 2h.")
}

test "a lower mark brings back a finished assignment's work and its deadline" {
  tab = open_with_essay_and_quiz()
  tab.click("Finish Essay")
  expect tab.texts(css(".deadline h3")) == ["Quiz"]
  tab.press_in(css(".session"), "enter")
  tab.click("Half done")
  expect shares(tab)[1] == "1h done 0m planned 1h unplanned" and headings(tab)[0] == "1h of 3h"
  expect tab.texts(css(".deadline h3")) == ["Quiz", "Essay"]
  expect measures(tab)[2..] == ["Work 4h", "Free 14h"]
  expect tab.is_visible("60 minutes short for Quiz, due today at 6pm.")
}

test "finishing ends a session that's under way and removes one to come, in one step of Undo" {
  var (planner, essay) = unplanned_essay(estimate: 300, limit: 180)
  pin(edit planner, essay, span(monday, 700, 1000))
  pin(edit planner, essay, span(tuesday, 900, 1000))
  planner.add_assignment(homework("Quiz", 180, at(monday, 1800)))
  tab = open_with(planner)
  tab.click("Finish Essay")
  expect tab.is_visible("Essay, today, 7–9am, done") and sessions(tab) == ["Essay 2h done"]
  expect shares(tab)[1] == "5h done 0m planned 0m unplanned" and headings(tab)[0] == "2h of 3h"
  expect tab.is_visible("120 minutes short for Quiz, due today at 6pm.")
  tab.click("Undo")
  expect sessions(tab) == ["Essay 7–10am", "Essay 9–10am"] and tab.is_disabled("Undo")
  expect shares(tab)[1] == "0m done 4h planned 1h unplanned"
}

test "deleting takes the minutes that she worked out of today's load, in one step of Undo" {
  tab = open_with_essay_and_quiz()
  tab.click("Done")
  tab.click("Edit Essay")
  tab.click("Delete")
  expect tab.is_visible("Deleted, with its sessions. Undo brings it back.")
  expect headings(tab)[0] == "0m of 3h" and warnings(tab) == []
  tab.click("Undo")
  expect tab.is_visible("Essay, today, 6–8am, done") and headings(tab)[0] == "2h of 3h"
  expect tab.is_visible("120 minutes short for Quiz, due today at 6pm.")
}

test "deleting closes the form in every tab, and can be undone" {
  tab = open_with_session()
  other = open_tab("/")
  other.click("Edit Essay")
  tab.click("Edit Essay")
  tab.click("Delete")
  expect sessions(tab).is_empty() and other.count(css("dialog")) == 0
  tab.click("Undo")
  expect sessions(tab) == ["Essay 1–2:30pm"]
}

test "a form that was left open doesn't erase work that's done in another tab" {
  tab = open_with_session()
  other = open_tab("/")
  tab.click("Edit Essay")
  other.click(css(".session"))
  other.click("Done")
  tab.type("Title", "Long essay")
  tab.click("Save")
  expect shares(other) == ["1h 30m done 0m planned 1h 50m unplanned"]
  expect tab.is_visible("Another tab has changed this. Cancel, and open it again.")

  tab.click("Cancel")
  tab.click("Edit Essay")
  tab.type("Title", "Long essay")
  tab.click("Save")
  expect other.texts(css(".assignment h3")) == ["Long essay"]
}

test "an overdue assignment can be edited without moving its deadline" {
  var planner = lecture_week()
  planner.add_assignment(homework("Quiz", 45, dawn))
  tab = open_with(planner)
  tab.click("Edit Quiz")
  tab.type("Done off the calendar, minutes", "20")
  tab.click("Save")
  expect tab.is_visible("25 minutes short for Quiz, due today at 6am.")
}
