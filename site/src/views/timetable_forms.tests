import test_tabs { BrowserTab, css, wait }
import ../rules/fixtures {
  all_in_pencil, at, early_essay, homework, monday, morning_essay, penciled_tuesday, pin, span,
  tuesday, unplanned_essay, wednesday,
}
import ../rules/planner { Placement }
import ../rules/timetable { DateLimit }
import ./pages {
  headings, measures, notices, open_with, open_with_essay, open_with_session, sessions, shares,
  warnings,
}

with test_tabs

test "an appointment takes free time, and returns the session that it covers" {
  tab = open_with_session()
  tab.click("Add appointment")
  tab.type("Title", "Shift")
  tab.type("From", "14:00")
  tab.type("Until", "13:00")
  tab.click("Save")
  expect tab.is_visible("The end has to be after the start, and no later than midnight.")
  tab.type("Until", "00:00")
  tab.click("Save")
  expect tab.is_visible("1h 30m of Essay went back to the list.") and sessions(tab).is_empty()
  expect tab.texts(css(".measure")) == ["Work 3h 20m", "Free 6h"]
  tab.click("Later days")
  expect tab.texts(css(".block")) == ["Lecture 10am–12pm"]
}

test "an appointment that covers two assignments' sessions returns both, with one notice" {
  var (planner, essay) = unplanned_essay(estimate: 300)
  pin(edit planner, essay, span(tuesday, 900, 1100))
  quiz = planner.add_assignment(homework("Quiz", 60, at(tuesday, 1800)))
  pin(edit planner, quiz, span(tuesday, 1100, 1130))
  tab = open_with(planner)
  tab.click("Add appointment")
  tab.type("Title", "Call")
  tab.type("Date", "2027-03-02")
  tab.type("From", "10:45")
  tab.type("Until", "11:15")
  tab.click("Save")
  expect sessions(tab) == []
  expect notices(tab) == ["2h of Essay and 30m of Quiz went back to the list."]
}

test "a weekly appointment needs a day, and can be moved or deleted" {
  tab = open_with_essay()
  tab.click("Lecture, today, 10am–12pm")
  tab.click("Mon")
  tab.click("Save")
  expect tab.is_visible("Choose at least one day.")
  tab.click("Tue")
  tab.click("Save")
  expect tab.texts(css(".heading small"))[..2] == ["9h open", "7h open"]
  tab.click("Lecture, tomorrow, 10am–12pm")
  tab.click("Delete every week")
  expect tab.count(css(".block")) == 0
}

test "shorter study hours and a day off bring a warning" {
  tab = open_with_essay()
  tab.click("Study hours")
  tab.type("Mon, until", "14:00")
  tab.click("Tue")
  tab.click("Save")
  expect tab.is_visible("20 minutes short for Essay, due tomorrow at 12pm.")
}

test "a double click on an empty spot starts an appointment there" {
  tab = open_with_essay()
  column = css(".day:nth-child(3)")
  tab.point_at(column, 30.0, tab.bounding_box(column).height * 6.7 / 11.0)
  tab.double_click(column)
  expect (tab.value("Date"), tab.value("From"), tab.value("Until"))
    == ("2027-03-03", "14:30", "15:30")
}

fn add_call(tab: BrowserTab, from: Str = "09:30", until: Str = "10:30") {
  tab.click("Add appointment")
  tab.type("Title", "Call")
  tab.type("From", from)
  tab.type("Until", until)
  tab.click("Save")
}

test "an appointment sends back only the rest of a session that's under way" {
  (placed, _, _) = morning_essay()
  tab = open_with(each(placed, all_in_pencil(placed)))
  add_call(tab)
  expect sessions(tab) == ["Essay 7–9am"] and tab.is_visible("1h of Essay went back to the list.")
  expect shares(tab) == ["0m done 2h planned 1h unplanned"]
  expect measures(tab) == ["Work 1h", "Free 2h"] and warnings(tab) == []
  tab.click("Undo")
  expect tab.texts(css(".block")) == ["Essay 7–10am"]
}

test "she's asked how an interrupted session went" {
  tab = open_with(morning_essay().0)
  add_call(tab)
  expect tab.is_visible("How did Essay go today, 7–9am?")
  tab.click("Missed")
  expect shares(tab) == ["0m done 0m planned 3h unplanned"]
  expect tab.is_visible("60 minutes short for Essay, due today at 12pm.")
  tab.click("Undo")
  tab.click("Done")
  expect shares(tab) == ["2h done 0m planned 1h unplanned"]
}

test "an appointment that's over leaves a session that's under way" {
  tab = open_with(morning_essay().0)
  add_call(tab, from: "07:30", until: "08:30")
  expect tab.texts(css(".block")) == ["Essay 7–10am", "Call 7:30–8:30am"]
}

test "a session that starts this minute goes back whole" {
  var (planner, essay, id) = morning_essay()
  later = Placement { assignment: essay, span: span(monday, 900, 1200), moving: id }
  planner.place(later, at(monday, 900))
  tab = open_with(planner)
  add_call(tab)
  expect sessions(tab) == [] and tab.is_visible("3h of Essay went back to the list.")
  expect tab.is_visible("60 minutes short for Essay, due today at 12pm.")
}

fn set_limit(tab: BrowserTab, name: Str, hours: Str, minutes: Str = "") {
  tab.click("Study hours")
  tab.type("Limit for {name}, hours", hours)
  tab.type("Limit for {name}, minutes", minutes)
  tab.click("Save")
}

test "one entry limits every day, in one step of Undo, and filling keeps to it" {
  tab = open_with(unplanned_essay().0)
  tab.click("Study hours")
  expect tab.is_visible(
    "Your free time is these hours, less your appointments, up to any daily limit."
  )
  tab.type("Limit for every day, hours", "3")
  tab.click("Save")
  expect measures(tab) == ["Work 10h", "Free 15h"]
  tab.click("Undo")
  expect headings(tab).all(it => it == "9h open") and tab.is_disabled("Undo")
  tab.click("Redo")
  tab.click("Fill the rest")
  for _ in 0..2 {
    expect headings(tab)[..5] == ["3h of 3h", "3h of 3h", "3h of 3h", "1h of 3h", "0m of 3h"]
    expect measures(tab) == ["Work 10h", "Free 15h"] and tab.count(css(".over")) == 0
    tab.reload()
  }
}

test "a blank limit is none, and the entry for every day shows only what all seven share" {
  tab = open_with(unplanned_essay(limit: 180).0)
  tab.click("Study hours")
  expect tab.value("Limit for every day, hours") == "3"
  tab.type("Limit for Tue, hours", "")
  tab.type("Limit for Tue, minutes", "")
  expect tab.value("Limit for every day, hours") == ""
  tab.click("Save")
  expect headings(tab)[..3] == ["0m of 3h", "9h open", "0m of 3h"]
}

fn limit_fields(tab: BrowserTab, label: Str) -> (Text, Text) {
  (tab.value("{label}, hours"), tab.value("{label}, minutes"))
}

test "erasing the 3 of a 3h limit leaves no limit, and sends nothing back" {
  tab = open_with(early_essay(limit: 180).0)
  tab.click("Fill the rest")
  filled = sessions(tab)
  tab.click("Study hours")
  tab.type("Limit for every day, hours", "")
  tab.click("Save")
  expect sessions(tab) == filled and measures(tab) == ["Work 3h", "Free 45h"]
  expect headings(tab).all(it => it.ends_with(" open"))
}

test "a limit opens with a part that's zero left blank, and is kept if it's saved untouched" {
  set_time_limit(120s)
  (limit, fields) = each((180, ("3", "")), (45, ("", "45")), (150, ("2", "30")), (0, ("0", "")))
  var (planner, _) = unplanned_essay(limit: limit)
  planner.set_date_limit(tuesday, DateLimit { minutes: limit }, at(monday, 900))
  tab = open_with(planner)
  tab.click("Study hours")
  for name in ["every day", "Mon", "Tue", "Wed", "Thu", "Fri", "Sat", "Sun"] {
    expect limit_fields(tab, "Limit for {name}") == fields
  }

  tab.click("Save")
  tab.click("Tue 2, set its limit")
  expect limit_fields(tab, "Limit") == fields
  tab.click("Save")
  expect tab.count(css("dialog")) == 0 and tab.is_disabled("Undo")
}

test "a lower limit sends back the latest penciled session" {
  tab = open_with(penciled_tuesday().0)
  set_limit(tab, "Tue", "2", "30")
  expect tab.is_visible("1h of Essay went back to the list.") and headings(tab)[1] == "2h of 2h 30m"
  tab.click("Undo")
  expect headings(tab)[1] == "3h of 3h" and tab.is_disabled("Undo")
}

test "a lower limit never sends back a session that she placed" {
  var (planner, essay) = penciled_tuesday()
  afternoon = span(tuesday, 1400, 1500)
  planner.place(Placement { assignment: essay, span: afternoon }, at(monday, 900))
  tab = open_with(planner)
  set_limit(tab, "Tue", "2", "30")
  expect tab.is_visible("2h of Essay went back to the list.") and headings(tab)[1] == "1h of 2h 30m"
  set_limit(tab, "Tue", "0")
  expect sessions(tab) == ["Essay 2–3pm"] and tab.texts(css(".over")) == ["1h over 0m"]
}

test "new hours that bring a day within its new limit cost it no other session" {
  tab = open_with(penciled_tuesday().0)
  tab.click("Study hours")
  tab.type("Tue, from", "12:00")
  tab.type("Limit for Tue, hours", "1")
  tab.click("Save")
  expect sessions(tab) == ["Essay 2–3pm"] and headings(tab)[1] == "1h of 1h"
}

test "a limit that's negative or over 24 hours is refused, and nothing is saved" {
  set_time_limit(120s)
  tab = open_with(unplanned_essay(limit: 180).0)
  saved = tab.stored(:local, "planner")
  for (hours, minutes, reason) in [
    ("24", "1", "A limit can't be more than 24 hours."),
    ("-1", "", "A limit can't be negative."),
    ("2", "-30", "A limit can't be negative."),
  ] {
    tab.click("Study hours")
    tab.click("Sat")
    tab.type("Limit for Tue, hours", hours)
    tab.type("Limit for Tue, minutes", minutes)
    tab.click("Save")
    expect tab.is_visible(reason) and tab.stored(:local, "planner") == saved
    tab.click("Cancel")
  }

  set_limit(tab, "Tue", "24")
  expect headings(tab)[1] == "0m of 24h"
}

fn choose_for_tuesday(tab: BrowserTab, choice: Str) {
  tab.click("Tue 2, set its limit")
  tab.click(choice)
  tab.click("Save")
}

test "one date can have its own limit or none, and go back to its weekday's" {
  set_time_limit(120s)
  tab = open_with(unplanned_essay(due: at(wednesday, 1000), limit: 180).0)
  tab.click("Tue 2, set its limit")
  tab.type("Limit, hours", "6")
  tab.click("Save")
  tab.reload()
  expect measures(tab) == ["Work 10h", "Free 10h"] and warnings(tab) == []
  tab.click("Fill the rest")
  expect shares(tab) == ["0m done 10h planned 0m unplanned"]
  expect tab.texts(css(".heading"))[..2] == ["Mon 1 3h of 3h", "Tue 2 6h of 6h Own limit"]
  tab.click("Later days")
  expect tab.texts(css(".heading"))[1] == "Tue 9 0m of 3h"
  tab.click("Today")

  choose_for_tuesday(tab, "No limit")
  expect measures(tab)[1] == "Free 13h"
  expect tab.texts(css(".heading"))[1] == "Tue 2 3h open No limit"

  // Tuesday has three sittings of two hours, so two have to go.
  choose_for_tuesday(tab, "As on any Tuesday (3h)")
  expect measures(tab)[1] == "Free 7h" and tab.count(css(".own")) == 0
  expect tab.is_visible("4h of Essay went back to the list.")
  tab.click("Undo")
  expect tab.texts(css(".heading"))[1] == "Tue 2 3h open No limit"
}

test "a date's own limit is none if it's left blank, and can't be negative" {
  tab = open_with(early_essay(limit: 180).0)
  expect measures(tab)[1] == "Free 13h"
  choose_for_tuesday(tab, "Its own limit")
  expect tab.texts(css(".heading"))[1] == "Tue 2 9h open No limit"
  expect measures(tab)[1] == "Free 19h"
  saved = tab.stored(:local, "planner")
  tab.click("Tue 2, set its limit")
  tab.type("Limit, hours", "-1")
  tab.click("Save")
  expect tab.is_visible("A limit can't be negative.") and tab.stored(:local, "planner") == saved
}

test "a date's limit can be set by the keys alone, and outlasts a save of Study hours" {
  tab = open_with(unplanned_essay(limit: 180).0)
  tab.press_in("Mon 1, set its limit", "enter")
  expect tab.is_checked("As on any Monday (3h)")
  for key in ["tab", "2", "5", "enter"] { tab.press(key) }
  expect tab.is_visible("A limit can't be more than 24 hours.")
  for key in ["backspace", "enter"] { tab.press(key) }
  expect headings(tab)[0] == "0m of 2h" and tab.is_focused("Mon 1, set its limit")
  set_limit(tab, "every day", "4")
  expect headings(tab)[..2] == ["0m of 2h", "0m of 4h"]
}

test "on a phone, a tap below a day's name opens its limit, and both forms fit" {
  set_time_limit(120s)
  tab = open_with(unplanned_essay(limit: 180).0)
  tab.resize(360, 700)
  tab.finger_down(css(".heading:nth-child(2)"), 8.0, 30.0)
  tab.finger_up()
  expect tab.is_visible("Limit for tomorrow") and not tab.overflows_horizontally(css("dialog"))
  tab.click("Cancel")
  tab.click("Study hours")
  expect not tab.overflows_horizontally(css("dialog"))
}

test "a date that has passed has no limit to set, even in a form that was left open" {
  set_time_limit(120s)
  tab = open_with(unplanned_essay(limit: 180).0)
  tab.click("Mon 1, set its limit")
  tab.click("No limit")
  wait(15h)
  tab.click("Save")
  expect tab.is_visible("That time has passed.")
  tab.click("Cancel")
  expect tab.count(css(".heading button")) == 7
  tab.click("Earlier days")
  expect headings(tab).all(it => it == "past") and tab.count(css(".heading button")) == 0
}
