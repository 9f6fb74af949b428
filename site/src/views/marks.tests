import test_tabs { BrowserTab, css, open_tab, role, wait }
import ../rules/fixtures {
  at, early_essay, homework, monday, morning_essay, pin, span, tuesday, unplanned_essay, with_essay,
}
import ./pages {
  headings, measures, notices, open_with, open_with_session, sessions, shares, warnings,
}

with test_tabs

// Opens the first session on the calendar, types any minutes, and presses a button.
fn mark_session(tab: BrowserTab, button: Str, minutes: Int? = none) {
  open_session(tab)
  if minutes is some(worked) { tab.type("Or the minutes you worked", "{worked}") }
  tab.click(button)
}

fn record(tab: BrowserTab, minutes: Int) { mark_session(tab, "Record", minutes: minutes) }

fn open_session(tab: BrowserTab) {
  tab.press_in(css(".session", text: sessions(tab)[0]), "enter")
}

fn open_after_two_sessions() -> BrowserTab {
  var (planner, essay) = with_essay()
  pin(edit planner, essay, span(monday, 600, 715))
  pin(edit planner, essay, span(monday, 730, 830))
  open_with(planner)
}

test "she's asked about each session that's over, and unworked minutes return to the list" {
  tab = open_after_two_sessions()
  expect tab.is_visible("How did Essay go today, 6–7:15am?")
  expect tab.has_text(css(".check-in"), "1 more to mark.")
  tab.click("Half done")
  expect tab.is_visible("38m of Essay went back to the list.")
  expect shares(tab) == ["37m done 1h planned 1h 43m unplanned"]
  tab.click("Missed")
  expect shares(tab) == ["37m done 0m planned 2h 43m unplanned"]
  expect sessions(tab) == ["Essay 37m done", "Essay missed"]
  expect tab.texts(css(".measure")) == ["Work 2h 43m", "Free 10h"]
  expect tab.count(css(".check-in")) == 0
}

test "a double click marks only one session" {
  tab = open_after_two_sessions()
  tab.double_click("Done")
  expect shares(tab) == ["1h 15m done 1h planned 1h 5m unplanned"]
}

test "a wrong mark can be put right, to the minute" {
  tab = open_after_two_sessions()
  tab.click("Missed")
  tab.click("Essay, today, 6–7:15am, missed")
  tab.type("Or the minutes you worked", "1441")
  tab.click("Record")
  expect tab.count(role(:dialog)) == 1
  tab.type("Or the minutes you worked", "70")
  tab.click("Record")
  expect shares(tab) == ["1h 10m done 1h planned 1h 10m unplanned"]
}

test "a session that's done early leaves the calendar" {
  tab = open_with_session()
  tab.click(css(".session"))
  tab.click("Done")
  expect sessions(tab).is_empty() and shares(tab) == ["1h 30m done 0m planned 1h 50m unplanned"]
}

test "a session that's done before it ends gives back the rest of its time" {
  var (planner, essay) = with_essay()
  pin(edit planner, essay, span(monday, 830, 1000))
  planner.add_assignment(homework("Quiz", 45, at(monday, 1000)))
  tab = open_with(planner)
  expect tab.is_visible("45 minutes short for Quiz, due today at 10am.")
  tab.click(css(".session"))
  tab.click("Done")
  expect warnings(tab) == []
  expect tab.is_visible("1h 30m of Essay done, 1h of it ahead of time.")
  tab.click("Plan Quiz")
  tab.click("Save")
  expect sessions(tab) == ["Essay 30m done", "Quiz 9–9:45am"]
  expect shares(tab)[1] == "1h 30m done 0m planned 1h 50m unplanned"
}

test "a session that's marked a day early leaves the calendar, and she's told what became of it" {
  (button, notice, left) = each(
    ("Done", "Done ahead of time, so that slot is free again.", "2h done 0m planned 3h unplanned"),
    ("Half done", "1h of Essay went back to the list.", "1h done 0m planned 4h unplanned"),
  )
  var (planner, essay) = unplanned_essay(estimate: 300)
  pin(edit planner, essay, span(tuesday, 900, 1100))
  tab = open_with(planner)
  mark_session(tab, button)
  expect sessions(tab) == [] and shares(tab) == [left] and notices(tab) == [notice]
}

test "a later mark replaces all of one that was made while the session was under way" {
  tab = open_with(morning_essay().0)
  mark_session(tab, "Done")
  expect shares(tab) == ["3h done 0m planned 0m unplanned"]
  tab.reload()
  mark_session(tab, "Missed")
  expect shares(tab) == ["0m done 0m planned 3h unplanned"]
  expect measures(tab) == ["Work 3h", "Free 3h"]
  expect tab.is_visible("3h of Essay went back to the list.")
  expect tab.is_visible("Essay, today, 7–9am, missed")
  mark_session(tab, "Half done")
  expect shares(tab) == ["1h 30m done 0m planned 1h 30m unplanned"]
  expect tab.is_visible("Essay, today, 7–9am, partly done")
  mark_session(tab, "Done")
  expect shares(tab) == ["3h done 0m planned 0m unplanned"]
  expect tab.is_visible("Essay, today, 7–9am, done")
}

test "typed minutes go by the length that the session had before its first mark" {
  tab = open_with(morning_essay().0)
  mark_session(tab, "Done")
  open_session(tab)
  expect tab.value("Or the minutes you worked") == "180"
  expect tab.is_visible("Marks go by the 3h that was planned.")
  tab.type("Or the minutes you worked", "181")
  tab.click("Record")
  expect tab.count(role(:dialog)) == 1
  tab.type("Or the minutes you worked", "170")
  tab.click("Record")
  expect shares(tab) == ["2h 50m done 0m planned 10m unplanned"]
  expect tab.is_visible("10m of Essay went back to the list.")
}

test "a later mark takes back no more than is still done off the calendar" {
  tab = open_with(morning_essay().0)
  mark_session(tab, "Done")
  tab.click("Edit Essay")
  tab.type("Done off the calendar, hours", "0")
  tab.type("Done off the calendar, minutes", "20")
  tab.click("Save")
  mark_session(tab, "Missed")
  expect shares(tab) == ["0m done 0m planned 3h unplanned"]
  expect tab.is_visible("2h 20m of Essay went back to the list.")
}

test "removing a marked session takes back what its mark put off the calendar" {
  tab = open_with(morning_essay().0)
  mark_session(tab, "Done")
  mark_session(tab, "Remove")
  expect tab.is_visible("3h of Essay went back to the list.")
  expect shares(tab) == ["0m done 0m planned 3h unplanned"]
  tab.click("Undo")
  expect shares(tab) == ["3h done 0m planned 0m unplanned"]
}

test "removing it takes back no more than is still done off the calendar" {
  tab = open_with(morning_essay().0)
  mark_session(tab, "Done")
  tab.click("Edit Essay")
  tab.type("Done off the calendar, hours", "0")
  tab.type("Done off the calendar, minutes", "20")
  tab.click("Save")
  mark_session(tab, "Remove")
  expect tab.is_visible("2h 20m of Essay went back to the list.")
  expect shares(tab) == ["0m done 0m planned 3h unplanned"]
}

test "a session that has gone by uses up today's limit, as far as she worked it" {
  var (planner, essay) = unplanned_essay(estimate: 300, due: at(monday, 1800), limit: 180)
  pin(edit planner, essay, span(monday, 600, 800))
  tab = open_with(planner)
  for (mark, heading, work, free) in [
    ("", "2h of 3h", "Work 3h", "Free 1h"),
    ("Half done", "1h of 3h", "Work 4h", "Free 2h"),
    ("Missed", "0m of 3h", "Work 5h", "Free 3h"),
  ] {
    if mark != "" { tab.click(mark) }
    expect headings(tab)[0] == heading and measures(tab) == [work, free]
    expect tab.is_visible("120 minutes short for Essay, due today at 6pm.")
    if mark != "" { tab.click("Undo") }
  }
}

test "a session that ran over keeps its times, and all of its minutes are done" {
  tab = open_with(early_essay().0)
  record(tab, 150)
  expect tab.is_visible("2h 30m of Essay done, 30m more than planned.")
  if each(false, true) { tab.reload() }
  expect shares(tab) == ["2h 30m done 0m planned 2h 30m unplanned"]
  expect measures(tab) == ["Work 2h 30m", "Free 45h"] and sessions(tab) == ["Essay 2h 30m done"]
  tab.click("Essay, today, 6–8am, done")
  expect tab.value("Or the minutes you worked") == "150"
  tab.click("Close")
  tab.click("Fill the rest")
  expect shares(tab) == ["2h 30m done 2h 30m planned 0m unplanned"]
}

test "recording a session that ran over is one step of Undo" {
  tab = open_with(early_essay().0)
  record(tab, 150)
  tab.click("Undo")
  expect tab.is_visible("Essay, today, 6–8am, not marked yet") and tab.is_disabled("Undo")
  expect shares(tab) == ["0m done 2h planned 3h unplanned"]
}

test "a later mark, or Remove, takes back the extra minutes too" {
  (button, notice, left) = each(
    ("Half done", "1h 30m of Essay went back to the list.", "1h done 0m planned 4h unplanned"),
    ("Done", "30m of Essay went back to the list.", "2h done 0m planned 3h unplanned"),
    ("Missed", "2h 30m of Essay went back to the list.", "0m done 0m planned 5h unplanned"),
    ("Remove", "2h 30m of Essay went back to the list.", "0m done 0m planned 5h unplanned"),
  )
  tab = open_with(early_essay().0)
  record(tab, 150)
  tab.reload()
  mark_session(tab, button)
  expect tab.is_visible(notice) and shares(tab) == [left]
}

test "the minutes of a session that ran over can be raised or lowered" {
  tab = open_with(early_essay().0)
  record(tab, 150)
  tab.reload()
  record(tab, 180)
  expect tab.is_visible("3h of Essay done, 1h more than planned.")
  expect shares(tab) == ["3h done 0m planned 2h unplanned"]
  record(tab, 135)
  expect tab.is_visible("45m of Essay went back to the list.")
  expect shares(tab) == ["2h 15m done 0m planned 2h 45m unplanned"]
}

test "the extra minutes count toward the day's limit" {
  tab = open_with(early_essay(due: at(monday, 1800), limit: 180).0)
  record(tab, 150)
  expect headings(tab)[0] == "2h 30m of 3h" and measures(tab) == ["Work 2h 30m", "Free 30m"]
  expect tab.is_visible("120 minutes short for Essay, due today at 6pm.")
  record(tab, 200)
  expect headings(tab)[0] == "20m over 3h" and measures(tab) == ["Work 1h 40m", "Free 0m"]
  expect tab.is_visible("100 minutes short for Essay, due today at 6pm.")
}

test "a session that hasn't ended takes no more than its length" {
  var (planner, essay) = unplanned_essay(estimate: 300)
  pin(edit planner, essay, each(span(monday, 700, 1000), span(tuesday, 900, 1200)))
  tab = open_with(planner)
  saved = tab.stored(:local, "planner")
  record(tab, 181)
  expect tab.count(role(:dialog)) == 1 and tab.stored(:local, "planner") == saved
  expect tab.count(css("dialog .alert")) == 0
}

test "minutes that are out of range are stopped by their field, so the planner gives no reason" {
  tab = open_with(early_essay().0)
  record(tab, each(-1, 1441))
  expect tab.count(role(:dialog)) == 1 and tab.count(css("dialog .alert")) == 0
  expect tab.is_disabled("Undo")
}

test "a session that ends while its dialog is open can then have run over" {
  var (planner, essay) = unplanned_essay(estimate: 300)
  pin(edit planner, essay, span(monday, 701, 901))
  tab = open_with(planner)
  record(tab, 150)
  expect tab.count(role(:dialog)) == 1
  wait(1m)
  tab.click("Record")
  expect tab.is_visible("2h 30m of Essay done, 30m more than planned.")
}

test "she can record 24 hours, and no more" {
  tab = open_with(early_essay(estimate: 1800).0)
  saved = tab.stored(:local, "planner")
  record(tab, 1441)
  expect tab.count(role(:dialog)) == 1 and tab.stored(:local, "planner") == saved
  tab.type("Or the minutes you worked", "1440")
  tab.click("Record")
  expect shares(tab) == ["24h done 0m planned 6h unplanned"]
}

test "extra minutes erase the latest penciled sessions, in one step of Undo" {
  tab = open_with(early_essay().0)
  tab.click("Fill the rest")
  filled = sessions(tab)
  expect filled == ["Essay 6–8am", "Essay 9–11am", "Essay 11:15am–12:15pm"]
  record(tab, 150)
  expect tab.is_visible("2h 30m of Essay done, 30m more than planned.")
  expect tab.is_visible("Erased 1h of penciled Essay to make room.")
  expect tab.is_visible("Essay, today, 9–11am, penciled in")
  expect shares(tab) == ["2h 30m done 2h planned 30m unplanned"]
  tab.click("Undo")
  expect sessions(tab) == filled

  record(tab, 300)
  expect tab.is_visible("Erased 3h of penciled Essay to make room.")
  expect sessions(tab) == ["Essay 5h done"] and shares(tab) == ["5h done 0m planned 0m unplanned"]
}

test "a session that was missed by mistake can be done after filling, and the pencil stays erased" {
  tab = open_with(early_essay().0)
  tab.click("Missed")
  tab.click("Fill the rest")
  expect sessions(tab)[1..] == ["Essay 9–11am", "Essay 11:15am–1:15pm", "Essay 1:30–2:30pm"]
  tab.press_in("Essay, today, 6–8am, missed", "enter")
  tab.click("Done")
  expect notices(tab)[..2] == ["Erased 3h of penciled Essay to make room.", "2h of Essay done."]
  expect shares(tab) == ["2h done 2h planned 1h unplanned"]
  tab.press_in("Essay, today, 6–8am, done", "enter")
  tab.click("Half done")
  expect shares(tab) == ["1h done 2h planned 2h unplanned"]
}

test "a refused mark keeps its dialog open, and says if her other sessions are in the way" {
  var (planner, essay, _) = early_essay()
  pin(edit planner, essay, span(tuesday, 900, 1100))
  planner.fill(at(monday, 900))
  tab = open_with(planner)
  saved = tab.stored(:local, "planner")
  record(tab, 181)
  expect tab.texts(css("dialog .alert")) == [
    "The estimate leaves only 3h for this session. Raise the estimate to record more, or shorten or remove another of its sessions.",
  ]
  expect tab.value("Or the minutes you worked") == "181" and tab.stored(:local, "planner") == saved
  tab.type("Or the minutes you worked", "180")
  tab.click("Record")
  expect tab.is_visible("Erased 1h of penciled Essay to make room.")
  expect shares(tab) == ["3h done 2h planned 0m unplanned"] and tab.count(role(:dialog)) == 0
}

test "if the estimate has no room, even without its pencil, she's told what to do and nothing changes" {
  (is_filled, left) =
    each((false, "0m done 2h planned 3h unplanned"), (true, "0m done 5h planned 0m unplanned"))
  var (planner, _, _) = early_essay()
  if is_filled { planner.fill(at(monday, 900)) }
  tab = open_with(planner)
  before = sessions(tab)
  record(tab, 301)
  expect tab.texts(css("dialog .alert"))
    == ["The estimate leaves only 5h for this session. Raise the estimate to record more."]
  expect sessions(tab) == before and shares(tab) == [left] and tab.is_disabled("Undo")
  tab.click("Close")
  record(tab, 300)
  expect shares(tab) == ["5h done 0m planned 0m unplanned"]
}

test "a session's dialog doesn't overwrite a mark made in another tab" {
  set_time_limit(120s)
  first = open_with(early_essay().0)
  first.click("Done")
  second = open_tab("/")
  open_session(first)
  record(second, 150)
  first.click(each("Record", "Done", "Half done", "Missed", "Remove"))
  expect shares(second) == ["2h 30m done 0m planned 2h 30m unplanned"]
  expect first.texts(css("dialog .alert"))
    == ["Another tab has changed this. Close it, and open it again."]

  first.click("Close")
  open_session(first)
  expect first.value("Or the minutes you worked") == "150"
  first.click("Done")
  expect shares(second) == ["2h done 0m planned 3h unplanned"]
}

test "a session's dialog still works after time passes, or another tab changes something else" {
  first = open_with(early_essay().0)
  first.click("Done")
  second = open_tab("/")
  open_session(first)
  second.click("Add assignment")
  second.type("Title", "Quiz")
  second.click("Save")
  second.click("Fill the rest")
  wait(5m)
  first.click("Half done")
  expect shares(second)[0] == "1h done 3h planned 1h unplanned" and first.count(role(:dialog)) == 0
}

test "a session's dialog closes when another tab removes it" {
  first = open_with_session()
  second = open_tab("/")
  first.click(css(".session"))
  second.click(css(".session"))
  second.click("Remove")
  expect first.count(role(:dialog)) == 0
    and shares(first) == ["0m done 0m planned 3h 20m unplanned"]
}

test "in the example, missing last night's session brings a warning" {
  tab = open_tab("/")
  expect warnings(tab).is_empty()
  tab.click("Missed")
  expect tab.is_visible("30 minutes short for History essay, due Wed, Mar 3 at 12pm.")
}

test "an assignment's bar is divided as its minutes are" {
  tab = open_after_two_sessions()
  tab.click("Done")
  whole = tab.bounding_box(css(".bar")).width
  expect tab.bounding_boxes(css(".bar i")).map(it => (200.0 * it.width / whole).round())
    == [75.0, 60.0, 65.0]
}
