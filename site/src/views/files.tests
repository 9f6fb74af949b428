import json
import test_tabs { BrowserTab, css, open_blank_tab, open_tab }
import ../rules/fixtures { at, early_essay, monday, pin, span, unplanned_essay, with_essay }
import ../rules/spans { Span }
import ../rules/timetable { DateLimit }
import ./pages { headings, measures, open_with, open_with_session, sessions, shares }

with test_tabs

fn open_files(tab: BrowserTab) {
  tab.click("More")
  tab.click("Export and backup")
}

fn download_backup(tab: BrowserTab) -> Text {
  open_files(tab)
  tab.click("Download a backup")
  tab.downloads()[0].text()
}

// Chooses a file that has this text, in the dialog that's open.
fn choose_backup(tab: BrowserTab, text: Str) {
  tab.add_file("backup.json", "application/json", text.bytes)
  tab.type("Replace everything with a backup", "backup.json")
}

// Restores a backup over the example, in a browser of its own.
fn restore(text: Str) -> BrowserTab {
  tab = open_tab("/", browser: "phone")
  open_files(tab)
  choose_backup(tab, text)
  tab
}

test "the calendar file has her session" {
  tab = open_with_session()
  open_files(tab)
  tab.click("Download sessions for your calendar")
  expect tab.downloads()[0]
    .text()
    .contains("DTSTART:20270301T130000\r\nDTEND:20270301T143000\r\nSUMMARY:Essay\r\n")
}

test "a backup restores in another browser, and any other file is refused" {
  backup = download_backup(open_with_session())
  phone = restore(`{}`)
  expect phone.is_visible("That isn't a backup of this planner.")
  choose_backup(phone, backup)
  expect sessions(phone) == ["Essay 1–2:30pm"]
  phone.click("Undo")
  expect shares(phone).size == 4
}

// As it was written before sessions had `freed` and `ahead`, with 7 to 10 marked as done at 9.
const older_planner = """
  \{"timetable":\{"study_hours":[\{"from":420,"to":1080},null,null,null,null,null,null],
  "appointments":[]},"assignments":[[1,\{"title":"Essay","estimate":180,"due":30065040,
  "shortest_sitting":30,"credited":60,"color":"blue"}]],"sessions":[[2,\{"assignment":1,
  "span":\{"start":30064740,"end":30064860},"is_pinned":true,"worked":120}]],"next_id":3}
  """

fn open_text(planner: Str, is_backup: Bool) -> BrowserTab {
  if is_backup { return restore(planner) }
  tab = open_blank_tab()
  tab.store(:local, "planner", `{"planner":` + planner + `,"is_example":false}`)
  tab.visit("/")
  tab
}

test "a planner or a backup from an older version still opens" {
  tab = open_text(older_planner, is_backup: each(true, false))
  expect sessions(tab) == ["Essay 2h done"] and shares(tab) == ["3h done 0m planned 0m unplanned"]

  // Nothing says that the hour off the calendar came from this session.
  tab.press_in(css(".session"), "enter")
  tab.click("Missed")
  expect shares(tab) == ["1h done 0m planned 2h unplanned"]
}

// As it was written before there were limits, with ten hours of an essay due on Friday at six.
const planner_before_limits = """
  \{"timetable":\{"study_hours":[\{"from":540,"to":1080},\{"from":540,"to":1080},
  \{"from":540,"to":1080},\{"from":540,"to":1080},\{"from":540,"to":1080},\{"from":540,"to":1080},
  \{"from":540,"to":1080}],"appointments":[]},"assignments":[[1,\{"title":"Essay","estimate":600,
  "due":30071160,"shortest_sitting":30,"credited":0,"color":"blue"}]],"sessions":[],"next_id":2}
  """

test "a planner or a backup from before limits opens with none" {
  tab = open_text(planner_before_limits, is_backup: each(true, false))
  expect measures(tab) == ["Work 10h", "Free 45h"] and headings(tab).all(it => it == "9h open")
}

test "a backup keeps her limits" {
  var (planner, _) = unplanned_essay(limit: 180)
  now = at(monday, 900)
  planner.set_date_limit(monday + 5, DateLimit { minutes: none }, now)
  planner.set_date_limit(monday + 6, DateLimit { minutes: 0 }, now)
  planner.fill(now)
  phone = restore(download_backup(open_with(planner)))
  expect measures(phone) == ["Work 10h", "Free 15h"]
  expect headings(phone)
    == ["3h of 3h", "3h of 3h", "3h of 3h", "1h of 3h", "0m of 3h", "9h open", "0m of 0m"]
}

test "a backup keeps a session that ran over" {
  var (planner, _, id) = early_essay()
  planner.mark(id, 150, at(monday, 900))
  phone = restore(download_backup(open_with(planner)))
  expect shares(phone) == ["2h 30m done 0m planned 2h 30m unplanned"]
  expect measures(phone) == ["Work 2h 30m", "Free 45h"]
  phone.click("Essay, today, 6–8am, done")
  expect phone.value("Or the minutes you worked") == "150"
}

// Restores a backup of the essay and its session, with one piece of its text replaced.
fn restore_edited(piece: Str, edited: Str, when: Span = span(monday, 1300, 1430)) -> BrowserTab {
  var (planner, essay) = with_essay()
  pin(edit planner, essay, when)
  restore(json.encode(planner).replace(piece, edited))
}

test "a restored session that's under an appointment goes back to the list" {
  tab = restore_edited(`"from":600,"to":720`, `"from":540,"to":1080`)
  expect tab.texts(css(".measure")) == ["Work 3h 20m", "Free 3h"]
  expect tab.is_visible("20 minutes short for Essay, due tomorrow at 12pm.")
  expect tab.is_visible("1h 30m of Essay went back to the list.")
}

test "a restored session that's under way keeps the minutes that have gone by" {
  tab = restore_edited(`"from":600`, `"from":540`, when: span(monday, 850, 1000))
  expect sessions(tab) == ["Essay 8:50–9am"]
    and tab.is_visible("1h of Essay went back to the list.")
}

test "a backup that has no ids left is refused" {
  tab = restore_edited(`"next_id":3`, `"next_id":72057594037927936`)
  expect tab.is_visible("That isn't a backup of this planner.") and shares(tab).size == 4
}

test "the calendar file leaves out a session that she'll miss" {
  tab = open_with_session()
  tab.click(css(".session"))
  tab.click("Missed")
  open_files(tab)
  tab.click("Download sessions for your calendar")
  expect not tab.downloads()[0].text().contains("SUMMARY:Essay")
}
