import test_tabs { BrowserTab, css, open_tab }
import ./pages { open_with_session, sessions, shares }

with test_tabs

fn open_files(tab: BrowserTab) {
  tab.click("More")
  tab.click("Export and backup")
}

test "the calendar file has her session" {
  tab = open_with_session()
  open_files(tab)
  tab.click("Download sessions for your calendar")
  expect tab.downloads()[0]
    .text()
    .contains("DTSTART:20270301T130000\r\nDTEND:20270301T143000\r\nSUMMARY:Essay\r\n")
}

test "a backup restores in another browser, and any other file is refused" {
  laptop = open_with_session()
  open_files(laptop)
  laptop.click("Download a backup")

  phone = open_tab("/", browser: "phone")
  phone.add_file("notes.json", "application/json", `{}`.bytes)
  phone.add_file("backup.json", "application/json", laptop.downloads()[0].body)
  open_files(phone)
  phone.type("Replace everything with a backup", "notes.json")
  expect phone.is_visible("That isn't a backup of this planner.")
  phone.type("Replace everything with a backup", "backup.json")
  expect sessions(phone) == ["Essay 1–2:30pm"]
  phone.click("Undo")
  expect shares(phone).size == 4
}

test "the calendar file leaves out a session that she'll miss" {
  tab = open_with_session()
  tab.click(css(".session"))
  tab.click("Missed")
  open_files(tab)
  tab.click("Download sessions for your calendar")
  expect not tab.downloads()[0].text().contains("SUMMARY:Essay")
}
