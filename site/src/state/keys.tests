import test_tabs { css }
import ../rules/fixtures { early_essay }
import ../views/pages { notices, open_with, open_with_session, sessions }

with test_tabs

test "the keys move, stretch and remove a session" {
  tab = open_with_session()
  tab.focus(css(".session"))
  for key in ["up", "up", "down", "shift+down", "shift+down", "shift+up"] { tab.press(key) }
  expect sessions(tab) == ["Essay 12:45–2:30pm"]
  expect not tab.has_text(css("body"), "went back to the list.")
  tab.press("right")
  expect tab.is_visible("That's after the deadline.")
  tab.press("delete")
  expect sessions(tab).is_empty() and tab.has_text(css("body"), "went back to the list.")
}

test "a session keeps the focus when it moves to another day" {
  tab = open_with_session()
  tab.click(css(".session"))
  tab.click("Reschedule")
  tab.type("Start", "09:00")
  tab.type("Length, minutes", "0")
  tab.click("Save")
  tab.press_in(css(".session"), "right")
  expect tab.is_focused("Essay, tomorrow, 9–10am, placed by you")
}

test "the keys don't move or remove a marked session, but do undo and redo its mark" {
  tab = open_with(early_essay().0)
  tab.click("Done")
  (saved, told) = (tab.stored(:local, "planner"), notices(tab))
  tab.focus(css(".session"))
  for key in ["delete", "right"] { tab.press(key) }
  expect tab.stored(:local, "planner") == saved and notices(tab) == told
  tab.press("ctrl+z")
  expect tab.is_visible("Essay, today, 6–8am, not marked yet")
  tab.press("ctrl+shift+z")
  expect tab.is_visible("Essay, today, 6–8am, done")
}

test "shortcuts work, except while she's typing" {
  tab = open_with_session()
  tab.press("f")
  expect sessions(tab).size == 2
  tab.press("ctrl+z")
  tab.press("n")
  tab.type("Title", "french")
  tab.press("escape")
  expect sessions(tab).size == 1
  tab.press("]")
  expect tab.is_visible("Mar 8 – Mar 14, 2027")
  tab.press("?")
  expect tab.is_visible("How it works")
}
