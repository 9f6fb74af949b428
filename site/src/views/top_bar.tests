import test_tabs { css, open_blank_tab, open_tab }
import ../rules/fixtures { at, homework, monday, with_essay }
import ./pages { open_with, open_with_session, sessions, shares }

with test_tabs

test "filling works around her session, and can be erased" {
  tab = open_with_session()
  tab.click("Fill the rest")
  expect sessions(tab) == ["Essay 1–2:30pm", "Essay 2:30–4:20pm"]
  expect tab.is_visible("Essay, today, 2:30–4:20pm, penciled in")
  expect shares(tab) == ["0m done 3h 20m planned 0m unplanned"]
  expect tab.is_visible("Everything has a place before its deadline.")
  tab.click("More")
  tab.click("Erase penciled sessions")
  expect sessions(tab) == ["Essay 1–2:30pm"]
}

test "filling says how much didn't fit" {
  var (planner, _) = with_essay()
  planner.add_assignment(homework("Lab", 445, at(monday, 1800)))
  tab = open_with(planner)
  tab.click("Fill the rest")
  expect tab.is_visible("Penciled in all that fits. There's no room for 45m.")
}

test "filling twice is one step to undo, and a redo is saved" {
  tab = open_with_session()
  tab.click("Fill the rest")
  tab.click("Fill the rest")
  expect tab.is_visible("There's nothing left to plan.")
  tab.click("Undo")
  expect sessions(tab).size == 1 and tab.is_disabled("Undo")
  tab.click("Redo")
  tab.reload()
  expect sessions(tab).size == 2
}

test "two tabs share the planner, and neither can undo the other's work" {
  first = open_with_session()
  second = open_tab("/")
  first.click("Fill the rest")
  expect sessions(second).size == 2
  second.click("More")
  second.click("Erase penciled sessions")
  expect sessions(first).size == 1 and first.is_disabled("Undo")
}

test "the example goes only when she agrees" {
  tab = open_tab("/")
  tab.click("Start my own")
  tab.click("Cancel")
  expect shares(tab).size == 4
  tab.click("Start my own")
  tab.click("Clear it all")
  tab.reload()
  expect tab.count(css(".block, .assignment")) == 0 and not tab.is_visible("Start my own")
}

test "a saved planner that can't be read is reported" {
  tab = open_blank_tab()
  tab.store(:local, "planner", "nonsense")
  tab.visit("/")
  expect tab.is_visible("Your saved planner couldn't be read.")
}
