import test_tabs { css }
import ./pages { open_with_session }

with test_tabs

test "the help tells of daily limits, and of a session that ran over" {
  tab = open_with_session()
  tab.click("More")
  tab.click("Help and shortcuts")
  expect tab.is_visible("How it works") and tab.has_text(css("dialog"), "Daily limits")
  expect tab.has_text(css("dialog"), "If a session ran over")
}
