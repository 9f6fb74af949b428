import test_tabs { css, open_tab }

with test_tabs

test "the page fits a laptop, a tablet and a phone" {
  tab = open_tab("/")
  for (width, days) in [(1280, 7), (820, 7), (360, 3)] {
    tab.resize(width, 800)
    expect tab.count(css(".day")) == days and not tab.overflows_horizontally(css("html"))
  }

  tab.click("Later days")
  expect tab.is_visible("Mar 4 – Mar 6, 2027")
}

test "random use doesn't break the page" {
  set_time_limit(120s)
  open_tab("/").run_random_steps(80)
}
