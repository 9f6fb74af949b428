import test_tabs { css, open_tab }
import ./rules/example { example }
import ./rules/fixtures { at, homework, monday }
import ./views/pages { open_with, shares }

with test_tabs

test "the page fits a laptop, a tablet and a phone" {
  tab = open_tab("/")
  for (width, days) in [(1280, 7), (820, 7), (360, 3)] {
    tab.resize(width, 800)
    expect tab.count(css(".day")) == days and not tab.overflows_horizontally(css("html"))
  }

  tab.click("Later days")
  expect tab.is_visible("Mar 4 – Mar 6, 2027")
}

test "random use doesn't break the page" {
  set_time_limit(120s)
  open_tab("/").run_random_steps(80)
}

test "a whole term of forty assignments can be filled" {
  set_time_limit(120s)
  var planner = example(at(monday, 900))
  for n in 1..=36 {
    planner.add_assignment(
      homework("Reading and response for seminar {n}", 480, at(monday + 12 + 3 * n, 2359))
    )
  }

  tab = open_with(planner)
  tab.click("Fill the rest")
  tab.reload()
  expect shares(tab).count(it => it.ends_with(" 0m unplanned")) == 40
}
