import test_tabs { BrowserTab, css, open_tab, wait }
import ../rules/fixtures {
  all_in_pencil, at, friday, homework, monday, pin, span, tuesday, unplanned_essay, with_essay,
}
import ../rules/planner { Planner }
import ./pages {
  headings, measures, open_with, open_with_essay, open_with_session, sessions, shares, warnings,
}

with test_tabs

// The calendar shows seven days from today, and the eleven hours from eight.
fn place_of(tab: BrowserTab, day: Int, hour: F64) -> (F64, F64) {
  box = tab.bounding_box(css("#days"))
  (box.width * (F64(day) + 0.5) / 7.0, box.height * (hour - 8.0) / 11.0)
}

fn move_to(tab: BrowserTab, day: Int, hour: F64) {
  (x, y) = place_of(tab, day, hour)
  tab.point_at(css("#days"), x, y)
}

fn carry(tab: BrowserTab, selector: Str, day: Int, hour: F64) {
  tab.hover(css(selector))
  tab.pointer_down()
  move_to(tab, day, hour)
}

fn drag(tab: BrowserTab, selector: Str, day: Int, hour: F64) {
  carry(tab, selector, day, hour)
  tab.pointer_up()
}

test "dragging an assignment into gaps splits it into sessions, until none of it is left" {
  tab = open_with_essay()
  carry(tab, ".assignment h3", 0, 9.5)
  expect tab.texts(css(".landing")) == ["9–10am"] and tab.texts(css(".drag-label")) == ["Essay 1h"]
  tab.pointer_up()
  drag(tab, ".assignment h3", 0, 14.1)
  drag(tab, ".assignment h3", 1, 11.9)
  drag(tab, ".assignment h3", 0, 16.1)
  expect sessions(tab) == ["Essay 9–10am", "Essay 2–3:20pm", "Essay 11am–12pm"]
  expect shares(tab) == ["0m done 3h 20m planned 0m unplanned"]
  expect tab.is_visible("All of this assignment is already done or planned.")
}

test "a drop that breaks a rule says why, and plans nothing" {
  tab = open_with_essay()
  for (day, hour, reason) in [
    (0, 8.5, "That time has passed."),
    (0, 11.0, "That overlaps Lecture."),
    (1, 12.1, "That's after the deadline."),
  ] {
    carry(tab, ".assignment h3", day, hour)
    expect tab.texts(css(".drag-label.refused")) == ["Essay {reason}"]
    tab.pointer_up()
  }

  expect sessions(tab).is_empty()
}

test "a session can be moved, stretched and dragged back to the list" {
  tab = open_with_session()
  drag(tab, ".session", 1, 9.75)
  expect tab.is_visible("Essay, tomorrow, 9–10:30am, placed by you")
  drag(tab, ".stretch", 3, 11.25)
  expect sessions(tab) == ["Essay 9–11:15am"]
  tab.drag(css(".session"), css(".assignment"))
  expect shares(tab) == ["0m done 0m planned 3h 20m unplanned"]
}

test "a short drag isn't also a click" {
  tab = open_with_session()
  drag(tab, ".session", 0, 14.0)
  expect sessions(tab) == ["Essay 1:15–2:45pm"] and tab.count(css("dialog")) == 0
}

test "a penciled session that she moves is hers, and filling leaves it there" {
  tab = open_with_session()
  tab.click("Fill the rest")
  drag(tab, "[data-status=penciled]", 1, 9.1)
  tab.click("Fill the rest")
  expect tab.is_visible("Essay, tomorrow, 9–10:50am, placed by you")
}

test "Escape, or a drop off the calendar, changes nothing" {
  tab = open_with_session()
  carry(tab, ".session", 0, 16.0)
  tab.press("escape")
  expect tab.count(css(".landing, .drag-label")) == 0
  tab.pointer_up()
  tab.drag(css(".session"), css(".deadline"))
  expect sessions(tab) == ["Essay 1–2:30pm"] and tab.is_disabled("Undo")
}

test "a session that another tab removes during a drag stays removed" {
  tab = open_with_session()
  carry(tab, ".session", 0, 16.0)
  other = open_tab("/")
  other.click("Finish Essay")
  move_to(tab, 0, 16.5)
  tab.pointer_up()
  expect sessions(tab).is_empty()
}

test "a finger lifts a session by resting on it, and an interruption puts it back" {
  tab = open_with_session()
  (x, y) = place_of(tab, 0, 17.9)
  for is_interrupted in [true, false] {
    expect sessions(tab) == ["Essay 1–2:30pm"]
    tab.finger_down(css(".session"), 20.0, 20.0)
    wait(1s)
    tab.finger_move(css("#days"), x, y)
    if is_interrupted { tab.cancel_touch() } else { tab.finger_up() }
  }

  expect sessions(tab) == ["Essay 4:30–6pm"]
}

test "a drag warns before the drop if it would squeeze another deadline" {
  var (planner, _) = with_essay()
  planner.add_assignment(homework("Lab", 390, at(monday, 1800)))
  tab = open_with(planner)
  carry(tab, ".assignment:last-child h3", 1, 9.5)
  expect tab.texts(css(".drag-label")) == ["Essay 2h"]
  move_to(tab, 0, 16.5)
  expect tab.texts(css(".drag-label")) == ["Essay 2h, which leaves Lab 90 minutes short"]
  tab.pointer_up()
  expect tab.is_visible("90 minutes short for Lab, due today at 6pm.")
}

test "a drag warns if it would use up the limit that an earlier deadline needs" {
  var planner = Planner()
  planner.set_weekday_limits([some(180); 7], at(monday, 900))
  planner.add_assignment(homework("Quiz", 120, at(monday, 1200)))
  planner.add_assignment(homework("Project", 120, at(friday, 1800)))
  tab = open_with(planner)
  expect warnings(tab) == []
  carry(tab, ".assignment:last-child h3", 0, 15.1)
  expect tab.texts(css(".drag-label")) == ["Project 2h, which leaves Quiz 60 minutes short"]
  tab.pointer_up()
  expect sessions(tab) == ["Project 3–5pm"]
  expect measures(tab) == ["Work 2h", "Free 1h", "Work 4h", "Free 15h"]
  expect warnings(tab) == [
    "60 minutes short for Quiz, due today at 12pm. You have 2h of work and 1h free. Your daily limits hold back 2h.",
  ]
}

test "a drag doesn't warn of gaps" {
  var (planner, _) = with_essay()
  planner.add_assignment(homework("Lab", 300, at(monday, 1800), shortest_sitting: 300))
  tab = open_with(planner)
  carry(tab, ".assignment:last-child h3", 0, 14.1)
  expect tab.texts(css(".drag-label")) == ["Essay 2h"]
  tab.pointer_up()
  expect tab.is_visible("Filling can't place 300 minutes of Lab.")
}

test "during a drag, the calendar is faded from the deadline on" {
  tab = open_with_essay()
  carry(tab, ".assignment h3", 0, 14.0)
  faded = tab.bounding_boxes(css(".too-late"))
  expect faded.size == 6 and (faded[0].y - tab.bounding_box(css(".due")).y).abs() < 2.0
}

fn open_on_a_phone(planner: Planner) -> BrowserTab {
  tab = open_with(planner)
  tab.resize(390, 800)
  tab
}

// Rests a finger on the middle of something, a fraction of the way down it, and lifts it `stray`
// pixels from there.
fn touch(
  tab: BrowserTab,
  selector: Str,
  down: F64,
  rest: Duration,
  stray: (F64, F64) = (0.0, 0.0),
) {
  box = tab.bounding_box(css(selector))
  (x, y) = (box.width / 2.0, box.height * down)
  tab.finger_down(css(selector), x, y)
  wait(rest)
  if stray != (0.0, 0.0) { tab.finger_move(css(selector), x + stray.0, y + stray.1) }
  tab.finger_up()
}

test "a slow tap opens a session that's under way, and leaves it where it is" {
  set_time_limit(120s)
  var (planner, essay) = unplanned_essay(estimate: 300, limit: 180)
  pin(edit planner, essay, span(monday, 800, 1000))
  tab = open_on_a_phone(planner)
  wait(30m)
  touch(tab, ".session", 0.85, 400ms)
  expect tab.count(css("dialog")) == 1 and sessions(tab) == ["Essay 8–10am"]
  expect measures(tab)[0] == "Work 3h 30m" and tab.is_disabled("Undo")
  tab.click("Done")
  expect tab.is_visible("Essay, today, 8–9:30am, done") and headings(tab)[0] == "1h 30m of 3h"
}

test "a slow tap doesn't shift, shorten or pin a penciled session" {
  set_time_limit(120s)
  var (planner, essay) = unplanned_essay(estimate: 300, limit: 180)
  pin(edit planner, essay, span(tuesday, 1020, 1120))
  tab = open_on_a_phone(all_in_pencil(planner))
  for part in [".session", ".stretch"] {
    for (rest, stray) in [(400ms, 0.0), (400ms, 2.0), (2s, 0.0), (2s, 2.0)] {
      touch(tab, part, 0.5, rest, stray: (0.0, stray))
      tab.press("escape")
      expect tab.is_visible("Essay, tomorrow, 10:20–11:20am, penciled in")
    }
  }
}

// A card, and a session in each state, all at times that a drop would round off.
fn with_everything_to_touch() -> Planner {
  var (planner, essay) = unplanned_essay()
  pin(edit planner, essay, span(tuesday, 1020, 1120))
  planner = all_in_pencil(planner)
  planner.mark(pin(edit planner, essay, span(monday, 605, 655)), 50, at(monday, 900))
  for when in [span(monday, 705, 755), span(monday, 820, 1020), span(monday, 1310, 1440)] {
    pin(edit planner, essay, when)
  }

  planner
}

test "a finger that lifts about where it landed changes nothing, wherever and however long it rests" {
  set_time_limit(120s)
  (down, rest) = each((0.05, 300ms), (0.5, 100ms), (0.5, 3s), (0.95, 400ms))
  stray = each((0.0, 0.0), (4.0, 4.0), (-4.0, -4.0))
  tab = open_on_a_phone(with_everything_to_touch())
  saved = tab.stored(:local, "planner")
  for part in [
    ".assignment h3",
    "[data-status=done]",
    "[data-status=unmarked]",
    "[aria-label*='8:20']",
    "[aria-label*='1:10']",
    "[aria-label*='1:10'] .stretch",
    "[data-status=penciled]",
    "[data-status=penciled] .stretch",
  ] {
    touch(tab, part, down, rest, stray: stray)
    tab.press("escape")
    expect tab.stored(:local, "planner") == saved
  }
}

test "a finger can still drag by a quarter of an hour, and call that off by going back" {
  var (planner, essay) = unplanned_essay()
  pin(edit planner, essay, span(tuesday, 1000, 1100))
  tab = open_on_a_phone(all_in_pencil(planner))
  quarter = tab.bounding_box(css("#days")).height / 44.0
  tab.finger_down(css(".session"), 20.0, 10.0)
  wait(1s)
  tab.finger_move(css(".session"), 20.0, 10.0 + 4.0 * quarter)
  expect tab.texts(css(".landing")) == ["11am–12pm"]
  tab.finger_move(css(".session"), 20.0, 10.0)
  tab.finger_up()
  expect tab.is_visible("Essay, tomorrow, 10–11am, penciled in")
  touch(tab, ".session", 0.5, 1s, stray: (0.0, quarter))
  expect tab.is_visible("Essay, tomorrow, 10:15–11:15am, placed by you")
}
