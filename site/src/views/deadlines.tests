import test_tabs { BrowserTab, css, open_tab, wait }
import ../rules/fixtures {
  at, homework, hours, lecture_week, monday, pin, span, tuesday, unplanned_essay, wednesday,
  week_with, with_essay,
}
import ../rules/planner { Planner }
import ../rules/spans { Hours }
import ./pages { measures, open_with, open_with_essay, open_with_session, shares, warnings }

with test_tabs

test "an assignment's card shows where its minutes are" {
  tab = open_with_session()
  expect tab.texts(css(".estimate")) == ["3h 20m"] and tab.is_visible("Due tomorrow at 12pm")
  expect shares(tab) == ["0m done 1h 30m planned 1h 50m unplanned"]
  planned = tab.bounding_box(css(".bar .planned")).width / tab.bounding_box(css(".bar")).width
  expect (planned - 0.45).abs() < 0.01
}

test "each deadline shows its work against its free time" {
  var (planner, _) = with_essay()
  planner.add_assignment(homework("Lab", 410, at(monday, 1800)))
  tab = open_with(planner)
  expect tab.texts(css(".deadline h3")) == ["Lab", "Essay"]
  expect tab.texts(css(".measure")) == ["Work 6h 50m", "Free 7h", "Work 10h 10m", "Free 10h"]
  expect tab.texts(css(".verdict")) == ["10m spare", "10m short"]

  // The lab leaves ten minutes of today, which are too few for a sitting of the essay.
  expect warnings(tab) == [
    "10 minutes short for Essay, due tomorrow at 12pm. You have 10h 10m of work, counting what's due earlier, and 10h free.",
    "Filling can't place 20 minutes of Essay. Time is short, and some gaps are too short for 1h sittings.",
  ]
}

test "the two bars are drawn to one scale" {
  bars = open_with_essay().bounding_boxes(css(".measure i"))
  expect (bars[0].width * 3.0 - bars[1].width).abs() < 1.0
}

test "a warning appears by itself as the hours run out" {
  set_time_limit(120s)
  tab = open_with_essay()
  wait(8h + 40m)
  expect tab.count(css(".shortage")) == 0 and tab.texts(css(".verdict")) == ["0m spare"]
  wait(1m)

  // The last 19 minutes of today are free, but too few for a sitting.
  expect warnings(tab) == [
    "1 minute short for Essay, due tomorrow at 12pm. You have 3h 20m of work and 3h 19m free.",
    "Filling can't place 20 minutes of Essay. Time is short, and some gaps are too short for 1h sittings.",
  ]
}

test "an overdue assignment says so" {
  var planner = lecture_week()
  planner.add_assignment(homework("Quiz", 45, at(monday, 830)))
  expect warnings(open_with(planner)) == [
    "45 minutes short for Quiz, due today at 8:30am. That has passed, so move the deadline or finish the work.",
  ]
}

test "gaps that are too short to use get a warning of their own" {
  var planner = week_with([(monday, hours(920, 1000)), (monday, hours(1020, 1200))])
  planner.add_assignment(homework("Mural", 150, at(monday, 1400), shortest_sitting: 90))
  expect warnings(open_with(planner)) == [
    "Filling can't place 30 minutes of Mural. There's time, but the gaps left for it are too short for 1h 30m sittings.",
  ]
}

// Presses Fill the rest, and expects just these warnings both before and after.
fn fill_with_warnings(tab: BrowserTab, expected: List<Text>) {
  expect warnings(tab) == expected
  tab.click("Fill the rest")
  expect warnings(tab) == expected
}

// The essay is due today, which has three gaps of an hour each.
fn essay_in_three_gaps(estimate: Int, shortest_sitting: Int) -> Planner {
  var planner = week_with([(monday, hours(1000, 1300)), (monday, hours(1400, 1700))])
  planner.add_assignment(homework("Essay", estimate, at(monday, 1800), shortest_sitting))
  planner
}

// The lab needs more than all of today, which leaves the essay two gaps of an hour tomorrow.
fn essay_after_long_lab(estimate: Int, shortest_sitting: Int) -> Planner {
  var planner = week_with([(tuesday, hours(1000, 1700))])
  planner.add_assignment(homework("Lab", 600, at(monday, 1800)))
  planner.add_assignment(homework("Essay", estimate, at(tuesday, 1800), shortest_sitting))
  planner
}

test "in the example, a small shortage doesn't hide the hours that can't be placed" {
  tab = open_tab("/")
  tab.click("Missed")
  tab.click("Edit History essay")
  tab.type("Shortest useful sitting, minutes", "90")
  tab.click("Save")
  fill_with_warnings(tab, [
    "30 minutes short for History essay, due Wed, Mar 3 at 12pm. You have 9h 30m of work and 9h free.",
    "Filling can't place 150 minutes of History essay. Time is short, and some gaps are too short for 1h 30m sittings.",
  ])
  expect shares(tab)[0] == "0m done 7h planned 2h 30m unplanned"
}

test "a shortage and short gaps each get their warning" {
  tab = open_with(essay_in_three_gaps(190, shortest_sitting: 90))
  fill_with_warnings(tab, [
    "10 minutes short for Essay, due today at 6pm. You have 3h 10m of work and 3h free.",
    "Filling can't place 190 minutes of Essay. Time is short, and some gaps are too short for 1h 30m sittings.",
  ])
  expect shares(tab) == ["0m done 0m planned 3h 10m unplanned"]
}

test "with just enough minutes in short gaps, the warning says that there's time" {
  fill_with_warnings(open_with(essay_in_three_gaps(180, shortest_sitting: 90)), [
    "Filling can't place 180 minutes of Essay. There's time, but the gaps left for it are too short for 1h 30m sittings.",
  ])
}

test "a shortage that covers all that's left out is the only warning" {
  tab = open_with(essay_in_three_gaps(190, shortest_sitting: 60))
  fill_with_warnings(tab, [
    "10 minutes short for Essay, due today at 6pm. You have 3h 10m of work and 3h free.",
  ])
  expect shares(tab) == ["0m done 3h planned 10m unplanned"]
}

test "overdue work brings no warning about gaps, for itself or for later work" {
  var planner = essay_in_three_gaps(190, shortest_sitting: 60)
  planner.add_assignment(homework("Quiz", 45, at(monday, 600)))
  fill_with_warnings(open_with(planner), [
    "45 minutes short for Quiz, due today at 6am. That has passed, so move the deadline or finish the work.",
    "10 minutes short for Essay, due today at 6pm. You have 3h 10m of work and 3h free.",
  ])
}

test "of two short deadlines, only the one whose gaps go unused is warned of them" {
  tab = open_with(essay_after_long_lab(120, shortest_sitting: 120))
  fill_with_warnings(tab, [
    "60 minutes short for Lab, due today at 6pm. You have 10h of work and 9h free.",
    "Filling can't place 120 minutes of Essay. Time is short, and some gaps are too short for 2h sittings.",
    "60 minutes short for Essay, due tomorrow at 6pm. You have 12h of work, counting what's due earlier, and 11h free.",
  ])
  expect shares(tab) == ["0m done 9h planned 1h unplanned", "0m done 0m planned 2h unplanned"]
}

test "a shortage that's shared with earlier work isn't blamed on the gaps" {
  tab = open_with(essay_after_long_lab(150, shortest_sitting: 60))
  fill_with_warnings(tab, [
    "60 minutes short for Lab, due today at 6pm. You have 10h of work and 9h free.",
    "90 minutes short for Essay, due tomorrow at 6pm. You have 12h 30m of work, counting what's due earlier, and 11h free.",
  ])
  expect shares(tab) == ["0m done 9h planned 1h unplanned", "0m done 2h planned 30m unplanned"]
}

test "a shortage ends with how much her limits hold back" {
  tab = open_with(unplanned_essay(due: at(wednesday, 1000), limit: 180).0)
  fill_with_warnings(tab, [
    "180 minutes short for Essay, due Wed, Mar 3 at 10am. You have 10h of work and 7h free. Your daily limits hold back 12h.",
  ])
  expect shares(tab) == ["0m done 7h planned 3h unplanned"]
}

test "so does a warning about gaps, where a limit is too low for a sitting" {
  tab = open_with(unplanned_essay(estimate: 180, limit: 60, shortest_sitting: 90).0)
  expect measures(tab) == ["Work 3h", "Free 5h"]
  fill_with_warnings(tab, [
    "Filling can't place 180 minutes of Essay. There's time, but the gaps left for it are too short for 1h 30m sittings. Your daily limits hold back 40h.",
  ])
  expect shares(tab) == ["0m done 0m planned 3h unplanned"]
}

test "on a phone, two warnings show to the end of what her limits hold back" {
  tab = open_with(unplanned_essay(limit: 75, shortest_sitting: 90).0)
  tab.resize(360, 700)
  (list, last) =
    (tab.bounding_box(css(".warnings")), tab.bounding_box(css(".warnings p:last-child")))
  expect warnings(tab).size == 2 and last.y + last.height <= list.y + list.height + 1.0
}

test "a limit that holds nothing back isn't mentioned" {
  expect warnings(open_with(unplanned_essay(due: at(monday, 1200), limit: 180).0))
    == ["420 minutes short for Essay, due today at 12pm. You have 10h of work and 3h free."]
}

// Each day from Monday to Thursday has three gaps of an hour, and a deadline at six.
fn four_short_days(reading: Int = 180) -> Planner {
  var booked = List<(Int, Hours)>()
  for day in monday..monday + 4 {
    booked += [(day, hours(1000, 1300)), (day, hours(1400, 1700))]
  }

  var planner = week_with(booked)
  planner.add_assignment(homework("Lab", 200, at(monday, 1800)))
  planner.add_assignment(homework("Quiz", 180, at(monday + 1, 1800)))
  planner.add_assignment(homework("Reading", reading, at(monday + 2, 1800)))
  planner.add_assignment(homework("Essay", 180, at(monday + 3, 1800), shortest_sitting: 90))
  planner
}

test "a warning about gaps comes ahead of shortages that only repeat an earlier one" {
  tab = open_with(four_short_days())
  expect warnings(tab) == [
    "20 minutes short for Lab, due today at 6pm. You have 3h 20m of work and 3h free.",
    "Filling can't place 180 minutes of Essay. Time is short, and some gaps are too short for 1h 30m sittings.",
    "20 minutes short for Quiz, due tomorrow at 6pm. You have 6h 20m of work, counting what's due earlier, and 6h free.",
    "20 minutes short for Reading, due Wed, Mar 3 at 6pm. You have 9h 20m of work, counting what's due earlier, and 9h free.",
    "20 minutes short for Essay, due Thu, Mar 4 at 6pm. You have 12h 20m of work, counting what's due earlier, and 12h free.",
  ]
  expect tab.is_visible("5 warnings")
}

test "a shortage that's worse than all before it isn't a repeat" {
  expect open_with(four_short_days(reading: 190)).texts(css(".warnings b")) == [
    "20 minutes short for Lab, due today at 6pm.",
    "30 minutes short for Reading, due Wed, Mar 3 at 6pm.",
    "Filling can't place 180 minutes of Essay.",
    "20 minutes short for Quiz, due tomorrow at 6pm.",
    "30 minutes short for Essay, due Thu, Mar 4 at 6pm.",
  ]
}

test "a shortage doesn't repeat an overdue one, or count its work" {
  var planner = essay_in_three_gaps(190, shortest_sitting: 90)
  planner.add_assignment(homework("Quiz", 45, at(monday, 900)))
  expect warnings(open_with(planner))[1]
    == "10 minutes short for Essay, due today at 6pm. You have 3h 10m of work and 3h free."
}

test "earlier work isn't mentioned once all of its time has gone by" {
  var planner = essay_in_three_gaps(190, shortest_sitting: 60)
  quiz = planner.add_assignment(homework("Quiz", 45, at(monday, 1200)))
  pin(edit planner, quiz, span(monday, 815, 900))
  expect warnings(open_with(planner))
    == ["10 minutes short for Essay, due today at 6pm. You have 3h 10m of work and 3h free."]
}

test "however many warnings there are, she can tell, and can reach the last by keyboard" {
  set_time_limit(120s)
  (count, width) = (each(2, 3, 9), each(1280, 360))
  var planner = lecture_week()
  for n in 0..count {
    planner.add_assignment(homework("Reading {n}", 600, at(monday + n, 1800)))
  }

  tab = open_with(planner)
  tab.resize(width, 700)
  expect warnings(tab).size == count and tab.is_visible("{count} warnings") == (count > 2)

  tab.focus("More")

  // Four buttons come before the list, and three more on each card.
  for _ in 0..3 * count + 5 { tab.press("tab") }

  expect tab.is_focused(css(".warnings"))
  tab.press("end")
  wait(1s)
  (list, last) =
    (tab.bounding_box(css(".warnings")), tab.bounding_box(css(".warnings p:last-child")))
  expect last.y + last.height <= list.y + list.height + 1.0
  if count > 2 {
    heading = tab.bounding_box(css(".count"))
    expect heading.y >= 0.0 and heading.y + heading.height <= list.y + 1.0
  }
}

fn announcement(tab: BrowserTab) -> Text { tab.texts(css(".sr-only[role=alert]")).join("") }

test "a screen reader is told about gaps, without the minutes" {
  tab = open_with(essay_in_three_gaps(180, shortest_sitting: 90))
  expect tab.count(css(".shortage")) == 0 and tab.count(css(".gaps")) == 1
  expect announcement(tab) == "Filling can't place all of Essay."
  expect announcement(open_with(four_short_days()))
    == "There isn't enough time for Lab, Quiz, Reading, and Essay. Filling can't place all of Essay."
}

test "a screen reader hears of just the assignments that the page warns about" {
  set_time_limit(120s)
  var planner = essay_in_three_gaps(each(60, 120, 190), shortest_sitting: each(60, 90))
  planner.add_assignment(homework("Lab", 70, at(monday, each(800, 1800)), each(10, 70)))
  tab = open_with(planner)
  for title in ["Essay", "Lab"] {
    expect announcement(tab).contains(title) == warnings(tab).any(it => it.contains(title))
  }

  expect not announcement(tab).bytes.any(it => it.is_digit())
}

test "with no assignments, both lists say what to do" {
  tab = open_with(lecture_week())
  expect tab.is_visible("Nothing is due. Your free hours are your own.")
  expect tab.is_visible("Add what you have to do, with a guess at how long it will take.")
}
