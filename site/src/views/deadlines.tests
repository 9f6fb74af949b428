import test_tabs { css, wait }
import ../rules/fixtures { at, homework, lecture_week, monday, with_essay }
import ./pages { open_with, open_with_essay, open_with_session, shares, warnings }

with test_tabs

test "an assignment's card shows where its minutes are" {
  tab = open_with_session()
  expect tab.texts(css(".estimate")) == ["3h 20m"] and tab.is_visible("Due tomorrow at 12pm")
  expect shares(tab) == ["0m done 1h 30m planned 1h 50m unplanned"]
  planned = tab.bounding_box(css(".bar .planned")).width / tab.bounding_box(css(".bar")).width
  expect (planned - 0.45).abs() < 0.01
}

test "each deadline shows its work against its free time" {
  var (planner, _) = with_essay()
  planner.add_assignment(homework("Lab", 410, at(monday, 1800)))
  tab = open_with(planner)
  expect tab.texts(css(".deadline h3")) == ["Lab", "Essay"]
  expect tab.texts(css(".measure")) == ["Work 6h 50m", "Free 7h", "Work 10h 10m", "Free 10h"]
  expect tab.texts(css(".verdict")) == ["10m spare", "10m short"]
  expect warnings(tab)
    == ["10 minutes short for Essay, due tomorrow at 12pm. You have 10h 10m of work and 10h free."]
}

test "the two bars are drawn to one scale" {
  bars = open_with_essay().bounding_boxes(css(".measure i"))
  expect (bars[0].width * 3.0 - bars[1].width).abs() < 1.0
}

test "a warning appears by itself as the hours run out" {
  set_time_limit(120s)
  tab = open_with_essay()
  wait(8h + 40m)
  expect tab.count(css(".shortage")) == 0 and tab.texts(css(".verdict")) == ["0m spare"]
  wait(1m)
  expect warnings(tab)
    == ["1 minute short for Essay, due tomorrow at 12pm. You have 3h 20m of work and 3h 19m free."]
}

test "an overdue assignment says so" {
  var planner = lecture_week()
  planner.add_assignment(homework("Quiz", 45, at(monday, 830)))
  expect warnings(open_with(planner)) == [
    "45 minutes short for Quiz, due today at 8:30am. That has passed, so move the deadline or finish the work.",
  ]
}

test "gaps that are too short to use get a warning of their own" {
  var planner = lecture_week()
  planner.add_assignment(homework("Mural", 150, at(monday, 1400), shortest_sitting: 90))
  expect warnings(open_with(planner)) == [
    "Filling can't place 30 minutes of Mural. There's time, but the gaps left for it are too short for 1h 30m sittings.",
  ]
}

test "with no assignments, both lists say what to do" {
  tab = open_with(lecture_week())
  expect tab.is_visible("Nothing is due. Your free hours are your own.")
  expect tab.is_visible("Add what you have to do, with a guess at how long it will take.")
}
