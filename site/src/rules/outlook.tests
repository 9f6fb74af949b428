import ./fixtures {
  at, dawn, homework, monday, pin, span, tuesday, unplanned_essay, wednesday, with_essay,
}

// Returns each deadline's work, free time and shortage.
fn figures(planner: Planner, now: Minute) -> List<(Int, Int, Int)> {
  outlooks(planner, now).map(it => (it.work, it.free, it.missing))
}

test "the warning comes at the first minute that there isn't enough time" {
  (planner, _) = with_essay()
  expect figures(planner, dawn) == [(200, 600, 0)]
  expect figures(planner, at(monday, 1740)) == [(200, 200, 0)]
  expect figures(planner, at(monday, 1741)) == [(200, 199, 1)]
}

test "two assignments that each fit alone can be short together" {
  var (planner, _) = with_essay()
  planner.add_assignment(homework("Lab", 410, at(monday, 1800)))
  expect figures(planner, dawn) == [(410, 420, 0), (610, 600, 10)]
}

test "a shared deadline has one outlook, which names what's unfinished" {
  var (planner, essay) = with_essay()
  planner.add_assignment(homework("Lab", 100, at(tuesday, 1200)))
  expect outlooks(planner, dawn).map(it => it.titles.join("+")) == ["Essay+Lab"]
  planner.finish(essay, dawn)
  expect outlooks(planner, dawn).map(it => it.titles.join("+")) == ["Lab"]
}

test "a session pinned for later work takes time from an earlier deadline" {
  var (planner, essay) = with_essay()
  planner.add_assignment(homework("Lab", 390, at(monday, 1800)))
  pin(edit planner, essay, span(monday, 1300, 1400))
  expect figures(planner, dawn) == [(390, 360, 30), (590, 600, 0)]
}

test "a session outside her study hours adds to the free time" {
  var (planner, essay) = with_essay()
  pin(edit planner, essay, span(monday, 1730, 1900))
  expect figures(planner, dawn) == [(200, 660, 0)]
}

test "a session counts as worked while it goes by, until it's marked as missed" {
  var (planner, essay) = with_essay()
  id = pin(edit planner, essay, span(monday, 1700, 1800))
  expect figures(planner, at(monday, 1750)) == [(150, 190, 0)]
  planner.mark(id, 0, at(monday, 1800))
  expect figures(planner, at(monday, 1800)) == [(200, 180, 20)]
}

test "overdue work is all missing, and isn't counted again at later deadlines" {
  var (planner, _) = with_essay()
  planner.add_assignment(homework("Quiz", 45, dawn))
  expect figures(planner, dawn) == [(45, 0, 45), (200, 600, 0)]
}

test "a deadline two years away counts every week" {
  var (planner, _) = with_essay()
  planner.add_assignment(homework("Thesis", 6000, at(monday + 104 * 7, 0)))
  expect figures(planner, dawn)[1] == (6200, 104 * (7 * 540 - 120), 0)
}

// Returns each deadline's free time, and how much her limits hold back.
fn limited(planner: Planner, now: Minute) -> List<(Int, Int)> {
  outlooks(planner, now).map(it => (it.free, it.held_back))
}

test "a day counts for the less of its limit and its open time before the deadline" {
  var (planner, _) = unplanned_essay(due: at(wednesday, 1000), limit: 180)
  expect limited(planner, dawn) == [(420, 720)]
  planner.fill(dawn)
  expect limited(planner, dawn) == [(420, 720)]
  expect limited(planner, at(wednesday, 1000)) == [(0, 0)]
}

test "her sessions use up a day's limit, and count beyond it only for their own work" {
  var (planner, essay) = unplanned_essay(due: at(tuesday, 1800), limit: 180)
  planner.add_assignment(homework("Quiz", 30, at(monday, 1200)))
  pin(edit planner, essay, span(monday, 1900, 2300))
  expect limited(planner, dawn) == [(0, 180), (420, 900)]
}

expect figures(Planner(), dawn).is_empty()
