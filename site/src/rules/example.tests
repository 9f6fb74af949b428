import ./fixtures { monday }

test "at any time of the week the example fits, until last night's session is missed" {
  for step in 0..7 * 24 * 60 by 37 {
    now = midnight(monday) + step
    var planner = example(now)
    planner.fill(now)
    expect planner.assignments.keys().all(id => planner.unplanned(id) == 0)
    planner.mark(planner.waiting_for_marks(now)[0], 0, now)
    expect outlooks(planner, now).map(it => it.missing > 0) == [true, false, false, false]
  }
}
