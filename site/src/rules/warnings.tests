import ./fixtures { at, dawn, homework, monday, with_essay }

// Returns the first deadline's work, free time and shortage.
fn first_figures(planner: Planner) -> (Int, Int, Int) {
  first = outlook.outlooks(planner, dawn)[0]
  (first.work, first.free, first.missing)
}

fn warned_of(planner: Planner, now: Minute) -> List<Text> {
  gap_warnings(planner, now).map(((assignment, minutes)) => "{minutes} of {assignment.title}")
}

test "work whose only gap is too short is named in full, and not just its shortage" {
  var (planner, _) = with_essay()
  planner.add_assignment(homework("Quiz", 47, at(monday, 932), shortest_sitting: 39))
  expect first_figures(planner) == (47, 32, 15)
  expect warned_of(planner, dawn) == ["47 of Quiz"]

  // At its deadline it's overdue.
  expect warned_of(planner, at(monday, 932)).is_empty()
}

test "what's left out of a shared deadline is added up before it's compared with the shortage" {
  var (planner, _) = with_essay()
  planner.add_assignment(homework("Lab", 70, at(monday, 1300), shortest_sitting: 70))
  planner.add_assignment(homework("Quiz", 80, at(monday, 1300), shortest_sitting: 80))
  planner.add_assignment(homework("Talk", 90, at(monday, 1300), shortest_sitting: 90))
  expect first_figures(planner) == (240, 120, 120)
  expect warned_of(planner, dawn) == ["70 of Lab", "80 of Quiz", "90 of Talk"]
}

expect gap_warnings(Planner(), dawn).is_empty()
