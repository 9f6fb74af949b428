// Random steps seldom make a day so nearly full that a break decides what fits, so these do.
import random
import ../fixtures { at, dawn, homework, monday, week_with }
import ../planner { Planner }
import ../spans { Hours }
import ../timetable { DateLimit }

// One day with a few short appointments, and work that's all due by its end.
pub fn crowded_day(edit dice: random.Rng) -> Planner {
  var booked = List<(Int, Hours)>()
  for _ in 0..dice.below(6) {
    from = 540 + dice.below(500)
    booked.push((monday, Hours { from, to: from + 1 + dice.below(40) }))
  }

  var planner = week_with(booked)
  for _ in 0..2 + dice.below(4) {
    due = at(monday, 1800) - dice.below(200)
    planner.add_assignment(homework("Work", 1 + dice.below(250), due, 1 + dice.below(90)))
  }

  planner
}

// Two days of short gaps, whose limits are near the time that they have open.
pub fn crowded_limited_days(edit dice: random.Rng) -> Planner {
  var booked = List<(Int, Hours)>()
  for _ in 0..dice.below(12) {
    from = 540 + dice.below(500)
    booked.push((monday + dice.below(2), Hours { from, to: from + 1 + dice.below(60) }))
  }

  var planner = week_with(booked)
  for day in monday..monday + 2 {
    planner.set_date_limit(day, DateLimit { minutes: dice.below(450) }, dawn)
  }

  for _ in 0..2 + dice.below(4) {
    due = at(monday + dice.below(2), 1800) - dice.below(400)
    planner.add_assignment(homework("Work", 1 + dice.below(250), due, 1 + dice.below(70)))
  }

  planner
}

// Shares out a day's gaps among three assignments, so that they fit with no minute to spare.
pub fn exactly_full_day(seed: u32) -> Planner {
  var dice = random.new(seed), booked = List<(Int, Hours)>(), estimates = [0, 0, 0], from = 540
  while from <= 900 {
    gap = 20 * (1 + dice.below(7))
    estimates[dice.below(3)] += gap
    booked.push((monday, Hours { from: from + gap, to: from + gap + 20 }))
    from += gap + 20
  }

  var planner = week_with(booked)
  for estimate in estimates.filter(it => it > 0) {
    planner.add_assignment(homework("Work", estimate, monday * 1440 + from, 20 + dice.below(100)))
  }

  planner
}
