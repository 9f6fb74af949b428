// Daily limits, against a planner that has none.
import ../outlook { outlooks }
import ../timetable { DateLimit, Timetable }
import ../warnings { gap_warnings }
import ./steps { Step, Week, after_steps }

test "a limit of 24 hours changes no figure, warning or filling" (week: Week, steps: List<Step>) {
  var (free, now) = after_steps(week, steps)
  free.set_timetable(
    Timetable { ..free.timetable, weekday_limits: [none; 7], date_limits: Map() },
    now,
  )
  var limited = copy free

  // A session that ran over adds more load than it takes time, so its day can reach any limit.
  for _, session in free.sessions {
    day = session.span.start / 1440
    if (session.worked else 0) > session.span.minutes() and day == now / 1440 {
      limited.set_date_limit(day, DateLimit { minutes: none }, now)
    }
  }

  limited.set_weekday_limits([some(1440); 7], now)
  expect (outlooks(limited, now), gap_warnings(limited, now))
    == (outlooks(free, now), gap_warnings(free, now))
  free.fill(now)
  limited.fill(now)
  expect limited.has_same_sessions(free)
}
