// Which days and hours the calendar shows. It begins with today, since the past can't be planned.
import ../rules/agenda
import ./clock
import ./store

var day_count = days_that_fit()
var days_ahead = 0

pub live days = List.filled_by(@day_count, i => clock.today + @days_ahead + i)
pub live hours = agenda.hours_to_show(store.planner, @days)

pub fn turn(pages: Int) { @days_ahead += pages * @day_count }
pub fn show(day: Int) { turn((day - @days[0]).floor_div(@day_count)) }
pub fn show_today() { @days_ahead = 0 }

// Returns the time of day at a fraction of the way down the calendar.
pub fn time_at(down: F64) -> Int {
  minutes_shown = @hours.to - @hours.from
  @hours.from + (down * F64(minutes_shown)).to_int_clamped(0, minutes_shown - 1)
}

fn days_that_fit() -> Int {
  if Window.size().0 <= 700 { 3 } else { 7 }
}

task follow_window {
  loop {
    await Window.wait_for(["resize"])
    @day_count = days_that_fit()
  }
}
