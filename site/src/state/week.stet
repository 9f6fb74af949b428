// Which days and hours the calendar shows. It begins with today, since the past can't be planned.
import ../rules/agenda
import ./clock
import ./store

const day_count = 7

var days_ahead = 0

pub live days = List.filled_by(day_count, i => clock.today + @days_ahead + i)
pub live hours = agenda.hours_to_show(store.planner, @days)

pub fn turn(pages: Int) { @days_ahead += pages * day_count }
pub fn show(day: Int) { turn((day - @days[0]).floor_div(day_count)) }
pub fn show_today() { @days_ahead = 0 }
