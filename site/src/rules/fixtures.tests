// Times and records for the tests of the rules. Their week begins on Monday, March 1, 2027.
import ./spans { Hours, Minute, Span, midnight }

pub const monday = 20_878
pub const tuesday = monday + 1
pub const wednesday = monday + 2

// A time is written as its digits, so 930 is half past nine.
fn clock(digits: Int) -> Int { digits / 100 * 60 + digits % 100 }

pub fn at(day: Int, digits: Int) -> Minute { midnight(day) + clock(digits) }
pub fn hours(from: Int, to: Int) -> Hours { Hours { from: clock(from), to: clock(to) } }
pub fn span(day: Int, from: Int, to: Int) -> Span { hours(from, to).on(day) }
