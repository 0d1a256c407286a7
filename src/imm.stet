// IMM dates: the third Wednesdays of March, June, September and December.
import time { Date }
import ./term { Count }

const wednesday = 3

// The IMM date that's `count` after `start`, whether or not banks are open on it. It's none if
// that's after the year 9999.
pub fn nth_after(start: Date, count: Count) -> Date? {
  quarter_end = Date { year: start.year, month: start.month.round_up(3), day: 1 }
  quarters = if third_wednesday(quarter_end) > start { count - 1 } else { count }
  third_wednesday(try quarter_end.plus_months(3 * quarters))
}

// Of the month that `date` is in.
fn third_wednesday(date: Date) -> Date {
  earliest = date.with_day(15)
  earliest.with_day(15 + (wednesday - earliest.weekday()).floor_mod(7))
}
