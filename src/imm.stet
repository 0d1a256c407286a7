// IMM dates: the third Wednesdays of March, June, September and December.
import time { Date }
import ./dates { Count, month_number }

const wednesday = 3

pub spec fn is_imm_date(date: Date) -> Bool {
  date.month % 3 == 0 and date.weekday() == 3 and 15 <= date.day <= 21
}

// Whether `date` is the IMM date that's `count` after `start`. There's one every three months.
pub spec fn is_nth_after(start: Date, count: Count, date: Date) -> Bool {
  is_imm_date(date) and date > start and any first: Date {
    is_first_after(start, first) and month_number(date) == month_number(first) + 3 * (count - 1)
  }
}

pub spec fn is_first_after(start: Date, date: Date) -> Bool {
  is_imm_date(date) and date > start and every day: Date {
    if start < day < date { not is_imm_date(day) }
  }
}

// The IMM date that's `count` after `start`, whether or not banks are open on it. It's none if
// that's after the year 9999.
pub fn nth_after(start: Date, count: Count) -> Date? {
  claim if result is some(date) { is_nth_after(start, count, date) }
  claim if result is none {
    every day: Date { not is_nth_after(start, count, day) }
  }

  first = try first_after(start)
  third_wednesday(try first.plus_months(3 * (count - 1)))
}

fn first_after(start: Date) -> Date? {
  claim if result is some(date) { is_first_after(start, date) }
  claim if result is none {
    every day: Date { not (day > start and is_imm_date(day)) }
  }

  this_quarter = third_wednesday(Date { year: start.year, month: start.month.round_up(3), day: 1 })
  if this_quarter > start { return this_quarter }
  third_wednesday(try this_quarter.plus_months(3))
}

// Of the month that `date` is in.
fn third_wednesday(date: Date) -> Date {
  claim month_number(result) == month_number(date)
  claim every day: Date {
    if month_number(day) == month_number(date) {
      (day == result) == (day.weekday() == 3 and 15 <= day.day <= 21)
    }
  }

  earliest = date.with_day(15)
  earliest.with_day(15 + (wednesday - earliest.weekday()).floor_mod(7))
}
