// Date arithmetic that fails, instead of clamping, at the ends of the years 0 to 9999.
import time { Date }
import ./no_date { NoDate }

// How many days, weeks, months or IMM dates to go forward. The limit is the days in the years 0 to
// 9999.
pub type Count = Int where 1 <= it <= 3_652_424

// Numbers the months, so that neighboring months differ by one.
pub spec fn month_number(date: Date) -> Int { date.year * 12 + date.month }

pub spec fn is_later_in_month(date: Date, day: Date) -> Bool {
  day > date and month_number(day) == month_number(date)
}

// The days from `date` to the end of the year 9999, which no search can go past.
pub spec fn days_left(date: Date) -> Int {
  time.days_between(date, Date { year: 9999, month: 12, day: 31 })
}

// Whether the moment is in the years 0 to 9999 in UTC. `time.date` clamps one that isn't.
pub spec fn is_on_a_date(moment: Moment) -> Bool {
  0s <= moment - time.date(moment).start_of_day() < 24h
}

pub fn check_range(moment: Moment) {
  start = Date { year: 0, month: 1, day: 1 }.start_of_day()
  end = Date { year: 9999, month: 12, day: 31 }.start_of_day() + 24h
  if not (start <= moment < end) { fail NoDate.out_of_range }
}

pub fn add_days(date: Date, days: Int) -> Date {
  claim if succeeds { result.day_number() == date.day_number() + days }
  claim if succeeds {
    (result > date) == (days > 0) and (result < date) == (days < 0)
  }

  claim if fails {
    every day: Date { day.day_number() != date.day_number() + days }
  }

  date.plus_days(days) else fail NoDate.out_of_range
}

// If the new month is too short for the date's day, this gives its last day.
pub fn add_months(date: Date, months: Int) -> Date {
  claim if succeeds { month_number(result) == month_number(date) + months }
  claim if succeeds {
    result.day == min(date.day, time.month_length(result.year, result.month))
  }

  date.plus_months(months) else fail NoDate.out_of_range
}

pub fn next_day(date: Date) -> Date {
  claim if succeeds { result.day_number() == date.day_number() + 1 }
  claim if succeeds {
    every day: Date { (day > date) == (day >= result) }
  }

  claim if fails {
    every day: Date { day <= date }
  }

  add_days(date, 1)
}

pub fn previous_day(date: Date) -> Date {
  claim if succeeds {
    every day: Date { (day < date) == (day <= result) }
  }

  claim if fails {
    every day: Date { day >= date }
  }

  add_days(date, -1)
}
