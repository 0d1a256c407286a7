// A settlement date with the reasons for it, and the conventions that move one off a closed day.
import time { Date }
import ./calendar {
  Calendar, Closure, Period, all_know, all_open, closures, is_first_open, is_last_open, lists,
}
import ./dates { is_later_in_month, month_number }
import ./no_date { NoDate }

pub data Settlement {
  date: Date,
  unadjusted: Date,  // Where the term would end by the plain calendar, if banks never closed.
  moved_by: List<Closure>,
  month_rule: MonthRule? = none,
}

// Why a date is the last open day of its month.
pub table MonthRule | label: Str {
  kept_in_month     | "kept in month"  // The next open day is in a later month.
  month_end         | "month end"      // Spot ends its own month, or the term names a month.
}

// How many days longer the term is than by the plain calendar. It's negative if it's shorter.
pub fn Settlement.odd_days(self) -> Int { time.days_between(@unadjusted, @date) }

// The days that a date was rolled forward over.
pub spec fn Settlement.lists_days_passed(self, calendars: [Calendar]) -> Bool {
  opaque
  lists(@moved_by, calendars, day => @unadjusted <= day < @date)
}

// The days whose being closed made a date the last open one of its month.
pub spec fn Settlement.lists_rest_of_month(self, calendars: [Calendar]) -> Bool {
  opaque
  lists(@moved_by, calendars, day => is_later_in_month(@date, day))
}

// Whether the month rule and the closures are those of a date that just rolled, forward or back.
pub spec fn Settlement.has_roll_reasons(self, calendars: [Calendar]) -> Bool {
  @lists_roll(calendars)
    and if @date < @unadjusted { @month_rule == :kept_in_month } else { @month_rule is none }
}

// The days that make a date roll, whatever its month rule says.
pub spec fn Settlement.lists_roll(self, calendars: [Calendar]) -> Bool {
  if @date < @unadjusted { @lists_rest_of_month(calendars) } else { @lists_days_passed(calendars) }
}

// The "following" convention, which moves a closed day forward to the next open one.
pub fn following(calendars: [Calendar], unadjusted: Date) -> Settlement {
  claim if succeeds { is_first_open(calendars, unadjusted, result.date) }
  claim if succeeds {
    result.unadjusted == unadjusted and result.month_rule is none
  }

  claim if succeeds { result.lists_days_passed(calendars) }
  claim never fails :before_trade_date | :closed(_)
  claim if fails and all_know(calendars, unadjusted) {
    every day: Date {
      if day >= unadjusted { not all_open(calendars, day) }
    }
  }

  date = calendar.first_open_from(calendars, unadjusted)
  Settlement { date, unadjusted, moved_by: closures(calendars, unadjusted, date) }
}

// The "modified following" convention, which moves back instead if the next open day is in a later
// month.
pub fn modified_following(calendars: [Calendar], unadjusted: Date) -> Settlement {
  claim if succeeds { month_number(result.date) == month_number(unadjusted) }
  claim if succeeds {
    result.unadjusted == unadjusted and result.has_roll_reasons(calendars)
  }

  claim if succeeds {
    is_first_open(calendars, unadjusted, result.date)
      or result.date < unadjusted
        and is_last_open(calendars, result.date)
        and all_know(calendars, unadjusted.year_month().last_day())
  }

  claim if fails and all_know(calendars, unadjusted) {
    every day: Date {
      if month_number(day) == month_number(unadjusted) and all_open(calendars, day) {
        day < unadjusted and not all_know(calendars, unadjusted.year_month().last_day())
      }
    }
  }

  rest_of_month = Period { first: unadjusted, last: unadjusted.year_month().last_day() }
  date = calendar.first_open_in(calendars, rest_of_month)
    else return Settlement { ..month_end(calendars, unadjusted), month_rule: :kept_in_month }

  Settlement { date, unadjusted, moved_by: closures(calendars, unadjusted, date) }
}

// The "end of month" convention, which settles on the month's last open day.
pub fn month_end(calendars: [Calendar], unadjusted: Date) -> Settlement {
  claim if succeeds { month_number(result.date) == month_number(unadjusted) }
  claim if succeeds { is_last_open(calendars, result.date) }
  claim if succeeds {
    result.unadjusted == unadjusted and result.month_rule == :month_end
  }

  claim if succeeds { result.lists_rest_of_month(calendars) }
  claim if succeeds { all_know(calendars, unadjusted.year_month().last_day()) }
  claim never fails :before_trade_date | :closed(_)
  claim if fails and all_know(calendars, unadjusted.year_month().last_day()) {
    every day: Date {
      if month_number(day) == month_number(unadjusted) { not all_open(calendars, day) }
    }
  }

  month = unadjusted.year_month()
  period = Period { first: month.first_day(), last: month.last_day() }
  date = calendar.last_open_in(calendars, period) else fail NoDate.month_closed(month)
  Settlement {
    date,
    unadjusted,
    moved_by: closures(calendars, date, period.last),
    month_rule: :month_end,
  }
}

// Whether no later day of the date's month is open.
pub fn ends_month(calendars: [Calendar], date: Date) -> Bool {
  claim if succeeds and all_open(calendars, date) { result == is_last_open(calendars, date) }
  claim if fails and all_open(calendars, date) {
    not all_know(calendars, date.year_month().last_day())
  }

  last = date.year_month().last_day()
  date == last
    or calendar.first_open_in(calendars, Period { first: dates.next_day(date), last }) is none
}
