// When banks are open, and the searches for a day on which several countries' banks all are.
import time { Date }
import ./dates { days_left, is_later_in_month, next_day, previous_day }
import ./no_date { NoDate }

pub table Weekday | number: Int {
  mon             | 1
  tue             | 2
  wed             | 3
  thu             | 4
  fri             | 5
  sat             | 6
  sun             | 7
}

// The days from `first` to `last`, including both.
pub data Period { first: Date, last: Date } where first <= last, "must not end before it begins"

pub data Calendar {
  name: Text,
  covers: Period,  // The days for which the list of holidays is complete.
  weekend: List<Weekday>,
  holidays: Frozen<Map<Date, Text>>,  // Their names. Every pair that uses the calendar shares this.
}

pub fn Calendar.knows(self, date: Date) -> Bool { @covers.first <= date <= @covers.last }

pub fn Calendar.is_weekend(self, date: Date) -> Bool {
  @weekend.any(day => day.number == date.weekday())
}

// A day that the calendar doesn't cover might be a holiday, so it never counts as open.
pub fn Calendar.is_open(self, date: Date) -> Bool {
  @knows(date) and not @is_weekend(date) and not @holidays.has(date)
}

// This is spelled out again for claims, so that a slip in `is_weekend` can't change them too.
pub spec fn is_weekend_day(calendar: Calendar, date: Date) -> Bool {
  any day in calendar.weekend { day.number == date.weekday() }
}

pub spec fn is_weekend_day_in(calendars: [Calendar], date: Date) -> Bool {
  any calendar in calendars { is_weekend_day(calendar, date) }
}

pub fn is_any_weekend(calendars: [Calendar], date: Date) -> Bool {
  claim result == is_weekend_day_in(calendars, date)

  calendars.any(calendar => calendar.is_weekend(date))
}

pub spec fn all_open(calendars: [Calendar], date: Date) -> Bool {
  every calendar in calendars { calendar.is_open(date) }
}

pub spec fn all_know(calendars: [Calendar], date: Date) -> Bool {
  every calendar in calendars { calendar.knows(date) }
}

pub spec fn none_open(calendars: [Calendar], period: Period) -> Bool {
  every day: Date {
    if period.first <= day <= period.last { not all_open(calendars, day) }
  }
}

// Whether `date` is the first day, from `start` on, that's open in all the calendars.
pub spec fn is_first_open(calendars: [Calendar], start: Date, date: Date) -> Bool {
  start <= date and all_open(calendars, date) and every day: Date {
    if start <= day < date { not all_open(calendars, day) }
  }
}

// Whether `date` is the last day of its month that's open, as far as the calendars say.
pub spec fn is_last_open(calendars: [Calendar], date: Date) -> Bool {
  all_open(calendars, date) and every day: Date {
    if is_later_in_month(date, day) { not all_open(calendars, day) }
  }
}

// Fails if a calendar doesn't cover the date, so that no search steps over a day that may be open.
pub fn can_settle(calendars: [Calendar], date: Date) -> Bool {
  claim succeeds == all_know(calendars, date)
  claim if succeeds { result == all_open(calendars, date) }

  if calendars.first_where(calendar => not calendar.knows(date)) is some(short) {
    fail NoDate.not_covered(short.name, date)
  }

  calendars.all(calendar => calendar.is_open(date))
}

pub fn first_open_from(calendars: [Calendar], start: Date) -> Date {
  claim if succeeds { is_first_open(calendars, start, result) }
  claim if fails and all_know(calendars, start) {
    every day: Date {
      if day >= start { not all_open(calendars, day) }
    }
  }

  var date = start
  while not can_settle(calendars, date) {
    decreases days_left(date)
    invariant start <= date
    invariant every day: Date {
      if start <= day < date { not all_open(calendars, day) }
    }

    date = next_day(date)
  }

  date
}

pub fn first_open_in(calendars: [Calendar], period: Period) -> Date? {
  claim if succeeds and result is some(found) {
    is_first_open(calendars, period.first, found) and found <= period.last
  }

  claim if succeeds and result is none {
    none_open(calendars, period) and all_know(calendars, period.last)
  }

  claim never fails :before_trade_date | :closed(_)
  claim if fails and all_know(calendars, period.first) {
    none_open(calendars, period) and not all_know(calendars, period.last)
  }

  var date = period.first
  while not can_settle(calendars, date) {
    decreases days_left(date)

    if date == period.last { return none }
    date = next_day(date)
  }

  date
}

pub fn last_open_in(calendars: [Calendar], period: Period) -> Date? {
  claim if succeeds { all_know(calendars, period.last) }
  claim if succeeds and result is some(found) {
    all_open(calendars, found) and period.first <= found <= period.last and every day: Date {
      if found < day <= period.last { not all_open(calendars, day) }
    }
  }

  claim if succeeds and result is none { none_open(calendars, period) }
  claim never fails :before_trade_date | :closed(_)
  claim if fails and all_know(calendars, period.last) { none_open(calendars, period) }

  var date = period.last
  while not can_settle(calendars, date) {
    decreases time.days_between(period.first, date)

    if date == period.first { return none }
    date = previous_day(date)
  }

  date
}

// One calendar's banks being shut on one day.
pub data Closure {
  date: Date,
  calendar: Text,
  holiday: Text?,  // The holiday's name, or none for a weekend.
}

// A holiday that falls on a weekend moves nothing, so it's reported as the weekend.
pub spec fn is_closure_of(closure: Closure, calendar: Calendar) -> Bool {
  closure.calendar == calendar.name
    and (closure.holiday is none) == is_weekend_day(calendar, closure.date)
    and if closure.holiday is some(name) { calendar.holidays.get(closure.date) == name }
}

// Nor does one on another calendar's weekend, when the pair couldn't have settled anyway.
pub spec fn is_real(closure: Closure, calendars: [Calendar]) -> Bool {
  (closure.holiday is none or not is_weekend_day_in(calendars, closure.date))
    and any calendar in calendars { is_closure_of(closure, calendar) }
}

// Whether `shown` has each calendar's weekend on `date`, or if there's none, each one's holiday.
pub spec fn accounts_for(shown: [Closure], calendars: [Calendar], date: Date) -> Bool {
  every calendar in calendars {
    if is_weekend_day(calendar, date)
        or (calendar.holidays.has(date) and not is_weekend_day_in(calendars, date)) {
      any closure in shown { closure.date == date and is_closure_of(closure, calendar) }
    }
  }
}

// Whether `shown` has every closure on the chosen days, and nothing else.
pub spec fn lists(shown: [Closure], calendars: [Calendar], is_chosen: fn(Date) -> Bool) -> Bool {
  (every closure in shown { is_real(closure, calendars) and is_chosen(closure.date) })
    and every day: Date {
      if is_chosen(day) { accounts_for(shown, calendars, day) }
    }
}

pub proof fn joining_keeps_accounts(first: [Closure], second: [Closure], calendars: [Calendar]) {
  claim every day: Date {
    if accounts_for(first, calendars, day) or accounts_for(second, calendars, day) {
      accounts_for(first + second, calendars, day)
    }
  }
}

pub fn Calendar.closure(self, date: Date) -> Closure? {
  claim (result is not none) == (is_weekend_day(self, date) or @holidays.has(date))
  claim if result is some(closure) { closure.date == date and is_closure_of(closure, self) }

  if @is_weekend(date) { return Closure { date, calendar: @name, holiday: none } }
  Closure { date, calendar: @name, holiday: try @holidays.get(date) }
}

// Lists the closures from `first` to `last`, including both, in order of date.
pub fn closures(calendars: [Calendar], first: Date, last: Date) -> List<Closure> {
  claim every closure in result {
    first <= closure.date <= last and is_real(closure, calendars)
  }

  claim every day: Date {
    if first <= day <= last { accounts_for(result, calendars, day) }
  }

  first.through(last).flat_map(date => closures_on(calendars, date))
}

fn closures_on(calendars: [Calendar], date: Date) -> List<Closure> {
  claim every closure in result { closure.date == date and is_real(closure, calendars) }
  claim accounts_for(result, calendars, date)

  // A pair may require a calendar twice, as when every pair has USD in `also_open`.
  found = Set.of(calendars.filter_map(calendar => calendar.closure(date))).keys()
  prove every calendar in calendars {
    if calendar.closure(date) is some(closure) { found.has(closure) }
  }

  is_weekend = is_any_weekend(calendars, date)
  found.filter(closure => closure.holiday is none or not is_weekend)
}
