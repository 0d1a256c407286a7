// Terms that name their day or their month, which are TOD, a value date and a month. Only these can
// be refused for being past or closed.
part of term

// Whether `reason` says that the term is past just if it is, and otherwise that it's closed just if
// its one day is known to be, with all that closes it and the nearest open days, marked if missed.
pub spec fn Term.is_refused_for(
  self,
  reason: NoDate,
  pair: Pair,
  trade_date: Date,
  now: Moment,
) -> Bool {
  opaque
  if @is_past(pair, trade_date) { return reason == :before_trade_date }
  if @fixed_day(trade_date) is some(date) and pair.covers(date) {
    return reason is :closed(day)
      and day.date == date
      and day.has_true_closures(pair)
      and day.offers_nearest(pair, trade_date)
      and day.marks_missed(pair, now)
  }

  reason is not :before_trade_date | :closed(_)
}

// Whether the term is an earlier date or month, or the trade date's month with no open day left.
pub spec fn Term.is_past(self, pair: Pair, trade_date: Date) -> Bool {
  if self is :value_date(date) { return date < trade_date }
  :month_end(month) = self else return false
  month.last_day() < trade_date
    or (month == trade_date.year_month() and pair.covers(month.last_day()) and every day: Date {
      if trade_date <= day <= month.last_day() { not pair.is_open(day) }
    })
}

// The one day that the term can settle on, if it's the trade date or a date that the trader named.
pub spec fn Term.fixed_day(self, trade_date: Date) -> Date? {
  if self is :value_date(date) { date } else if self == :today { trade_date } else { none }
}

fn on_day(pair: Pair, trade_date: Date, date: Date, now: Moment) -> Settlement {
  claim succeeds == (date >= trade_date and pair.is_open(date))
  claim if succeeds {
    result.date == date
      and result.unadjusted == date
      and result.month_rule is none
      and result.moved_by.is_empty()
  }

  claim if fails reason {
    Term.value_date(date).is_refused_for(reason, pair, trade_date, now)
  }

  if date < trade_date { fail NoDate.before_trade_date }
  if not can_settle(pair.calendars(), date) {
    fail NoDate.closed(closed_day.describe(pair, trade_date, date, now))
  }

  Settlement { date, unadjusted: date, moved_by: [] }
}

// From the previous day that's offered to the next, a trader can ask for and get just those two.
// Where none is offered, no day on that side can be had.
pub proof fn offers_can_be_had(
  closed: ClosedDay,
  pair: Pair,
  trade_date: Date,
  spot: Date,
  day: Date,
) {
  require closed.offers_nearest(pair, trade_date), closed.date >= trade_date
  require (closed.previous else day) <= day <= (closed.next else day)
  claim Term.value_date(day).allows(pair, trade_date, spot, day)
    == (closed.previous == day or closed.next == day)
}

fn at_end_of(pair: Pair, trade_date: Date, month: YearMonth) -> Settlement {
  claim if succeeds {
    every spot: Date {
      Term.month_end(month).allows(pair, trade_date, spot, result.date)
        and Term.month_end(month).has_true_reasons(result, pair, trade_date, spot)
    }
  }

  claim if fails and pair.covers(trade_date) {
    every spot: Date { Term.month_end(month).has_no_date(pair, trade_date, spot) }
  }

  claim if fails reason and pair.covers(trade_date) {
    every now: Moment {
      Term.month_end(month).is_refused_for(reason, pair, trade_date, now)
    }
  }

  calendars = pair.calendars()
  last = month.last_day()
  if last < trade_date { fail NoDate.before_trade_date }
  if month == trade_date.year_month()
      and calendar.first_open_in(calendars, Period { first: trade_date, last }) is none {
    fail NoDate.before_trade_date
  }

  settlement.month_end(calendars, last)
}
