// The spot date, which is a pair's standard settlement date.
import time { Date }
import ./calendar {
  Calendar, Closure, can_settle, closures, is_any_weekend, is_closure_of, is_real,
}
import ./dates { add_days, days_left, next_day }
import ./pair { Currency, Pair, is_covered, is_working_day }
import ./settlement { Settlement }

part spot/reasons

// How many days the calendar is open after `trade_date`, up to and including `date`.
pub spec fn open_days(calendar: Calendar, trade_date: Date, date: Date) -> Int {
  decreases date.day_number() - trade_date.day_number()
  claim result >= 0

  if date <= trade_date { return 0 }
  day_before = date.plus_days(-1) else return 0
  open_days(calendar, trade_date, day_before) + if is_working_day(calendar, date) { 1 } else { 0 }
}

pub spec fn has_had_delay(currency: Currency, trade_date: Date, date: Date) -> Bool {
  opaque
  date >= trade_date and open_days(currency.calendar, trade_date, date) >= currency.delay
}

pub spec fn could_be_spot(pair: Pair, trade_date: Date, date: Date) -> Bool {
  pair.is_open(date)
    and has_had_delay(pair.base, trade_date, date)
    and has_had_delay(pair.quote, trade_date, date)
}

pub spec fn is_spot(pair: Pair, trade_date: Date, date: Date) -> Bool {
  could_be_spot(pair, trade_date, date) and every day: Date {
    if day < date { not could_be_spot(pair, trade_date, day) }
  }
}

pub spec fn longer_delay(pair: Pair) -> Int { max(pair.base.delay, pair.quote.delay) }

// Spot is the first day that's open in all the pair's calendars, once each currency has counted off
// its delay in its own open days.
pub fn settle(pair: Pair, trade_date: Date) -> Settlement {
  claim if succeeds { is_spot(pair, trade_date, result.date) }
  claim if succeeds { has_spot_reasons(result, pair, trade_date) }
  claim if fails and pair.covers(trade_date) {
    every day: Date { not could_be_spot(pair, trade_date, day) }
  }

  base = count_delay(pair.base, trade_date)
  quote = count_delay(pair.quote, trade_date)
  ready = max(base.ready, quote.ready)

  // If the calendars don't reach the end of the delay, they don't reach any day that could be spot.
  prove every day: Date {
    if pair.covers(trade_date) and could_be_spot(pair, trade_date, day) {
      day >= ready and pair.covers(ready)
    }
  }

  date = calendar.first_open_from(pair.calendars(), ready)

  // The delay in plain days ends no later than spot, so it's in range.
  prove trade_date.plus_days(longer_delay(pair)) is not none
  unadjusted = add_days(trade_date, max(pair.base.delay, pair.quote.delay))

  search = Search { trade_date, base, quote, ready, unadjusted, spot: date }
  Settlement { date, unadjusted, moved_by: search.reasons(pair) }
}

// One currency's delay. Only `ready` decides spot, and the rest is kept for its reasons.
data Wait {
  ready: Date,  // The day on which the delay ends.
  ready_if_no_holidays: Date,
  skipped: List<Closure>,  // The days that didn't count toward it.
}

spec fn Wait.is_true_of(self, currency: Currency, trade_date: Date) -> Bool {
  (every day: Date { has_had_delay(currency, trade_date, day) == (day >= @ready) })
    and every closure in @skipped { lengthened_delay(closure, currency, trade_date) }
}

fn count_delay(currency: Currency, trade_date: Date) -> Wait {
  claim if succeeds { result.is_true_of(currency, trade_date) }
  claim if succeeds {
    result.ready.day_number() >= trade_date.day_number() + currency.delay
  }

  claim if fails and is_covered(currency.calendar, trade_date) {
    every day: Date {
      not (is_covered(currency.calendar, day) and has_had_delay(currency, trade_date, day))
    }
  }

  own = [currency.calendar]
  var ready = trade_date, counted = 0, skipped = List<Closure>()
  var ready_if_no_holidays = trade_date, weekdays = 0
  while counted < currency.delay {
    decreases days_left(ready)
    invariant ready >= trade_date
    invariant every closure in skipped { lengthened_delay(closure, currency, trade_date) }
    invariant open_days(currency.calendar, trade_date, ready) == counted
      and counted <= currency.delay
    invariant every day: Date {
      if day < ready { not has_had_delay(currency, trade_date, day) }
    }

    ready = next_day(ready)
    if can_settle(own, ready) { counted += 1 } else { skipped.extend(closures(own, ready, ready)) }
    if weekdays < currency.delay and not currency.calendar.is_weekend(ready) {
      weekdays += 1
      ready_if_no_holidays = ready
    }
  }

  prove every day: Date {
    if day >= ready { has_had_delay(currency, trade_date, day) }
  } by {
    open_days_never_fall(currency.calendar, trade_date, ready, day)
  }

  Wait { ready, ready_if_no_holidays, skipped }
}

proof fn open_days_never_fall(calendar: Calendar, trade_date: Date, earlier: Date, later: Date) {
  decreases later.day_number() - earlier.day_number()
  claim if earlier <= later {
    open_days(calendar, trade_date, earlier) <= open_days(calendar, trade_date, later)
  }

  if earlier < later and later.plus_days(-1) is some(day_before) {
    open_days_never_fall(calendar, trade_date, earlier, day_before)
  }
}
