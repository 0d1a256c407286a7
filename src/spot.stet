// The spot date, which is a pair's standard settlement date.
import time { Date }
import ./calendar {
  Calendar, Closure, can_settle, closures, is_any_weekend, is_closure_of, is_real,
}
import ./dates { add_days, days_left, next_day }
import ./pair { Currency, Pair, is_covered, is_working_day }
import ./settlement { Settlement }

// How many days the calendar is open after `trade_date`, up to and including `date`.
pub spec fn open_days(calendar: Calendar, trade_date: Date, date: Date) -> Int {
  decreases date.day_number() - trade_date.day_number()
  claim result >= 0

  if date <= trade_date { return 0 }
  day_before = date.plus_days(-1) else return 0
  open_days(calendar, trade_date, day_before) + if is_working_day(calendar, date) { 1 } else { 0 }
}

pub spec fn has_had_delay(currency: Currency, trade_date: Date, date: Date) -> Bool {
  opaque
  date >= trade_date and open_days(currency.calendar, trade_date, date) >= currency.delay
}

pub spec fn could_be_spot(pair: Pair, trade_date: Date, date: Date) -> Bool {
  pair.is_open(date)
    and has_had_delay(pair.base, trade_date, date)
    and has_had_delay(pair.quote, trade_date, date)
}

pub spec fn is_spot(pair: Pair, trade_date: Date, date: Date) -> Bool {
  could_be_spot(pair, trade_date, date) and every day: Date {
    if day < date { not could_be_spot(pair, trade_date, day) }
  }
}

// Whether `closure` is one of the currency's own, on a day that so didn't count toward its delay.
pub spec fn lengthened_delay(closure: Closure, currency: Currency, trade_date: Date) -> Bool {
  is_closure_of(closure, currency.calendar)
    and closure.date > trade_date
    and not has_had_delay(currency, trade_date, closure.date)
}

// Whether `closure` is a weekend that comes once the longer delay has run in plain days.
pub spec fn is_weekend_after_delay(closure: Closure, pair: Pair, trade_date: Date) -> Bool {
  closure.holiday is none
    and is_real(closure, pair.required())
    and time.days_between(trade_date, closure.date) >= max(pair.base.delay, pair.quote.delay)
}

// Whether `closure` lengthened a currency's delay, is a weekend that spot was moved past, or closed
// a day that spot could have been on.
pub spec fn held_up_spot(closure: Closure, pair: Pair, trade_date: Date, spot: Date) -> Bool {
  opaque
  closure.date < spot
    and (lengthened_delay(closure, pair.base, trade_date)
      or lengthened_delay(closure, pair.quote, trade_date)
      or is_weekend_after_delay(closure, pair, trade_date)
      or (is_real(closure, pair.required())
        and has_had_delay(pair.base, trade_date, closure.date)
        and has_had_delay(pair.quote, trade_date, closure.date)))
}

// Whether what `spot` says of how it was moved is true.
pub spec fn has_spot_reasons(spot: Settlement, pair: Pair, trade_date: Date) -> Bool {
  opaque
  time.days_between(trade_date, spot.unadjusted) == max(pair.base.delay, pair.quote.delay)
    and spot.month_rule is none
    and every closure in spot.moved_by { held_up_spot(closure, pair, trade_date, spot.date) }
}

// Spot is the first day that's open in all the pair's calendars, once each currency has counted off
// its delay in its own open days.
pub fn settle(pair: Pair, trade_date: Date) -> Settlement {
  claim if succeeds { is_spot(pair, trade_date, result.date) }
  claim if succeeds { has_spot_reasons(result, pair, trade_date) }
  claim if fails and pair.covers(trade_date) {
    every day: Date { not could_be_spot(pair, trade_date, day) }
  }

  base = count_delay(pair.base, trade_date)
  quote = count_delay(pair.quote, trade_date)
  ready = max(base.ready, quote.ready)

  // If the calendars don't reach the end of the delay, they don't reach any day that could be spot.
  prove every day: Date {
    if pair.covers(trade_date) and could_be_spot(pair, trade_date, day) {
      day >= ready and pair.covers(ready)
    }
  }

  calendars = pair.calendars()
  rolled = settlement.following(calendars, ready)

  // The delay in plain days ends no later than spot, so it's in range.
  prove time.days_between(trade_date, ready) >= max(pair.base.delay, pair.quote.delay)
  prove trade_date.plus_days(max(pair.base.delay, pair.quote.delay)) is not none

  prove every closure in base.skipped { held_up_spot(closure, pair, trade_date, rolled.date) }
  prove every closure in quote.skipped { held_up_spot(closure, pair, trade_date, rolled.date) }
  prove rolled.lists_days_passed(pair.required())
  prove every closure in rolled.moved_by {
    is_real(closure, pair.required()) and ready <= closure.date < rolled.date
  }

  prove every closure in rolled.moved_by { held_up_spot(closure, pair, trade_date, rolled.date) }

  earliest = max(base.ready_if_no_holidays, quote.ready_if_no_holidays)
  in_delay = held_up_by(
    base.without_idle_holidays(pair.base.calendar, calendars, earliest),
    quote.without_idle_holidays(pair.quote.calendar, calendars, earliest),
  )

  found = Settlement {
    date: rolled.date,
    unadjusted: add_days(trade_date, max(pair.base.delay, pair.quote.delay)),
    moved_by: in_delay + rolled.moved_by,
  }

  with_needed_weekends(found, pair, trade_date, base.skipped + quote.skipped)
}

// The day on which one currency's delay ends, and the days that didn't count toward it.
data Wait { ready: Date, ready_if_no_holidays: Date, skipped: List<Closure> }

fn count_delay(currency: Currency, trade_date: Date) -> Wait {
  claim if succeeds {
    every day: Date {
      has_had_delay(currency, trade_date, day) == (day >= result.ready)
    }
  }

  claim if succeeds {
    result.ready.day_number() >= trade_date.day_number() + currency.delay
  }

  claim if fails and is_covered(currency.calendar, trade_date) {
    every day: Date {
      not (is_covered(currency.calendar, day) and has_had_delay(currency, trade_date, day))
    }
  }

  own = [currency.calendar]
  var ready = trade_date, counted = 0, skipped = List<Closure>()
  var ready_if_no_holidays = trade_date, weekdays = 0
  while counted < currency.delay {
    decreases days_left(ready)
    invariant ready >= trade_date
    invariant every closure in skipped { lengthened_delay(closure, currency, trade_date) }
    invariant open_days(currency.calendar, trade_date, ready) == counted
      and counted <= currency.delay
    invariant every day: Date {
      if day < ready { not has_had_delay(currency, trade_date, day) }
    }

    ready = next_day(ready)
    if can_settle(own, ready) { counted += 1 } else { skipped.extend(closures(own, ready, ready)) }
    if weekdays < currency.delay and not currency.calendar.is_weekend(ready) {
      weekdays += 1
      ready_if_no_holidays = ready
    }
  }

  prove every day: Date {
    if day >= ready { has_had_delay(currency, trade_date, day) }
  } by {
    open_days_never_fall(currency.calendar, trade_date, ready, day)
  }

  Wait { ready, ready_if_no_holidays, skipped }
}

proof fn open_days_never_fall(calendar: Calendar, trade_date: Date, earlier: Date, later: Date) {
  decreases later.day_number() - earlier.day_number()
  claim if earlier <= later {
    open_days(calendar, trade_date, earlier) <= open_days(calendar, trade_date, later)
  }

  if earlier < later and later.plus_days(-1) is some(day_before) {
    open_days_never_fall(calendar, trade_date, earlier, day_before)
  }
}

// But for holidays, spot could be on any day from `earliest` that's nobody's weekend. A holiday is
// idle unless it closed one of those days, or left its currency still waiting on one.
fn Wait.without_idle_holidays(self, own: Calendar, calendars: [Calendar], earliest: Date) -> Wait {
  claim every closure in result.skipped { @skipped.has(closure) }

  last_missed = earliest.through(@ready)
    .last_where(day => day < @ready and own.is_open(day) and not is_any_weekend(calendars, day))
  skipped = @skipped.filter(
    closure => closure.holiday is none
      or (closure.date >= earliest and not is_any_weekend(calendars, closure.date))
      or (last_missed is some(day) and closure.date < day)
  )
  Wait { ..self, skipped }
}

// Only the currency that's ready last holds up spot. In a tie, one currency's holidays made no
// difference if the other took just as long without any.
fn held_up_by(base: Wait, quote: Wait) -> List<Closure> {
  claim every closure in result { base.skipped.has(closure) or quote.skipped.has(closure) }

  if base.ready > quote.ready { return base.skipped }
  if quote.ready > base.ready { return quote.skipped }
  if not base.met_holiday() { return base.skipped }
  if not quote.met_holiday() { return quote.skipped }
  (base.skipped + quote.skipped).sorted_by(closure => closure.date)
}

fn Wait.met_holiday(self) -> Bool { @skipped.any(closure => closure.holiday is not none) }

// A holiday may be idle only because of another calendar's weekend. So if spot shows just holidays,
// and they aren't enough, this adds the weekends that either delay `skipped` or that spot passed.
fn with_needed_weekends(
  spot: Settlement,
  pair: Pair,
  trade_date: Date,
  skipped: [Closure],
) -> Settlement {
  proved require pair.is_open(spot.date), has_spot_reasons(spot, pair, trade_date)
  proved require every closure in skipped { held_up_spot(closure, pair, trade_date, spot.date) }
  claim result.date == spot.date and has_spot_reasons(result, pair, trade_date)

  if spot.moved_by.any(closure => closure.holiday is none) { return spot }
  if are_enough(spot.moved_by, pair, trade_date, spot.date) { return spot }

  early = skipped.filter(closure => closure.holiday is none and closure.date < spot.unadjusted)
  passed = closures(pair.calendars(), spot.unadjusted, spot.date)
    .filter(closure => closure.holiday is none)
  prove every closure in passed { held_up_spot(closure, pair, trade_date, spot.date) }

  moved_by = (spot.moved_by + early + passed).sorted_by(closure => closure.date)
  Settlement { ..spot, moved_by }
}

// Whether these holidays would keep spot off every earlier day, if banks closed for nothing else.
fn are_enough(holidays: [Closure], pair: Pair, trade_date: Date, spot: Date) -> Bool {
  closed = Set.of(holidays.map(each => each.date))
  last_open =
    trade_date.through(spot).last_where(day => day < spot and not closed.has(day)) else return true

  // A currency that's still waiting on the last open day is waiting on the earlier ones too.
  [pair.base, pair.quote].any(currency => {
    lost = holidays.count(each => each.calendar == currency.calendar.name and each.date < last_open)
    time.days_between(trade_date, last_open) - lost < currency.delay
  })
}
