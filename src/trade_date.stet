// Which trade date a deal belongs to.
import time { Date }
import ./calendar { is_weekend_day }
import ./dates { next_day }
import ./pair { Pair }

// When `date` stops being the pair's trade date. It's none if that's after the year 9999.
pub spec fn rollover_of(pair: Pair, date: Date) -> Moment? {
  day = try date.plus_days(if pair.rollover.next_day { 1 } else { 0 })
  pair.rollover.at.on(day)
}

// Whether a deal made at `now` is too late for `date`, or the market is shut for the weekend then.
pub spec fn is_ruled_out(pair: Pair, now: Moment, date: Date) -> Bool {
  (rollover_of(pair, date) is some(end) and end <= now)
    or (is_weekend_day(pair.base.calendar, date) and is_weekend_day(pair.quote.calendar, date))
}

// The trade date is the first trading day that hasn't rolled over yet.
pub spec fn is_trade_date(pair: Pair, now: Moment, date: Date) -> Bool {
  not is_ruled_out(pair, now, date) and every day: Date {
    if day < date { is_ruled_out(pair, now, day) }
  }
}

// The moment at which `date` stops being the pair's trade date.
pub fn end_of(pair: Pair, date: Date) -> Moment {
  claim succeeds == (rollover_of(pair, date) is not none)
  claim if succeeds { rollover_of(pair, date) == result }

  pair.rollover.at.on(if pair.rollover.next_day { next_day(date) } else { date })
}

// A Zone can be up to a week and two hours from UTC, and a trade date can last into the next day.
// So whatever the zone, a date that's more than this far back has rolled over.
const days_to_look_back = 9

pub fn at(pair: Pair, now: Moment) -> Date {
  claim if succeeds {
    is_trade_date(pair, now, result) and now < end_of(pair, result)
  }

  claim if fails {
    every day: Date {
      is_ruled_out(pair, now, day) or rollover_of(pair, day) is none
    }
  }

  var date = time.date(now).plus_days(-days_to_look_back) else Date { year: 0, month: 1, day: 1 }
  while not is_trading_day(pair, date) or end_of(pair, date) <= now {
    invariant every day: Date {
      if day < date { is_ruled_out(pair, now, day) }
    }

    date = next_day(date)
  }

  date
}

// Currencies trade on holidays. The market only stops when it's the weekend for both.
fn is_trading_day(pair: Pair, date: Date) -> Bool {
  not (pair.base.calendar.is_weekend(date) and pair.quote.calendar.is_weekend(date))
}
