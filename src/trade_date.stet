// Which trade date a deal belongs to.
import time { Date }
import ./dates { next_day, previous_day }
import ./pair { Pair }

// The moment at which `date` stops being the pair's trade date.
pub fn end_of(pair: Pair, date: Date) -> Moment {
  pair.rollover.at.on(if pair.rollover.next_day { next_day(date) } else { date })
}

// The trade date is the first trading day that hasn't rolled over yet.
pub fn at(pair: Pair, now: Moment) -> Date {
  var date = previous_day(pair.rollover.at.zone.to_local(now).date)
  while not is_trading_day(pair, date) or end_of(pair, date) <= now { date = next_day(date) }
  date
}

// Currencies trade on holidays. The market only stops when it's the weekend for both.
fn is_trading_day(pair: Pair, date: Date) -> Bool {
  not (pair.base.calendar.is_weekend(date) and pair.quote.calendar.is_weekend(date))
}
