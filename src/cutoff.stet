// How long is left to pay for a settlement date.
import time { Date }
import ./pair { Currency, Pair }

// The time by which one currency has to be paid.
pub data Cutoff { currency: Text, at: Moment, left: TimeLeft }

pub type TimeLeft = ample(Duration) | approaching(Duration) | missed

pub fn TimeLeft.duration(self) -> Duration? {
  match self {
    :ample(duration) | :approaching(duration) => duration
    :missed => none
  }
}

// Whether `cutoff` gives the time until the first of the pair's two cutoffs on `date`, and no time
// at all once either has come.
pub spec fn is_binding(cutoff: Cutoff, pair: Pair, date: Date, now: Moment) -> Bool {
  base = pair.base.cutoff.on(date)
  quote = pair.quote.cutoff.on(date)
  match cutoff.left {
    :ample(left) | :approaching(left) =>
      now < base and now < quote and left == min(base, quote) - now
    :missed => now >= base or now >= quote
  }
}

// Both currencies' cutoffs on `date`, the earlier first. The calendars in `also_open` have none,
// since nothing is paid in them.
pub fn on(pair: Pair, date: Date, now: Moment) -> [Cutoff; 2] {
  claim is_binding(result[0], pair, date, now)

  base = for_currency(pair.base, date, now)
  quote = for_currency(pair.quote, date, now)
  if quote.at < base.at { [quote, base] } else { [base, quote] }
}

fn for_currency(currency: Currency, date: Date, now: Moment) -> Cutoff {
  at = currency.cutoff.on(date)
  Cutoff { currency: currency.calendar.name, at, left: time_left(at - now, currency.warning) }
}

fn time_left(left: Duration, warning: Duration) -> TimeLeft {
  if left <= 0s { :missed } else if left <= warning { :approaching(left) } else { :ample(left) }
}
