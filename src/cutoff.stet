// How long is left to pay for a settlement date.
import time { Date }
import ./pair { Currency, Pair }

// The time by which one currency has to be paid.
pub data Cutoff { currency: Text, at: Moment, left: TimeLeft }

pub type TimeLeft = ample(Duration) | approaching(Duration) | missed

pub fn TimeLeft.duration(self) -> Duration? {
  match self {
    :ample(duration) | :approaching(duration) => duration
    :missed => none
  }
}

// Whether `cutoff` is this currency's on `date`, and warns just when the currency's settings ask.
pub spec fn is_cutoff_of(cutoff: Cutoff, currency: Currency, date: Date, now: Moment) -> Bool {
  cutoff.currency == currency.calendar.name
    and cutoff.at == currency.cutoff.on(date)
    and match cutoff.left {
      :ample(left) => left == cutoff.at - now and left > max(currency.warning, 0s)
      :approaching(left) => left == cutoff.at - now and 0s < left <= currency.warning
      :missed => now >= cutoff.at
    }
}

// Whether `cutoff` belongs to the currency whose cutoff comes first. In a tie, that's the base.
pub spec fn is_earlier(cutoff: Cutoff, pair: Pair, date: Date, now: Moment) -> Bool {
  is_cutoff_of(cutoff, if is_base_first(pair, date) { pair.base } else { pair.quote }, date, now)
}

pub spec fn is_later(cutoff: Cutoff, pair: Pair, date: Date, now: Moment) -> Bool {
  is_cutoff_of(cutoff, if is_base_first(pair, date) { pair.quote } else { pair.base }, date, now)
}

pub spec fn is_base_first(pair: Pair, date: Date) -> Bool {
  pair.base.cutoff.on(date) <= pair.quote.cutoff.on(date)
}

// Whether `cutoff` gives the time until the first of the pair's two cutoffs on `date`, and no time
// at all once either has come. This follows from `is_earlier`, so only `ladder.build` claims it.
pub spec fn is_binding(cutoff: Cutoff, pair: Pair, date: Date, now: Moment) -> Bool {
  base = pair.base.cutoff.on(date)
  quote = pair.quote.cutoff.on(date)
  match cutoff.left {
    :ample(left) | :approaching(left) =>
      now < base and now < quote and left == min(base, quote) - now
    :missed => now >= base or now >= quote
  }
}

// Whether there's still time to pay for `date`, and either currency's warning has begun.
pub spec fn is_warning_due(pair: Pair, date: Date, now: Moment) -> Bool {
  base = pair.base.cutoff.on(date) - now
  quote = pair.quote.cutoff.on(date) - now
  base > 0s and quote > 0s and (base <= pair.base.warning or quote <= pair.quote.warning)
}

// Both currencies' cutoffs on `date`, the earlier first. The calendars in `also_open` have none,
// since nothing is paid in them.
pub fn on(pair: Pair, date: Date, now: Moment) -> [Cutoff; 2] {
  claim is_earlier(result[0], pair, date, now) and is_later(result[1], pair, date, now)

  base = for_currency(pair.base, date, now)
  quote = for_currency(pair.quote, date, now)
  if quote.at < base.at { [quote, base] } else { [base, quote] }
}

// The later cutoff, if it's approaching while the earlier one gives no cause to hurry.
pub fn later_warning(earlier: Cutoff, later: Cutoff) -> Cutoff? {
  if earlier.left is :ample(_) and later.left is :approaching(_) { later } else { none }
}

fn for_currency(currency: Currency, date: Date, now: Moment) -> Cutoff {
  at = currency.cutoff.on(date)
  Cutoff { currency: currency.calendar.name, at, left: time_left(at - now, currency.warning) }
}

fn time_left(left: Duration, warning: Duration) -> TimeLeft {
  if left <= 0s { :missed } else if left <= warning { :approaching(left) } else { :ample(left) }
}
