// Terms such as TOM, 1W and 3M, and the date on which each one settles. This file has what all
// terms share. The parts in term/ have the longer rules, each beside the code that keeps it.
import time { Date, YearMonth }
import ./calendar {
  Calendar, Closure, Period, can_settle, closures, is_any_weekend, is_last_open, is_weekend_day_in,
  lists,
}
import ./closed_day { ClosedDay }
import ./dates { Count, add_days, add_months, is_later_in_month, month_number, next_day }
import ./imm
import ./no_date { NoDate }
import ./pair { Pair, Roll }
import ./settlement { Settlement, following }
import ./spot { has_spot_reasons }

part term/text, term/named, term/days, term/months, term/month_end_reasons

pub type Term =
  | today
  | tomorrow
  | spot
  // Days, weeks and months are counted from spot. A year is 12 months.
  | days(Count)
  | weeks(Count)
  | months(Count)
  | value_date(Date)      // It settles on this day, or not at all.
  | month_end(YearMonth)  // It settles on this month's last open day, or not at all.
  | imm(Count)            // The first IMM date after spot is 1.

pub const standard_terms: List<Term> = [
  :today,
  :tomorrow,
  :spot,
  :days(1),
  :weeks(1),
  :weeks(2),
  :weeks(3),
  :months(1),
  :months(2),
  :months(3),
  :months(4),
  :months(5),
  :months(6),
  :months(9),
  :months(12),
]

// A broken date isn't a length of time from spot, so its row says which standard terms it's near.
pub fn Term.is_broken(self) -> Bool { self is :value_date(_) | :month_end(_) | :imm(_) }

pub spec fn Term.is_forward(self) -> Bool { self is :days(_) | :weeks(_) | :months(_) | :imm(_) }

// Whether the term settles on `date`.
pub spec fn Term.allows(self, pair: Pair, trade_date: Date, spot: Date, date: Date) -> Bool {
  pair.is_open(date) and match self {
    :today => date == trade_date
    :tomorrow => is_first_open_after(pair, trade_date, 1, date)
    :spot => date == spot
    :days(count) => is_days_after(pair, spot, count, date)
    :weeks(count) => is_days_after(pair, spot, 7 * count, date)
    :months(count) => is_months_after(pair, spot, count, date)
    :value_date(named) => date == named and date >= trade_date
    :month_end(month) => date.year_month() == month
      and date >= trade_date
      and is_last_open(pair.required(), date)
      and pair.covers(month.last_day())
    :imm(count) => imm.nth_after(spot, count) is some(wednesday)
      and is_first_open_after(pair, wednesday, 0, date)
  }
}

pub spec fn Term.has_no_date(self, pair: Pair, trade_date: Date, spot: Date) -> Bool {
  every day: Date { not @allows(pair, trade_date, spot, day) }
}

// Whether `date` is at least `days` days after `start`, and no earlier such day is open.
pub spec fn is_first_open_after(pair: Pair, start: Date, days: Int, date: Date) -> Bool {
  time.days_between(start, date) >= days and every day: Date {
    if time.days_between(start, day) >= days and day < date { not pair.is_open(day) }
  }
}

// Whether the term would end on `date` by the plain calendar. Spot has `has_spot_reasons` instead.
pub spec fn Term.plainly_ends(self, trade_date: Date, spot: Date, date: Date) -> Bool {
  match self {
    :today => date == trade_date
    :tomorrow => time.days_between(trade_date, date) == 1
    :spot => false
    :days(count) => time.days_between(spot, date) == count
    :weeks(count) => time.days_between(spot, date) == 7 * count
    :months(count) => spot.plus_months(count) == date
    :value_date(named) => date == named
    :month_end(month) => date == month.last_day()
    :imm(count) => imm.nth_after(spot, count) == date
  }
}

// Whether `found` has the term's plain date, and just the month rule and closures that moved it.
pub spec fn Term.has_true_reasons(
  self,
  found: Settlement,
  pair: Pair,
  trade_date: Date,
  spot: Date,
) -> Bool {
  if self != :spot and not @plainly_ends(trade_date, spot, found.unadjusted) { return false }

  match self {
    :spot => has_spot_reasons(found, pair, trade_date)
    :today | :tomorrow | :value_date(_) | :imm(_) => found.has_roll_reasons(pair.required())
    :days(_) | :weeks(_) => has_day_term_reasons(found, pair, spot)
    :months(_) => has_month_term_reasons(found, pair, spot)
    :month_end(_) => found.month_rule == :month_end and found.lists_rest_of_month(pair.required())
  }
}

// No date depends on `now`. It only decides whether the days offered for a closed one are missed.
pub fn Term.settle(self, pair: Pair, trade_date: Date, spot: Settlement, now: Moment) -> Settlement
    fails NoDate {
  proved require pair.is_open(spot.date)
  claim if succeeds { @allows(pair, trade_date, spot.date, result.date) }
  claim if succeeds and has_spot_reasons(spot, pair, trade_date) {
    @has_true_reasons(result, pair, trade_date, spot.date)
  }

  claim if fails and pair.covers(trade_date) { @has_no_date(pair, trade_date, spot.date) }
  claim if fails reason and pair.covers(trade_date) {
    @is_refused_for(reason, pair, trade_date, now)
  }

  match self {
    :today => on_day(pair, trade_date, trade_date, now)
    :tomorrow => following(pair.calendars(), next_day(trade_date))
    :spot => spot
    :days(count) => days_after(pair, spot.date, count)
    :weeks(count) => days_after(pair, spot.date, 7 * count)
    :months(count) => months_after(pair, spot.date, count)
    :value_date(date) => on_day(pair, trade_date, date, now)
    :month_end(month) => at_end_of(pair, trade_date, month)
    :imm(count) =>
      following(pair.calendars(), imm.nth_after(spot.date, count) else fail NoDate.out_of_range)
  }
}

// The rules leave no choice, so a date that they allow is the right one.
pub proof fn has_one_date(term: Term, pair: Pair, trade_date: Date, spot: Date, a: Date, b: Date) {
  require term.allows(pair, trade_date, spot, a), term.allows(pair, trade_date, spot, b)
  claim a == b
}

// What the rules imply for any date that they allow.
pub proof fn is_ahead_and_covered(
  term: Term,
  pair: Pair,
  trade_date: Date,
  spot: Date,
  date: Date,
) {
  require pair.covers(trade_date), trade_date <= spot, term.allows(pair, trade_date, spot, date)
  claim date >= trade_date and (if term.is_forward() { time.days_between(spot, date) > 0 })
  claim every day: Date {
    if trade_date <= day <= date { pair.covers(day) }
  }
}
