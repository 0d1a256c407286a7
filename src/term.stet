// Terms such as TOM, 1W and 3M, and the date on which each one settles.
import time { Date, YearMonth }
import ./calendar { Period, can_settle, closures, is_any_weekend, is_weekend_day_in }
import ./closed_day { ClosedDay }
import ./dates { Count, add_days, add_months, month_number, next_day }
import ./imm
import ./no_date { NoDate }
import ./pair { Pair }
import ./settlement { Settlement, following, is_last_open, is_later_in_month }
import ./spot { explains_spot }

pub type Term =
  | today
  | tomorrow
  | spot
  // Days, weeks and months are counted from spot. A year is 12 months.
  | days(Count)
  | weeks(Count)
  | months(Count)
  | value_date(Date)      // It settles on this day, or not at all.
  | month_end(YearMonth)  // It settles on this month's last open day, or not at all.
  | imm(Count)            // The first IMM date after spot is 1.

pub Term is Shown {
  fn text(self) -> Text {
    match self {
      :today => "TOD"
      :tomorrow => "TOM"
      :spot => "SPOT"
      :days(1) => "SN"
      :days(count) => "{count}D"
      :weeks(count) => "{count}W"
      :months(count) if count % 12 == 0 => "{count / 12}Y"
      :months(count) => "{count}M"
      :value_date(date) => "{date}"
      :month_end(month) => "{month}"
      :imm(count) => "IMM{count}"
    }
  }
}

pub Term is FromText {
  misfit =
    "must be TOD, TOM, SPOT, SN or a term such as 10D, 1W, 3M, 1Y, 2027-06-16, 2027-05 or IMM1"

  fn read(text: Str) -> Term? {
    if Date.parse(text) is some(date) { return :value_date(date) }
    if YearMonth.parse(text) is some(month) { return :month_end(month) }

    word = text.upper_ascii()
    match word {
      "TOD" => :today
      "TOM" => :tomorrow
      "SPOT" => :spot
      "SN" => :days(1)
      else => read_forward(word)
    }
  }
}

fn read_forward(word: [u8]) -> Term? {
  if word.strip_prefix("IMM") is some(digits) {
    return :imm(try Count.of(try digits.parse_digits(10)))
  }

  unit = try word.last()
  count = try Count.of(try word[..word.size - 1].parse_digits(10))
  match unit {
    'D' => :days(count)
    'W' => :weeks(count)
    'M' => :months(count)
    'Y' => :months(try Count.of(12 * count))
    else => none
  }
}

pub const standard_terms: List<Term> = [
  :today,
  :tomorrow,
  :spot,
  :days(1),
  :weeks(1),
  :weeks(2),
  :weeks(3),
  :months(1),
  :months(2),
  :months(3),
  :months(4),
  :months(5),
  :months(6),
  :months(9),
  :months(12),
]

// A broken date isn't a length of time from spot, so its row says which standard terms it's near.
pub fn Term.is_broken(self) -> Bool { self is :value_date(_) | :month_end(_) | :imm(_) }

pub spec fn Term.is_forward(self) -> Bool { self is :days(_) | :weeks(_) | :months(_) | :imm(_) }

// Whether the pair's conventions demand that terms in months stay in their target month.
pub spec fn must_stay_in_month(pair: Pair, spot: Date) -> Bool {
  pair.month_roll == :modified_following or must_end_month(pair, spot)
}

pub spec fn must_end_month(pair: Pair, spot: Date) -> Bool {
  pair.end_of_month and is_month_end(pair, spot)
}

// Whether no later day of the date's month is open, as far as the calendars say.
pub spec fn is_month_end(pair: Pair, date: Date) -> Bool {
  every day: Date {
    if day > date and month_number(day) == month_number(date) { not pair.is_open(day) }
  }
}

// Whether the term settles on `date`.
pub spec fn Term.allows(self, pair: Pair, trade_date: Date, spot: Date, date: Date) -> Bool {
  pair.is_open(date) and match self {
    :today => date == trade_date
    :tomorrow => is_first_open_after(pair, trade_date, 1, date)
    :spot => date == spot
    :days(count) => is_days_after(pair, spot, count, date)
    :weeks(count) => is_days_after(pair, spot, 7 * count, date)
    :months(count) => is_months_after(pair, spot, count, date)
    :value_date(named) => date == named and date >= trade_date
    :month_end(month) => date.year_month() == month
      and date >= trade_date
      and is_month_end(pair, date)
      and pair.covers(month.last_day())
    :imm(count) => imm.nth_after(spot, count) is some(wednesday)
      and is_first_open_after(pair, wednesday, 0, date)
  }
}

pub spec fn Term.has_no_date(self, pair: Pair, trade_date: Date, spot: Date) -> Bool {
  every day: Date { not @allows(pair, trade_date, spot, day) }
}

// The one day that the term can settle on, if it's the trade date or a date that the trader named.
pub spec fn Term.fixed_day(self, trade_date: Date) -> Date? {
  if self is :value_date(date) { date } else if self == :today { trade_date } else { none }
}

// Whether the term is an earlier date or month, or the trade date's month with no open day left.
pub spec fn Term.is_past(self, pair: Pair, trade_date: Date) -> Bool {
  if self is :value_date(date) { return date < trade_date }
  :month_end(month) = self else return false
  month.last_day() < trade_date
    or (month == trade_date.year_month()
      and pair.covers(month.last_day())
      and not pair.is_open(trade_date)
      and is_month_end(pair, trade_date))
}

// Whether `reason` says that the term is past just if it is, and otherwise that it's closed just if
// its one day is known to be, with all that closes it and the nearest open days.
pub spec fn Term.is_refused_for(self, reason: NoDate, pair: Pair, trade_date: Date) -> Bool {
  opaque
  if @is_past(pair, trade_date) { return reason == :before_trade_date }
  if @fixed_day(trade_date) is some(date) and pair.covers(date) {
    return reason is :closed(day)
      and day.date == date
      and day.is_explained(pair)
      and day.offers_nearest(pair, trade_date)
  }

  reason is not :before_trade_date | :closed(_)
}

// Whether a term that runs for `days` from spot moves to `date`. Under modified following, it only
// leaves its month if it would otherwise turn back onto spot.
pub spec fn is_days_after(pair: Pair, spot: Date, days: Int, date: Date) -> Bool {
  opaque
  if pair.day_roll == :following { return is_first_open_after(pair, spot, days, date) }

  target = spot.plus_days(days) else return false
  if month_number(target) == month_number(spot) and is_month_end(pair, spot) {
    return is_first_open_after(pair, target, 0, date)
  }

  ends_month = is_month_end(pair, date) and pair.covers(target.year_month().last_day())
  month_number(date) == month_number(target)
    and (is_first_open_after(pair, target, 0, date) or (spot < date < target and ends_month))
}

pub spec fn is_months_after(pair: Pair, spot: Date, count: Count, date: Date) -> Bool {
  opaque
  month_number(date) >= month_number(spot) + count
    and (if must_stay_in_month(pair, spot) { month_number(date) == month_number(spot) + count })
    and spot.plus_months(count) is some(target)
    and is_rolled_from(pair, spot, target, date)
}

// Whether a term in months that would end on `target` by the plain calendar moves to `date`. It
// only turns back from the end of a month that the calendars cover, since a day that they don't
// might be open.
pub spec fn is_rolled_from(pair: Pair, spot: Date, target: Date, date: Date) -> Bool {
  ends_month = is_month_end(pair, date) and pair.covers(date.year_month().last_day())
  if must_end_month(pair, spot) { return ends_month }
  is_first_open_after(pair, target, 0, date)
    or (pair.month_roll == :modified_following and date < target and ends_month)
}

// Whether `date` is at least `days` days after `start`, and no earlier such day is open.
pub spec fn is_first_open_after(pair: Pair, start: Date, days: Int, date: Date) -> Bool {
  time.days_between(start, date) >= days and every day: Date {
    if time.days_between(start, day) >= days and day < date { not pair.is_open(day) }
  }
}

// Whether the term would end on `date` by the plain calendar. Spot has `explains_spot` instead.
pub spec fn Term.plainly_ends(self, trade_date: Date, spot: Date, date: Date) -> Bool {
  match self {
    :today => date == trade_date
    :tomorrow => time.days_between(trade_date, date) == 1
    :spot => false
    :days(count) => time.days_between(spot, date) == count
    :weeks(count) => time.days_between(spot, date) == 7 * count
    :months(count) => spot.plus_months(count) == date
    :value_date(named) => date == named
    :month_end(month) => date == month.last_day()
    :imm(count) => imm.nth_after(spot, count) == date
  }
}

// Whether what `found` says of how the term's date was moved is true.
pub spec fn Term.is_explained_by(
  self,
  found: Settlement,
  pair: Pair,
  trade_date: Date,
  spot: Date,
) -> Bool {
  if self == :spot { return explains_spot(found, pair, trade_date) }
  if not @plainly_ends(trade_date, spot, found.unadjusted) { return false }
  if self is :month_end(_) {
    return found.month_rule == :month_end and found.is_explained(pair.required(), none)
  }

  if self is :days(_) | :weeks(_) { return explains_days(found, pair, spot) }

  names_month_rule(found, self is :months(_) and must_end_month(pair, spot))
    and shows_closures(found, pair, spot)
}

pub spec fn explains_days(found: Settlement, pair: Pair, spot: Date) -> Bool {
  opaque
  if not names_month_rule(found, false) { return false }
  if pair.day_roll == :following or month_number(found.date) == month_number(found.unadjusted) {
    return found.is_explained(pair.required(), none)
  }

  found.is_explained_since(pair.required(), spot)
}

// A date that the end-of-month rule changed has the closures that made spot the end of its month.
// One that `month_roll` gives anyway has just that roll's closures if spot needed a holiday, and
// otherwise may have spot's weekend or not.
pub spec fn shows_closures(found: Settlement, pair: Pair, spot: Date) -> Bool {
  calendars = pair.required()
  if found.month_rule != :month_end or not is_rolled_plainly(found, pair) {
    return found.is_explained(calendars, spot)
  }

  if has_holiday_after(pair, spot) { return found.is_explained_by_roll(calendars) }
  found.is_explained(calendars, spot) or found.is_explained(calendars, none)
}

// Whether a holiday closes a later day of spot's month that's nobody's weekend.
pub spec fn has_holiday_after(pair: Pair, spot: Date) -> Bool {
  opaque
  any day: Date {
    is_later_in_month(spot, day)
      and not is_weekend_day_in(pair.required(), day)
      and any calendar in pair.required() { calendar.holidays.has(day) }
  }
}

pub spec fn is_rolled_plainly(found: Settlement, pair: Pair) -> Bool {
  is_first_open_after(pair, found.unadjusted, 0, found.date)
    or (pair.month_roll == :modified_following and found.date < found.unadjusted)
}

pub spec fn names_month_rule(found: Settlement, is_end_to_end: Bool) -> Bool {
  if is_end_to_end { return found.month_rule == :month_end }
  if found.date < found.unadjusted {
    found.month_rule == :kept_in_month
  } else {
    found.month_rule is none
  }
}

// Whether a term in months names a holiday of spot's month, though it has the same date without
// `end_of_month`.
pub spec fn Term.blames_spot_needlessly(
  self,
  found: Settlement,
  pair: Pair,
  trade_date: Date,
  spot: Date,
) -> Bool {
  opaque
  self is :months(_)
    and @allows(Pair { ..pair, end_of_month: false }, trade_date, spot, found.date)
    and any closure in found.moved_by {
      closure.holiday is not none and month_number(closure.date) == month_number(spot)
    }
}

// The rules leave no choice, so a date that they allow is the right one.
pub proof fn has_one_date(term: Term, pair: Pair, trade_date: Date, spot: Date, a: Date, b: Date) {
  require term.allows(pair, trade_date, spot, a), term.allows(pair, trade_date, spot, b)
  claim a == b
}

// Whatever `day_roll` says, a term in days or weeks takes the first open day from its plain date if
// that's in the same month. Unless the pair asks for modified following, it does so in any month.
pub proof fn rolls_forward(
  term: Term,
  pair: Pair,
  trade_date: Date,
  spot: Date,
  plain: Date,
  date: Date,
) {
  require term is :days(_) | :weeks(_), term.plainly_ends(trade_date, spot, plain)
  require pair.is_open(date), is_first_open_after(pair, plain, 0, date)
  require date.year_month() == plain.year_month() or pair.day_roll != :modified_following
  claim term.allows(pair, trade_date, spot, date)
}

// No other kind of term depends on `day_roll`.
pub proof fn ignores_day_roll(term: Term, pair: Pair, trade_date: Date, spot: Date, date: Date) {
  require term is not :days(_) | :weeks(_)
  claim term.allows(pair, trade_date, spot, date)
    == term.allows(Pair { ..pair, day_roll: :following }, trade_date, spot, date)
}

// From the previous day that's offered to the next, a trader can ask for and get just those two.
// Where none is offered, no day on that side can be had.
pub proof fn offers_can_be_had(
  closed: ClosedDay,
  pair: Pair,
  trade_date: Date,
  spot: Date,
  day: Date,
) {
  require closed.offers_nearest(pair, trade_date), closed.date >= trade_date
  require (closed.previous else day) <= day <= (closed.next else day)
  claim Term.value_date(day).allows(pair, trade_date, spot, day)
    == (closed.previous == day or closed.next == day)
}

// A term in months whose reasons are true only names holidays of spot's month that changed its
// date.
pub proof fn blames_spot_fairly(
  term: Term,
  found: Settlement,
  pair: Pair,
  trade_date: Date,
  spot: Date,
) {
  require term.allows(pair, trade_date, spot, found.date)
  require term.is_explained_by(found, pair, trade_date, spot)
  claim not term.blames_spot_needlessly(found, pair, trade_date, spot)
}

// What the rules imply for any date that they allow.
pub proof fn is_ahead_and_covered(
  term: Term,
  pair: Pair,
  trade_date: Date,
  spot: Date,
  date: Date,
) {
  require pair.covers(trade_date), trade_date <= spot, term.allows(pair, trade_date, spot, date)
  claim date >= trade_date and (if term.is_forward() { time.days_between(spot, date) > 0 })
  claim every day: Date {
    if trade_date <= day <= date { pair.covers(day) }
  }
}

pub fn Term.settle(self, pair: Pair, trade_date: Date, spot: Settlement) -> Settlement
    fails NoDate {
  proved require pair.is_open(spot.date)
  claim if succeeds { @allows(pair, trade_date, spot.date, result.date) }
  claim if succeeds and explains_spot(spot, pair, trade_date) {
    @is_explained_by(result, pair, trade_date, spot.date)
  }

  claim if fails and pair.covers(trade_date) { @has_no_date(pair, trade_date, spot.date) }
  claim if fails reason and pair.covers(trade_date) { @is_refused_for(reason, pair, trade_date) }

  match self {
    :today => on_day(pair, trade_date, trade_date)
    :tomorrow => following(pair.calendars(), next_day(trade_date))
    :spot => spot
    :days(count) => days_after(pair, spot.date, count)
    :weeks(count) => days_after(pair, spot.date, 7 * count)
    :months(count) => months_after(pair, spot.date, count)
    :value_date(date) => on_day(pair, trade_date, date)
    :month_end(month) => at_end_of(pair, trade_date, month)
    :imm(count) =>
      following(pair.calendars(), imm.nth_after(spot.date, count) else fail NoDate.out_of_range)
  }
}

fn on_day(pair: Pair, trade_date: Date, date: Date) -> Settlement {
  claim succeeds == (date >= trade_date and pair.is_open(date))
  claim if succeeds {
    result.date == date
      and result.unadjusted == date
      and result.month_rule is none
      and result.moved_by.is_empty()
  }

  claim if fails reason {
    Term.value_date(date).is_refused_for(reason, pair, trade_date)
  }

  if date < trade_date { fail NoDate.before_trade_date }
  if not can_settle(pair.calendars(), date) {
    fail NoDate.closed(closed_day.describe(pair, trade_date, date))
  }

  Settlement { date, unadjusted: date, moved_by: [] }
}

fn at_end_of(pair: Pair, trade_date: Date, month: YearMonth) -> Settlement {
  claim if succeeds {
    every spot: Date {
      Term.month_end(month).allows(pair, trade_date, spot, result.date)
        and Term.month_end(month).is_explained_by(result, pair, trade_date, spot)
    }
  }

  claim if fails and pair.covers(trade_date) {
    every spot: Date { Term.month_end(month).has_no_date(pair, trade_date, spot) }
  }

  claim if fails reason and pair.covers(trade_date) {
    Term.month_end(month).is_refused_for(reason, pair, trade_date)
  }

  calendars = pair.calendars()
  last = month.last_day()
  if last < trade_date { fail NoDate.before_trade_date }
  if month == trade_date.year_month()
      and calendar.first_open_in(calendars, Period { first: trade_date, last }) is none {
    fail NoDate.before_trade_date
  }

  settlement.month_end(calendars, last)
}

fn days_after(pair: Pair, spot: Date, days: Int) -> Settlement {
  proved require pair.is_open(spot), days > 0
  claim if succeeds {
    pair.is_open(result.date) and is_days_after(pair, spot, days, result.date)
  }

  claim if succeeds { time.days_between(spot, result.unadjusted) == days }
  claim if succeeds { explains_days(result, pair, spot) }
  claim never fails :before_trade_date | :closed(_)
  claim if fails {
    every day: Date {
      not (pair.is_open(day) and is_days_after(pair, spot, days, day))
    }
  }

  calendars = pair.calendars()
  unadjusted = add_days(spot, days)
  if pair.day_roll == :following { return following(calendars, unadjusted) }

  in_month = settlement.modified_following(calendars, unadjusted)
  if in_month.date > spot { return in_month }

  // A forward can't settle on spot, so this one has to leave its month after all.
  settlement.forced_forward(calendars, spot, unadjusted)
}

fn months_after(pair: Pair, spot: Date, count: Count) -> Settlement {
  proved require pair.is_open(spot)
  claim if succeeds {
    pair.is_open(result.date) and is_months_after(pair, spot, count, result.date)
  }

  claim if succeeds {
    spot.plus_months(count) == result.unadjusted
      and names_month_rule(result, must_end_month(pair, spot))
  }

  claim if succeeds { shows_closures(result, pair, spot) }
  claim never fails :before_trade_date | :closed(_)
  claim if fails {
    every day: Date {
      not (pair.is_open(day) and is_months_after(pair, spot, count, day))
    }
  }

  unadjusted = add_months(spot, count)
  if pair.end_of_month and settlement.ends_month(pair.calendars(), spot) {
    return explain_month_end(pair, spot, settlement.month_end(pair.calendars(), unadjusted))
  }

  by_month_roll(pair, unadjusted)
}

fn by_month_roll(pair: Pair, unadjusted: Date) -> Settlement {
  match pair.month_roll {
    :following => following(pair.calendars(), unadjusted)
    :modified_following => settlement.modified_following(pair.calendars(), unadjusted)
  }
}

// Whether `last` is on the last open day of its plain date's month, which is covered to its end.
spec fn is_at_month_end(last: Settlement, pair: Pair) -> Bool {
  last.month_rule == :month_end
    and is_last_open(pair.required(), last.unadjusted, last.date)
    and pair.covers(last.unadjusted.year_month().last_day())
}

// Chooses the closures to show for `last`, which is where the end-of-month rule sent a term.
fn explain_month_end(pair: Pair, spot: Date, last: Settlement) -> Settlement {
  proved require pair.is_open(spot), pair.covers(last.unadjusted)
  proved require is_at_month_end(last, pair), last.is_explained(pair.required(), none)
  claim result.date == last.date and result.unadjusted == last.unadjusted
  claim result.month_rule == :month_end and shows_closures(result, pair, spot)

  calendars = pair.calendars()
  after_spot = closures(calendars, spot, spot.year_month().last_day())
  spot_needed_holiday = after_spot.any(closure => closure.holiday is not none)
  prove spot_needed_holiday == has_holiday_after(pair, spot)
  if spot_needed_holiday {
    if explain_by_roll(pair, last) is some(rolled) { return rolled }
  } else if ends_month_anyway(pair, last) {
    return last
  }

  // The closures that made spot the end of its own month have moved this date too.
  found = Settlement { ..last, moved_by: after_spot + last.moved_by }
  prove found.is_explained(calendars, spot)
  found
}

// Gives `last` the closures that it would have by `month_roll` alone, if that's the same date.
fn explain_by_roll(pair: Pair, last: Settlement) -> Settlement? {
  proved require is_at_month_end(last, pair), pair.covers(last.unadjusted)
  claim (result is not none) == is_rolled_plainly(last, pair)
  claim if result is some(found) {
    found.date == last.date
      and found.unadjusted == last.unadjusted
      and found.month_rule == :month_end
  }

  claim if result is some(found) { found.is_explained_by_roll(pair.required()) }

  // It fails if it rolls past the end of the calendars, which isn't the same date either.
  rolled = by_month_roll(pair, last.unadjusted) catch _ { return none }
  if rolled.date == last.date { Settlement { ..rolled, month_rule: :month_end } } else { none }
}

// Whether weekends alone leave the term at most one day of its month to roll to, and it doesn't
// roll past that. It then takes its month's last open day without the end-of-month rule.
fn ends_month_anyway(pair: Pair, last: Settlement) -> Bool {
  proved require pair.is_open(last.date), month_number(last.date) == month_number(last.unadjusted)
  claim if result { is_rolled_plainly(last, pair) }

  calendars = pair.calendars()
  weekdays = last.unadjusted.through(last.unadjusted.year_month().last_day())
    .filter(day => not is_any_weekend(calendars, day))
  prove every day: Date {
    if last.unadjusted <= day <= last.date and pair.is_open(day) { weekdays.has(day) }
  }

  weekdays.size <= 1 and (pair.month_roll == :modified_following or last.date >= last.unadjusted)
}
