// Which closed days a term shows when `end_of_month` sends it to the end of its month.
part of term

// A date that `end_of_month` changed has the closures that made spot the end of its month. One that
// `month_roll` gives anyway has just that roll's closures if spot needed a holiday, and otherwise
// may have spot's weekend or not.
pub spec fn lists_month_end_closures(found: Settlement, pair: Pair, spot: Date) -> Bool {
  calendars = pair.required()
  if not is_same_by_roll(found, pair) { return lists_rest_of_both_months(found, calendars, spot) }
  if has_holiday_after(pair, spot) { return found.lists_roll(calendars) }
  lists_rest_of_both_months(found, calendars, spot) or found.lists_rest_of_month(calendars)
}

// The days after spot in its own month count too, since one of them being open would have kept
// `end_of_month` from applying.
pub spec fn lists_rest_of_both_months(
  found: Settlement,
  calendars: [Calendar],
  spot: Date,
) -> Bool {
  opaque
  lists(
    found.moved_by,
    calendars,
    day => is_later_in_month(spot, day) or is_later_in_month(found.date, day),
  )
}

// Whether a holiday closes a later day of spot's month that's nobody's weekend.
pub spec fn has_holiday_after(pair: Pair, spot: Date) -> Bool {
  opaque
  any day: Date {
    is_later_in_month(spot, day)
      and not is_weekend_day_in(pair.required(), day)
      and any calendar in pair.required() { calendar.holidays.has(day) }
  }
}

// Whether `month_roll` alone gives the same date as `found`, which is its month's last open day.
pub spec fn is_same_by_roll(found: Settlement, pair: Pair) -> Bool {
  is_first_open_after(pair, found.unadjusted, 0, found.date)
    or (pair.month_roll == :modified_following and found.date < found.unadjusted)
}

// Chooses the closures to show for `last`, which is where `end_of_month` sent a term. As a rule,
// those that made spot the end of its own month have moved it too. They're only left out if
// `month_roll` gives the same date.
fn explain_month_end(pair: Pair, spot: Date, last: Settlement) -> Settlement {
  proved require pair.is_open(spot), pair.is_open(last.date), pair.covers(last.unadjusted)
  proved require last.month_rule == :month_end, last.lists_rest_of_month(pair.required())
  claim succeeds and result.date == last.date and result.unadjusted == last.unadjusted
  claim if succeeds { result.month_rule == :month_end }
  claim if succeeds { lists_month_end_closures(result, pair, spot) }

  calendars = pair.calendars()
  after_spot = closures(calendars, spot, spot.year_month().last_day())
  spot_needed_holiday = after_spot.any(closure => closure.holiday is not none)
  prove spot_needed_holiday == has_holiday_after(pair, spot)

  if rolls_there_anyway(last, pair, calendars) {
    // Spot's holiday changed nothing, so it mustn't be named. The roll's closures take its place.
    if spot_needed_holiday { return with_roll_closures(last, calendars) }

    // Spot needed at most a weekend. Such a row omits any holidays that the roll passed, so it only
    // drops that weekend if the term would have come here without them.
    if weekdays_left_in_month(calendars, last.unadjusted) <= 1 { return last }
  }

  with_spot_closures(last, calendars, spot, after_spot)
}

fn rolls_there_anyway(last: Settlement, pair: Pair, calendars: [Calendar]) -> Bool {
  proved require identical(calendars, pair.required())
  proved require pair.is_open(last.date), pair.covers(last.unadjusted)
  claim succeeds and result == is_same_by_roll(last, pair)

  if last.date < last.unadjusted { return pair.month_roll == :modified_following }
  calendar.first_open_from(calendars, last.unadjusted) == last.date
}

// A roll that turns back lists the rest of the month, as `last` does already.
fn with_roll_closures(last: Settlement, calendars: [Calendar]) -> Settlement {
  proved require calendar.all_open(calendars, last.date), last.lists_rest_of_month(calendars)
  claim result.lists_roll(calendars)

  if last.date < last.unadjusted { return last }
  Settlement { ..last, moved_by: closures(calendars, last.unadjusted, last.date) }
}

fn with_spot_closures(
  last: Settlement,
  calendars: [Calendar],
  spot: Date,
  take after_spot: List<Closure>,
) -> Settlement {
  proved require last.lists_rest_of_month(calendars)
  proved require lists(after_spot, calendars, day => is_later_in_month(spot, day))
  claim identical(result, Settlement { ..last, moved_by: result.moved_by })
  claim lists_rest_of_both_months(result, calendars, spot)

  Settlement { ..last, moved_by: after_spot + last.moved_by }
}

// How many days of its month, from `date` on, are nobody's weekend.
fn weekdays_left_in_month(calendars: [Calendar], date: Date) -> Int {
  date.through(date.year_month().last_day()).count(day => not is_any_weekend(calendars, day))
}

// Whether a term in months names a holiday of spot's month, though it has the same date without
// `end_of_month`.
pub spec fn Term.blames_spot_needlessly(
  self,
  found: Settlement,
  pair: Pair,
  trade_date: Date,
  spot: Date,
) -> Bool {
  opaque
  self is :months(_)
    and @allows(Pair { ..pair, end_of_month: false }, trade_date, spot, found.date)
    and any closure in found.moved_by {
      closure.holiday is not none and month_number(closure.date) == month_number(spot)
    }
}

// A term in months whose reasons are true only names holidays of spot's month that changed its
// date.
pub proof fn blames_spot_fairly(
  term: Term,
  found: Settlement,
  pair: Pair,
  trade_date: Date,
  spot: Date,
) {
  require term.allows(pair, trade_date, spot, found.date)
  require term.has_true_reasons(found, pair, trade_date, spot)
  claim not term.blames_spot_needlessly(found, pair, trade_date, spot)
}
