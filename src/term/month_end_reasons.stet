// Which closed days a term shows when `end_of_month` sends it to the end of its month.
part of term

// A date that `end_of_month` changed has the closures that made spot the end of its month. One that
// `month_roll` gives anyway has just that roll's closures if spot needed a holiday, and otherwise
// may have spot's weekend or not.
pub spec fn lists_month_end_closures(found: Settlement, pair: Pair, spot: Date) -> Bool {
  calendars = pair.required()
  if not is_rolled_plainly(found, pair) { return lists_rest_of_both_months(found, calendars, spot) }
  if has_holiday_after(pair, spot) { return found.lists_roll(calendars) }
  lists_rest_of_both_months(found, calendars, spot) or found.lists_rest_of_month(calendars)
}

// The days after spot in its own month count too, since one of them being open would have kept
// `end_of_month` from applying.
pub spec fn lists_rest_of_both_months(
  found: Settlement,
  calendars: [Calendar],
  spot: Date,
) -> Bool {
  opaque
  found.lists(calendars, day => is_later_in_month(spot, day) or is_later_in_month(found.date, day))
}

// Whether a holiday closes a later day of spot's month that's nobody's weekend.
pub spec fn has_holiday_after(pair: Pair, spot: Date) -> Bool {
  opaque
  any day: Date {
    is_later_in_month(spot, day)
      and not is_weekend_day_in(pair.required(), day)
      and any calendar in pair.required() { calendar.holidays.has(day) }
  }
}

pub spec fn is_rolled_plainly(found: Settlement, pair: Pair) -> Bool {
  is_first_open_after(pair, found.unadjusted, 0, found.date)
    or (pair.month_roll == :modified_following and found.date < found.unadjusted)
}

// Chooses the closures to show for `last`, which is where the end-of-month rule sent a term.
fn explain_month_end(pair: Pair, spot: Date, last: Settlement) -> Settlement {
  proved require pair.is_open(spot), pair.covers(last.unadjusted)
  proved require last.month_rule == :month_end, is_last_open(pair.required(), last.date)
  proved require month_number(last.date) == month_number(last.unadjusted)
  proved require pair.covers(last.unadjusted.year_month().last_day()),
    last.lists_rest_of_month(pair.required())
  claim result.date == last.date and result.unadjusted == last.unadjusted
  claim result.month_rule == :month_end and lists_month_end_closures(result, pair, spot)

  calendars = pair.calendars()
  after_spot = closures(calendars, spot, spot.year_month().last_day())
  spot_needed_holiday = after_spot.any(closure => closure.holiday is not none)
  prove spot_needed_holiday == has_holiday_after(pair, spot)
  if spot_needed_holiday {
    if explain_by_roll(pair, last) is some(rolled) { return rolled }
  } else if ends_month_anyway(pair, last) {
    return last
  }

  // The closures that made spot the end of its own month have moved this date too.
  found = Settlement { ..last, moved_by: after_spot + last.moved_by }
  prove lists_rest_of_both_months(found, calendars, spot)
  found
}

// Gives `last` the closures that it would have by `month_roll` alone, if that's the same date.
fn explain_by_roll(pair: Pair, last: Settlement) -> Settlement? {
  proved require last.month_rule == :month_end, is_last_open(pair.required(), last.date)
  proved require month_number(last.date) == month_number(last.unadjusted)
  proved require pair.covers(last.unadjusted.year_month().last_day()), pair.covers(last.unadjusted)
  claim (result is not none) == is_rolled_plainly(last, pair)
  claim if result is some(found) {
    found.date == last.date
      and found.unadjusted == last.unadjusted
      and found.month_rule == :month_end
  }

  claim if result is some(found) { found.lists_roll(pair.required()) }

  // It fails if it rolls past the end of the calendars, which isn't the same date either.
  rolled = by_month_roll(pair, last.unadjusted) catch _ { return none }
  if rolled.date == last.date { Settlement { ..rolled, month_rule: :month_end } } else { none }
}

// Whether weekends alone leave the term at most one day of its month to roll to, and it doesn't
// roll past that. It then takes its month's last open day without the end-of-month rule.
fn ends_month_anyway(pair: Pair, last: Settlement) -> Bool {
  proved require pair.is_open(last.date), month_number(last.date) == month_number(last.unadjusted)
  claim if result { is_rolled_plainly(last, pair) }

  calendars = pair.calendars()
  weekdays = last.unadjusted.through(last.unadjusted.year_month().last_day())
    .filter(day => not is_any_weekend(calendars, day))
  prove every day: Date {
    if last.unadjusted <= day <= last.date and pair.is_open(day) { weekdays.has(day) }
  }

  weekdays.size <= 1 and (pair.month_roll == :modified_following or last.date >= last.unadjusted)
}

// Whether a term in months names a holiday of spot's month, though it has the same date without
// `end_of_month`.
pub spec fn Term.blames_spot_needlessly(
  self,
  found: Settlement,
  pair: Pair,
  trade_date: Date,
  spot: Date,
) -> Bool {
  opaque
  self is :months(_)
    and @allows(Pair { ..pair, end_of_month: false }, trade_date, spot, found.date)
    and any closure in found.moved_by {
      closure.holiday is not none and month_number(closure.date) == month_number(spot)
    }
}

// A term in months whose reasons are true only names holidays of spot's month that changed its
// date.
pub proof fn blames_spot_fairly(
  term: Term,
  found: Settlement,
  pair: Pair,
  trade_date: Date,
  spot: Date,
) {
  require term.allows(pair, trade_date, spot, found.date)
  require term.has_true_reasons(found, pair, trade_date, spot)
  claim not term.blames_spot_needlessly(found, pair, trade_date, spot)
}
