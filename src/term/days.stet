// Terms in days and weeks, which follow `day_roll`.
part of term

// Whether a term that runs for `days` from spot moves to `date`. Under modified following, it only
// leaves its month if it would otherwise turn back onto spot.
pub spec fn is_days_after(pair: Pair, spot: Date, days: Int, date: Date) -> Bool {
  opaque
  if pair.day_roll == :following { return is_first_open_after(pair, spot, days, date) }

  target = spot.plus_days(days) else return false
  if month_number(target) == month_number(spot) and is_last_open(pair.required(), spot) {
    return is_first_open_after(pair, target, 0, date)
  }

  ends_month = is_last_open(pair.required(), date) and pair.covers(target.year_month().last_day())
  month_number(date) == month_number(target)
    and (is_first_open_after(pair, target, 0, date) or (spot < date < target and ends_month))
}

// A term that left its month in spite of `day_roll` was also moved by the holidays that left it no
// day to turn back to.
pub spec fn has_day_term_reasons(found: Settlement, pair: Pair, spot: Date) -> Bool {
  opaque
  if pair.day_roll == :following or month_number(found.date) == month_number(found.unadjusted) {
    return found.has_roll_reasons(pair.required())
  }

  found.unadjusted <= found.date
    and found.month_rule is none
    and lists_holidays_since_spot(found, pair.required(), spot)
}

// The days from the plain date to the date, and those since spot that only a holiday could close.
pub spec fn lists_holidays_since_spot(
  found: Settlement,
  calendars: [Calendar],
  spot: Date,
) -> Bool {
  opaque
  lists(
    found.moved_by,
    calendars,
    day => spot < day < found.date
      and (day >= found.unadjusted or not is_weekend_day_in(calendars, day)),
  )
}

fn days_after(pair: Pair, spot: Date, days: Int) -> Settlement {
  proved require pair.is_open(spot), days > 0
  claim if succeeds {
    pair.is_open(result.date) and is_days_after(pair, spot, days, result.date)
  }

  claim if succeeds { time.days_between(spot, result.unadjusted) == days }
  claim if succeeds { has_day_term_reasons(result, pair, spot) }
  claim never fails :before_trade_date | :closed(_)
  claim if fails {
    every day: Date {
      not (pair.is_open(day) and is_days_after(pair, spot, days, day))
    }
  }

  calendars = pair.calendars()
  unadjusted = add_days(spot, days)
  if pair.day_roll == :following { return following(calendars, unadjusted) }

  in_month = settlement.modified_following(calendars, unadjusted)
  if in_month.date > spot { return in_month }

  // A forward can't settle on spot, so this one has to leave its month after all.
  with_holidays_since_spot(following(calendars, unadjusted), calendars, spot)
}

fn with_holidays_since_spot(rolled: Settlement, calendars: [Calendar], spot: Date) -> Settlement {
  proved require spot < rolled.unadjusted <= rolled.date, rolled.lists_days_passed(calendars)
  claim identical(result, Settlement { ..rolled, moved_by: result.moved_by })
  claim lists_holidays_since_spot(result, calendars, spot)

  plain = rolled.unadjusted
  holidays = closures(calendars, spot, plain)
    .filter(closure => spot < closure.date < plain and closure.holiday is not none)
  prove lists(
    holidays,
    calendars,
    day => spot < day < plain and not is_weekend_day_in(calendars, day),
  )
  proof calendar.joining_keeps_accounts(holidays, rolled.moved_by, calendars)
  Settlement { ..rolled, moved_by: holidays + rolled.moved_by }
}

// Whatever `day_roll` says, a term in days or weeks takes the first open day from its plain date if
// that's in the same month. Unless the pair asks for modified following, it does so in any month.
pub proof fn rolls_forward(
  term: Term,
  pair: Pair,
  trade_date: Date,
  spot: Date,
  plain: Date,
  date: Date,
) {
  require term is :days(_) | :weeks(_), term.plainly_ends(trade_date, spot, plain)
  require pair.is_open(date), is_first_open_after(pair, plain, 0, date)
  require date.year_month() == plain.year_month() or pair.day_roll != :modified_following
  claim term.allows(pair, trade_date, spot, date)
}

// No other kind of term depends on `day_roll`.
pub proof fn ignores_day_roll(term: Term, pair: Pair, trade_date: Date, spot: Date, date: Date) {
  require term is not :days(_) | :weeks(_)
  claim term.allows(pair, trade_date, spot, date)
    == term.allows(Pair { ..pair, day_roll: :following }, trade_date, spot, date)
}
