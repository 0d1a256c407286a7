// Terms in months, which follow `month_roll` and `end_of_month`.
part of term

pub spec fn is_months_after(pair: Pair, spot: Date, count: Count, date: Date) -> Bool {
  opaque
  month_number(date) >= month_number(spot) + count
    and (if must_stay_in_month(pair, spot) { month_number(date) == month_number(spot) + count })
    and spot.plus_months(count) is some(target)
    and is_rolled_from(pair, spot, target, date)
}

// Whether the pair's conventions demand that terms in months stay in their target month.
pub spec fn must_stay_in_month(pair: Pair, spot: Date) -> Bool {
  pair.month_roll == :modified_following or must_end_month(pair, spot)
}

pub spec fn must_end_month(pair: Pair, spot: Date) -> Bool {
  pair.end_of_month and is_last_open(pair.required(), spot)
}

// Whether a term in months that would end on `target` by the plain calendar moves to `date`. It
// only turns back from the end of a month that the calendars cover, since a day that they don't
// might be open.
pub spec fn is_rolled_from(pair: Pair, spot: Date, target: Date, date: Date) -> Bool {
  ends_month = is_last_open(pair.required(), date) and pair.covers(date.year_month().last_day())
  if must_end_month(pair, spot) { return ends_month }
  is_first_open_after(pair, target, 0, date)
    or (pair.month_roll == :modified_following and date < target and ends_month)
}

pub spec fn has_month_term_reasons(found: Settlement, pair: Pair, spot: Date) -> Bool {
  if not must_end_month(pair, spot) { return found.has_roll_reasons(pair.required()) }
  found.month_rule == :month_end and lists_month_end_closures(found, pair, spot)
}

fn months_after(pair: Pair, spot: Date, count: Count) -> Settlement {
  proved require pair.is_open(spot)
  claim if succeeds {
    pair.is_open(result.date) and is_months_after(pair, spot, count, result.date)
  }

  claim if succeeds { spot.plus_months(count) == result.unadjusted }
  claim if succeeds { has_month_term_reasons(result, pair, spot) }
  claim never fails :before_trade_date | :closed(_)
  claim if fails {
    every day: Date {
      not (pair.is_open(day) and is_months_after(pair, spot, count, day))
    }
  }

  calendars = pair.calendars()
  unadjusted = add_months(spot, count)
  if pair.end_of_month and settlement.ends_month(calendars, spot) {
    return explain_month_end(pair, spot, settlement.month_end(calendars, unadjusted))
  }

  match pair.month_roll {
    :following => following(calendars, unadjusted)
    :modified_following => settlement.modified_following(calendars, unadjusted)
  }
}
