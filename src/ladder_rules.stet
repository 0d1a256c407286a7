// What the claims of `ladder.build` mean, in the order that it makes them.
part of ladder

// Whether the calendars don't cover the trade date, or have no day that could be spot.
pub spec fn has_no_spot(pair: Pair, now: Moment) -> Bool {
  every today: Date {
    if is_trade_date(pair, now, today) and rollover_of(pair, today) is not none {
      not pair.covers(today) or every day: Date { not could_be_spot(pair, today, day) }
    }
  }
}

// Whether it's this pair's ladder for the trade date at `now`, which hasn't ended yet.
pub spec fn Ladder.is_current(self, pair: Pair, now: Moment) -> Bool {
  @pair == pair.name()
    and @as_of == now
    and is_trade_date(pair, now, @trade_date)
    and rollover_of(pair, @trade_date) == @rolls_at
    and now < @rolls_at
}

// Whether spot and each of `terms` appear once, and nothing else does. Spot is never omitted.
pub spec fn Ladder.has_each_term_once(self, terms: [Term]) -> Bool {
  (any row in @rows { row.term == :spot }) and every term: Term {
    @rows.count(row => row.term == term) + @omitted.count(each => each.term == term)
      == if term == :spot or terms.has(term) { 1 } else { 0 }
  }
}

// Whether each row is on the open day that the rules give its term, and each omitted term has none.
pub spec fn Ladder.follows_conventions(self, pair: Pair) -> Bool {
  (every row in @rows {
    row.term.allows(pair, @trade_date, @spot_date, row.settlement.date)
  }) and every each in @omitted { each.term.has_no_date(pair, @trade_date, @spot_date) }
}

// Whether the calendars cover every day from the trade date to each row's date.
pub spec fn Ladder.guesses_no_day(self, pair: Pair) -> Bool {
  every row in @rows {
    every day: Date {
      if @trade_date <= day <= row.settlement.date { pair.covers(day) }
    }
  }
}

// Whatever the conventions, no date is in the past, and every forward runs for at least a day.
pub spec fn Ladder.settles_nothing_early(self) -> Bool {
  every row in @rows {
    row.settlement.date >= @trade_date and (if row.term.is_forward() { row.days_from_spot > 0 })
  }
}

pub spec fn Ladder.counts_days_truly(self) -> Bool {
  counts_add_up(@rows) and every row in @rows {
    row.days_from_spot == days_between(@spot_date, row.settlement.date)
  }
}

// Whether the rows are in order, each counts the days from the one above, and the counts add up to
// the days from the first row to the last.
pub spec fn counts_add_up(rows: [Row]) -> Bool {
  last = rows.last() else return true
  rows.sum(row => row.days_from_previous)
      == days_between(rows[0].settlement.date, last.settlement.date)
    and every i in 1..rows.size {
      0 <= rows[i].days_from_previous
        and rows[i].days_from_previous
          == days_between(rows[i - 1].settlement.date, rows[i].settlement.date)
    }
}

pub spec fn Ladder.places_broken_dates(self, pair: Pair) -> Bool {
  every row in @rows { row.is_placed_rightly(pair, @trade_date, @spot_date) }
}

// Whether the row has a true placement if it's for a broken date, and none otherwise.
pub spec fn Row.is_placed_rightly(self, pair: Pair, trade_date: Date, spot: Date) -> Bool {
  opaque
  found = @placement else return @term is not :value_date(_) | :month_end(_) | :imm(_)
  @term is :value_date(_) | :month_end(_) | :imm(_)
    and found.is_true_of(@settlement.date, pair, trade_date, spot)
}

// Whether each row's reasons are true, and a term in months only names holidays of spot's month if
// `end_of_month` changed its date.
pub spec fn Ladder.explains_rows(self, pair: Pair) -> Bool {
  every row in @rows {
    row.term.has_true_reasons(row.settlement, pair, @trade_date, @spot_date)
      and not row.term.blames_spot_needlessly(row.settlement, pair, @trade_date, @spot_date)
  }
}

pub spec fn Ladder.explains_omissions(self, pair: Pair, now: Moment) -> Bool {
  every each in @omitted {
    each.term.is_refused_for(each.reason, pair, @trade_date, now)
  }
}

pub spec fn Ladder.counts_down_to_earlier_cutoffs(self, pair: Pair, now: Moment) -> Bool {
  every row in @rows {
    is_earlier(row.cutoff, pair, row.settlement.date, now)
      and is_binding(row.cutoff, pair, row.settlement.date, now)
  }
}

// Whether it has both of the trade date's cutoffs if that day is open, and neither otherwise.
pub spec fn Ladder.has_same_day_cutoffs(self, pair: Pair, now: Moment) -> Bool {
  cutoffs = @same_day else return not pair.is_open(@trade_date)
  pair.is_open(@trade_date)
    and is_earlier(cutoffs[0], pair, @trade_date, now)
    and is_binding(cutoffs[0], pair, @trade_date, now)
    and is_later(cutoffs[1], pair, @trade_date, now)
}

pub spec fn Ladder.warns_when_due(self, pair: Pair, now: Moment) -> Bool {
  every row in @rows { row.warns_when_due(pair, now) }
}

// Whether the row has one approaching cutoff if a warning is due, and none otherwise.
pub spec fn Row.warns_when_due(self, pair: Pair, now: Moment) -> Bool {
  opaque
  is_due = is_warning_due(pair, @settlement.date, now)
  later = @later_warning else return (@cutoff.left is :approaching(_)) == is_due
  is_due
    and @cutoff.left is :ample(_)
    and later.left is :approaching(_)
    and is_later(later, pair, @settlement.date, now)
}
