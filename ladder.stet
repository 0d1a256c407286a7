// The ladder: a table of one pair's settlement dates, as they stand at one moment.

pub module

import time { Date, days_between }
import ./src/calendar
import ./src/closed_day
import ./src/cutoff { is_binding, is_earlier, is_later, is_warning_due }
import ./src/daily_time
import ./src/dates { is_on_a_date }
import ./src/no_date
import ./src/pair
import ./src/placement { is_in_order, lists_standard_dates }
import ./src/settlement
import ./src/spot { could_be_spot, has_spot_reasons, is_spot }
import ./src/term
import ./src/trade_date { is_trade_date, rollover_of }

// What a ladder is built from.
pub type Calendar = calendar.Calendar
pub type Count = dates.Count
pub type Currency = pair.Currency
pub type DailyTime = daily_time.DailyTime
pub type DayRoll = pair.Roll
pub type MonthRoll = pair.Roll
pub type Pair = pair.Pair
pub type Period = calendar.Period
pub type Rollover = pair.Rollover
pub type Term = term.Term
pub type Weekday = calendar.Weekday

pub const standard_terms: List<Term> = term.standard_terms

// What its rows are made of.
pub type ClosedDay = closed_day.ClosedDay
pub type Closure = calendar.Closure
pub type Cutoff = cutoff.Cutoff
pub type MonthRule = settlement.MonthRule
pub type NoDate = no_date.NoDate
pub type Placement = placement.Placement
pub type Settlement = settlement.Settlement
pub type StandardDate = placement.StandardDate
pub type TimeLeft = cutoff.TimeLeft

pub data Row {
  term: Term,
  settlement: Settlement,
  days_from_spot: Int,      // Negative before spot.
  days_from_previous: Int,  // From the row above. It's 0 in the first row.
  cutoff: Cutoff,           // The earlier of the two currencies' cutoffs on this date.
  // The other cutoff, if it's approaching while the earlier one still has ample time.
  later_warning: Cutoff? = none,
  // Where a value date, a month or an IMM date lies among the standard terms. Other rows have none.
  placement: Placement? = none,
}

// Whether the row has one approaching cutoff if a warning is due, and none otherwise.
pub spec fn Row.warns_when_due(self, pair: Pair, now: Moment) -> Bool {
  opaque
  is_due = is_warning_due(pair, @settlement.date, now)
  later = @later_warning else return (@cutoff.left is :approaching(_)) == is_due
  is_due
    and @cutoff.left is :ample(_)
    and later.left is :approaching(_)
    and is_later(later, pair, @settlement.date, now)
}

// Whether the row has a true placement if it's for a broken date, and none otherwise.
pub spec fn Row.is_placed_rightly(self, pair: Pair, trade_date: Date, spot: Date) -> Bool {
  opaque
  found = @placement else return @term is not :value_date(_) | :month_end(_) | :imm(_)
  @term is :value_date(_) | :month_end(_) | :imm(_)
    and found.is_true_of(@settlement.date, pair, trade_date, spot)
}

// A term that was asked for, but has no settlement date.
pub data Omission { term: Term, reason: NoDate }

pub data Ladder {
  pair: Text,
  as_of: Moment,
  trade_date: Date,
  rolls_at: Moment,  // When the trade date ends, and this ladder is out of date.
  spot_date: Date,
  same_day: [Cutoff; 2]?,  // The earlier first. It's none if the trade date isn't open.
  rows: List<Row>,         // In order of date.
  omitted: List<Omission>,
}

// The days from the first row's date to the last's.
pub fn Ladder.span(self) -> Int {
  claim if counts_add_up(@rows) { result == @rows.sum(row => row.days_from_previous) }

  if @rows.is_empty() { return 0 }
  days_between(@rows[0].settlement.date, @rows[@rows.size - 1].settlement.date)
}

// Builds the ladder for deals made at `now`. It always has spot, whether or not that's in `terms`,
// and fails unless `now` is in the years 0 to 9999 in UTC and the calendars cover the trade date
// and spot. Any other term without a date is listed in `omitted`.
pub fn build(pair: Pair, terms: [Term], now: Moment) -> Ladder fails NoDate {
  claim never panics
  claim terminates

  // No ladder has a time that can't be printed, whatever the calendars cover.
  claim if not is_on_a_date(now) { fails :out_of_range }

  // Otherwise it only fails if they don't cover the trade date, or have no day that could be spot.
  claim if fails and is_on_a_date(now) {
    every today: Date {
      if is_trade_date(pair, now, today) and rollover_of(pair, today) is not none {
        not pair.covers(today) or every day: Date { not could_be_spot(pair, today, day) }
      }
    }
  }

  // Spot and each term that's asked for appear once, and nothing else does.
  claim if succeeds {
    every term: Term {
      result.rows.count(row => row.term == term) + result.omitted.count(each => each.term == term)
        == if term == :spot or terms.has(term) { 1 } else { 0 }
    }
  }

  claim if succeeds {
    any row in result.rows { row.term == :spot }
  }

  // A term is only omitted if the rules give it no date.
  claim if succeeds {
    every omission in result.omitted {
      every day: Date {
        not omission.term.allows(pair, result.trade_date, result.spot_date, day)
      }
    }
  }

  claim if succeeds {
    every omission in result.omitted {
      omission.term.is_refused_for(omission.reason, pair, result.trade_date, now)
    }
  }

  // No day is offered after its cutoff without saying so.
  claim if succeeds {
    every omission in result.omitted {
      if omission.reason is :closed(day) { day.marks_missed(pair, now) }
    }
  }

  claim if succeeds {
    result.pair == pair.name()
      and result.as_of == now
      and is_trade_date(pair, now, result.trade_date)
      and rollover_of(pair, result.trade_date) == result.rolls_at
  }

  // A ladder is never out of date when it's made.
  claim if succeeds { now < result.rolls_at }
  claim if succeeds { is_spot(pair, result.trade_date, result.spot_date) }
  claim if succeeds { counts_add_up(result.rows) }
  claim if succeeds {
    every row in result.rows {
      row.term.allows(pair, result.trade_date, result.spot_date, row.settlement.date)
        and row.days_from_spot == days_between(result.spot_date, row.settlement.date)
        and is_binding(row.cutoff, pair, row.settlement.date, now)
        and is_earlier(row.cutoff, pair, row.settlement.date, now)
    }
  }

  claim if succeeds {
    every row in result.rows {
      row.term.has_true_reasons(row.settlement, pair, result.trade_date, result.spot_date)
    }
  }

  // A term in months only names holidays of spot's month if `end_of_month` changed its date.
  claim if succeeds {
    every row in result.rows {
      not row.term.blames_spot_needlessly(row.settlement, pair, result.trade_date, result.spot_date)
    }
  }

  claim if succeeds {
    every row in result.rows { row.warns_when_due(pair, now) }
  }

  claim if succeeds {
    every row in result.rows {
      row.is_placed_rightly(pair, result.trade_date, result.spot_date)
    }
  }

  // Whatever the conventions, no date is in the past, and every forward runs for at least a day.
  claim if succeeds {
    every row in result.rows {
      row.settlement.date >= result.trade_date
        and (if row.term.is_forward() { row.days_from_spot > 0 })
    }
  }

  // Nothing is guessed: the calendars cover every day from the trade date to each date.
  claim if succeeds {
    every row in result.rows {
      every day: Date {
        if result.trade_date <= day <= row.settlement.date { pair.covers(day) }
      }
    }
  }

  claim if succeeds {
    (result.same_day is not none) == pair.is_open(result.trade_date)
  }

  claim if succeeds and result.same_day is some(cutoffs) {
    is_binding(cutoffs[0], pair, result.trade_date, now)
      and is_earlier(cutoffs[0], pair, result.trade_date, now)
      and is_later(cutoffs[1], pair, result.trade_date, now)
  }

  dates.check_range(now)
  today = trade_date.at(pair, now)
  is_open_today = calendar.can_settle(pair.calendars(), today)
  standard = spot.settle(pair, today)
  (dated, omitted) = settle_all(once_each_with_spot(terms), pair, today, standard, now)

  // The lemmas below require these, and without them their proofs take a long search.
  prove pair.covers(today) and today <= standard.date

  neighbors = neighbors_for(dated, pair, today, standard, now)
  rows = make_rows(dated, neighbors, pair, standard.date, now)

  prove every row in rows {
    row.settlement.date >= today
      and (if row.term.is_forward() { row.days_from_spot > 0 })
      and every day: Date {
        if today <= day <= row.settlement.date { pair.covers(day) }
      }
  } by {
    term.is_ahead_and_covered(row.term, pair, today, standard.date, row.settlement.date)
  }

  prove every row in rows {
    not row.term.blames_spot_needlessly(row.settlement, pair, today, standard.date)
  } by {
    term.blames_spot_fairly(row.term, row.settlement, pair, today, standard.date)
  }

  Ladder {
    pair: pair.name(),
    as_of: now,
    trade_date: today,
    rolls_at: trade_date.end_of(pair, today),
    spot_date: standard.date,
    same_day: if is_open_today { cutoff.on(pair, today, now) } else { none },
    rows,
    omitted,
  }
}

fn once_each_with_spot(terms: [Term]) -> List<Term> {
  claim result.has(:spot)
  claim every term: Term {
    result.count_of(term) == if term == :spot or terms.has(term) { 1 } else { 0 }
  }

  var wanted = Set.of(terms)
  wanted.add(:spot)
  wanted.keys()
}

data Dated { term: Term, settlement: Settlement }

// Sorts the terms into those that have a date, in order of it, and those that have none.
fn settle_all(
  terms: [Term],
  pair: Pair,
  today: Date,
  spot: Settlement,
  now: Moment,
) -> (List<Dated>, List<Omission>) {
  proved require pair.covers(today), pair.is_open(spot.date), has_spot_reasons(spot, pair, today)
  claim every term: Term {
    result.0.count(each => each.term == term) + result.1.count(each => each.term == term)
      == terms.count_of(term)
  }

  claim every i in 1..result.0.size {
    result.0[i - 1].settlement.date <= result.0[i].settlement.date
  }

  claim every each in result.0 {
    each.term.allows(pair, today, spot.date, each.settlement.date)
  }

  claim every each in result.0 {
    each.term.has_true_reasons(each.settlement, pair, today, spot.date)
  }

  claim if terms.has(:spot) {
    any each in result.0 { each.term == :spot }
  }

  claim every each in result.1 { each.term.has_no_date(pair, today, spot.date) }
  claim every each in result.1 { each.term.is_refused_for(each.reason, pair, today, now) }

  var dated = List<Dated>(), omitted = List<Omission>()
  for at, term in terms {
    invariant every other: Term {
      dated.count(each => each.term == other) + omitted.count(each => each.term == other)
        == terms[..at].count_of(other)
    }

    invariant if terms[..at].has(:spot) {
      any each in dated { each.term == :spot }
    }

    settlement = term.settle(pair, today, spot, now) catch reason {
      omitted.push(Omission { term, reason })
      continue
    }

    dated.push(Dated { term, settlement })
  }

  dated.sort_by(each => (each.settlement.date, each.settlement.unadjusted))
  (dated, omitted)
}

// The standard terms' dates, which are only worked out if there's a broken date to place.
fn neighbors_for(
  dated: [Dated],
  pair: Pair,
  today: Date,
  spot: Settlement,
  now: Moment,
) -> List<StandardDate> {
  proved require pair.covers(today), today <= spot.date, pair.is_open(spot.date)
  proved require every each in dated {
    each.term.allows(pair, today, spot.date, each.settlement.date)
  }

  claim can_place(dated, result)
  claim every each in dated {
    if each.term.is_broken() { lists_standard_dates(result, pair, today, spot.date) }
  }

  if not dated.any(each => each.term.is_broken()) { return [] }

  neighbors = placement.standard_dates(pair, today, spot, now)
  prove every each in dated {
    any neighbor in neighbors { neighbor.date <= each.settlement.date }
  } by {
    term.is_ahead_and_covered(each.term, pair, today, spot.date, each.settlement.date)
    placement.has_earlier(each.settlement.date, pair, today, spot.date)
  }

  neighbors
}

spec fn can_place(dated: [Dated], neighbors: [StandardDate]) -> Bool {
  is_in_order(neighbors) and every each in dated {
    if each.term.is_broken() {
      any neighbor in neighbors { neighbor.date <= each.settlement.date }
    }
  }
}

// Whether the rows are in order, each counts the days from the one above, and the counts add up to
// the days from the first row to the last.
pub spec fn counts_add_up(rows: [Row]) -> Bool {
  last = rows.last() else return true
  rows.sum(row => row.days_from_previous)
      == days_between(rows[0].settlement.date, last.settlement.date)
    and every i in 1..rows.size {
      0 <= rows[i].days_from_previous
        and rows[i].days_from_previous
          == days_between(rows[i - 1].settlement.date, rows[i].settlement.date)
    }
}

fn make_rows(
  dated: [Dated],
  neighbors: [StandardDate],
  pair: Pair,
  spot_date: Date,
  now: Moment,
) -> List<Row> {
  proved require can_place(dated, neighbors)
  proved require every i in 1..dated.size {
    dated[i - 1].settlement.date <= dated[i].settlement.date
  }

  claim counts_add_up(result)
  claim result.size == dated.size
  claim every term: Term {
    result.count(row => row.term == term) == dated.count(each => each.term == term)
  }

  claim every i, row in result { is_row_for(row, dated[i], spot_date) }
  claim every row in result { is_binding(row.cutoff, pair, row.settlement.date, now) }
  claim every row in result { is_earlier(row.cutoff, pair, row.settlement.date, now) }
  claim every row in result { row.warns_when_due(pair, now) }
  claim every row in result, today: Date {
    if not row.term.is_broken() or lists_standard_dates(neighbors, pair, today, spot_date) {
      row.is_placed_rightly(pair, today, spot_date)
    }
  }

  var rows = List<Row>()
  for at, each in dated {
    invariant rows.size == at and counts_add_up(rows)
    invariant every term: Term {
      rows.count(row => row.term == term) == dated[..at].count(other => other.term == term)
    }

    invariant every i, row in rows { is_row_for(row, dated[i], spot_date) }

    date = each.settlement.date
    previous = if at == 0 { date } else { dated[at - 1].settlement.date }
    cutoffs = cutoff.on(pair, date, now)
    rows.push(Row {
      term: each.term,
      settlement: each.settlement,
      days_from_spot: days_between(spot_date, date),
      days_from_previous: days_between(previous, date),
      cutoff: cutoffs[0],
      later_warning: cutoff.later_warning(cutoffs[0], cutoffs[1]),
      placement: if each.term.is_broken() { placement.place(date, neighbors) } else { none },
    })
  }

  rows
}

spec fn is_row_for(row: Row, dated: Dated, spot_date: Date) -> Bool {
  row.term == dated.term
    and identical(row.settlement, dated.settlement)
    and row.days_from_spot == days_between(spot_date, row.settlement.date)
}
