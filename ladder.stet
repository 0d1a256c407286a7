// The ladder: a table of one pair's settlement dates, as they stand at one moment.

pub module

import time { Date, days_between }
import ./src/calendar
import ./src/closed_day
import ./src/cutoff { is_binding, is_earlier, is_later, is_warning_due }
import ./src/daily_time
import ./src/dates { is_on_a_date }
import ./src/no_date
import ./src/pair
import ./src/placement { is_in_order, lists_standard_dates }
import ./src/settlement
import ./src/spot { could_be_spot, has_spot_reasons, is_spot }
import ./src/term
import ./src/trade_date { is_trade_date, rollover_of }

part src/ladder_rules

// What a ladder is built from.
pub type Calendar = calendar.Calendar
pub type Count = dates.Count
pub type Currency = pair.Currency
pub type DailyTime = daily_time.DailyTime
pub type DayRoll = pair.Roll
pub type MonthRoll = pair.Roll
pub type Pair = pair.Pair
pub type Period = calendar.Period
pub type Rollover = pair.Rollover
pub type Term = term.Term
pub type Weekday = calendar.Weekday

pub const standard_terms: List<Term> = term.standard_terms

// What its rows are made of.
pub type ClosedDay = closed_day.ClosedDay
pub type Closure = calendar.Closure
pub type Cutoff = cutoff.Cutoff
pub type MonthRule = settlement.MonthRule
pub type NoDate = no_date.NoDate
pub type Placement = placement.Placement
pub type Settlement = settlement.Settlement
pub type StandardDate = placement.StandardDate
pub type TimeLeft = cutoff.TimeLeft

pub data Row {
  term: Term,
  settlement: Settlement,
  days_from_spot: Int,      // Negative before spot.
  days_from_previous: Int,  // From the row above. It's 0 in the first row.
  cutoff: Cutoff,           // The earlier of the two currencies' cutoffs on this date.
  // The other cutoff, if it's approaching while the earlier one still has ample time.
  later_warning: Cutoff? = none,
  // Where a value date, a month or an IMM date lies among the standard terms. Other rows have none.
  placement: Placement? = none,
}

// A term that was asked for, but has no settlement date.
pub data Omission { term: Term, reason: NoDate }

pub data Ladder {
  pair: Text,
  as_of: Moment,
  trade_date: Date,
  rolls_at: Moment,  // When the trade date ends, and this ladder is out of date.
  spot_date: Date,
  same_day: [Cutoff; 2]?,  // The earlier first. It's none if the trade date isn't open.
  rows: List<Row>,         // In order of date.
  omitted: List<Omission>,
}

// The days from the first row's date to the last's.
pub fn Ladder.span(self) -> Int {
  claim if counts_add_up(@rows) { result == @rows.sum(row => row.days_from_previous) }

  if @rows.is_empty() { return 0 }
  days_between(@rows[0].settlement.date, @rows[@rows.size - 1].settlement.date)
}

// Builds the ladder for deals made at `now`. It always has spot, whether or not that's in `terms`,
// and fails unless `now` is in the years 0 to 9999 in UTC and the calendars cover the trade date
// and spot. Any other term without a date is listed in `omitted`.
pub fn build(pair: Pair, terms: [Term], now: Moment) -> Ladder fails NoDate {
  claim never panics
  claim terminates

  // It's refused if its time can't be printed, and otherwise only for want of a spot date.
  claim if not is_on_a_date(now) { fails :out_of_range }
  claim if fails and is_on_a_date(now) { has_no_spot(pair, now) }

  // The dates. Rules are numbered as in NOTES.md.
  claim if succeeds { result.is_current(pair, now) }
  claim if succeeds { result.has_each_term_once(terms) }
  claim if succeeds { is_spot(pair, result.trade_date, result.spot_date) }  // Rule 4
  claim if succeeds { result.follows_conventions(pair) }                    // Rules 1, 2, 6 and 7
  claim if succeeds { result.guesses_no_day(pair) }                         // Rule 1
  claim if succeeds { result.settles_nothing_early() }                      // Rule 5
  claim if succeeds { result.counts_days_truly() }                          // Rule 3
  claim if succeeds { result.places_broken_dates(pair) }                    // Rule 12

  // The reasons.
  claim if succeeds { result.explains_rows(pair) }            // Part of rule 8
  claim if succeeds { result.explains_omissions(pair, now) }  // Rule 11

  // The cutoffs.
  claim if succeeds { result.counts_down_to_earlier_cutoffs(pair, now) }  // Rule 9
  claim if succeeds { result.has_same_day_cutoffs(pair, now) }            // Rule 9
  claim if succeeds { result.warns_when_due(pair, now) }                  // Rule 10

  dates.check_range(now)
  today = trade_date.at(pair, now)
  is_open_today = calendar.can_settle(pair.calendars(), today)
  standard = spot.settle(pair, today)
  (dated, omitted) = settle_all(once_each_with_spot(terms), pair, today, standard, now)

  // The lemmas below require these, and without them their proofs take a long search.
  prove pair.covers(today) and today <= standard.date

  neighbors = neighbors_for(dated, pair, today, standard, now)
  rows = make_rows(dated, neighbors, pair, standard.date, now)

  prove every row in rows {
    row.settlement.date >= today
      and (if row.term.is_forward() { row.days_from_spot > 0 })
      and every day: Date {
        if today <= day <= row.settlement.date { pair.covers(day) }
      }
  } by {
    term.is_ahead_and_covered(row.term, pair, today, standard.date, row.settlement.date)
  }

  prove every row in rows {
    not row.term.blames_spot_needlessly(row.settlement, pair, today, standard.date)
  } by {
    term.blames_spot_fairly(row.term, row.settlement, pair, today, standard.date)
  }

  Ladder {
    pair: pair.name(),
    as_of: now,
    trade_date: today,
    rolls_at: trade_date.end_of(pair, today),
    spot_date: standard.date,
    same_day: if is_open_today { cutoff.on(pair, today, now) } else { none },
    rows,
    omitted,
  }
}

fn once_each_with_spot(terms: [Term]) -> List<Term> {
  claim result.has(:spot)
  claim every term: Term {
    result.count_of(term) == if term == :spot or terms.has(term) { 1 } else { 0 }
  }

  var wanted = Set.of(terms)
  wanted.add(:spot)
  wanted.keys()
}

data Dated { term: Term, settlement: Settlement }

// Sorts the terms into those that have a date, in order of it, and those that have none.
fn settle_all(
  terms: [Term],
  pair: Pair,
  today: Date,
  spot: Settlement,
  now: Moment,
) -> (List<Dated>, List<Omission>) {
  proved require pair.covers(today), pair.is_open(spot.date), has_spot_reasons(spot, pair, today)
  claim every term: Term {
    result.0.count(each => each.term == term) + result.1.count(each => each.term == term)
      == terms.count_of(term)
  }

  claim every i in 1..result.0.size {
    result.0[i - 1].settlement.date <= result.0[i].settlement.date
  }

  claim every each in result.0 {
    each.term.allows(pair, today, spot.date, each.settlement.date)
  }

  claim every each in result.0 {
    each.term.has_true_reasons(each.settlement, pair, today, spot.date)
  }

  claim if terms.has(:spot) {
    any each in result.0 { each.term == :spot }
  }

  claim every each in result.1 { each.term.has_no_date(pair, today, spot.date) }
  claim every each in result.1 { each.term.is_refused_for(each.reason, pair, today, now) }

  var dated = List<Dated>(), omitted = List<Omission>()
  for at, term in terms {
    invariant every other: Term {
      dated.count(each => each.term == other) + omitted.count(each => each.term == other)
        == terms[..at].count_of(other)
    }

    invariant if terms[..at].has(:spot) {
      any each in dated { each.term == :spot }
    }

    settlement = term.settle(pair, today, spot, now) catch reason {
      omitted.push(Omission { term, reason })
      continue
    }

    dated.push(Dated { term, settlement })
  }

  dated.sort_by(each => (each.settlement.date, each.settlement.unadjusted))
  (dated, omitted)
}

// The standard terms' dates, which are only worked out if there's a broken date to place.
fn neighbors_for(
  dated: [Dated],
  pair: Pair,
  today: Date,
  spot: Settlement,
  now: Moment,
) -> List<StandardDate> {
  proved require pair.covers(today), today <= spot.date, pair.is_open(spot.date)
  proved require every each in dated {
    each.term.allows(pair, today, spot.date, each.settlement.date)
  }

  claim can_place(dated, result)
  claim every each in dated {
    if each.term.is_broken() { lists_standard_dates(result, pair, today, spot.date) }
  }

  if not dated.any(each => each.term.is_broken()) { return [] }

  neighbors = placement.standard_dates(pair, today, spot, now)
  prove every each in dated {
    any neighbor in neighbors { neighbor.date <= each.settlement.date }
  } by {
    term.is_ahead_and_covered(each.term, pair, today, spot.date, each.settlement.date)
    placement.has_earlier(each.settlement.date, pair, today, spot.date)
  }

  neighbors
}

spec fn can_place(dated: [Dated], neighbors: [StandardDate]) -> Bool {
  is_in_order(neighbors) and every each in dated {
    if each.term.is_broken() {
      any neighbor in neighbors { neighbor.date <= each.settlement.date }
    }
  }
}

fn make_rows(
  dated: [Dated],
  neighbors: [StandardDate],
  pair: Pair,
  spot_date: Date,
  now: Moment,
) -> List<Row> {
  proved require can_place(dated, neighbors)
  proved require every i in 1..dated.size {
    dated[i - 1].settlement.date <= dated[i].settlement.date
  }

  claim counts_add_up(result)
  claim result.size == dated.size
  claim every term: Term {
    result.count(row => row.term == term) == dated.count(each => each.term == term)
  }

  claim every i, row in result { is_row_for(row, dated[i], spot_date) }
  claim every row in result { is_earlier(row.cutoff, pair, row.settlement.date, now) }
  claim every row in result { row.warns_when_due(pair, now) }
  claim every row in result, today: Date {
    if not row.term.is_broken() or lists_standard_dates(neighbors, pair, today, spot_date) {
      row.is_placed_rightly(pair, today, spot_date)
    }
  }

  var rows = List<Row>()
  for at, each in dated {
    invariant rows.size == at and counts_add_up(rows)
    invariant every term: Term {
      rows.count(row => row.term == term) == dated[..at].count(other => other.term == term)
    }

    invariant every i, row in rows { is_row_for(row, dated[i], spot_date) }

    date = each.settlement.date
    previous = if at == 0 { date } else { dated[at - 1].settlement.date }
    cutoffs = cutoff.on(pair, date, now)
    rows.push(Row {
      term: each.term,
      settlement: each.settlement,
      days_from_spot: days_between(spot_date, date),
      days_from_previous: days_between(previous, date),
      cutoff: cutoffs[0],
      later_warning: cutoff.later_warning(cutoffs[0], cutoffs[1]),
      placement: if each.term.is_broken() { placement.place(date, neighbors) } else { none },
    })
  }

  rows
}

spec fn is_row_for(row: Row, dated: Dated, spot_date: Date) -> Bool {
  row.term == dated.term
    and identical(row.settlement, dated.settlement)
    and row.days_from_spot == days_between(spot_date, row.settlement.date)
}
