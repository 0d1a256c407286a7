// Where a date lies among the standard terms: the default ladder's, and every later whole year.
import time { Date, days_between }
import ./pair { Pair }
import ./settlement { Settlement }
import ./term { Term, has_one_date, standard_terms }

pub data StandardDate { term: Term, date: Date }

// `day` and `length` both count from the earlier term's date.
pub type Placement =
  | on(StandardDate)
  | between(earlier: StandardDate, later: StandardDate, day: Int, length: Int)
  | after(earlier: StandardDate, day: Int)  // No standard term is later.

pub Placement is Shown {
  fn text(self) -> Text {
    match self {
      :on(same) => "on {same.term}"
      :between(earlier, later, day, length) =>
        "day {day} of {length} from {earlier.term} to {later.term}"
      :after(earlier, day) => "day {day} after {earlier.term}"
    }
  }
}

// This is spelled out again for claims, so that a slip in `standard_terms` can't change them too.
pub spec fn is_standard(term: Term) -> Bool {
  match term {
    :today | :tomorrow | :spot => true
    :days(count) => count == 1
    :weeks(count) => count <= 3
    :months(count) => count <= 6 or count == 9 or count % 12 == 0
    :value_date(_) | :month_end(_) | :imm(_) => false
  }
}

// Of the standard terms that share a date, the one with the lowest rank names it.
pub spec fn rank(term: Term) -> Int {
  match term {
    :today => 1
    :tomorrow => 2
    :days(_) => 3
    :weeks(count) => 3 + count
    :months(count) => 6 + count
    else => 0
  }
}

// Whether `term` is standard, and gets `date` when it's asked for.
pub spec fn is_standard_on(
  term: Term,
  date: Date,
  pair: Pair,
  trade_date: Date,
  spot: Date,
) -> Bool {
  opaque
  is_standard(term) and term.allows(pair, trade_date, spot, date)
}

pub spec fn StandardDate.is_named_rightly(self, pair: Pair, trade_date: Date, spot: Date) -> Bool {
  is_standard_on(@term, @date, pair, trade_date, spot) and every other: Term {
    if is_standard_on(other, @date, pair, trade_date, spot) { rank(@term) <= rank(other) }
  }
}

// Whether this places `date` by the nearest standard terms, and counts the days truly.
pub spec fn Placement.is_true_of(
  self,
  date: Date,
  pair: Pair,
  trade_date: Date,
  spot: Date,
) -> Bool {
  opaque
  match self {
    :on(same) => same.date == date and same.is_named_rightly(pair, trade_date, spot)
    :between(earlier, later, day, length) => earlier.date < date < later.date
      and earlier.is_named_rightly(pair, trade_date, spot)
      and later.is_named_rightly(pair, trade_date, spot)
      and day == days_between(earlier.date, date)
      and length == days_between(earlier.date, later.date)
      and every term: Term, other: Date {
        if is_standard_on(term, other, pair, trade_date, spot) {
          other <= earlier.date or other >= later.date
        }
      }
    :after(earlier, day) => earlier.date < date
      and earlier.is_named_rightly(pair, trade_date, spot)
      and day == days_between(earlier.date, date)
      and every term: Term, other: Date {
        if is_standard_on(term, other, pair, trade_date, spot) { other <= earlier.date }
      }
  }
}

// Whether `listed` has just the standard terms that have a date, by date and then by rank.
pub spec fn lists_standard_dates(
  listed: [StandardDate],
  pair: Pair,
  trade_date: Date,
  spot: Date,
) -> Bool {
  opaque
  (every each in listed { is_standard_on(each.term, each.date, pair, trade_date, spot) })
    and (every term: Term, date: Date {
      if is_standard_on(term, date, pair, trade_date, spot) {
        listed.has(StandardDate { term, date })
      }
    })
    and every i in 0..listed.size, j in i + 1..listed.size {
      listed[i].date < listed[j].date
        or (listed[i].date == listed[j].date and rank(listed[i].term) <= rank(listed[j].term))
    }
}

pub spec fn is_in_order(listed: [StandardDate]) -> Bool {
  every i in 0..listed.size, j in i + 1..listed.size { listed[i].date <= listed[j].date }
}

// The standard terms that have a date, in order of it. Of those that share one, the first names it.
pub fn standard_dates(
  pair: Pair,
  trade_date: Date,
  spot: Settlement,
  now: Moment,
) -> List<StandardDate> {
  proved require pair.covers(trade_date), pair.is_open(spot.date)
  claim lists_standard_dates(result, pair, trade_date, spot.date) and is_in_order(result)

  var found = List<StandardDate>()
  terms = terms_within_cover(pair, spot.date)
  for at, term in terms {
    invariant every each in found {
      is_standard_on(each.term, each.date, pair, trade_date, spot.date)
    }

    invariant every i in 0..at, date: Date {
      if is_standard_on(terms[i], date, pair, trade_date, spot.date) {
        found.has(StandardDate { term: terms[i], date })
      }
    }

    invariant every each in found, i in at..terms.size { rank(each.term) <= rank(terms[i]) }
    invariant every i in 0..found.size, j in i + 1..found.size {
      rank(found[i].term) <= rank(found[j].term)
    }

    settled = term.settle(pair, trade_date, spot, now) catch _ { continue }
    prove every date: Date {
      if term.allows(pair, trade_date, spot.date, date) { date == settled.date }
    } by {
      has_one_date(term, pair, trade_date, spot.date, date, settled.date)
    }

    found.push(StandardDate { term, date: settled.date })
  }

  found.sort_by(each => each.date)
  found
}

// Spot, the rest of the default ladder, and each later year that the calendars might cover.
fn terms_within_cover(pair: Pair, spot: Date) -> List<Term> {
  claim every term in result { is_standard(term) }
  claim every i in 0..result.size, j in i + 1..result.size { rank(result[i]) <= rank(result[j]) }
  claim every term: Term, trade_date: Date, date: Date {
    if is_standard_on(term, date, pair, trade_date, spot) { result.has(term) }
  }

  var terms: List<Term> = [:spot]
  terms.extend(standard_terms.filter(term => term != :spot))
  last = min(pair.base.calendar.covers.last, pair.quote.calendar.covers.last)
  prove every term: Term {
    if is_standard(term) and not (term is :months(count) and count > 12) { terms.has(term) }
  }

  for years in 2..last.year - spot.year + 1 {
    invariant every term: Term {
      if is_standard(term) and not (term is :months(count) and count >= 12 * years) {
        terms.has(term)
      }
    }

    terms.push(:months(12 * years))
  }

  terms
}

// Places a date that's open, from the trade date on. That's never before both TOD and TOM.
pub fn place(date: Date, standard: [StandardDate]) -> Placement {
  proved require is_in_order(standard)
  proved require any each in standard { each.date <= date }
  claim never panics
  claim every pair: Pair, trade_date: Date, spot: Date {
    if lists_standard_dates(standard, pair, trade_date, spot) {
      result.is_true_of(date, pair, trade_date, spot)
    }
  }

  next = standard.partition_point(each => each.date <= date)
  latest = standard[next - 1].date
  earlier = standard[standard.partition_point(each => each.date < latest)]
  if earlier.date == date { return :on(earlier) }

  day = days_between(earlier.date, date)
  later = standard.get(next) else return :after(earlier, day)
  :between(earlier, later, day, days_between(earlier.date, later.date))
}

// The first open day from the trade date on is TOD's or TOM's, so every open day can be placed.
pub proof fn has_earlier(date: Date, pair: Pair, trade_date: Date, spot: Date) {
  require trade_date <= date, pair.is_open(date)
  claim any term: Term, day: Date {
    day <= date and is_standard_on(term, day, pair, trade_date, spot)
  }

  first = first_open(pair, trade_date, date)
  prove is_standard_on(
    if first == trade_date { :today } else { :tomorrow },
    first,
    pair,
    trade_date,
    spot,
  )
}

// The first open day from `start` on, or `limit` if there's none before that.
spec fn first_open(pair: Pair, start: Date, limit: Date) -> Date {
  decreases days_between(start, limit)
  claim result == limit or (start <= result < limit and pair.is_open(result))
  claim every day: Date {
    if start <= day < result { not pair.is_open(day) }
  }

  if start >= limit { return limit }
  if pair.is_open(start) { return start }
  next = start.plus_days(1) else return limit
  first_open(pair, next, limit)
}
