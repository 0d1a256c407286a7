// Where a date lies among the standard terms: the default ladder's, and every later whole year.
import time { Date, days_between }
import ./pair { Pair }
import ./settlement { Settlement }
import ./term { Term, standard_terms }

pub data StandardDate { term: Term, date: Date }

// `day` and `length` both count from the earlier term's date.
pub type Placement =
  | on(StandardDate)
  | between(earlier: StandardDate, later: StandardDate, day: Int, length: Int)
  | after(earlier: StandardDate, day: Int)  // No standard term is later.

pub Placement is Shown {
  fn text(self) -> Text {
    match self {
      :on(same) => "on {same.term}"
      :between(earlier, later, day, length) =>
        "day {day} of {length} from {earlier.term} to {later.term}"
      :after(earlier, day) => "day {day} after {earlier.term}"
    }
  }
}

// The standard terms that have a date, in order of it. Of those that share one, the first names it.
pub fn standard_dates(pair: Pair, trade_date: Date, spot: Settlement) -> List<StandardDate> {
  var found = List<StandardDate>()
  for term in terms_within_cover(pair, spot.date) {
    settled = term.settle(pair, trade_date, spot) catch _ { continue }
    found.push(StandardDate { term, date: settled.date })
  }

  found.sort_by(each => each.date)
  found
}

// Spot, the rest of the default ladder, and each later year that the calendars might cover.
fn terms_within_cover(pair: Pair, spot: Date) -> List<Term> {
  var terms: List<Term> = [:spot]
  terms.extend(standard_terms.filter(term => term != :spot))
  last = min(pair.base.calendar.covers.last, pair.quote.calendar.covers.last)
  for years in 2..last.year - spot.year + 1 { terms.push(:months(12 * years)) }
  terms
}

// Places a date that's open, from the trade date on. That's never before both TOD and TOM.
pub fn place(date: Date, standard: [StandardDate]) -> Placement {
  next = standard.partition_point(each => each.date <= date)
  latest = standard[next - 1].date
  earlier = standard[standard.partition_point(each => each.date < latest)]
  if earlier.date == date { return :on(earlier) }

  day = days_between(earlier.date, date)
  later = standard.get(next) else return :after(earlier, day)
  :between(earlier, later, day, days_between(earlier.date, later.date))
}
