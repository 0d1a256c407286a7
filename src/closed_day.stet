// Why a day that a trader asked for is closed, and which days to offer instead.
import time { Date }
import ./calendar { Closure, Period, accounts_for, is_real }
import ./cutoff { Cutoff, is_earlier }
import ./pair { Pair }

pub data ClosedDay {
  date: Date,
  // The weekends, or if there are none the holidays: base, quote, then `also_open` in order.
  closures: List<Closure>,
  // The nearest open day on each side, among those that are covered, from the trade date on.
  previous: Date?,
  next: Date?,
  // The earlier cutoff of each of those days, if it has come and so it's too late to pay.
  previous_missed: Cutoff? = none,
  next_missed: Cutoff? = none,
}

pub ClosedDay is Shown {
  fn text(self) -> Text {
    holidays = @closures.filter_map(each => "{each.calendar} {try each.holiday}")
    cause = if holidays.is_empty() { "the weekend" } else { holidays.join(", ") }
    previous = offer_text(@previous, @previous_missed)
    next = offer_text(@next, @next_missed)
    "banks are closed for {cause} (previous {previous}, next {next})"
  }
}

fn offer_text(offered: Date?, mark: Cutoff?) -> Text {
  date = offered else return "none"
  if mark is some(missed) { "{date} {missed.currency} MISSED" } else { "{date}" }
}

// Whether `closures` has all that closes the date, and nothing else.
pub spec fn ClosedDay.has_true_closures(self, pair: Pair) -> Bool {
  accounts_for(@closures, pair.required(), @date)
    and every closure in @closures { closure.date == @date and is_real(closure, pair.required()) }
}

// Whether each day that's offered is open and on its own side, and no such day is nearer.
pub spec fn ClosedDay.offers_nearest(self, pair: Pair, trade_date: Date) -> Bool {
  (if @previous is some(day) { trade_date <= day < @date and pair.is_open(day) })
    and (if @next is some(day) { @date < day and pair.is_open(day) })
    and every day: Date {
      if day >= trade_date and pair.is_open(day) {
        (@previous is some(previous) and day <= previous) or (@next is some(next) and day >= next)
      }
    }
}

// Whether each day that's offered has its earlier cutoff as missed, just if either currency's has
// come.
pub spec fn ClosedDay.marks_missed(self, pair: Pair, now: Moment) -> Bool {
  opaque
  is_mark_for(@previous_missed, @previous, pair, now)
    and is_mark_for(@next_missed, @next, pair, now)
}

pub spec fn is_mark_for(mark: Cutoff?, offered: Date?, pair: Pair, now: Moment) -> Bool {
  date = offered else return mark is none
  missed = mark else return now < pair.base.cutoff.on(date) and now < pair.quote.cutoff.on(date)
  missed.left == :missed and is_earlier(missed, pair, date, now)
}

pub fn describe(pair: Pair, trade_date: Date, date: Date, now: Moment) -> ClosedDay {
  proved require trade_date <= date, pair.covers(date), not pair.is_open(date)
  claim result.date == date and result.has_true_closures(pair)
  claim result.offers_nearest(pair, trade_date)
  claim result.marks_missed(pair, now)

  // A search only fails once it has run out of days that the calendars cover.
  calendars = pair.calendars()
  so_far = Period { first: trade_date, last: date }
  previous = calendar.last_open_in(calendars, so_far) catch _ { none }
  next: Date? = calendar.first_open_from(calendars, date) catch _ { none }
  ClosedDay {
    date,
    closures: calendar.closures(calendars, date, date),
    previous,
    next,
    previous_missed: missed_on(previous, pair, now),
    next_missed: missed_on(next, pair, now),
  }
}

fn missed_on(offered: Date?, pair: Pair, now: Moment) -> Cutoff? {
  earlier = cutoff.on(pair, try offered, now)[0]
  if earlier.left == :missed { earlier } else { none }
}
