// Compares ladders on random calendars with a plain model, which shares no rule with the library.
import random
import time { Date }
import ./calendar { Calendar, Closure, Period, Weekday }
import ./ladder
import ./pair { MonthRoll, Pair }
import ./samples { day }
import ./term { Term }

type Delay = Int where 0 <= it <= 3

const weekends: List<List<Weekday>> = [[:sat, :sun], [:sat, :sun], [:fri, :sat], [:sun], []]
const terms: List<Term> = term.standard_terms

fn after(date: Date, days: Int) -> Date { date.plus_days(days) else panic("it's near 2027") }

// Up to a third of the days are holidays, and now and then the banks close for six weeks.
fn random_calendar(name: Str, edit rng: random.Rng) -> Calendar {
  covers = Period { first: day("2027-01-01"), last: day("2030-12-31") }
  percent = rng.below(34)
  shutdown = rng.below(3000)
  var holidays = Map<Date, Text>()
  for offset in 0..900 {
    if rng.below(100) < percent or shutdown <= offset < shutdown + 42 {
      holidays[after(covers.first, offset)] = "{name} {offset}"
    }
  }

  Calendar {
    name,
    covers,
    weekend: weekends[rng.below(weekends.size)],
    holidays: Frozen.of(holidays),
  }
}

data Case {
  seed: u32,
  delays: (Delay, Delay),
  is_cross: Bool,
  month_roll: MonthRoll,
  end_of_month: Bool,
}

// A pair, and a minute of 2027 at which to trade it.
fn Case.deal(self) -> (Pair, Moment) {
  var rng = random.new(@seed)
  base = random_calendar("AAA", edit rng)
  quote = random_calendar("BBB", edit rng)
  var pair = samples.pair_of(base, quote, (@delays.0, @delays.1))
  pair.month_roll = @month_roll
  pair.end_of_month = @end_of_month
  if @is_cross { pair.also_open.push(random_calendar("CCC", edit rng)) }
  (pair, day("2027-01-01").start_of_day() + 1m * rng.below(365 * 24 * 60))
}

fn works(calendar: Calendar, date: Date) -> Bool {
  not calendar.holidays.has(date) and not calendar.weekend.has(Weekday.all[date.weekday() - 1])
}

fn is_ready(calendar: Calendar, delay: Int, trade_date: Date, date: Date) -> Bool {
  after(trade_date, 1).through(date).count(each => works(calendar, each)) >= delay
}

// Lists every day that the pair can settle on, and picks each term's date from that list.
fn model_dates(pair: Pair, trade_date: Date) -> List<Date?> {
  required = [pair.base.calendar, pair.quote.calendar] + pair.also_open
  good = trade_date.through(after(trade_date, 700))
    .filter(date => required.all(each => works(each, date)))
  spot = good.first_where(
    date => [pair.base, pair.quote].all(
      each => is_ready(each.calendar, each.delay, trade_date, date)
    )
  ) else panic("some day is open")
  terms.map(each => match each {
    :today => good.filter(date => date == trade_date).first()
    :tomorrow => first_from(good, after(trade_date, 1))
    :spot => some(spot)
    :days(count) => first_from(good, after(spot, count))
    :weeks(count) => first_from(good, after(spot, count * 7))
    :months(count) => model_month(pair, good, spot, count)
  })
}

fn first_from(good: [Date], start: Date) -> Date? { good.first_where(date => date >= start) }

fn last_in_month(good: [Date], target: Date) -> Date? {
  good.last_where(date => date.year_month() == target.year_month())
}

fn model_month(pair: Pair, good: [Date], spot: Date, count: Int) -> Date? {
  target = spot.plus_months(count) else panic("it's near 2027")
  if pair.end_of_month and last_in_month(good, spot) == spot { return last_in_month(good, target) }

  next = first_from(good, target) else panic("some day is open")
  if pair.month_roll == :following or next.year_month() == target.year_month() { return next }
  last_in_month(good, target)
}

test "every term has the model's date, or is listed as having none" (case: Case) {
  (pair, now) = case.deal()
  built = ladder.build(pair, terms, now)
  expect built.rows.size + built.omitted.size == terms.size
  for i, expected in model_dates(pair, built.trade_date) {
    expect built.rows.first_where(row => row.term == terms[i])?.settlement.date == expected
    expect built.omitted.any(omission => omission.term == terms[i]) == (expected is none)
  }
}

// Removes each holiday that isn't among `shown`.
fn keep_only(edit calendar: Calendar, shown: [Closure]) {
  var kept = Map<Date, Text>()
  for closure in shown {
    if closure.calendar == calendar.name and closure.holiday is some(name) {
      expect calendar.holidays.get(closure.date) == name
      kept[closure.date] = name
    }
  }

  calendar.holidays = Frozen.of(kept)
}

test "the holidays shown for a date and for spot are real, and enough to put it there" (
  case: Case,
) {
  (pair, now) = case.deal()
  built = ladder.build(pair, terms, now)
  spot = built.rows.first_where(row => row.term == :spot) else panic("a ladder has spot")
  for row in built.rows {
    shown = spot.settlement.moved_by + row.settlement.moved_by
    var bare = copy pair
    keep_only(edit bare.base.calendar, shown)
    keep_only(edit bare.quote.calendar, shown)
    for edit other in bare.also_open { keep_only(edit other, shown) }

    again = ladder.build(bare, [row.term], now)
    expect again.rows.first_where(each => each.term == row.term)?.settlement.date
      == row.settlement.date
  }
}
