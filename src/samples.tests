// Values that several modules' tests are built from.
import time { Date }
import tzdata
import ./calendar { Calendar, Closure, Period, Weekday }
import ./daily_time { DailyTime }
import ../desk
import ./pair { Currency, Pair, Rollover }
import ./term { Term }

pub fn day(text: Str) -> Date { Date.parse(text) else panic("a test's date is valid") }

pub fn moment(text: Str) -> Moment { time.parse(text) else panic("a test's time is valid") }

pub fn term_of(word: Str) -> Term { Term.read(word) else panic("a test's term is valid") }

pub fn daily(clock: Str, zone_name: Str) -> DailyTime {
  DailyTime {
    time: time.TimeOfDay.parse(clock) else panic("a test's time of day is valid"),
    zone: tzdata.load(zone_name) else panic("a test's zone exists"),
  }
}

// A calendar that covers 2027 and 2028.
pub fn calendar_of(name: Str, holidays: [Str], weekend: List<Weekday> = [:sat, :sun]) -> Calendar {
  Calendar {
    name,
    covers: Period { first: day("2027-01-01"), last: day("2028-12-31") },
    weekend,
    holidays: Frozen.of(Map.of(holidays, text => (day(text), "{name} holiday"))),
  }
}

// Lists the holidays among the closures, each as in "2027-01-18 USD".
pub fn holidays_in(closures: [Closure]) -> List<Text> {
  closures.filter(each => each.holiday is not none).map(each => "{each.date} {each.calendar}")
}

pub fn pair_of(base: Calendar, quote: Calendar, delays: (Size, Size) = (2, 2)) -> Pair {
  cutoff = daily("16:00", "America/New_York")
  Pair {
    base: Currency { calendar: base, delay: delays.0, cutoff },
    quote: Currency { calendar: quote, delay: delays.1, cutoff },
    rollover: Rollover { at: daily("17:00", "America/New_York") },
  }
}

// As in the market, the euro needs two open days and the dollar only one.
pub fn eur_usd(eur: [Str] = [], usd: [Str] = []) -> Pair {
  pair_of(calendar_of("EUR", eur), calendar_of("USD", usd), (2, 1))
}

pub const example_desk: Str = embed "../examples/desk.json"

pub fn example_pair(name: Str) -> Pair {
  supplied = desk.parse(example_desk) catch e { panic("the example desk is refused: {e}") }
  supplied.pairs.get(name) else panic("the example desk has a test's pair")
}

// Gives one of the pair's currencies a holiday named Feast on `date`, or on each day from then
// through a later one.
pub fn with_feast(take pair: Pair, currency: Str, date: Str, through: Str? = none) -> Pair {
  edit own = if pair.base.calendar.name == currency { pair.base } else { pair.quote }
  expect own.calendar.name == currency
  own.calendar.holidays.edit_value(holidays => {
    for each in day(date).through(day(through else date)) { holidays[each] = "Feast" }
  })

  pair
}

// The pair with no holidays but these, which all have to be real.
pub fn with_only(pair: Pair, holidays: [Closure]) -> Pair {
  var bare = copy pair
  keep_only(edit bare.base.calendar, holidays)
  keep_only(edit bare.quote.calendar, holidays)
  for edit other in bare.also_open { keep_only(edit other, holidays) }
  bare
}

// Removes each holiday that isn't among `shown`.
fn keep_only(edit calendar: Calendar, shown: [Closure]) {
  var kept = Map<Date, Text>()
  for closure in shown {
    if closure.calendar == calendar.name and closure.holiday is some(name) {
      expect calendar.holidays.get(closure.date) == name
      kept[closure.date] = name
    }
  }

  calendar.holidays = Frozen.of(kept)
}
