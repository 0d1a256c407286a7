// Values that several modules' tests are built from.
import time { Date }
import ./calendar { Calendar, Closure, Period, Weekday }

pub fn day(text: Str) -> Date { Date.parse(text) else panic("a test's date is valid") }

// A calendar that covers 2027 and 2028.
pub fn calendar_of(name: Str, holidays: [Str], weekend: List<Weekday> = [:sat, :sun]) -> Calendar {
  Calendar {
    name,
    covers: Period { first: day("2027-01-01"), last: day("2028-12-31") },
    weekend,
    holidays: Frozen.of(Map.of(holidays, text => (day(text), "{name} holiday"))),
  }
}

// Lists the holidays among the closures, each as in "2027-01-18 USD".
pub fn holidays_in(closures: [Closure]) -> List<Text> {
  closures.filter(each => each.holiday is not none).map(each => "{each.date} {each.calendar}")
}
