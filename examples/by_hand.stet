// Builds a pair with no desk's file, and reads its ladder both as data and as a table.
import ladder { Calendar, Currency, DailyTime, Pair, Period, Rollover }
import time { Date, TimeOfDay }
import tzdata
import ladder/report

fn new_york(clock: Str) -> DailyTime {
  DailyTime {
    time: TimeOfDay.parse(clock) else panic("that's a valid time of day"),
    zone: tzdata.load("America/New_York") else panic("that zone exists"),
  }
}

fn july(day: Int) -> Date { Date { year: 2027, month: 7, day } }

fn currency(name: Str, holiday: Date, holiday_name: Text) -> Currency {
  calendar = Calendar {
    name,
    covers: Period { first: july(1), last: july(31) },
    weekend: [:sat, :sun],
    holidays: Frozen.of(Map.of_pairs([(holiday, holiday_name)])),
  }

  Currency { calendar, delay: 1, cutoff: new_york("16:00") }
}

fn main() {
  pair = Pair {
    base: currency("USD", july(5), "Independence Day"),
    quote: currency("CAD", july(1), "Canada Day"),
    rollover: Rollover { at: new_york("17:00") },
  }

  built = ladder.build(pair, [:months(1)], new_york("15:30").on(july(2)))
  for closure in built.rows[0].settlement.moved_by {
    if closure.holiday is some(name) { Console.print("{name} holds up spot") }
  }

  if built.same_day is some(cutoffs) and cutoffs[0].left is :approaching(left) {
    Console.print("Pay {cutoffs[0].currency} within {left.seconds() / 60} minutes")
  }

  Console.print(report.text(built).trim_end())
}
