import ./samples { calendar_of, day }

// Together these are closed from Friday the 15th to Monday the 18th of January.
fn usd_and_sar() -> List<Calendar> {
  [calendar_of("USD", ["2027-01-16", "2027-01-18"]), calendar_of("SAR", [], [:fri, :sat])]
}

fn period(first: Str, last: Str) -> Period { Period { first: day(first), last: day(last) } }

test "a search skips every calendar's weekends and holidays" {
  expect first_open_from(usd_and_sar(), day("2027-01-14")) == day("2027-01-14")
  expect first_open_from(usd_and_sar(), day("2027-01-15")) == day("2027-01-19")
  expect first_open_in(usd_and_sar(), period("2027-01-15", "2027-01-19")) == day("2027-01-19")
  expect last_open_in(usd_and_sar(), period("2027-01-14", "2027-01-18")) == day("2027-01-14")
}

test "a search stays in its period" {
  expect first_open_in(usd_and_sar(), period("2027-01-15", "2027-01-18")) is none
  expect last_open_in(usd_and_sar(), period("2027-01-15", "2027-01-18")) is none
}

test "a search doesn't guess outside the holiday lists" {
  expect first_open_from(usd_and_sar(), day("2028-12-29")) fails :not_covered("USD", Date {
    year: 2029,
    month: 1,
    day: 1,
  })

  expect first_open_from(usd_and_sar(), day("2026-12-31")) fails :not_covered("USD", Date {
    year: 2026,
    month: 12,
    day: 31,
  })
}

test "a search ends with the year 9999" {
  usd = Calendar {
    ..calendar_of("USD", ["9999-12-31"]),
    covers: period("9999-01-01", "9999-12-31"),
  }

  expect first_open_from([usd], day("9999-12-31")) fails :out_of_range
}

test "closures name each holiday, unless it falls on a weekend" {
  expect closures(usd_and_sar(), day("2027-01-14"), day("2027-01-18")) == [
    Closure { date: day("2027-01-15"), calendar: "SAR", holiday: none },
    Closure { date: day("2027-01-16"), calendar: "USD", holiday: none },
    Closure { date: day("2027-01-16"), calendar: "SAR", holiday: none },
    Closure { date: day("2027-01-17"), calendar: "USD", holiday: none },
    Closure { date: day("2027-01-18"), calendar: "USD", holiday: "USD holiday" },
  ]
}
