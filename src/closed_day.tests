import ./samples { calendar_of, day, eur_usd, example_pair, pair_of }

// As it stands at the start of the trade date, when no cutoff has come.
fn described(pair: Pair, trade_date: Str, date: Str) -> ClosedDay {
  // A past date is refused before it's described.
  require day(trade_date) <= day(date)

  describe(pair, day(trade_date), day(date), day(trade_date).start_of_day())
}

test "each calendar's holiday is named once: base, quote, then the others in order" {
  var pair = eur_usd(["2027-06-16"], ["2027-06-16"])
  pair.also_open = ["JPY", "USD", "CHF", "JPY"].map(name => calendar_of(name, ["2027-06-16"]))
  expect described(pair, "2027-06-01", "2027-06-16").text()
    == "banks are closed for EUR EUR holiday, USD USD holiday, JPY JPY holiday, CHF CHF holiday"
      + " (previous 2027-06-15, next 2027-06-17)"
}

test "no holiday is named on any required calendar's weekend" {
  pair = Pair { ..eur_usd(["2027-06-18"]), also_open: [calendar_of("SAR", [], [:fri, :sat])] }
  expect described(pair, "2027-06-01", "2027-06-18").text()
    == "banks are closed for the weekend (previous 2027-06-17, next 2027-06-21)"
}

test "the trade date may be offered, but no day before it" {
  pair = example_pair("EUR/USD")
  expect described(pair, "2027-03-25", "2027-03-29").previous == day("2027-03-25")
  expect described(pair, "2027-03-26", "2027-03-29").previous is none
}

test "no day is offered past the calendars, or the year 9999" {
  expect described(eur_usd(), "2028-12-01", "2028-12-30").next is none

  var usd = calendar_of("USD", ["9999-12-31"])
  usd.covers.last = day("9999-12-31")
  expect described(pair_of(usd, usd), "2027-06-01", "9999-12-31").text()
    == "banks are closed for USD USD holiday (previous 9999-12-30, next none)"
}
