import ./src/pages { ask }
import ./src/samples {
  calendar_of, daily, day, eur_usd, example_pair, holidays_in, moment, pair_of,
}

// Each row's term, date, days from spot and days from the row above.
fn Ladder.summary(self) -> List<Text> {
  @rows.map(row => "{row.term} {row.settlement.date} {row.days_from_spot} {row.days_from_previous}")
}

test "terms are put in order of date, once each, and spot is among them" {
  terms: List<Term> = [:months(1), :weeks(5), :today, :months(1), :days(31), :tomorrow]
  ladder = build(eur_usd(), terms, moment("2027-01-07T12:00:00Z"))
  expect ladder.summary() == [
    "TOD 2027-01-07 -4 0",
    "TOM 2027-01-08 -3 1",
    "SPOT 2027-01-11 0 3",
    "1M 2027-02-11 31 31",
    "31D 2027-02-11 31 0",
    "5W 2027-02-15 35 4",
  ]
  expect ladder.span() == 39
  expect ladder.rolls_at == moment("2027-01-07T22:00:00Z")
}

test "two spellings of a term share a row, and two terms of one length keep the order they came in" {
  pair = example_pair("EUR/USD")
  expect ask(pair, "12M 1y 1D sn 7D 1W", "2027-04-06T12:00:00Z").summary() == [
    "SPOT 2027-04-08 0 0",
    "SN 2027-04-09 1 1",
    "7D 2027-04-15 7 6",
    "1W 2027-04-15 7 0",
    "1Y 2028-04-10 368 361",
  ]
  expect ask(pair, "1W 7D", "2027-04-06T12:00:00Z").summary()
    == ["SPOT 2027-04-08 0 0", "1W 2027-04-15 7 7", "7D 2027-04-15 7 0"]
}

test "with no terms, the ladder is just spot" {
  ladder = build(eur_usd(), [], moment("2027-01-07T12:00:00Z"))
  expect ladder.summary() == ["SPOT 2027-01-11 0 0"]
  expect ladder.span() == 0
}

test "tomorrow comes after spot if the pair has no delay" {
  pair = pair_of(calendar_of("USD", []), calendar_of("CAD", []), (0, 0))
  expect build(pair, [:tomorrow], moment("2027-01-07T12:00:00Z")).summary()
    == ["SPOT 2027-01-07 0 0", "TOM 2027-01-08 1 1"]
}

test "a term without a date is listed with its reason, and the rest are still given" {
  ladder = build(
    eur_usd(usd: ["2027-01-18"]),
    [:today, :weeks(1), :months(24)],
    moment("2027-01-18T12:00:00Z"),
  )
  expect ladder.summary() == ["SPOT 2027-01-20 0 0", "1W 2027-01-27 7 7"]

  closed = ClosedDay {
    date: day("2027-01-18"),
    closures: [Closure { date: day("2027-01-18"), calendar: "USD", holiday: "USD holiday" }],
    previous: none,
    next: day("2027-01-19"),
  }

  expect ladder.omitted == [
    Omission { term: :today, reason: :closed(closed) },
    Omission { term: :months(24), reason: :not_covered("EUR", day("2029-01-20")) },
  ]
}

test "there's no ladder without a spot date" {
  expect build(eur_usd(), [:today], moment("2028-12-29T12:00:00Z")) fails :not_covered("EUR", _)
}

test "each row counts down to its own cutoff" {
  ladder = build(eur_usd(), [:today, :tomorrow], moment("2027-01-07T21:30:00Z"))
  expect ladder.rows.map(row => row.cutoff.left) == [:missed, :ample(23.5h), :ample(95.5h)]
  expect ladder.same_day is some(cutoffs) and cutoffs[0] == ladder.rows[0].cutoff
}

test "a row has its later cutoff's warning as data, beside its earlier cutoff" {
  var pair = example_pair("USD/CAD")
  pair.base.warning = 180m
  now = moment("2027-06-08T18:00:00Z")
  row = build(pair, [:today], now).rows[0]
  expect row.cutoff == Cutoff { currency: "CAD", at: now + 1.5h, left: :ample(1.5h) }
  expect row.later_warning == Cutoff { currency: "USD", at: now + 3h, left: :approaching(3h) }
  expect build(pair, [:today], now - 1s).rows[0].later_warning is none
}

test "there's no same-day payment when any required calendar is closed" {
  pair = Pair { ..eur_usd(), also_open: [calendar_of("GBP", ["2027-01-07"])] }
  expect build(pair, [], moment("2027-01-07T12:00:00Z")).same_day is none
}

test "a pair built by hand with its own currency in also_open shows a holiday once" {
  pair = eur_usd(usd: ["2027-01-18"])
  again = Pair { ..pair, also_open: [pair.quote.calendar] }
  spot = build(again, [], moment("2027-01-14T12:00:00Z")).rows[0]
  expect holidays_in(spot.settlement.moved_by) == ["2027-01-18 USD"]
}

test "a time outside the years 0 to 9999 is refused for that, and not for its calendars" {
  now = each(moment("0000-01-01T00:00:00Z") - 1s, moment("9999-12-31T23:59:59Z") + 1s)
  expect build(example_pair("EUR/USD"), [], now) fails :out_of_range
  expect "{NoDate.out_of_range}" == "it needs a date outside the years 0 to 9999"
}

test "there's a ladder at the first moment of the year 0, and none before it" {
  var pair = example_pair("USD/CAD")
  pair.base.calendar.covers.first = day("0000-01-01")
  pair.quote.calendar.covers.first = day("0000-01-01")
  pair.base.calendar.weekend = []
  pair.quote.calendar.weekend = []
  pair.rollover.at = daily("17:00", "UTC")

  first = moment("0000-01-01T00:00:00Z")
  ladder = build(pair, [], first)
  expect ladder.trade_date == day("0000-01-01") and ladder.spot_date == day("0000-01-02")
  expect build(pair, [], first - each(1s, 240h)) fails :out_of_range
}

test "there's no ladder after the year 9999, even while its last trade date lasts" {
  var pair = pair_of(calendar_of("USD", []), calendar_of("CAD", []), (0, 0))
  pair.base.calendar.covers.last = day("9999-12-31")
  pair.quote.calendar.covers.last = day("9999-12-31")
  pair.rollover.at = daily("17:00", "Pacific/Pago_Pago")

  last = moment("9999-12-31T23:59:59.999999Z")
  expect build(pair, [], last).spot_date == day("9999-12-31")
  expect build(pair, [], last + 1us) fails :out_of_range
}
