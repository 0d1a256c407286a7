// Value dates, months and IMM dates, as a trader sees them on the example desk.
import ../ladder
import ./pages { ask, body, dates, footer, page_of }
import ./pair { Pair, Roll }
import ./samples { daily, day, eur_usd, example_pair, moment, with_feast }

test "a value date settles on its day, before spot or after it, and appears once" {
  terms = "2027-06-16 2027-03-30 2027-06-30 2027-06-16"
  expect body(ask(example_pair("EUR/USD"), terms, "2027-03-25T14:20:00Z")) == """
    TERM        SETTLES         DAYS  STEP  ODD  CUTOFF       MOVED BY
    2027-03-30  Tue 2027-03-30    -1     0       EUR 4d 23h
    SPOT        Wed 2027-03-31     0     1   +4  EUR 5d 23h   weekend; EUR Good Friday (26 Mar); EUR Easter Monday (29 Mar)
    2027-06-16  Wed 2027-06-16    77    77       EUR 82d 23h
    2027-06-30  Wed 2027-06-30    91    14       EUR 96d 23h

    Days from first to last: 92
    2027-03-30 is on TOM
    2027-06-16 is day 19 of 33 from 2M to 3M
    2027-06-30 is on 3M
    """
}

test "a closed TOD has the same reason as a closed value date" {
  built = ask(example_pair("EUR/USD"), "TOD 2027-03-29", "2027-03-26T14:20:00Z")
  expect page_of(built).same_day == "Same-day payment: none, banks are closed"
  expect footer(built) == [
    "No TOD: banks are closed for EUR Good Friday (previous none, next 2027-03-30)",
    "No 2027-03-29: banks are closed for EUR Easter Monday (previous none, next 2027-03-30)",
  ]
}

test "a day that's offered says MISSED from the stroke of its cutoff, and never SOON" {
  (clock, mark) = each(("13:59:59", ""), ("14:00:00", " EUR MISSED"), ("20:00:00", " EUR MISSED"))
  expect footer(ask(example_pair("EUR/USD"), "2027-05-31", "2027-05-28T{clock}Z")) == [
    "No 2027-05-31: banks are closed for USD Memorial Day (previous 2027-05-28{mark}, next 2027-06-01)",
  ]
}

test "the next day that's offered may be missed too" {
  var pair = example_pair("EUR/USD")
  pair.base.cutoff = daily("00:00", "Asia/Tokyo")
  expect footer(ask(pair, "TOD", "2027-05-31T16:00:00Z"))
    == ["No TOD: banks are closed for USD Memorial Day (previous none, next 2027-06-01 EUR MISSED)"]
}

test "a caller reads an offered day's missed cutoff as data" {
  built = ask(example_pair("EUR/USD"), "2027-05-31", "2027-05-28T20:00:00Z")
  :closed(closed) = built.omitted[0].reason else panic("it's Memorial Day")
  expect closed.previous_missed
    == ladder.Cutoff { currency: "EUR", at: moment("2027-05-28T14:00:00Z"), left: :missed }
  expect closed.next_missed is none
}

test "a past date is refused for that, even if it's closed or isn't covered" {
  date = each("2027-03-21", "2026-12-31", "0000-01-01")
  expect footer(ask(example_pair("EUR/USD"), date, "2027-03-25T14:20:00Z"))
    == ["No {date}: it's before the trade date"]
}

test "a month settles on its last open day, whatever the pair's conventions" {
  pair = Pair {
    ..example_pair("EUR/USD"),
    month_roll: each(Roll.all),
    end_of_month: each(false, true),
  }

  expect body(ask(pair, "2027-05 2027-06", "2027-04-06T12:00:00Z")) == """
    TERM     SETTLES         DAYS  STEP  ODD  CUTOFF      MOVED BY
    SPOT     Thu 2027-04-08     0     0       EUR 2d 2h
    2027-05  Fri 2027-05-28    50    50   -3  EUR 52d 2h  month end; weekend; USD Memorial Day (31 May)
    2027-06  Wed 2027-06-30    83    33       EUR 85d 2h  month end

    Days from first to last: 83
    2027-05 is day 18 of 29 from 1M to 2M
    2027-06 is day 22 of 30 from 2M to 3M
    """
}

test "the trade date's own month has a date until its last open day rolls over" {
  pair = example_pair("EUR/USD")
  built = ask(pair, "2027-05", "2027-05-28T12:00:00Z")
  expect built.rows[0].settlement.date == day("2027-05-28") and built.rows[0].days_from_spot == -4
  expect footer(built) == ["2027-05 is on TOD"]

  late = ask(pair, "2027-05 2027-04 2026-12", "2027-05-28T21:00:00Z")
  expect late.trade_date == day("2027-05-31")
  expect footer(late) == [
    "No 2027-05: it's before the trade date",
    "No 2027-04: it's before the trade date",
    "No 2026-12: it's before the trade date",
  ]
}

test "a month with no open day is past if it's the trade date's own, however much is covered" {
  var pair = with_feast(eur_usd(), "EUR", "2027-02-01", through: "2027-02-28")
  expect footer(ask(pair, "2027-02", "2027-01-07T12:00:00Z"))
    == ["No 2027-02: no day of 2027-02 is open in every calendar"]

  pair.quote.calendar.covers.first = day(each("2027-01-01", "2027-02-10"))
  expect footer(ask(pair, "2027-02", "2027-02-10T12:00:00Z"))
    == ["No 2027-02: it's before the trade date"]
}

test "a month has to be covered to its end, even if that's a weekend" {
  var pair = example_pair("EUR/USD")
  pair.quote.calendar.covers.last = day("2028-12-30")
  expect footer(ask(pair, "2028-12", each("2027-01-07T12:00:00Z", "2028-12-04T12:00:00Z")))
    == ["No 2028-12: the USD calendar doesn't cover 2028-12-31"]
}

test "IMM1 is the first IMM date after spot, and never spot itself" {
  pair = example_pair("EUR/USD")
  friday = ask(pair, "imm1 IMM2", "2027-06-11T12:00:00Z")
  expect dates(friday) == ["SPOT 2027-06-15", "IMM1 2027-06-16", "IMM2 2027-09-15"]
  expect footer(friday) == ["IMM1 is on SN", "IMM2 is on 3M"]

  monday = ask(pair, "IMM1", "2027-06-14T12:00:00Z")
  expect dates(monday) == ["SPOT 2027-06-16", "IMM1 2027-09-15"]
  expect footer(monday) == ["IMM1 is day 30 of 31 from 2M to 3M"]
}

test "a closed IMM date rolls forward, and comes before a value date on the same day" {
  pair = with_feast(example_pair("EUR/USD"), "USD", "2027-06-16")
  expect body(ask(pair, "2027-06-17 IMM1", "2027-03-25T14:20:00Z")) == """
    TERM        SETTLES         DAYS  STEP  ODD  CUTOFF       MOVED BY
    SPOT        Wed 2027-03-31     0     0   +4  EUR 5d 23h   weekend; EUR Good Friday (26 Mar); EUR Easter Monday (29 Mar)
    IMM1        Thu 2027-06-17    78    78   +1  EUR 83d 23h  USD Feast (16 Jun)
    2027-06-17  Thu 2027-06-17    78     0       EUR 83d 23h

    Days from first to last: 78
    IMM1 is day 20 of 33 from 2M to 3M
    2027-06-17 is day 20 of 33 from 2M to 3M
    """
}

test "a closed IMM date that would roll to spot isn't IMM1" {
  pair = with_feast(example_pair("EUR/USD"), "USD", "2027-06-16")
  expect dates(ask(pair, "IMM1", "2027-06-14T12:00:00Z")) == ["SPOT 2027-06-17", "IMM1 2027-09-15"]
}

test "spot names a date that TOM shares, and whole years count as far as they're covered" {
  var pair = example_pair("USD/CAD")
  built = ask(pair, "2027-06-09 2027-06-08 2028-09-15", "2027-06-08T19:30:00Z")
  expect page_of(built).rows[0] == "2027-06-08  Tue 2027-06-08    -1     0       CAD MISSED"
  expect footer(built)
    == ["2027-06-08 is on TOD", "2027-06-09 is on SPOT", "2028-09-15 is day 98 after 1Y"]

  pair.base.calendar.covers.last = day("2029-12-31")
  pair.quote.calendar.covers.last = day("2029-12-31")
  expect footer(ask(pair, "2028-09-15", "2027-06-08T19:30:00Z"))
    == ["2028-09-15 is day 98 of 367 from 1Y to 2Y"]
}

test "a term that's asked for doesn't place a date unless it's standard, and No lines come last" {
  expect footer(ask(example_pair("EUR/USD"), "2Y 18M 2028-10-02 2028-09", "2027-03-25T14:20:00Z"))
    == [
      "2028-09 is day 182 after 1Y",
      "2028-10-02 is day 185 after 1Y",
      "No 2Y: the EUR calendar doesn't cover 2029-03-31",
    ]
}

// Its calendars run to the year 9999, and it's closed from `first` to `last`.
fn closed_between(first: Str, last: Str) -> Pair {
  var pair = with_feast(eur_usd(), "EUR", first, through: last)
  pair.base.calendar.covers.last = day("9999-12-31")
  pair.quote.calendar.covers.last = day("9999-12-31")
  pair
}

test "a standard term with no date is passed over, and later years still count" {
  pair = closed_between("2029-01-01", "2029-01-31")
  expect footer(ask(pair, "2028-12-29 2029-02-01 9999-12", "2027-01-07T12:00:00Z")) == [
    "2028-12-29 is day 353 of 731 from 1Y to 3Y",
    "2029-02-01 is day 387 of 731 from 1Y to 3Y",
    "9999-12 is day 354 after 7972Y",
  ]
}

test "of the terms that share a date, the first is named, on either side" {
  pair = closed_between("2027-01-18", "2027-01-29")
  expect footer(ask(pair, "2027-01-15 2027-02-01 2027-02-02", "2027-01-07T12:00:00Z")) == [
    "2027-01-15 is day 3 of 20 from SN to 1W",
    "2027-02-01 is on 1W",
    "2027-02-02 is day 1 of 10 from 1W to 1M",
  ]
}

test "the standard terms are taken in order of date, even if a month comes before a week" {
  // Spot is 28 January. 3W rolls on to 1 March, and 1M turns back to 17 February.
  pair = closed_between("2027-02-18", "2027-02-28")
  expect footer(ask(pair, "2027-02-15 2027-03-02", "2027-01-26T12:00:00Z"))
    == ["2027-02-15 is day 4 of 6 from 2W to 1M", "2027-03-02 is day 1 of 28 from 3W to 2M"]
}

test "a caller reads a row's place as data" {
  built = ask(example_pair("EUR/USD"), "2027-06-16 61D", "2027-03-25T14:20:00Z")
  earlier = ladder.StandardDate { term: :months(2), date: day("2027-05-28") }
  later = ladder.StandardDate { term: :months(3), date: day("2027-06-30") }
  expect built.rows.map(row => row.placement) == [none, none, :between(earlier, later, 19, 33)]
}
