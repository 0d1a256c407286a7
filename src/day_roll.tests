// Terms in days and weeks under modified following, as a trader sees them on the example desk.
import ./calendar { Period }
import ./pages { ask, body, date_and_reasons, dates, footer }
import ./pair { Pair, Roll }
import ./samples { day, example_pair, with_feast }

fn modified() -> Pair {
  Pair { ..example_pair("EUR/USD"), day_roll: :modified_following }
}

test "two weeks that end on Memorial Day turn back to stay in May" {
  expect body(ask(modified(), "1W 2W 3W", "2027-05-13T12:00:00Z")) == """
    TERM  SETTLES         DAYS  STEP  ODD  CUTOFF      MOVED BY
    SPOT  Mon 2027-05-17     0     0   +2  EUR 4d 2h   weekend
    1W    Mon 2027-05-24     7     7       EUR 11d 2h
    2W    Fri 2027-05-28    11     4   -3  EUR 15d 2h  kept in month; weekend; USD Memorial Day (31 May)
    3W    Mon 2027-06-07    21    10       EUR 25d 2h

    Days from first to last: 21
    """
}

test "with following, or with no day_roll, they leave May" {
  plain = example_pair("EUR/USD")
  built = ask(each(plain, Pair { ..plain, day_roll: :following }), "2W", "2027-05-13T12:00:00Z")
  expect dates(built) == ["SPOT 2027-05-17", "2W 2027-06-01"]
  expect built.rows[1].settlement.odd_days() == 1
}

test "a term rolls forward if that keeps it in the month of its plain date" {
  expect body(ask(modified(), "1W 33D 34D", "2027-06-24T12:00:00Z")) == """
    TERM  SETTLES         DAYS  STEP  ODD  CUTOFF      MOVED BY
    SPOT  Mon 2027-06-28     0     0   +2  EUR 4d 2h   weekend
    1W    Tue 2027-07-06     8     8   +1  EUR 12d 2h  USD Independence Day (5 Jul)
    33D   Fri 2027-07-30    32    24   -1  EUR 36d 2h  kept in month; weekend
    34D   Mon 2027-08-02    35     3   +1  EUR 39d 2h  weekend

    Days from first to last: 35
    """
}

test "day_roll is independent of the month rules" {
  pair = Pair { ..modified(), month_roll: each(Roll.all), end_of_month: each(false, true) }
  may_leave = pair.month_roll == :following and not pair.end_of_month
  expect dates(ask(pair, "61D 2M", "2027-03-25T14:20:00Z")) == [
    "SPOT 2027-03-31",
    "61D 2027-05-28",
    if may_leave { "2M 2027-06-01" } else { "2M 2027-05-28" },
  ]
}

test "a broken date is placed by the date that a week has turned back to" {
  expect footer(ask(modified(), "2027-05-28 2027-06-01", "2027-05-13T12:00:00Z"))
    == ["2027-05-28 is on 2W", "2027-06-01 is day 4 of 10 from 2W to 3W"]
}

test "TOM still leaves its month" {
  expect dates(ask(modified(), "TOM", "2027-05-28T12:00:00Z")).has("TOM 2027-06-01")
}

test "an IMM date still leaves its month" {
  pair = with_feast(modified(), "USD", "2027-06-16", through: "2027-06-30")
  built = ask(pair, "77D IMM1", "2027-03-25T14:20:00Z")
  expect dates(built) == ["SPOT 2027-03-31", "77D 2027-06-15", "IMM1 2027-07-01"]
  expect built.rows[1..].map(row => row.settlement.odd_days()) == [-1, 15]
}

test "to turn back, a term needs its month covered to the end, but not the next" {
  var pair = modified()
  expect dates(ask(pair, "15D", "2028-12-13T12:00:00Z")) == ["SPOT 2028-12-15", "15D 2028-12-29"]

  pair.base.calendar.covers = Period { first: day("2027-01-01"), last: day("2028-12-30") }
  expect footer(ask(pair, "15D", "2028-12-13T12:00:00Z"))
    == ["No 15D: the EUR calendar doesn't cover 2028-12-31"]
}

test "in a month with no open day, a term has the reason that a term in months gets" {
  pair = with_feast(modified(), "USD", "2027-06-01", through: "2027-06-30")
  expect footer(ask(pair, "3W 1M", "2027-05-13T12:00:00Z")) == [
    "No 3W: no day of 2027-06 is open in every calendar",
    "No 1M: no day of 2027-06 is open in every calendar",
  ]
}

test "a term that would turn back onto spot rolls forward instead" {
  built = ask(modified(), "SN 2D 3D", "2027-05-26T12:00:00Z")
  expect dates(built) == ["SPOT 2027-05-28", "SN 2027-06-01", "2D 2027-06-01", "3D 2027-06-01"]
  expect built.rows[1..].map(row => row.settlement.odd_days()) == [3, 2, 1]
  expect built == ask(example_pair("EUR/USD"), "SN 2D 3D", "2027-05-26T12:00:00Z")
}

test "a term shows the holidays that left it no day to turn back to" {
  pair = with_feast(modified(), "USD", "2027-05-28")
  expect body(ask(pair, "2D", "2027-05-25T12:00:00Z")) == """
    TERM  SETTLES         DAYS  STEP  ODD  CUTOFF     MOVED BY
    SPOT  Thu 2027-05-27     0     0       EUR 2d 2h
    2D    Tue 2027-06-01     5     5   +3  EUR 7d 2h  weekend; USD Feast (28 May); USD Memorial Day (31 May)

    Days from first to last: 5
    """
}

test "with no day_roll, a term shows no holiday from before its plain date" {
  pair = with_feast(example_pair("EUR/USD"), "USD", "2027-05-28")
  expect date_and_reasons(pair, "2D", "2027-05-25T12:00:00Z")
    == ["Tue 2027-06-01", "+3", "weekend; USD Memorial Day (31 May)"]
}

test "a term may turn back as far as the day after spot" {
  expect dates(ask(modified(), "4D", "2027-05-25T12:00:00Z"))
    == ["SPOT 2027-05-27", "4D 2027-05-28"]
}

test "a term that can't turn back has no date if the next month isn't covered" {
  expect footer(ask(modified(), "SN", "2028-12-27T12:00:00Z"))
    == ["No SN: the EUR calendar doesn't cover 2029-01-01"]
}
