// The reasons that a trader sees for a term in months, when spot is the end of its month.
import ./pages { ask, date_and_reasons }
import ./samples { day, eur_usd, example_pair, holidays_in, with_feast }

// Spot is Friday 28 May, which only ends its month because Monday is a holiday.
const before_memorial_day = "2027-05-26T12:00:00Z"

test "a holiday that made spot the end of its month is shown beside the terms that it moved" {
  found = ask(eur_usd(eur: ["2027-06-30"]), "2M", "2027-06-25T12:00:00Z").rows[1].settlement
  expect holidays_in(found.moved_by) == ["2027-06-30 EUR"]
}

test "a holiday that made spot the end of its month isn't shown beside a term that it didn't move" {
  // 28 April is the last weekday of its month too.
  found = ask(eur_usd(usd: ["2027-05-31"]), "11M", before_memorial_day).rows[1].settlement
  expect found.date == day("2028-04-28")
  expect holidays_in(found.moved_by).is_empty()
}

test "a term that rolls to its month's end anyway names the holiday that it passed" {
  expect date_and_reasons(example_pair("GBP/USD"), "3M", before_memorial_day)
    == ["Tue 2027-08-31", "+3", "month end; weekend; GBP Summer Bank Holiday (30 Aug)"]
}

test "a term that end_of_month moved names the holiday that made spot the end of its month" {
  expect date_and_reasons(example_pair("EUR/USD"), "3M", before_memorial_day)
    == ["Tue 2027-08-31", "+3", "month end; weekend; USD Memorial Day (31 May)"]
}

test "a passed holiday is left out if spot needed none to end its month" {
  expect date_and_reasons(example_pair("GBP/USD"), "7M", "2027-01-27T12:00:00Z")
    == ["Tue 2027-08-31", "+2", "month end; weekend"]
}

test "a term that turns back anyway names only its own month's holidays" {
  pair = with_feast(example_pair("EUR/USD"), "EUR", "2027-06-28", through: "2027-06-30")
  expect date_and_reasons(pair, "1M", before_memorial_day) == [
    "Fri 2027-06-25",
    "-3",
    "month end; weekend; EUR Feast (28 Jun); EUR Feast (29 Jun); EUR Feast (30 Jun)",
  ]
}

test "a term that holidays bring back to its plain date names none" {
  pair = with_feast(example_pair("EUR/USD"), "EUR", "2027-06-29", through: "2027-06-30")
  expect date_and_reasons(pair, "1M", before_memorial_day) == ["Mon 2027-06-28", "", "month end"]
}

test "a term that would have left its month, or had no date, names both months' holidays" {
  var pair = with_feast(example_pair("EUR/USD"), "EUR", "2027-06-28", through: "2027-06-30")
  pair.month_roll = :following
  pair.base.calendar.covers.last = day(each("2028-12-31", "2027-06-30"))
  expect date_and_reasons(pair, "1M", before_memorial_day) == [
    "Fri 2027-06-25",
    "-3",
    "month end; weekend; USD Memorial Day (31 May); "
      + "EUR Feast (28 Jun); EUR Feast (29 Jun); EUR Feast (30 Jun)",
  ]
}
