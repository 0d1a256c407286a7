import ./samples { day, eur_usd, term_of }

fn date_of(pair: Pair, trade_date: Str, word: Str) -> Text {
  today = day(trade_date)
  "{term_of(word).settle(pair, today, spot.settle(pair, today), today.start_of_day()).date}"
}

test "a term reads back from its text, in either case" (term: Term) {
  expect Term.read("{term}") == term
  expect Term.read("{term}".lower_ascii()) == term
}

expect Term.read("2Y") == :months(24)
expect Term.read("1D") == Term.read("SN")
expect Term.read("imm01") == :imm(1)
expect Term.read(each("IMM+1", "IMM-1", "IMM 1", "IMM1M", "1IMM")) is none

test "other words aren't terms" {
  expect Term.read(each("", "M", "0M", "-1W", "+1W", "1.5Y", "3", "1Q", "1é", " 1W", "999999Y"))
    is none
}

test "today has no date if banks are closed, and tomorrow is the next open day" {
  pair = eur_usd(usd: ["2027-01-18"])
  expect date_of(pair, "2027-01-15", "TOD") == "2027-01-15"
  expect date_of(pair, "2027-01-18", "TOD") fails :closed(_)
  expect date_of(pair, "2027-01-15", "TOM") == "2027-01-19"
}

test "days and weeks count from spot, and may leave the month" {
  pair = eur_usd(usd: ["2027-05-31"])
  expect date_of(pair, "2027-05-20", "SPOT") == "2027-05-24"
  expect date_of(pair, "2027-05-20", "SN") == "2027-05-25"
  expect date_of(pair, "2027-05-20", each("5D", "1W")) == "2027-06-01"
}

test "the pair's convention decides whether a month's term may leave its month" {
  // Spot is January 28, and February 28 is a Sunday.
  expect date_of(eur_usd(), "2027-01-26", "1M") == "2027-02-26"
  expect date_of(Pair { ..eur_usd(), month_roll: :following }, "2027-01-26", "1M") == "2027-03-01"
}

test "from the last open day of a month, terms run to the last open day of theirs" {
  // Spot is Friday, February 26.
  expect date_of(eur_usd(), "2027-02-24", "1M") == "2027-03-31"
  expect date_of(eur_usd(), "2027-02-24", "1Y") == "2028-02-29"
  expect date_of(eur_usd(), "2027-02-24", "1W") == "2027-03-05"
  expect date_of(Pair { ..eur_usd(), end_of_month: false }, "2027-02-24", "1M") == "2027-03-26"
}

test "a holiday can make spot the end of its month" {
  expect date_of(eur_usd(), "2027-06-25", "2M") == "2027-08-30"
  expect date_of(eur_usd(eur: ["2027-06-30"]), "2027-06-25", "2M") == "2027-08-31"
}

test "a day that the target month lacks becomes its last, and later terms don't drift" {
  // Spot is December 30.
  expect date_of(eur_usd(), "2027-12-28", "2M") == "2028-02-29"
  expect date_of(eur_usd(), "2027-12-28", "3M") == "2028-03-30"
}

test "a term that's too long has no date" {
  expect date_of(eur_usd(), "2027-01-07", each("2Y", "IMM9")) fails :not_covered("EUR", _)
  expect date_of(eur_usd(), "2027-01-07", each("8000Y", "3652424W", "IMM40000")) fails :out_of_range
}

test "a date or a month has to be written in full" {
  expect Term.read(each("2027-5", "27-05", "+027-05", "2027-00", "2027-+5", "2027-05-", "20270616"))
    is none
}
