import ./pages { date_and_reasons }
import ./samples { calendar_of, day, eur_usd, example_pair, holidays_in, pair_of, with_feast }

// The spot date, followed by the holidays that moved it.
fn spot_of(pair: Pair, trade_date: Str) -> List<Text> {
  found = settle(pair, day(trade_date))
  ["{found.date}"] + holidays_in(found.moved_by)
}

test "the delay doesn't count weekends" {
  expect spot_of(eur_usd(), "2027-01-05") == ["2027-01-07"]
  expect spot_of(eur_usd(), "2027-01-07") == ["2027-01-11"]
  expect settle(eur_usd(), day("2027-01-07")).odd_days() == 2
}

test "a US holiday on the next working day holds up the peso, but not the euro" {
  expect spot_of(eur_usd(usd: ["2027-01-18"]), "2027-01-15") == ["2027-01-19"]

  usd_mxn = pair_of(calendar_of("USD", ["2027-01-18"]), calendar_of("MXN", []))
  expect spot_of(usd_mxn, "2027-01-15") == ["2027-01-20", "2027-01-18 USD"]
}

test "spot never falls on a US holiday, even for a cross that only requires USD to be open" {
  expect spot_of(eur_usd(usd: ["2027-01-18"]), "2027-01-14") == ["2027-01-19", "2027-01-18 USD"]

  direct = pair_of(calendar_of("EUR", []), calendar_of("GBP", []))
  cross = Pair { ..direct, also_open: [calendar_of("USD", ["2027-01-18"])] }
  expect spot_of(direct, "2027-01-14") == ["2027-01-18"]
  expect spot_of(cross, "2027-01-14") == ["2027-01-19", "2027-01-18 USD"]
  expect spot_of(cross, "2027-01-15") == ["2027-01-19"]
}

test "each currency counts its delay by itself" {
  eur_gbp = pair_of(calendar_of("EUR", ["2027-01-06"]), calendar_of("GBP", ["2027-01-05"]))
  expect spot_of(eur_gbp, "2027-01-04") == ["2027-01-07", "2027-01-05 GBP", "2027-01-06 EUR"]
}

test "each currency has its own weekend" {
  usd_sar = pair_of(calendar_of("USD", []), calendar_of("SAR", [], [:fri, :sat]), (1, 2))
  expect spot_of(usd_sar, each("2027-01-06", "2027-01-07", "2027-01-08")) == ["2027-01-11"]
}

test "with no delay, spot is the trade date if that's open" {
  same_day = pair_of(calendar_of("USD", ["2027-01-18"]), calendar_of("CAD", []), (0, 0))
  expect spot_of(same_day, "2027-01-15") == ["2027-01-15"]
  expect spot_of(same_day, "2027-01-18") == ["2027-01-19", "2027-01-18 USD"]
}

test "there's no spot beyond the holiday lists" {
  expect settle(eur_usd(), day("2028-12-28")) fails :not_covered("EUR", _)
}

test "a holiday isn't shown if it only lengthens a delay into the other currency's weekend" {
  riyal = calendar_of("SAR", ["2027-09-23"], [:fri, :sat])
  expect spot_of(pair_of(calendar_of("USD", []), riyal, (1, 2)), "2027-09-22") == ["2027-09-27"]
}

test "a US holiday on the next working day isn't shown just because another follows it" {
  expect spot_of(eur_usd(usd: ["2027-01-05", "2027-01-06"]), "2027-01-04")
    == ["2027-01-07", "2027-01-06 USD"]
}

test "spot shows a weekend that only lengthened the delay of the currency that was ready first" {
  usd = calendar_of("USD", ["2027-06-11", "2027-06-12", "2027-06-13"], [])
  pair = pair_of(calendar_of("EUR", [], [:fri]), usd, (2, 1))
  expect settle(pair, day("2027-06-10")).moved_by == [
    Closure { date: day("2027-06-11"), calendar: "EUR", holiday: none },
    Closure { date: day("2027-06-13"), calendar: "USD", holiday: "USD holiday" },
  ]
}

test "spot doesn't show the other currency's weekend if its holidays are enough" {
  eur = calendar_of("EUR", ["2027-06-12"], [])
  pair = pair_of(eur, calendar_of("USD", [], [:sat]), (2, 1))
  expect settle(pair, day("2027-06-11")).moved_by
    == [Closure { date: day("2027-06-12"), calendar: "EUR", holiday: "EUR holiday" }]
}

const friday = "2027-06-11T12:00:00Z"

test "spot says weekend when the other currency's weekend hides a holiday" {
  var pair = example_pair("EUR/USD")
  pair.base.calendar.weekend = [:fri]
  pair = with_feast(pair, "EUR", "2027-06-12")
  expect date_and_reasons(pair, "SPOT", friday) == ["Mon 2027-06-14", "+1", "weekend"]
}

test "spot says weekend when the holiday that it shows wouldn't be reached without one" {
  var pair = example_pair("EUR/USD")
  pair.base.calendar.weekend = [:fri]
  pair = with_feast(pair, "EUR", "2027-06-13", through: "2027-06-14")
  expect date_and_reasons(pair, "SPOT", friday)
    == ["Tue 2027-06-15", "+2", "weekend; EUR Feast (14 Jun)"]
}

test "spot says weekend for a calendar that only has to be open" {
  var pair = example_pair("EUR/GBP")
  pair.base.calendar.weekend = []
  pair.quote.calendar.weekend = []
  pair = with_feast(pair, "EUR", "2027-06-13")
  expect date_and_reasons(pair, "SPOT", friday) == ["Mon 2027-06-14", "+1", "weekend"]
}

test "spot names a holiday on the other currency's weekend if it lengthened its own delay" {
  var pair = with_feast(example_pair("EUR/USD"), "EUR", "2027-06-13")
  pair.base.calendar.weekend = [:fri, :sat]
  expect date_and_reasons(pair, "SPOT", "2027-06-10T12:00:00Z")
    == ["Tue 2027-06-15", "+3", "weekend; EUR Feast (13 Jun)"]
}
