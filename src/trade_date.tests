import ./pair { Rollover }
import ./samples { calendar_of, daily, day, eur_usd, moment, pair_of }

test "the trade date changes exactly at the rollover, in winter and in summer" {
  expect at(eur_usd(), moment("2027-01-07T21:59:59.999Z")) == day("2027-01-07")
  expect at(eur_usd(), moment("2027-01-07T22:00:00Z")) == day("2027-01-08")
  expect at(eur_usd(), moment("2027-07-07T20:59:59.999Z")) == day("2027-07-07")
  expect at(eur_usd(), moment("2027-07-07T21:00:00Z")) == day("2027-07-08")
}

test "from Friday's rollover on, the trade date is Monday, even if that's a holiday" {
  now = moment(each("2027-01-15T22:00:00Z", "2027-01-16T12:00:00Z", "2027-01-17T20:00:00Z"))
  expect at(eur_usd(["2027-01-18"], ["2027-01-18"]), now) == day("2027-01-18")
}

test "a day is a trade date unless it's the weekend for both currencies" {
  usd_sar = pair_of(calendar_of("USD", []), calendar_of("SAR", [], [:fri, :sat]))
  expect at(usd_sar, moment("2027-01-15T12:00:00Z")) == day("2027-01-15")
  expect at(usd_sar, moment("2027-01-16T12:00:00Z")) == day("2027-01-17")
}

test "a trade date can last into the next morning" {
  rollover = Rollover { at: daily("07:00", "Pacific/Auckland"), next_day: true }
  pair = Pair { ..eur_usd(), rollover }
  expect at(pair, moment("2027-01-08T06:59:59+13:00")) == day("2027-01-07")
  expect at(pair, moment("2027-01-08T07:00:00+13:00")) == day("2027-01-08")
}

test "there's no trade date after the year 9999" {
  expect at(eur_usd(), moment("9999-12-31T23:00:00Z") + each(0h, 1000h)) fails :out_of_range
}

test "the first day of the year 0 can be a trade date" {
  no_weekend = pair_of(calendar_of("USD", [], []), calendar_of("CAD", [], []))
  expect at(no_weekend, moment("0000-01-01T12:00:00Z")) == day("0000-01-01")
}
