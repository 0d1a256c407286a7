import ./samples { daily, day, eur_usd, moment }

// The yen's cutoff is at 05:00 UTC, and the dollar's at 21:00 UTC in winter.
fn usd_jpy() -> Pair {
  var pair = samples.pair_of(samples.calendar_of("USD", []), samples.calendar_of("JPY", []))
  pair.quote.cutoff = daily("14:00", "Asia/Tokyo")
  pair
}

fn left_at(now: Str) -> TimeLeft { on(usd_jpy(), day("2027-01-07"), moment(now))[0].left }

test "the earlier cutoff comes first, whichever currency has it" {
  expect on(usd_jpy(), day("2027-01-07"), moment("2027-01-07T12:00:00Z")) == [
    Cutoff { currency: "JPY", at: moment("2027-01-07T05:00:00Z"), left: :missed },
    Cutoff { currency: "USD", at: moment("2027-01-07T21:00:00Z"), left: :ample(9h) },
  ]
}

test "a cutoff is approaching from its warning on, and is missed on the stroke" {
  expect left_at("2027-01-07T03:59:59Z") == :ample(3601s)
  expect left_at("2027-01-07T04:00:00Z") == :approaching(1h)
  expect left_at("2027-01-07T04:59:59.999Z") == :approaching(1ms)
  expect left_at("2027-01-07T05:00:00Z") == :missed
}

test "the time left allows for a change of the clocks" {
  friday = moment("2027-03-12T16:00:00-05:00")
  expect on(eur_usd(), day("2027-03-15"), friday)[0].left == :ample(71h)
}
