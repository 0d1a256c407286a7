import ./desk
import ./src/pages { ask, page_of }
import ./src/pair { Pair }
import ./src/samples { daily, eur_usd, example_pair, moment }

test "the table shows day counts, odd days, cutoffs and what moved each date" {
  pair = eur_usd(eur: ["2027-03-29"], usd: ["2027-05-31"])
  built = ladder.build(
    pair,
    [:today, :tomorrow, :weeks(1), :months(2), :months(24)],
    moment("2027-03-25T19:15:00Z"),
  )
  expect text(built) == """
    EUR/USD at 2027-03-25 19:15:00 UTC
    Trade date Thu 2027-03-25, rolls in 1h 45m
    Same-day payment: 45m left (EUR 45m SOON, USD 45m SOON)

    TERM  SETTLES         DAYS  STEP  ODD  CUTOFF        MOVED BY
    TOD   Thu 2027-03-25    -5     0       EUR 45m SOON
    TOM   Fri 2027-03-26    -4     1       EUR 1d 0h
    SPOT  Tue 2027-03-30     0     4   +3  EUR 5d 0h     weekend; EUR EUR holiday (29 Mar)
    1W    Tue 2027-04-06     7     7       EUR 12d 0h
    2M    Fri 2027-05-28    59    52   -2  EUR 64d 0h    kept in month; weekend; USD USD holiday (31 May)

    Days from first to last: 64
    No 2Y: the EUR calendar doesn't cover 2029-03-30

    """
}

test "same-day payment is too late once one cutoff is missed, and is none on a holiday" {
  var pair = eur_usd(usd: ["2027-01-18"])
  pair.base.cutoff = daily("16:00", "Europe/Berlin")
  expect same_day_text(ladder.build(pair, [], moment("2027-01-15T15:00:00Z")))
    == "too late (EUR MISSED, USD 6h 00m)"
  expect same_day_text(ladder.build(pair, [], moment("2027-01-18T09:00:00Z")))
    == "none, banks are closed"
}

test "a holiday in another year than its row's date has its year" {
  built = ladder.build(eur_usd(usd: ["2027-05-31"]), [:months(12)], moment("2027-05-26T12:00:00Z"))
  expect cell(built.rows[1], :date) == "Wed 2028-05-31"
  expect cell(built.rows[1], :moved_by) == "month end; weekend; USD USD holiday (31 May 2027)"
}

test "time left is rounded down" {
  expect [59.9s, 119s, 3599s, 1h, 86_399s, 49.9h].map(duration_text)
    == ["59s", "1m", "59m", "1h 00m", "23h 59m", "2d 1h"]
}

test "a name can't put an escape on the terminal" {
  var pair = eur_usd()
  pair.base.calendar.name = "\u{1b}[2J"
  expect not text(ladder.build(pair, [:months(24)], moment("2027-01-07T12:00:00Z"))).has(0x1b)
}

// The CUTOFF of a term that's before spot, and then spot's, at a time in UTC on 8 June 2027.
fn cutoffs_at(pair: Pair, term: ladder.Term, clock: Str) -> List<Text> {
  ladder.build(pair, [term], moment("2027-06-08T{clock}Z")).rows.map(row => cell(row, :cutoff))
}

test "a row adds its later cutoff once that's SOON" {
  var pair = example_pair("USD/CAD")
  pair.base.warning = 180m
  expect cutoffs_at(pair, :today, "17:59:59") == ["CAD 1h 30m", "CAD 1d 1h"]
  expect cutoffs_at(pair, :today, "18:00:00") == ["CAD 1h 30m, USD 3h 00m SOON", "CAD 1d 1h"]
  expect same_day_text(ladder.build(pair, [], moment("2027-06-08T18:00:00Z")))
    == "1h 30m left (CAD 1h 30m, USD 3h 00m SOON)"
}

test "an earlier cutoff that's SOON or MISSED is shown alone" {
  var pair = example_pair("USD/CAD")
  pair.base.warning = 180m
  expect cutoffs_at(pair, :today, "18:30:00")[0] == "CAD 1h 00m SOON"
  expect cutoffs_at(pair, :today, "19:30:00")[0] == "CAD MISSED"
}

test "tomorrow's row warns too, and in a tie the base currency comes first" {
  var pair = example_pair("EUR/GBP")
  pair.quote.cutoff = daily("15:00", "Europe/London")
  pair.quote.warning = 1440m
  expect cutoffs_at(pair, :tomorrow, "16:00:00") == ["EUR 22h 00m, GBP 22h 00m SOON", "EUR 1d 22h"]
}

test "after the rollover, same-day payment is the next trade date's, though today's is still open" {
  var pair = example_pair("USD/CAD")
  pair.rollover.at = daily("12:00", "America/Toronto")
  page = page_of(ask(pair, "TOD", "2027-05-13T19:20:00Z"))
  expect page.trade_date == "Trade date Fri 2027-05-14, rolls in 20h 40m"
  expect page.same_day == "Same-day payment: 1d 0h left (CAD 1d 0h, USD 1d 1h)"
}

test "a warning of no minutes never shows, and nor does the cutoff of a calendar in also_open" {
  file = samples.example_desk
    .replace(`"cutoff": {"time": "17:00"`, `"cutoff": {"time": "01:00"`)  // This is USD's.
    .replace(`"Europe/Berlin"`, `"Europe/Berlin", "warn_minutes": 0`)
  page = page_of(ask(desk.parse(file).pairs["EUR/GBP"], "TOD", "2027-05-13T13:59:59Z"))
  expect page.same_day == "Same-day payment: 1s left (EUR 1s, GBP 1h 00m)"
  expect page.cells_for("TOD").cutoff == "EUR 1s"
}

test "a pair that's built by hand may have a zone that isn't a place" {
  var pair = example_pair("USD/CAD")
  pair.quote.cutoff = daily("15:30", "EST")
  expect page_of(ask(pair, "TOD", "2027-05-13T20:00:00Z")).same_day
    == "Same-day payment: 30m left (CAD 30m SOON, USD 1h 00m SOON)"
}
