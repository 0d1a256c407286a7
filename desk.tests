import ./src/deals
import ./src/samples { daily, day, moment }
import ./src/calendar

const small: Str = `
  {
    "calendars": {
      "NZD": {
        "covers": {"first": "2027-01-01", "last": "2027-12-31"},
        "weekend": ["sat", "sun"],
        "holidays": {"2027-02-08": "Waitangi Day"},
        "cutoff": {"time": "15:00", "zone": "Pacific/Auckland", "warn_minutes": 90}
      },
      "SAR": {
        "covers": {"first": "2027-01-01", "last": "2028-12-31"},
        "weekend": ["fri", "sat"],
        "holidays": {},
        "cutoff": {"time": "13:00", "zone": "Asia/Riyadh"}
      },
      "USD": {"covers": {"first": "2027-01-01", "last": "2028-12-31"}, "weekend": [], "holidays": {}}
    },
    "pairs": {
      "NZD/SAR": {
        "delays": {"SAR": 1, "NZD": 2},
        "rollover": {"time": "07:00", "zone": "Antarctica/McMurdo", "next_day": true},
        "also_open": ["USD"],
        "month_roll": "following",
        "end_of_month": false,
        "day_roll": "modified_following"
      }
    }
  }
  `

test "every setting reaches the pair" {
  desk = parse(small)
  pair = desk.pairs.get("NZD/SAR") else panic("the desk has it")
  today = day("2027-01-07")
  expect pair.calendars().map(calendar => calendar.name) == ["NZD", "SAR", "USD"]
  expect pair.base.calendar.covers.last == day("2027-12-31")
  expect pair.base.calendar.holidays.get(day("2027-02-08")) == "Waitangi Day"
  expect pair.quote.calendar.weekend == [:fri, :sat]
  expect pair.base.delay == 2 and pair.quote.delay == 1
  expect pair.base.warning == 90m and pair.quote.warning == 1h
  expect pair.base.cutoff.on(today) == moment("2027-01-07T15:00:00+13:00")
  expect pair.quote.cutoff.on(today) == moment("2027-01-07T13:00:00+03:00")
  expect pair.rollover.at.on(today) == moment("2027-01-07T07:00:00+13:00")
  expect pair.rollover.next_day and pair.month_roll == :following and not pair.end_of_month
  expect pair.day_roll == :modified_following
}

// What's wrong with the file once `right` has been changed to `wrong`.
fn mistake(right: Str, wrong: Str) -> Text {
  _ = parse(small.replace(right, wrong)) catch e { return "{e}" }
  "nothing"
}

test "a mistake in a calendar is named" {
  expect mistake("2027-02-08", "2072-02-08")
    == "calendars.NZD.holidays: 2072-02-08 is outside the dates in covers"
  expect mistake(`"fri"`, `"sun", "mon", "tue", "wed", "thu", "fri"`)
    == "calendars.SAR.weekend: must leave a day to work on"
  expect mistake("Asia/Riyadh", "Riyadh")
    == "calendars.SAR.cutoff.zone: there's no time zone named Riyadh."
      + " Name a place, such as America/New_York"
  expect mistake("Asia/Riyadh", "Asia/Jeddah").contains("no time zone named Asia/Jeddah.")
}

// The continents, oceans and countries under which the tz database lists places.
const regions = "Africa America Antarctica Arctic Asia Atlantic Australia Europe Indian Pacific"
  + " Brazil Canada Chile Mexico US"

test "each zone in the file may be any place or UTC, and no other name in the tz database" {
  (place, written) = each(
    ("calendars.NZD.cutoff.zone", `"Pacific/Auckland"`),
    ("calendars.SAR.cutoff.zone", `"Asia/Riyadh"`),
    ("pairs.NZD/SAR.rollover.zone", `"Antarctica/McMurdo"`),
  )
  for name in tzdata.names() {
    found = mistake(written, "\"{name}\"")
    if name is "UTC" | "Etc/UTC" or regions.words().has(name.cut('/').0) {
      expect found == "nothing"
    } else {
      expect found.starts_with("{place}: {name} ") and found.ends_with("such as America/New_York")
    }
  }
}

test "a mistake in a pair is named" {
  expect mistake("NZD/SAR", "NZDSAR") == "pairs.NZDSAR: must be named like EUR/USD"
  expect mistake("NZD/SAR", "NZD/NZD") == "pairs.NZD/NZD: needs two different currencies"
  expect mistake(`["USD"]`, `["GBP"]`) == "pairs.NZD/SAR: there's no calendar named GBP"
  expect mistake(`"SAR": 1, `, "") == "pairs.NZD/SAR.delays: SAR is needed"
  expect mistake(`"SAR": 1`, `"USD": 1`)
    == "pairs.NZD/SAR.delays: USD isn't one of the pair's currencies"
  expect mistake(`{"time": "13:00", "zone": "Asia/Riyadh"}`, "null")
    == "pairs.NZD/SAR: SAR has no cutoff"
}

test "a misspelled, repeated or impossible value is refused" {
  expect mistake("end_of_month", "end_of_mnoth").starts_with("pairs.NZD/SAR.end_of_mnoth: ")
  expect mistake("2027-02-08", "2027-02-30").starts_with("calendars.NZD.holidays.2027-02-30: ")
  expect mistake(`"SAR": 1`, `"SAR": -1`).starts_with("pairs.NZD/SAR.delays.SAR: ")
  expect mistake("2027-12-31", "2026-12-31")
    == "calendars.NZD.covers: must not end before it begins"
  expect mistake(`"USD": {`, `"NZD": {`) == "calendars.NZD: appears twice"
}

test "a repeated day, date or calendar is refused" {
  expect mistake(`["sat", "sun"]`, `["sat", "sat"]`) == "calendars.NZD.weekend: sat appears twice"
  expect mistake(`["USD"]`, `["USD", "USD"]`) == "pairs.NZD/SAR.also_open: USD appears twice"
  expect mistake(`"Waitangi Day"`, `"Waitangi Day", "2027-02-08": "Easter"`)
    == "calendars.NZD.holidays.2027-02-08: appears twice"
}

test "a pair's own currency in also_open doesn't repeat its holidays" {
  desk = parse(small.replace(`["USD"]`, `["NZD", "USD", "SAR"]`))
  pair = desk.pairs.get("NZD/SAR") else panic("the desk has it")
  expect samples.holidays_in(
    calendar.closures(pair.calendars(), day("2027-02-08"), day("2027-02-08"))
  ) == ["2027-02-08 NZD"]
}

test "a file that isn't JSON is refused" {
  expect mistake(`"SAR": 1,`, `"SAR": 1`)
    == "the file: must be JSON, but has a syntax error at line 19, column 27"
  expect parse([128]) fails Invalid { place: "the file", .. }
}

test "a damaged file is read or refused, and never panics" (position: u16, new_byte: u8?) {
  var source = copy small.bytes
  index = Int(position) % source.size
  if new_byte is some(byte) { source[index] = byte } else { source.truncate(index) }
  _ = parse(source) catch e { expect not e.place.is_empty() }
}

fn clock_fields(daily: DailyTime) -> Text {
  zone_name = daily.zone.name() else panic("a deal's zones have names")
  "\"time\": \"{daily.time}\", \"zone\": \"{zone_name}\""
}

fn calendar_entry(calendar: Calendar, cutoff: Str) -> Text {
  weekend = calendar.weekend.map(day => "\"{day.name}\"").join(", ")
  holidays = calendar.holidays.map((date, name) => "\"{date}\": \"{name}\"").join(", ")
  """
    "{calendar.name}": \{
      "covers": \{"first": "{calendar.covers.first}", "last": "{calendar.covers.last}"},
      "weekend": [{weekend}], "holidays": \{{holidays}}, "cutoff": {cutoff}
    }
    """
}

fn currency_entry(currency: Currency) -> Text {
  minutes = currency.warning.seconds() / 60
  calendar_entry(
    currency.calendar,
    "\{{clock_fields(currency.cutoff)}, \"warn_minutes\": {minutes}}",
  )
}

// A desk's file with just this pair, which spells out every one of its fields.
fn file_for(pair: Pair) -> Text {
  calendars = pair.also_open.map(other => calendar_entry(other, "null"))
    + [currency_entry(pair.quote), currency_entry(pair.base)]
  others = pair.also_open.map(other => "\"{other.name}\"").join(", ")
  """
    \{"calendars": \{{calendars.join(", ")}}, "pairs": \{"{pair.name()}": \{
      "delays": \{
        "{pair.base.calendar.name}": {pair.base.delay},
        "{pair.quote.calendar.name}": {pair.quote.delay}
      },
      "rollover": \{{clock_fields(pair.rollover.at)}, "next_day": {pair.rollover.next_day}},
      "also_open": [{others}],
      "month_roll": "{pair.month_roll.name}",
      "end_of_month": {pair.end_of_month},
      "day_roll": "{pair.day_roll.name}"
    }}}
    """
}

test "a random pair is read back from a file with nothing lost" (seed: u32) {
  var written = deals.draw(seed).pair
  if written.rollover.at.time == TimeOfDay.of(0, 0, 0) and not written.rollover.next_day {
    expect parse(file_for(written)) fails Invalid { place: "pairs.AAA/BBB.rollover", .. }
    written.rollover.next_day = true
  }

  desk = parse(file_for(written))
  expect desk.pairs.values().map(file_for) == [file_for(written)]
  expect desk.pairs.keys() == [written.name()]
}

// The pair is built by hand first, where any rollover is allowed.
test "a file's rollover is accepted just if some deal gets its own local day as its trade date" {
  zone_name = each("America/New_York", "Pacific/Kiritimati", "UTC")
  at = daily(
    each("00:00", "00:00:00.001", "00:00:01", "00:01", "01:00", "12:00", "23:59"),
    zone_name,
  )
  pair = Pair { ..samples.eur_usd(), rollover: Rollover { at, next_day: each(false, true) } }
  thursday = day("2027-05-13")
  deals_at = [0s, 24h - 1us].map(later => at.zone.start_of_day(thursday) + later)
  if deals_at.any(now => ladder.build(pair, [], now).trade_date == thursday) {
    expect parse(file_for(pair)).pairs.values().map(file_for) == [file_for(pair)]
  } else {
    expect parse(file_for(pair)) fails Invalid { place: "pairs.EUR/USD.rollover", .. }
  }
}

test "a cutoff at midnight is the start of its day" {
  pair = parse(small.replace("13:00", "00:00")).pairs.get("NZD/SAR") else panic("the desk has it")
  expect pair.quote.cutoff.on(day("2027-01-07")) == moment("2027-01-07T00:00:00+03:00")
}

test "settings that are left out take the defaults in README.md" {
  start = small.find_bytes(`, "next_day"`) else panic("the sample has it")
  desk = parse(small[..start] + "}}}}")
  pair = desk.pairs.get("NZD/SAR") else panic("the desk has it")
  expect pair.month_roll == :modified_following and pair.end_of_month
  expect pair.day_roll == :following
  expect pair.also_open.is_empty() and not pair.rollover.next_day
}
