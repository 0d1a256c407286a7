// Reads the calendars and pairs that a desk supplies, from JSON. README.md describes the file.

pub module

import json { Json }
import time { Date, TimeOfDay }
import tzdata
import ./ladder {
  Calendar, Currency, DailyTime, DayRoll, MonthRoll, Pair, Period, Rollover, Weekday,
}

// The pairs, by names such as EUR/USD, in the file's order.
pub data Desk { pairs: Map<Text, Pair> }

// A mistake in the file. `place` is a path such as calendars.USD.weekend, or "the file".
pub data Invalid { place: Text, reason: Text }

pub Invalid is Shown {
  fn text(self) -> Text { "{@place}: {@reason}" }
}

data DeskFile is Json { calendars: Map<Text, CalendarEntry>, pairs: Map<Text, PairEntry> }

data CalendarEntry {
  covers: Period,
  weekend: List<Weekday>,
  holidays: Map<Date, Text>,
  cutoff: CutoffEntry?,  // Only a calendar that's traded as a currency needs one.
}

data CutoffEntry { time: TimeOfDay, zone: Text, warn_minutes: Size = 60 }

data PairEntry {
  delays: Map<Text, Size>,
  rollover: RolloverEntry,
  also_open: List<Text> = [],
  month_roll: MonthRoll = :modified_following,
  end_of_month: Bool = true,
  day_roll: DayRoll = :following,
}

data RolloverEntry { time: TimeOfDay, zone: Text, next_day: Bool = false }

// Checks the whole file, so that a mistake shows before anyone asks for the pair that has it.
pub fn parse(source: [u8]) -> Desk fails Invalid {
  claim never panics
  claim if succeeds {
    json.decode_strict<DeskFile>(source) returns file and is_desk_of(result, file)
  }

  // Unknown names are refused, since a misspelled convention would quietly take its default.
  file = json.decode_strict<DeskFile>(source) catch e {
    fail Invalid {
      place: if e.path.is_empty() { "the file" } else { e.path },
      reason: "{e.reason}",
    }
  }

  var markets = Map<Text, Market>(), pairs = Map<Text, Pair>()
  for name, entry in file.calendars {
    invariant are_from(markets, file)

    markets[name] = read_market(name, entry)
  }

  for name, entry in file.pairs {
    invariant every known, pair in pairs { is_pair_of(pair, known, file) }

    pairs[name] = read_pair(name, entry, markets)
  }

  Desk { pairs }
}

// A calendar's entry, once it has been checked.
data Market { calendar: Calendar, cutoff: (DailyTime, Duration)? }

fn read_market(name: Str, entry: CalendarEntry) -> Market {
  place = "calendars.{name}"
  if Weekday.all.all(day => entry.weekend.has(day)) {
    fail Invalid { place: "{place}.weekend", reason: "must leave a day to work on" }
  }

  // In ["sat", "sat"], the day that was meant would be left looking open.
  if first_repeat(entry.weekend) is some(day) {
    fail Invalid { place: "{place}.weekend", reason: "{day.name} appears twice" }
  }

  // This is likely a mistyped year, which would leave the real holiday looking open.
  for date, _ in entry.holidays {
    if not (entry.covers.first <= date <= entry.covers.last) {
      fail Invalid { place: "{place}.holidays", reason: "{date} is outside the dates in covers" }
    }
  }

  calendar = Calendar {
    name,
    covers: entry.covers,
    weekend: entry.weekend,
    holidays: Frozen.of(entry.holidays),
  }

  cutoff = entry.cutoff else return Market { calendar, cutoff: none }
  at = read_daily_time(cutoff.time, cutoff.zone, "{place}.cutoff")
  Market { calendar, cutoff: (at, 1m * cutoff.warn_minutes) }
}

fn read_pair(name: Str, entry: PairEntry, markets: Map<Text, Market>) -> Pair {
  proved require every key, market in markets { market.calendar.name == key }
  claim if succeeds { follows_entry(result, name, entry) }
  claim if succeeds {
    is_among(result.base.calendar, markets)
      and is_among(result.quote.calendar, markets)
      and every other in result.also_open { is_among(other, markets) }
  }

  place = "pairs.{name}"
  (base, some(quote)) = name.cut('/')
    else fail Invalid { place, reason: "must be named like EUR/USD" }
  if base == quote {
    fail Invalid { place, reason: "needs two different currencies" }
  }

  for currency, _ in entry.delays {
    if currency != base and currency != quote {
      fail Invalid {
        place: "{place}.delays",
        reason: "{currency} isn't one of the pair's currencies",
      }
    }
  }

  if first_repeat(entry.also_open) is some(other) {
    fail Invalid { place: "{place}.also_open", reason: "{other} appears twice" }
  }

  Pair {
    base: read_currency(base, entry, markets, place),
    quote: read_currency(quote, entry, markets, place),
    rollover: read_rollover(entry.rollover, "{place}.rollover"),
    also_open: find_calendars(entry.also_open, markets, place),
    month_roll: entry.month_roll,
    end_of_month: entry.end_of_month,
    day_roll: entry.day_roll,
  }
}

fn read_currency(name: Str, entry: PairEntry, markets: Map<Text, Market>, place: Str) -> Currency {
  market = find_market(name, markets, place)
  (cutoff, warning) = market.cutoff else fail Invalid { place, reason: "{name} has no cutoff" }
  delay = entry.delays.get(name)
    else fail Invalid { place: "{place}.delays", reason: "{name} is needed" }
  Currency { calendar: market.calendar, delay, cutoff, warning }
}

fn read_rollover(entry: RolloverEntry, place: Str) -> Rollover {
  at = read_daily_time(entry.time, entry.zone, place)

  // Each trade date would end as its day begins, so every deal would get a later one.
  if entry.time.ms_since_midnight() == 0 and not entry.next_day {
    fail Invalid {
      place,
      reason: `00:00 is the start of the day. For its end, add "next_day": true`,
    }
  }

  Rollover { at, next_day: entry.next_day }
}

fn find_calendars(names: [Text], markets: Map<Text, Market>, place: Str) -> List<Calendar> {
  proved require every key, market in markets { market.calendar.name == key }
  claim if succeeds {
    result.size == names.size
      and every i, calendar in result { calendar.name == names[i] and is_among(calendar, markets) }
  }

  var found = List<Calendar>()
  for name in names { found.push(find_market(name, markets, place).calendar) }
  found
}

fn find_market(name: Str, markets: Map<Text, Market>, place: Str) -> read Market {
  markets.get(name) else fail Invalid { place, reason: "there's no calendar named {name}" }
}

fn read_daily_time(clock: TimeOfDay, zone_name: Str, place: Str) -> DailyTime {
  zone =
    tzdata.load(zone_name) else fail invalid_zone(place, "there's no time zone named {zone_name}")
  if not is_place_or_utc(zone_name) {
    fail invalid_zone(place, "{zone_name} may not be the local time that you mean")
  }

  DailyTime { time: clock, zone }
}

// The other names are easy to misread: EST has no summer time, and Etc/GMT+1 is behind UTC.
fn is_place_or_utc(zone_name: Str) -> Bool {
  zone_name is "UTC" | "Etc/UTC" or (zone_name.has('/') and not zone_name.starts_with("Etc/"))
}

fn invalid_zone(place: Str, problem: Str) -> Invalid {
  Invalid { place: "{place}.zone", reason: "{problem}. Name a place, such as America/New_York" }
}

fn first_repeat<T: Key + Copy>(items: [T]) -> T? {
  var seen = Set<T>()
  for item in items {
    if seen.has(item) { return item }
    seen.add(item)
  }

  none
}

// Whether the desk has just the file's pairs, each with the calendars that the file gives it.
spec fn is_desk_of(desk: Desk, file: DeskFile) -> Bool {
  (every name, pair in desk.pairs { is_pair_of(pair, name, file) })
    and every name, _ in file.pairs { desk.pairs.has(name) }
}

spec fn are_from(markets: Map<Text, Market>, file: DeskFile) -> Bool {
  every name, market in markets {
    market.calendar.name == name and is_calendar_of(market.calendar, file)
  }
}

// Whether the calendar has just the coverage, weekend and holidays that the file gives its name.
spec fn is_calendar_of(calendar: Calendar, file: DeskFile) -> Bool {
  file.calendars.get(calendar.name) is some(entry)
    and calendar.covers == entry.covers
    and calendar.weekend == entry.weekend
    and every date: Date { calendar.holidays.get(date) == entry.holidays.get(date) }
}

spec fn is_pair_of(pair: Pair, name: Str, file: DeskFile) -> Bool {
  file.pairs.get(name) is some(entry)
    and follows_entry(pair, name, entry)
    and is_calendar_of(pair.base.calendar, file)
    and is_calendar_of(pair.quote.calendar, file)
    and every other in pair.also_open { is_calendar_of(other, file) }
}

// Whether the pair requires just the calendars that its entry names, and has its conventions.
spec fn follows_entry(pair: Pair, name: Str, entry: PairEntry) -> Bool {
  base = pair.base.calendar.name
  quote = pair.quote.calendar.name
  name.bytes == base.bytes + "/" + quote.bytes
    and pair.also_open.size == entry.also_open.size
    and (every i, other in pair.also_open { other.name == entry.also_open[i] })
    and entry.delays.get(base) == pair.base.delay
    and entry.delays.get(quote) == pair.quote.delay
    and pair.month_roll == entry.month_roll
    and pair.end_of_month == entry.end_of_month
    and pair.day_roll == entry.day_roll
}

spec fn is_among(calendar: Calendar, markets: Map<Text, Market>) -> Bool {
  markets.get(calendar.name) is some(market) and identical(market.calendar, calendar)
}
