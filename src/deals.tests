// Random deals, for the tests that compare the library with a plain model.
import random { Rng }
import time { Date, TimeOfDay }
import tzdata
import zone
import ./calendar { Calendar, Period, Weekday }
import ./daily_time { DailyTime }
import ./pair { Currency, Pair, Roll, Rollover }
import ./samples { day }
import ./term { Term, standard_terms }

pub data Deal { pair: Pair, terms: List<Term>, now: Moment }

// The tests all use the seeds below this, and one checks that those are enough to meet each edge.
pub const count = 1000

pub fn after(date: Date, days: Int) -> Date { date.plus_days(days) else panic("it's near 2027") }

// A deal in 2027 or 2028, which is a leap year. It leans toward the edges: the ends of months and
// of the calendars, changes of the clocks, and the stroke of a rollover or a cutoff.
pub fn draw(seed: Int) -> Deal {
  var rng = random.new(seed)
  rollover = Rollover { at: random_daily_time(edit rng), next_day: rng.below(3) == 0 }
  near = random_day(rollover.at.zone, edit rng)
  var pair = Pair {
    base: random_currency("AAA", near, edit rng),
    quote: random_currency("BBB", near, edit rng),
    rollover,
    month_roll: pick(Roll.all, edit rng),
    end_of_month: rng.below(2) == 0,
  }

  for name in ["CCC", "DDD"] {
    if rng.below(3) == 0 { pair.also_open.push(random_calendar(name, near, edit rng)) }
  }

  terms = random_terms(edit rng)
  now = random_moment(pair, near, edit rng)
  broken_dates = random_broken_dates(pair, near, edit rng)
  pair.day_roll = pick(Roll.all, edit rng)
  Deal { terms: terms + broken_dates + [:days(2 + rng.below(6))], now, pair }
}

fn pick<T: Copy>(choices: [T], edit rng: Rng) -> T { choices[rng.below(choices.size)] }

// Santiago and Nuuk change their clocks at midnight, and Lord Howe by half an hour. Kiritimati and
// Pago Pago are 25 hours apart.
const zones: List<Text> = [
  "America/New_York",
  "America/Nuuk",
  "America/Santiago",
  "Asia/Kolkata",
  "Asia/Tokyo",
  "Australia/Lord_Howe",
  "Europe/Berlin",
  "Pacific/Auckland",
  "Pacific/Kiritimati",
  "Pacific/Pago_Pago",
]

// Half are in the hours that a change of the clocks may skip or repeat.
fn random_daily_time(edit rng: Rng) -> DailyTime {
  minutes = if rng.below(2) == 0 {
    rng.below(1440)
  } else {
    pick([-30, 0, 105, 120, 135], edit rng)
  }

  DailyTime {
    time: TimeOfDay.from_ms_since_midnight((1m * minutes).ms()),
    zone: tzdata.load(pick(zones, edit rng)) else panic("a test's zone exists"),
  }
}

fn random_day(clocks: zone.Zone, edit rng: Rng) -> Date {
  date = after(day("2027-01-01"), rng.below(731))
  match rng.below(4) {
    0 => after(date.year_month().last_day(), -rng.below(8))
    1 if clocks.next_change(date.start_of_day()) is some(change) =>
      after(clocks.to_local(change).date, -rng.below(2))
    else => date
  }
}

fn random_currency(name: Str, near: Date, edit rng: Rng) -> Currency {
  Currency {
    calendar: random_calendar(name, near, edit rng),
    delay: pick([0, 1, 2, 2, 3, 7], edit rng),
    cutoff: random_daily_time(edit rng),
    warning: pick([0m, 30m, 1h, 30h], edit rng),
  }
}

const weekends: List<List<Weekday>> = [[:sat, :sun], [:sat, :sun], [:fri, :sat], [:sun], []]

// Up to a third of the days are holidays, and now and then the banks close for six weeks.
fn random_calendar(name: Str, near: Date, edit rng: Rng) -> Calendar {
  covers = random_cover(near, edit rng)
  percent = rng.below(34)
  shutdown = rng.below(1500) - 42
  var holidays = Map<Date, Text>()
  for offset in -10..500 {
    date = after(near, offset)
    is_holiday = rng.below(100) < percent or shutdown <= offset < shutdown + 42
    if is_holiday and covers.first <= date <= covers.last { holidays[date] = "Feast {offset}" }
  }

  Calendar { name, covers, weekend: pick(weekends, edit rng), holidays: Frozen.of(holidays) }
}

// Most reach well past every term. The rest begin near the trade date, or end near spot, among the
// terms or in the last days of a month.
fn random_cover(near: Date, edit rng: Rng) -> Period {
  first = after(near, if rng.below(12) == 0 { rng.below(5) - 2 } else { -400 })
  last = match rng.below(16) {
    0 => after(near, rng.below(15))
    1 => after(near, rng.below(400))
    2 | 3 => after(after(near, 30 + rng.below(90)).year_month().last_day(), -rng.below(3))
    else => after(near, 1500)
  }

  Period { first, last: max(first, last) }
}

// Usually the standard terms, and then some others, in any order and with repeats.
fn random_terms(edit rng: Rng) -> List<Term> {
  var terms = if rng.below(4) == 0 { List<Term>() } else { standard_terms }
  for _ in 0..rng.below(10) {
    terms.push(match rng.below(4) {
      0 => :days(1 + rng.below(100))
      1 => :weeks(1 + rng.below(60))
      2 => :months(1 + rng.below(25))
      else => pick(standard_terms, edit rng)
    })
  }

  rng.shuffle(edit terms)
  terms
}

// These lean toward the days around the trade date and spot, and the end of the calendars.
fn random_broken_dates(pair: Pair, near: Date, edit rng: Rng) -> List<Term> {
  var terms = List<Term>()
  for _ in 0..rng.below(8) {
    date = match rng.below(4) {
      0 => after(near, rng.below(20) - 3)
      1 => after(pair.base.calendar.covers.last, 2 - rng.below(6))
      2 => after(near, rng.below(400))
      else => after(near, rng.below(1500))
    }

    terms.push(if rng.below(3) == 0 { :month_end(date.year_month()) } else { :value_date(date) })
  }

  if rng.below(2) == 0 { terms.push(:imm(1 + rng.below(6))) }
  terms
}

fn random_moment(pair: Pair, near: Date, edit rng: Rng) -> Moment {
  currency = pick([pair.base, pair.quote], edit rng)
  nudge = pick([-1us, 0s, 0s, 1us, -45s, -20m, 20m], edit rng)
  match rng.below(5) {
    0 | 1 => near.start_of_day() + 1ms * rng.below(24h.ms())
    2 => pair.rollover.at.on(near) + nudge
    3 => currency.cutoff.on(near) + nudge
    else => currency.cutoff.on(near) - currency.warning + nudge
  }
}

// These are quick to settle, so the tests can try more of them.
pub const crowded_count = 5000

// A deal for spot alone, with short delays, and with closures crowded into the days around it. Any
// day may be a weekend, so one calendar's weekend often falls on another's holiday or working day.
pub fn draw_crowded(seed: Int) -> Deal {
  var rng = random.new(seed)
  near = after(day("2027-06-07"), rng.below(7))
  var pair = samples.pair_of(
    crowded_calendar("AAA", near, edit rng),
    crowded_calendar("BBB", near, edit rng),
    (rng.below(4), rng.below(4)),
  )
  if rng.below(2) == 0 { pair.also_open.push(crowded_calendar("CCC", near, edit rng)) }
  Deal { pair, terms: [], now: near.start_of_day() }
}

// A weekend has at most two days, so three calendars leave a day of the week open.
fn crowded_calendar(name: Str, near: Date, edit rng: Rng) -> Calendar {
  var weekend = List<Weekday>(), holidays = List<Text>()
  for _ in 0..rng.below(3) { weekend.push_unique(pick(Weekday.all, edit rng)) }
  for _ in 0..rng.below(6) { holidays.push_unique("{after(near, rng.below(7))}") }
  samples.calendar_of(name, holidays.map(text => text[..]), weekend)
}
