// Reads the printed tables of random deals as a trader would, and compares them with the ladder.
import time { Date }
import ./calendar { Closure }
import ./cutoff { Cutoff }
import ./deals
import ../ladder { Ladder, Row }
import ./pages { Page, page_of }
import ./term { Term }

// The ladder of one of the deals, and the page that it prints as.
fn printed(seed: Int) -> (Ladder, Page)? {
  deal = deals.draw(seed)
  built = ladder.build(deal.pair, deal.terms, deal.now) catch :not_covered(_, _) { return none }
  (built, page_of(built))
}

// The part of `text` after `prefix`, which it has to begin with.
fn past(text: Str, prefix: Str) -> Text {
  text.strip_prefix(prefix) else panic("`{text}` doesn't begin with `{prefix}`")
}

const weekdays: [Str; 7] = ["Mon", "Tue", "Wed", "Thu", "Fri", "Sat", "Sun"]

fn read_date(text: Str) -> Date? {
  (weekday, rest) = text.cut(' ')
  date = try Date.parse(try rest)
  if weekday == weekdays[date.weekday() - 1] { date } else { none }
}

// The time shown is never more than there is, and is short by less than the last unit in it.
fn check_duration(text: Str, actual: Duration) {
  shown = time.parse_duration(text) else panic("`{text}` isn't a duration")
  unit = if actual >= 24h { 1h } else if actual >= 1m { 1m } else { 1s }
  expect shown <= actual < shown + unit
}

fn check_cutoff(text: Str, cutoff: Cutoff, now: Moment) {
  left = past(text, "{cutoff.currency} ")
  expect (left == "MISSED") == (now >= cutoff.at)
  expect left.ends_with(" SOON") == (cutoff.left is :approaching(_))
  if now < cutoff.at { check_duration(left.trim_suffix(" SOON"), cutoff.at - now) }
}

fn check_cutoffs(text: Str, row: Row, now: Moment) {
  (first, rest) = text.cut_text(", ")
  check_cutoff(first, row.cutoff, now)
  expect (rest is none) == (row.later_warning is none)
  if rest is some(second) and row.later_warning is some(later) { check_cutoff(second, later, now) }
}

// A reader takes a holiday with no year to be in the year of the date beside it.
fn read_holiday(text: Str, beside: Date) -> Closure? {
  (named, when) = text.cut_text(" (")
  (calendar, name) = named.cut(' ')
  parts = (try (try when).strip_suffix(")")).words().list()
  year = if parts.size == 2 { beside.year } else { try parts[2..].join(" ").to_int() }
  month = try time.month_names.find_where(each => each[..3] == parts[1])
  Closure { date: try Date.of(year, month + 1, try parts[0].to_int()), calendar, holiday: try name }
}

fn check_reasons(text: Str, row: Row) {
  reasons: List<Text> = text.split(';').map(part => "{part.trim()}").filter(part => part != "")
  holidays = row.settlement.moved_by.filter(closure => closure.holiday is not none)
  expect reasons.has("month end") == (row.settlement.month_rule == :month_end)
  expect reasons.has("kept in month") == (row.settlement.month_rule == :kept_in_month)
  expect reasons.has("weekend") == (holidays.size < row.settlement.moved_by.size)

  named = reasons.filter(each => each is not "month end" | "kept in month" | "weekend")
  expect named.size == holidays.size
  for i, each in named {
    expect read_holiday(each, row.settlement.date) == holidays[i]
  }
}

test "each line of the table reads back as its row" {
  (built, page) = printed(each(0..deals.count)) else return
  for i, row in built.rows {
    cells = page.cells(page.rows[i])
    odd_days = time.days_between(row.settlement.unadjusted, row.settlement.date)
    expect Term.read(cells.term) == row.term
    expect read_date(cells.settles) == row.settlement.date
    expect cells.days.to_int() == row.days_from_spot
    expect cells.step.to_int() == row.days_from_previous
    expect cells.odd.to_int() == if odd_days == 0 { none } else { some(odd_days) }
    expect cells.odd.is_empty() == (odd_days == 0) and cells.odd.starts_with("+") == (odd_days > 0)
    check_cutoffs(cells.cutoff, row, built.as_of)
    check_reasons(cells.moved_by, row)
  }
}

// This goes by the pair's settings, and not by what the row holds.
test "while there's time to pay, a row says SOON just when either currency's warning has begun" {
  seed = each(0..deals.count)
  (built, page) = printed(seed) else return
  deal = deals.draw(seed)
  both = [deal.pair.base, deal.pair.quote]
  for i, row in built.rows {
    date = row.settlement.date
    has_time = both.all(each => deal.now < each.cutoff.on(date))
    has_begun = both.any(each => deal.now >= each.cutoff.on(date) - each.warning)
    expect page.rows[i].contains("SOON") == (has_time and has_begun)
  }
}

test "a day that's offered is marked just when its own row says MISSED, with the same currency" {
  seed = each(0..deals.count)
  (_, page) = printed(seed) else return
  deal = deals.draw(seed)
  for line in page.footer {
    (_, some(offers)) = line.cut_text(" (previous ") else continue
    for offer in offers.trim_suffix(")").split_text(", next ") {
      if offer == "none" { continue }
      date = Date.parse(offer.cut(' ').0) else panic("`{offer}` doesn't begin with a date")
      again = page_of(ladder.build(deal.pair, [:value_date(date)], deal.now))
      cutoff = again.cells_for("{date}").cutoff
      expect offer == if cutoff.ends_with(" MISSED") { "{date} {cutoff}" } else { "{date}" }
    }
  }
}

test "the heading gives the ladder's time, trade date and rollover" {
  (built, page) = printed(each(0..deals.count)) else return
  as_of = time.parse(past(page.title, "{built.pair} at ").replace(" UTC", "Z"))
  expect as_of == Moment.from_seconds(built.as_of.seconds())

  (date, some(rest)) = past(page.trade_date, "Trade date ").cut(',') else panic("it has two parts")
  expect read_date(date) == built.trade_date
  check_duration(past(rest, " rolls in "), built.rolls_at - built.as_of)
}

test "the same-day line offers time only until the first cutoff" {
  (built, page) = printed(each(0..deals.count)) else return
  (verdict, details) = past(page.same_day, "Same-day payment: ").cut_text(" (")
  both = built.same_day else {
    expect verdict == "none, banks are closed" and details is none
    return
  }

  left = min(both[0].at, both[1].at) - built.as_of
  expect (verdict == "too late") == (left <= 0s)
  if left > 0s { check_duration(verdict.trim_suffix(" left"), left) }

  (first, some(second)) =
    (details else "").trim_suffix(")").cut_text(", ") else panic("it has both")
  check_cutoff(first, both[0], built.as_of)
  check_cutoff(second, both[1], built.as_of)
}

test "the printed steps add up to the printed span, and only places and reasons follow it" {
  (built, page) = printed(each(0..deals.count)) else return
  table = page.rows.map(row => page.cells(row))
  dates = table.filter_map(cells => read_date(cells.settles))
  span = past(page.span, "Days from first to last: ").to_int()
  expect page.rows.size == built.rows.size
  expect span == table.filter_map(cells => cells.step.to_int()).sum()
  expect span == time.days_between(dates[0], dates[dates.size - 1])

  places = built.rows.filter_map(row => "{row.term} is {try row.placement}")
  expect page.footer == places + built.omitted.map(each => "No {each.term}: {each.reason}")
}
