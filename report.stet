// Lays a ladder out as a table for a trader to read.

pub module

import printf
import time { Date }
import unicode
import zone
import ./ladder { Cutoff, Ladder, Row, Settlement }

table Column | heading: Str | align: unicode.Align {
  term       | "TERM"       | :left
  date       | "SETTLES"    | :left
  days       | "DAYS"       | :right
  step       | "STEP"       | :right
  odd        | "ODD"        | :right
  cutoff     | "CUTOFF"     | :left
  moved_by   | "MOVED BY"   | :left
}

pub fn text(ladder: Ladder) -> Text {
  claim never panics

  until_rollover = duration_text(ladder.rolls_at - ladder.as_of)
  var page = line("{ladder.pair} at {zone.format("%F %T", ladder.as_of)} UTC")
  page += line("Trade date {date_text(ladder.trade_date)}, rolls in {until_rollover}")
  page += line("Same-day payment: {same_day_text(ladder)}")
  page += "\n{unicode.format_table(cells(ladder.rows), Column.all.map(column => column.align))}\n"
  page += line("Days from first to last: {ladder.span()}")
  for row in ladder.rows {
    if row.placement is some(placement) { page += line("{row.term} is {placement}") }
  }

  for omission in ladder.omitted { page += line("No {omission.term}: {omission.reason}") }
  page
}

// Names come from the desk's file, so they mustn't be able to control the terminal.
fn line(content: Str) -> Text { "{printf.replace_control_chars(content)}\n" }

// The headings, and then a line for each row.
fn cells(rows: [Row]) -> List<List<Text>> {
  claim result.size == rows.size + 1
  claim every i, row in rows { is_line_for(result[i + 1], row) }

  headings: List<Text> = Column.all.map(column => "{column.heading}")
  var lines: List<List<Text>> = [headings]
  for at, row in rows {
    invariant every i in 0..at { is_line_for(lines[i + 1], rows[i]) }

    lines.push(Column.all.map(column => cell(row, column)))
  }

  lines
}

spec fn is_line_for(line: [Text], row: Row) -> Bool {
  line.size == Column.all.size and every column: Column { reads_as(line[Int(column)], row, column) }
}

// Whether someone who reads `cell` gets the row's own date, count or time left.
spec fn reads_as(cell: [u8], row: Row, column: Column) -> Bool {
  opaque
  odd_days = time.days_between(row.settlement.unadjusted, row.settlement.date)
  match column {
    :date => spells_date(cell, row.settlement.date)
    :days => parsed_int(cell) == row.days_from_spot
    :step => parsed_int(cell) == row.days_from_previous
    :odd => if odd_days == 0 { cell.size == 0 } else { parsed_int(cell) == odd_days }
    :cutoff => spells_cutoffs(cell, row)
    :term | :moved_by => true
  }
}

// The date comes after three letters for the day of the week, and a space.
spec fn spells_date(text: [u8], date: Date) -> Bool {
  text.size == 14 and text[4..] == time.date_text(date)
}

spec fn spells_cutoffs(text: [u8], row: Row) -> Bool {
  later = row.later_warning else return text == spelled_cutoff(row.cutoff)
  text == spelled_cutoff(row.cutoff) + ", " + spelled_cutoff(later)
}

spec fn spelled_cutoff(cutoff: Cutoff) -> [u8] {
  cutoff.currency.bytes + " " + match cutoff.left {
    :ample(left) => spelled_duration(left)
    :approaching(left) => spelled_duration(left) + " SOON"
    :missed => "MISSED"
  }
}

// The whole days and hours, or hours and minutes, or minutes, or seconds.
spec fn spelled_duration(duration: Duration) -> [u8] {
  seconds = duration.seconds()
  if duration >= 24h {
    return signed_decimal(seconds / 86_400) + "d " + signed_decimal(seconds % 86_400 / 3600) + "h"
  }

  if duration >= 1h {
    return signed_decimal(seconds / 3600) + "h " + zero_padded(seconds % 3600 / 60, 2) + "m"
  }

  if duration >= 1m { signed_decimal(seconds / 60) + "m" } else { signed_decimal(seconds) + "s" }
}

fn cell(row: Row, column: Column) -> Text {
  claim reads_as(result, row, column)

  match column {
    :term => "{row.term}"
    :date => date_text(row.settlement.date)
    :days => "{row.days_from_spot}"
    :step => "{row.days_from_previous}"
    :odd => odd_text(row.settlement.odd_days())
    :cutoff => cutoffs_text(row)
    :moved_by => reasons(row.settlement).join("; ")
  }
}

const weekdays: [Str; 7] = ["Mon", "Tue", "Wed", "Thu", "Fri", "Sat", "Sun"]

fn date_text(date: Date) -> Text {
  claim spells_date(result, date)

  "{weekdays[date.weekday() - 1]} {date}"
}

// An ordinary count is left blank, so that the odd ones stand out.
fn odd_text(days: Int) -> Text {
  if days == 0 { "" } else if days > 0 { "+{days}" } else { "{days}" }
}

fn reasons(settlement: Settlement) -> List<Text> {
  var found = List<Text>()
  if settlement.month_rule is some(rule) { found.push(rule.label) }
  if settlement.moved_by.any(closure => closure.holiday is none) { found.push("weekend") }
  for closure in settlement.moved_by {
    name = closure.holiday else continue
    day = zone.format("%-d %b", closure.date.start_of_day())
    year = if closure.date.year == settlement.date.year { "" } else { " {closure.date.year}" }
    found.push("{closure.calendar} {name} ({day}{year})")
  }

  found
}

fn same_day_text(ladder: Ladder) -> Text {
  claim if ladder.same_day is none { result == "none, banks are closed" }
  claim if ladder.same_day is some(cutoffs) {
    match cutoffs[0].left {
      :ample(left) | :approaching(left) =>
        (spelled_duration(left) + " left").is_prefix_of(result.bytes)
      :missed => result.starts_with("too late")
    }
  }

  cutoffs = ladder.same_day else return "none, banks are closed"
  details = cutoffs.map(cutoff_text).join(", ")
  left = cutoffs[0].left.duration() else return "too late ({details})"
  "{duration_text(left)} left ({details})"
}

fn cutoffs_text(row: Row) -> Text {
  later = row.later_warning else return cutoff_text(row.cutoff)
  "{cutoff_text(row.cutoff)}, {cutoff_text(later)}"
}

fn cutoff_text(cutoff: Cutoff) -> Text {
  claim result == spelled_cutoff(cutoff)

  match cutoff.left {
    :ample(left) => "{cutoff.currency} {duration_text(left)}"
    :approaching(left) => "{cutoff.currency} {duration_text(left)} SOON"
    :missed => "{cutoff.currency} MISSED"
  }
}

// Rounds down, so that it never shows more time than there is.
fn duration_text(duration: Duration) -> Text {
  claim result == spelled_duration(duration)

  minutes = duration.seconds() / 60
  hours = minutes / 60
  if hours >= 24 { return "{hours / 24}d {hours % 24}h" }
  if hours >= 1 { return "{hours}h {(minutes % 60).zero_pad(2)}m" }
  if minutes >= 1 { "{minutes}m" } else { "{duration.seconds()}s" }
}
