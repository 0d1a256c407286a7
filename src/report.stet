// Lays a ladder out as a table for a trader to read.
import printf
import time { Date }
import unicode
import zone
import ./cutoff { Cutoff }
import ./ladder { Ladder, Row }
import ./settlement { Settlement }

table Column | heading: Str | align: unicode.Align {
  term       | "TERM"       | :left
  date       | "SETTLES"    | :left
  days       | "DAYS"       | :right
  step       | "STEP"       | :right
  odd        | "ODD"        | :right
  cutoff     | "CUTOFF"     | :left
  moved_by   | "MOVED BY"   | :left
}

pub fn text(ladder: Ladder) -> Text {
  claim never panics

  headings: List<Text> = Column.all.map(column => "{column.heading}")
  var cells: List<List<Text>> = [headings]
  for row in ladder.rows { cells.push(Column.all.map(column => cell(row, column))) }

  until_rollover = duration_text(ladder.rolls_at - ladder.as_of)
  var page = line("{ladder.pair} at {zone.format("%F %T", ladder.as_of)} UTC")
  page += line("Trade date {date_text(ladder.trade_date)}, rolls in {until_rollover}")
  page += line("Same-day payment: {same_day_text(ladder)}")
  page += "\n{unicode.format_table(cells, Column.all.map(column => column.align))}\n"
  page += line("Days from first to last: {ladder.span()}")
  for omission in ladder.omitted { page += line("No {omission.term}: {omission.reason}") }
  page
}

// Names come from the desk's file, so they mustn't be able to control the terminal.
fn line(content: Str) -> Text { "{printf.replace_control_chars(content)}\n" }

fn cell(row: Row, column: Column) -> Text {
  match column {
    :term => "{row.term}"
    :date => date_text(row.settlement.date)
    :days => "{row.days_from_spot}"
    :step => "{row.days_from_previous}"
    :odd => odd_text(row.settlement.odd_days())
    :cutoff => cutoff_text(row.cutoff)
    :moved_by => reasons(row.settlement).join("; ")
  }
}

fn date_text(date: Date) -> Text { zone.format("%a %F", date.start_of_day()) }

// An ordinary count is left blank, so that the odd ones stand out.
fn odd_text(days: Int) -> Text {
  if days == 0 { "" } else if days > 0 { "+{days}" } else { "{days}" }
}

fn reasons(settlement: Settlement) -> List<Text> {
  var found = List<Text>()
  if settlement.month_rule is some(rule) { found.push(rule.label) }
  if settlement.moved_by.any(closure => closure.holiday is none) { found.push("weekend") }
  for closure in settlement.moved_by {
    name = closure.holiday else continue
    found.push("{closure.calendar} {name} ({zone.format("%-d %b", closure.date.start_of_day())})")
  }

  found
}

fn same_day_text(ladder: Ladder) -> Text {
  cutoffs = ladder.same_day else return "none, banks are closed"
  details = cutoffs.map(cutoff_text).join(", ")
  left = cutoffs[0].left.duration() else return "too late ({details})"
  "{duration_text(left)} left ({details})"
}

fn cutoff_text(cutoff: Cutoff) -> Text {
  match cutoff.left {
    :ample(left) => "{cutoff.currency} {duration_text(left)}"
    :approaching(left) => "{cutoff.currency} {duration_text(left)} SOON"
    :missed => "{cutoff.currency} MISSED"
  }
}

// Rounds down, so that it never shows more time than there is.
fn duration_text(duration: Duration) -> Text {
  minutes = duration.seconds() / 60
  hours = minutes / 60
  if hours >= 24 { return "{hours / 24}d {hours % 24}h" }
  if hours >= 1 { return "{hours}h {(minutes % 60).zero_pad(2)}m" }
  if minutes >= 1 { "{minutes}m" } else { "{duration.seconds()}s" }
}
