// How a test asks for a ladder as a trader would, and reads the page that it prints as.
import ../ladder { Ladder }
import ./pair { Pair }
import ../report
import ./samples { moment, term_of }

// Takes the terms as they're written for the command, as in "TOD 1W 3M".
pub fn ask(pair: Pair, words: Str, now: Str) -> Ladder {
  ladder.build(pair, words.words().map(term_of), moment(now))
}

// Each row's term and date.
pub fn dates(built: Ladder) -> List<Text> {
  built.rows.map(row => "{row.term} {row.settlement.date}")
}

// A page's lines, from top to bottom, without the blank one on each side of the table.
pub data Page {
  title: Text,
  trade_date: Text,
  same_day: Text,
  headings: Text,
  rows: List<Text>,
  span: Text,
  footer: List<Text>,  // The places of broken dates, and then the terms with no date.
}

pub fn read_page(printed: Str) -> Page {
  parts = printed.split_text("\n\n").map(part => part.lines())
  [top, table, bottom] = parts else panic("a page has three parts")
  [title, trade_date, same_day] = top else panic("three lines come before the table")
  Page {
    title,
    trade_date,
    same_day,
    headings: table[0],
    rows: table[1..].map(line => "{line}"),
    span: bottom[0],
    footer: bottom[1..].map(line => "{line}"),
  }
}

pub fn page_of(built: Ladder) -> Page { read_page(report.text(built)) }

// All that's printed from the table's headings on.
pub fn body(built: Ladder) -> Text {
  page = page_of(built)
  ([page.headings] + page.rows + ["", page.span] + page.footer).join("\n")
}

pub fn footer(built: Ladder) -> List<Text> { page_of(built).footer }

pub data Cells {
  term: Text,
  settles: Text,
  days: Text,
  step: Text,
  odd: Text,
  cutoff: Text,
  moved_by: Text,
}

// Cuts a row into its cells by where the headings stand, so each has to be under its own.
pub fn Page.cells(self, row: Str) -> Cells {
  settles = @start_of("SETTLES")
  cutoff = @start_of("CUTOFF")
  moved_by = @start_of("MOVED BY")

  // The counts are aligned on the right, so each begins where the cell before it ends.
  days = settles + "Thu 2027-03-25".size
  step = @start_of("DAYS") + "DAYS".size
  odd = @start_of("STEP") + "STEP".size

  line = row.pad_end(@headings.size)
  Cells {
    term: line[..settles].trim(),
    settles: line[settles..days].trim(),
    days: line[days..step].trim(),
    step: line[step..odd].trim(),
    odd: line[odd..cutoff].trim(),
    cutoff: line[cutoff..moved_by].trim(),
    moved_by: line[moved_by..].trim(),
  }
}

fn Page.start_of(self, heading: Str) -> Int {
  @headings.find_bytes(heading) else panic("there's no {heading} column")
}

pub fn Page.cells_for(self, term: Str) -> Cells {
  @cells(@rows.first_where(row => row.starts_with("{term} ")) else panic("{term} has no row"))
}

// Where a term settles and why: its SETTLES, ODD and MOVED BY.
pub fn date_and_reasons(pair: Pair, term: Str, now: Str) -> List<Text> {
  cells = page_of(ask(pair, term, now)).cells_for(term)
  [cells.settles, cells.odd, cells.moved_by]
}
