// Value dates, months and IMM dates, as a trader sees them on the example desk.
import ../ladder { Ladder }
import ./pair { Pair }
import ../report
import ./samples { example_pair, moment }
import ./term { Term }

fn ask(pair: Pair, words: Str, now: Str) -> Ladder {
  terms = words.words().map(word => Term.read(word) else panic("a test's term is valid"))
  ladder.build(pair, terms, moment(now))
}

// The printed lines below the heading, from the column names on.
fn body(built: Ladder) -> Text { report.text(built).lines()[4..].join("\n") }

// The printed lines below `Days from first to last`.
fn footer(built: Ladder) -> List<Text> {
  report.text(built).lines()[built.rows.size + 7..].map(line => "{line}")
}

test "a value date settles on its day, before spot or after it, and appears once" {
  terms = "2027-06-16 2027-03-30 2027-06-30 2027-06-16"
  expect body(ask(example_pair("EUR/USD"), terms, "2027-03-25T14:20:00Z")) == """
    TERM        SETTLES         DAYS  STEP  ODD  CUTOFF       MOVED BY
    2027-03-30  Tue 2027-03-30    -1     0       EUR 4d 23h
    SPOT        Wed 2027-03-31     0     1   +4  EUR 5d 23h   weekend; EUR Good Friday (26 Mar); EUR Easter Monday (29 Mar)
    2027-06-16  Wed 2027-06-16    77    77       EUR 82d 23h
    2027-06-30  Wed 2027-06-30    91    14       EUR 96d 23h

    Days from first to last: 92
    """
}

test "a closed TOD has the same reason as a closed value date" {
  built = ask(example_pair("EUR/USD"), "TOD 2027-03-29", "2027-03-26T14:20:00Z")
  expect report.text(built).lines()[2] == "Same-day payment: none, banks are closed"
  expect footer(built) == [
    "No TOD: banks are closed for EUR Good Friday (previous none, next 2027-03-30)",
    "No 2027-03-29: banks are closed for EUR Easter Monday (previous none, next 2027-03-30)",
  ]
}

test "a past date is refused for that, even if it's closed or isn't covered" {
  date = each("2027-03-21", "2026-12-31", "0000-01-01")
  expect footer(ask(example_pair("EUR/USD"), date, "2027-03-25T14:20:00Z"))
    == ["No {date}: it's before the trade date"]
}
