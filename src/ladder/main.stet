// ladder DESK PAIR [TERM...] [--at TIME]
//
// The command that drives the library. Only this module reads a file or the clock.
import cli
import io
import ladder { Term, standard_terms }
import system
import time
import ladder/desk
import ladder/report

// Prints a currency pair's settlement dates, with day counts, holidays and payment cutoffs.
data Options {
  desk: cli.File,  // the JSON file of calendars and pairs
  pair: Text,      // such as EUR/USD
  // such as TOD, TOM, SN, 10D, 1W, 3M or 1Y, a value date (2027-06-16), a month's last open day
  // (2027-05), or IMM1, IMM2 and so on (default: the standard ones to 1Y)
  terms: List<Term>,
  at: time.Timestamp?,  // when the deal is made, such as 2027-03-25T14:20:00Z (default: now)
}

Options is cli.Cli {
  desk as "DESK", pair as "PAIR", terms as "TERM", at as "--at TIME"
}

const exit_no_ladder: u8 = 1
const exit_bad_input: u8 = 2
const exit_output_lost: u8 = 3

fn complain(exit_code: u8, message: Str) -> u8 {
  io.report(exit_code, "ladder: {system.unquoted_line(message)}")
}

// Returns the exit code. All output has to go through here, or losing it would exit with 101.
fn print(text: Str) -> u8 {
  io.with_stdout(add => add(text)) catch e {
    return complain(exit_output_lost, "the output is incomplete: {e}")
  }

  0
}

fn main() -> u8 {
  options = cli.read<Options>("ladder", prints_help: false) catch e {
    if e.reason == :help { return print(e.help.map(line => "{line}\n").join("")) }
    return cli.report(e)
  }

  source = io.read(options.desk.path()) catch e { return complain(exit_bad_input, "{e}") }
  supplied = desk.parse(source) catch e {
    return complain(exit_bad_input, "{options.desk.text()}: {e}")
  }

  pair = supplied.pairs.get(options.pair) else {
    known = supplied.pairs.keys().join(", ")
    return complain(exit_bad_input, "{options.pair} isn't among the desk's pairs ({known})")
  }

  terms = if options.terms.is_empty() { standard_terms } else { options.terms }
  now = options.at?.moment() else Clock.now()
  built = ladder.build(pair, terms, now) catch reason {
    return complain(exit_no_ladder, "no dates for {options.pair}: {reason}")
  }

  print(report.text(built))
}
