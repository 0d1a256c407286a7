// These tests run the real main on a simulated machine.
import server/scenarios { CommandResult, run_command }
import ../pages { read_page }

const example: Str = embed "../../examples/desk.json"

fn with_tool(scene: fn()) { with_desk(example, scene) }

fn with_desk(contents: Str, scene: fn()) {
  scenarios.run(
    main,
    autostart: false,
    files: [("desk", contents), ("bad", `{"calendars": {}}`)],
    scene,
  )
}

fn refusal(exit_code: u8, message: Str) -> CommandResult {
  CommandResult { exit_code, stderr: "ladder: {message}\n" }
}

test "prints the terms that are asked for" with scenarios {
  expected = """
    EUR/USD at 2027-03-25 14:20:00 UTC
    Trade date Thu 2027-03-25, rolls in 6h 40m
    Same-day payment: 40m left (EUR 40m SOON, USD 6h 40m)

    TERM  SETTLES         DAYS  STEP  ODD  CUTOFF        MOVED BY
    TOD   Thu 2027-03-25    -6     0       EUR 40m SOON
    SPOT  Wed 2027-03-31     0     6   +4  EUR 5d 23h    weekend; EUR Good Friday (26 Mar); EUR Easter Monday (29 Mar)
    1W    Wed 2027-04-07     7     7       EUR 12d 23h
    2M    Fri 2027-05-28    58    51   -3  EUR 63d 23h   month end; weekend; USD Memorial Day (31 May)

    Days from first to last: 64
    No 2Y: the EUR calendar doesn't cover 2029-03-31

    """
  with_tool(() => {
    expect run_command("desk EUR/USD TOD 1W 2M 2Y --at 2027-03-25T14:20:00Z")
      == CommandResult { stdout: expected }
  })
}

test "with no terms, it prints the standard ones" with scenarios {
  with_tool(() => {
    page = read_page(run_command("desk USD/CAD --at 2027-01-07T12:00:00Z").stdout)
    expect page.rows.map(row => page.cells(row).term).join(" ")
      == "TOD TOM SPOT SN 1W 2W 3W 1M 2M 3M 4M 5M 6M 9M 1Y"
    expect page.headings.starts_with("TERM ") and page.span.starts_with("Days ")
    expect page.footer.is_empty()
  })
}

test "each refusal has its message and exit code" with scenarios {
  with_tool(() => {
    expect run_command("desk EUR/USD --at 2030-01-01T00:00:00Z")
      == refusal(1, "no dates for EUR/USD: the EUR calendar doesn't cover 2030-01-01")
    expect run_command("desk USD/EUR")
      == refusal(2, "USD/EUR isn't among the desk's pairs (EUR/USD, GBP/USD, USD/CAD, EUR/GBP)")
    expect run_command("desk EUR/USD 3Q") == refusal(
      2,
      "TERM must be TOD, TOM, SPOT, SN or a term such as 10D, 1W, 3M, 1Y, 2027-06-16, 2027-05 or IMM1 (see --help)",
    )
    expect run_command("bad EUR/USD") == refusal(2, "bad: pairs: is needed")
    expect run_command("gone EUR/USD") == refusal(2, `"gone": no such file or folder`)
  })
}

test "there's no ladder unless spot is covered, even for TOD and TOM" with scenarios {
  with_tool(() => {
    expect run_command("desk EUR/USD TOD TOM --at 2028-12-28T14:30:00Z")
      == refusal(1, "no dates for EUR/USD: the EUR calendar doesn't cover 2029-01-01")
  })
}

test "a value date that can't settle is listed with its reason, and isn't an error" with scenarios {
  with_tool(() => {
    terms = "2027-05-31 2027-03-28 2027-03-24 2028-12-31 2029-01-06"
    ended = run_command("desk EUR/GBP {terms} --at 2027-03-25T14:20:00Z")
    page = read_page(ended.stdout)
    expect ended.exit_code == 0 and page.rows is [only] and only.starts_with("SPOT ")
    expect page.span == "Days from first to last: 0"
    expect page.footer.join("\n") == """
      No 2027-05-31: banks are closed for GBP Spring Bank Holiday, USD Memorial Day (previous 2027-05-28, next 2027-06-01)
      No 2027-03-28: banks are closed for the weekend (previous 2027-03-25, next 2027-03-30)
      No 2027-03-24: it's before the trade date
      No 2028-12-31: banks are closed for the weekend (previous 2028-12-29, next none)
      No 2029-01-06: the EUR calendar doesn't cover 2029-01-06
      """
  })
}

test "a malformed term exits with 2, and prints no table" with scenarios {
  with_tool(() => {
    for word in ["2027-02-30", "2027-6-16", "2027-13", "IMM", "IMM0"] {
      ended = run_command("desk EUR/USD 1W {word} --at 2027-03-25T14:20:00Z")
      expect ended.exit_code == 2 and ended.stdout == ""
    }
  })
}

// The example desk, with this JSON as EUR/USD's day_roll.
fn example_with_day_roll(value: Str) -> Text {
  example.replace(`"EUR/USD": {`, `"EUR/USD": {"day_roll": ` + "{value},")
}

test "a term that would turn back in a partly covered month isn't an error" with scenarios {
  with_desk(
    example_with_day_roll(`"modified_following"`).replace("2028-12-31", "2028-12-30"),
    () => {
      ended = run_command("desk EUR/USD 15D --at 2028-12-13T12:00:00Z")
      expect ended.exit_code == 0
      expect ended.stdout.ends_with("\nNo 15D: the EUR calendar doesn't cover 2028-12-31\n")
    },
  )
}

test "any other day_roll is a mistake, whichever pair is asked for" with scenarios {
  with_desk(example_with_day_roll(each(`"preceding"`, "true")), () => {
    for name in ["EUR/USD", "GBP/USD"] {
      expect run_command("desk {name} --at 2027-05-13T12:00:00Z")
        == refusal(2, "desk: pairs.EUR/USD.day_roll: must be following or modified_following")
    }
  })
}

test "a cutoff's zone that isn't a place is a mistake, whichever pair is asked for" with scenarios {
  name = each("EST", "GMT", "CET", "Etc/GMT+1")
  advice = "Name a place, such as America/New_York"
  with_desk(example.replace("America/Toronto", name), () => {
    for pair in ["USD/CAD", "EUR/USD"] {
      expect run_command("desk {pair} --at 2027-05-13T20:00:00Z") == refusal(
        2,
        "desk: calendars.CAD.cutoff.zone: {name} may not be the local time that you mean. {advice}",
      )
    }
  })
}

test "a cutoff's zone may be UTC, or a place's old name" with scenarios {
  with_desk(example.replace("America/Toronto", each("Canada/Eastern", "UTC", "Etc/UTC")), () => {
    ended = run_command("desk USD/CAD TOD --at 2027-05-13T20:00:00Z")
    expect read_page(ended.stdout).same_day
      == "Same-day payment: too late (CAD MISSED, USD 1h 00m SOON)"
  })
}

// The example desk, with this JSON as the rollover of its first pair, EUR/USD.
fn example_with_rollover(value: Str) -> Text {
  (before, some(rest)) = example.cut_text(
    `"rollover": {"time": "17:00", "zone": "America/New_York"}`
  ) else panic("the example has it")
  "{before}\"rollover\": {value}{rest}"
}

test "a rollover's zone that isn't a place is a mistake" with scenarios {
  with_desk(example_with_rollover(`{"time": "17:00", "zone": "EST"}`), () => {
    ended = run_command("desk EUR/USD --at 2027-05-13T21:30:00Z")
    expect ended.exit_code == 2 and ended.stdout == ""
    expect ended.stderr.starts_with("ladder: desk: pairs.EUR/USD.rollover.zone: EST ")
  })
}

fn example_with_midnight_rollover(next_day: Str) -> Text {
  example_with_rollover(`{"time": "00:00", "zone": "America/New_York"` + next_day + "}")
}

test "a rollover at midnight is a mistake without next_day" with scenarios {
  with_desk(example_with_midnight_rollover(each("", `, "next_day": false`)), () => {
    for pair in ["EUR/USD", "GBP/USD"] {
      expect run_command("desk {pair} --at 2027-05-13T12:00:00Z") == refusal(
        2,
        `desk: pairs.EUR/USD.rollover: 00:00 is the start of the day. For its end, add "next_day": true`,
      )
    }
  })
}

test "with next_day, a rollover at midnight is the end of the day" with scenarios {
  with_desk(example_with_midnight_rollover(`, "next_day": true`), () => {
    ended = run_command("desk EUR/USD SPOT --at 2027-05-13T12:00:00Z")
    page = read_page(ended.stdout)
    expect page.trade_date == "Trade date Thu 2027-05-13, rolls in 16h 00m"
    expect page.rows[0].starts_with("SPOT  Mon 2027-05-17 ")
  })
}
