# Currency settlement date ladder

A Stet library, with a small command, that works out when currency trades settle. From a desk's holidays, weekends, rollover times, cutoffs and conventions, it gives a pair's spot date and later terms, with their day counts, the holidays that moved them and the time left to pay.

## The command

Build it with `stet release -o out/ladder`. It takes `DESK PAIR [TERM...] [--at TIME]`:

    $ out/ladder examples/desk.json EUR/USD TOD TOM 1W 1M 2M 1Y 2Y --at 2027-03-25T14:20:00Z
    EUR/USD at 2027-03-25 14:20:00 UTC
    Trade date Thu 2027-03-25, rolls in 6h 40m
    Same-day payment: 40m left (EUR 40m SOON, USD 6h 40m)

    TERM  SETTLES         DAYS  STEP  ODD  CUTOFF        MOVED BY
    TOD   Thu 2027-03-25    -6     0       EUR 40m SOON
    TOM   Tue 2027-03-30    -1     5   +4  EUR 4d 23h    weekend; EUR Good Friday (26 Mar); EUR Easter Monday (29 Mar)
    SPOT  Wed 2027-03-31     0     1   +4  EUR 5d 23h    weekend; EUR Good Friday (26 Mar); EUR Easter Monday (29 Mar)
    1W    Wed 2027-04-07     7     7       EUR 12d 23h
    1M    Fri 2027-04-30    30    23       EUR 35d 23h   month end
    2M    Fri 2027-05-28    58    28   -3  EUR 63d 23h   month end; weekend; USD Memorial Day (31 May)
    1Y    Fri 2028-03-31   366   308       EUR 371d 23h  month end

    Days from first to last: 372
    No 2Y: the EUR calendar doesn't cover 2029-03-31

A term is `TOD` (the trade date), `TOM` (the next open day), `SPOT`, `SN` (the open day after spot), or a count of days, weeks, months or years from spot, such as `45D`, `1W`, `3M` or `1Y`. With no terms you get the standard ones up to a year, and with no `--at` the ladder is for now.

| Column | Meaning |
|-|-|
| DAYS | Days from spot |
| STEP | Days from the row above |
| ODD | How many days longer or shorter the term is than by the plain calendar |
| CUTOFF | The currency whose cutoff comes first on that date, and the time left, with `SOON` or `MISSED` |
| MOVED BY | The month rule, weekend and holidays that put the date there |

It exits with 1 if the calendars don't cover the trade date and spot, 2 for a mistake in the arguments or the desk's file, and 3 if the output couldn't be written.

## The desk's file

Start from [examples/desk.json](examples/desk.json), whose holidays and cutoffs are only illustrations. Each entry in `calendars` has:

| Field | Meaning |
|-|-|
| `covers` | The `first` and `last` dates for which the holidays are complete. No date outside them is given |
| `weekend` | Days from `mon` to `sun` |
| `holidays` | Each holiday's date and name |
| `cutoff` | The `time` and IANA `zone` by which to pay on the settlement date, and `warn_minutes` (60 if left out) for when that's `SOON`. Only a traded currency needs it |

Each entry in `pairs` is named for two calendars, as in `EUR/USD`, and has:

| Field | Meaning |
|-|-|
| `delays` | How many of its own open days each currency needs after the trade date. Spot is the first day, once both have had theirs, that's open in all the pair's calendars. With `{"EUR": 2, "USD": 1}`, a US holiday on the day after the trade doesn't hold up spot |
| `rollover` | The `time` and `zone` at which the trade date ends. Add `"next_day": true` if it ends on the next local day, as at 07:00 in Auckland |
| `also_open` | Any other calendars that have to be open, such as `["USD"]` for a cross |
| `month_roll` | A term in months that ends on a closed day takes the next open one. With `modified_following`, the default, it takes the previous one instead of leaving its month. With `following` it may leave |
| `end_of_month` | If spot is its month's last open day, so is each term in months. It's `true` if left out |

## The library

`ladder.build(pair, terms, now)` in [src/ladder.stet](src/ladder.stet) returns the table as data, and `report.text` lays it out. Get a pair from `desk.parse`, or build a [`Pair`](src/pair.stet) yourself. The library reads no file or clock. [examples/three_months.stet](examples/three_months.stet) is a whole program that uses it.

Time zones come from a copy of the tz database that's built in, so rebuild with a newer Stet when a country changes its clocks' rules.

## What's proved and what's tested

Proved, for any pair and every ladder that `ladder.build` returns:
- Each date is inside every required calendar's coverage, and is a weekend or a holiday in none of them.
- A term in months is in its target month under `modified_following`, and on that month's last open day when `end_of_month` applies.
- The rows are in order of date, the day counts are the true distances, and the steps add up exactly to the days from the first row to the last.
- Spot is the earliest open day that gives each currency its delay. `TOM`, and terms in days or weeks, are the first open day once the term has run.
- No date is before the trade date, and every forward is after spot.
- The time left in each row, and for same-day payment, runs to the earlier of the two cutoffs, and there's none once either has come.

Only tested:
- Against a plain model, on random calendars: the exact day of other terms in months, and that each term that can have a date gets one.
- On the same calendars: that the holidays shown for a date and for spot are real, and enough to put the date there.
- By examples: finding the trade date, turning local times into instants, the ODD column, the `SOON` warning, reading the desk's file and printing the table.

The code isn't proved never to panic. Its indexes and arithmetic are checked at run time where they aren't proved.
