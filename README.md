# Currency settlement date ladder

A currency trade can only settle, which is when the money changes hands, on a day when the banks for both currencies are open. This Stet library, with a small command, works out those days from the holidays and conventions that a trading desk supplies. It gives a *ladder*: a table of one currency pair's settlement dates, with the days between them, the holidays that moved them and the time left to pay.

A few words come up throughout:
- The *trade date* is the business day that a deal belongs to. It ends at the *rollover*, such as 17:00 in New York, and a deal made after that belongs to the next one.
- *Spot* is the pair's standard settlement date. It's usually two open days after the trade date.
- A *term*, such as three months from spot, says when a deal settles. Its *plain date* is where it would end if banks never closed. If they're closed then, it *rolls* to an open day nearby.
- A *cutoff* is the time by which a currency has to be paid on the settlement date.

## Printing a ladder

Build the command from this folder:

    stet build src/ladder/main.stet -o tmp/ladder

It takes `DESK PAIR [TERM...] [--at TIME]`, where DESK is the desk's file of calendars and pairs. With no terms you get the standard ones up to a year, and with no `--at` the ladder is for now. Here is a deal made on the Thursday before Easter:

    $ tmp/ladder examples/desk.json EUR/USD TOD TOM 1W 1M 2M 1Y 2Y --at 2027-03-25T14:20:00Z
    EUR/USD at 2027-03-25 14:20:00 UTC
    Trade date Thu 2027-03-25, rolls in 6h 40m
    Same-day payment: 40m left (EUR 40m SOON, USD 6h 40m)

    TERM  SETTLES         DAYS  STEP  ODD  CUTOFF        MOVED BY
    TOD   Thu 2027-03-25    -6     0       EUR 40m SOON
    TOM   Tue 2027-03-30    -1     5   +4  EUR 4d 23h    weekend; EUR Good Friday (26 Mar); EUR Easter Monday (29 Mar)
    SPOT  Wed 2027-03-31     0     1   +4  EUR 5d 23h    weekend; EUR Good Friday (26 Mar); EUR Easter Monday (29 Mar)
    1W    Wed 2027-04-07     7     7       EUR 12d 23h
    1M    Fri 2027-04-30    30    23       EUR 35d 23h   month end
    2M    Fri 2027-05-28    58    28   -3  EUR 63d 23h   month end; weekend; USD Memorial Day (31 May)
    1Y    Fri 2028-03-31   366   308       EUR 371d 23h  month end

    Days from first to last: 372
    No 2Y: the EUR calendar doesn't cover 2029-03-31

There are 40 minutes left to pay euros today, and Easter has pushed spot to Wednesday. Spot is always a row. The two-year term is listed below the table, because the desk's holidays don't reach that far and the program never guesses.

| Column | Meaning |
|-|-|
| DAYS | The days from spot. |
| STEP | The days from the row above. |
| ODD | How many days after its plain date the term settles. It's negative if the term turned back. |
| CUTOFF | The currency whose cutoff comes first on that date (in a tie, the pair's first), and the time left, with `SOON` or `MISSED`. If that has neither and the later cutoff is `SOON`, it follows, as in `CAD 1h 30m, USD 3h 00m SOON`. |
| MOVED BY | The weekend and holidays that put the date there. It says `month end` if the term had to end its month, and `kept in month` if it turned back to stay in it. |

You can ask for these terms, in capitals or not:

| Term | Settles on |
|-|-|
| `TOD`, `TOM` | The trade date, and the next open day after it. |
| `SPOT`, `SN` | Spot, and the next open day after it. |
| `45D`, `1W`, `3M`, `1Y` and so on | The day that many days, weeks, months or years from spot, rolled by the pair's conventions. |
| A value date, such as `2027-06-16` | That very day, from the trade date on, or not at all. |
| A month, such as `2027-05` | Its last open day, whatever the pair's conventions. Its plain date is its last day. |
| `IMM1`, `IMM2` and so on | The first, second or later IMM date after spot, which is the third Wednesday of March, June, September or December. A closed one rolls forward. |

The command exits with 0 once it has printed a ladder, even if some terms have no date. It exits with 1 if the calendars don't cover the trade date and spot, 2 for a mistake in the arguments or the desk's file, and 3 if the table or the help couldn't be written. A closed pipe, as after `| head`, ends it quietly with 141.

### Broken dates

Value dates, months and IMM dates are called *broken dates*. A line below the table places each among the standard terms, which are the default ladder's and every later whole year:

    $ tmp/ladder examples/desk.json EUR/USD IMM1 2027-07-08 2027-05-31 --at 2027-04-06T12:00:00Z
    EUR/USD at 2027-04-06 12:00:00 UTC
    Trade date Tue 2027-04-06, rolls in 9h 00m
    Same-day payment: 2h 00m left (EUR 2h 00m, USD 9h 00m)

    TERM        SETTLES         DAYS  STEP  ODD  CUTOFF      MOVED BY
    SPOT        Thu 2027-04-08     0     0       EUR 2d 2h
    IMM1        Wed 2027-06-16    69    69       EUR 71d 2h
    2027-07-08  Thu 2027-07-08    91    22       EUR 93d 2h

    Days from first to last: 91
    IMM1 is day 8 of 30 from 2M to 3M
    2027-07-08 is on 3M
    No 2027-05-31: banks are closed for USD Memorial Day (previous 2027-05-28, next 2027-06-01)

For a closed value date or `TOD`, you're told who is closed, or that it's the weekend, and are offered the nearest open days. One that it's too late to pay for is marked, as in `previous 2027-05-28 EUR MISSED`.

## Limits

- "Same-day payment" means payment on the trade date. After the rollover it counts to the next trade date's cutoffs, even if today's are still to come.
- There's no ladder, even for `TOD` and `TOM`, unless the calendars cover spot.
- A cutoff is always a time on the settlement date itself, so you can't set one for the day before.
- Time zones come from a copy of the tz database that's built in, so rebuild with a newer Stet when a country changes its clocks' rules.

## The desk's file

Start from [examples/desk.json](examples/desk.json), whose holidays and cutoffs are only illustrations. Each entry in `calendars` has these fields:

| Field | Meaning |
|-|-|
| `covers` | The `first` and `last` dates for which the holidays are complete. No date outside them is given. |
| `weekend` | Days from `mon` to `sun`. |
| `holidays` | Each holiday's date and name. |
| `cutoff` | The `time` and `zone` by which to pay, and `warn_minutes` (60 if left out) for when that's `SOON`. Only a traded currency needs it. |

Each entry in `pairs` is named for two calendars, as in `EUR/USD`, and has these:

| Field | Meaning |
|-|-|
| `delays` | How many of its own open days each currency needs after the trade date. Spot is the first day, once both have had theirs, that's open in all the pair's calendars. With `{"EUR": 2, "USD": 1}`, a US holiday on the day after the trade doesn't hold up spot. |
| `rollover` | The `time` and `zone` at which the trade date ends. Add `"next_day": true` if it ends on the next local day, as at 07:00 in Auckland. |
| `also_open` | Any other calendars that have to be open for every term, such as `["USD"]` for EUR/GBP. Their cutoffs don't count. |
| `month_roll` | A term in months that ends on a closed day takes the next open one. With `modified_following`, the default, it takes the previous one instead of leaving its month. With `following` it may leave. |
| `end_of_month` | If spot is its month's last open day, so is each term in months, under either `month_roll`. It's `true` if left out. |
| `day_roll` | A term in days or weeks that ends on a closed day takes the next open one. With `following`, the default, it may leave the month of its plain date. With `modified_following` it takes the previous open day instead of leaving, unless that's spot. It's independent of `month_roll` and `end_of_month`, and moves no other kind of term. |

Each `zone` has to be `UTC`, `Etc/UTC` or a place, such as `America/New_York`. A place is a name in the tz database that has a `/` and doesn't begin with `Etc/`. Any other, such as `EST`, `CET` or `Etc/GMT+1`, is a mistake in the file, since it may not be the local time that you mean.

`00:00` is the start of a day. A cutoff may be then, but a rollover at exactly midnight is a mistake in the file unless it has `"next_day": true`, which makes it the end of the day. Neither this limit nor the one on zones applies to a pair that's built by hand.

## The library

Add it to a Stet project with `stet add FOLDER fx/ladder`, and import `fx/ladder`, `fx/ladder/desk` or `fx/ladder/report`. The library reads no file or clock.

`ladder.build(pair, terms, now)` in [ladder.stet](ladder.stet) returns the table as data, and `report.text` lays it out. Get a pair from `desk.parse`, as [examples/three_months.stet](examples/three_months.stet) does, or build a [`Pair`](src/pair.stet) yourself, as [examples/by_hand.stet](examples/by_hand.stet) does. Its `month_roll`, `end_of_month` and `day_roll` have the same defaults as in the file. A row's `cutoff` is the earlier of its two, and `later_warning` has the other whenever CUTOFF shows both.

The broken dates are the terms `:value_date(date)`, `:month_end(month)` and `:imm(count)`. Their rows have a [`placement`](src/placement.stet), with the neighboring terms, their dates and both counts. A closed day's reason is `:closed`, whose [`ClosedDay`](src/closed_day.stet) has the closures and the days to offer, with `previous_missed` and `next_missed` for their missed cutoffs. [examples/broken_dates.stet](examples/broken_dates.stet) reads both.

## What's proved

`stet prove --thorough` proves these for any pair, terms and time. [src/ladder_rules.stet](src/ladder_rules.stet) has the exact statements about a ladder.

- **The dates follow the rules above.** That goes for the trade date, spot and every term. Each settlement date is covered and open in all the pair's calendars, and none is before the trade date. A term in months stays in its month when the conventions demand it. Each term that you ask for appears once, and only goes without a date if the rules give it none.
- **The counts are right.** The rows are in order of date, DAYS, STEP and ODD are the true distances, and the steps add up to the whole span. A broken date is placed by the nearest standard terms.
- **The reasons are real.** Every holiday and weekend in a row is in the pair's calendars, and every row but spot's has all the holidays that the rules in [NOTES.md](NOTES.md) call for, and no others. The days offered for a closed one are the nearest that you could get, and are marked just when a cutoff has passed.
- **The time left runs to the earlier cutoff,** and there's none once either has come. Until then, a row warns just when either currency's warning has begun.
- **Nothing panics** while a desk's file is parsed, or a ladder is built or laid out, and building always ends. A ladder is only refused if the calendars don't cover the trade date and spot, or it needs a date outside the years 0 to 9999.

It's also proved that a pair gets the calendars, delays and roll conventions that were read from its file, and that the cells for a row's date, counts and cutoffs spell that row's values. The proofs take Stet's JSON reader, the tz database and the names of the weekdays as given.

## What's only tested

`stet test --thorough --scripts` compares a thousand random deals with a slow, plain model, and runs worked examples and a very large desk. These jobs rest on the tests alone:

- Spot's row shows all the holidays and weekends that it should. In any row, the holidays shown are enough to put the date there, each of them matters, and none is shown twice.
- A term that has no date for want of coverage, or of an open day in its month, gives that reason.
- A rollover or a cutoff is read rightly at a time that a change of the clocks skips. The proof of reading them also leaves out the years 0 and 9999.
- A valid desk's file is accepted and keeps its rollovers, cutoffs, warnings and defaults, and a mistake in one is refused.
- Terms are read rightly, and the rest of the page is printed rightly, as are the command's messages and exit codes.

Nothing has been compared with a market's published dates, so the model shares this project's reading of the conventions. NOTES.md has the finer points of that reading.
