# Currency settlement date ladder

A Stet library, with a small command, that works out when currency trades settle. From a desk's holidays, weekends, rollover times, cutoffs and conventions, it gives a pair's spot date and later terms, with their day counts, the holidays that moved them and the time left to pay.

## The command

`stet release` builds it as out/ladder. It takes `DESK PAIR [TERM...] [--at TIME]`:

    $ out/ladder examples/desk.json EUR/USD TOD TOM 1W 1M 2M 1Y 2Y --at 2027-03-25T14:20:00Z
    EUR/USD at 2027-03-25 14:20:00 UTC
    Trade date Thu 2027-03-25, rolls in 6h 40m
    Same-day payment: 40m left (EUR 40m SOON, USD 6h 40m)

    TERM  SETTLES         DAYS  STEP  ODD  CUTOFF        MOVED BY
    TOD   Thu 2027-03-25    -6     0       EUR 40m SOON
    TOM   Tue 2027-03-30    -1     5   +4  EUR 4d 23h    weekend; EUR Good Friday (26 Mar); EUR Easter Monday (29 Mar)
    SPOT  Wed 2027-03-31     0     1   +4  EUR 5d 23h    weekend; EUR Good Friday (26 Mar); EUR Easter Monday (29 Mar)
    1W    Wed 2027-04-07     7     7       EUR 12d 23h
    1M    Fri 2027-04-30    30    23       EUR 35d 23h   month end
    2M    Fri 2027-05-28    58    28   -3  EUR 63d 23h   month end; weekend; USD Memorial Day (31 May)
    1Y    Fri 2028-03-31   366   308       EUR 371d 23h  month end

    Days from first to last: 372
    No 2Y: the EUR calendar doesn't cover 2029-03-31

A term is `TOD` (the trade date), `TOM` (the next open day), `SPOT`, `SN` (the open day after spot), or a count of days, weeks, months or years from spot, such as `45D`, `1W`, `3M` or `1Y`. With no terms you get the standard ones up to a year, and with no `--at` the ladder is for now.

| Column | Meaning |
|-|-|
| DAYS | Days from spot |
| STEP | Days from the row above |
| ODD | How many days longer or shorter the term is than by the plain calendar |
| CUTOFF | The currency whose cutoff comes first on that date, and the time left, with `SOON` or `MISSED`. If that has neither and the later cutoff is `SOON`, it follows, as in `CAD 1h 30m, USD 3h 00m SOON`. In a tie the base currency comes first |
| MOVED BY | The month rule, weekend and holidays that put the date there. A holiday has its year if that isn't the date's |

It exits with 1 if the calendars don't cover the trade date and spot, 2 for a mistake in the arguments or the desk's file, and 3 if the table or the help couldn't be written. A closed pipe, as after `| head`, ends it quietly with 141.

### Broken dates

Three more kinds of term mix with those above:

| Term | Settles on |
|-|-|
| A value date, such as `2027-06-16` | That very day, from the trade date on, or not at all |
| A month, such as `2027-05` | Its last open day, whatever the pair's conventions. The calendars have to cover it to its end, and ODD is measured from its last day |
| `IMM1`, `IMM2` and so on | The first, second or later IMM date after spot, which is the third Wednesday of March, June, September or December. A closed one rolls forward |

    $ out/ladder examples/desk.json EUR/USD 2027-07-08 2027-05 IMM1 2028-09-15 2027-05-31 --at 2027-04-06T12:00:00Z
    …
    TERM        SETTLES         DAYS  STEP  ODD  CUTOFF       MOVED BY
    SPOT        Thu 2027-04-08     0     0       EUR 2d 2h
    2027-05     Fri 2027-05-28    50    50   -3  EUR 52d 2h   month end; weekend; USD Memorial Day (31 May)
    IMM1        Wed 2027-06-16    69    19       EUR 71d 2h
    2027-07-08  Thu 2027-07-08    91    22       EUR 93d 2h
    2028-09-15  Fri 2028-09-15   526   435       EUR 528d 2h

    Days from first to last: 526
    2027-05 is day 18 of 29 from 1M to 2M
    IMM1 is day 8 of 30 from 2M to 3M
    2027-07-08 is on 3M
    2028-09-15 is day 158 after 1Y
    No 2027-05-31: banks are closed for USD Memorial Day (previous 2027-05-28, next 2027-06-01)

Each of their rows gets a line that places it among the standard terms. Those are the default ladder's and every later whole year, whether or not you asked for them, apart from any with no date. Both counts run from the earlier term. If several terms share a date, SPOT is named if it's among them, and otherwise the first in the default ladder's order.

A closed value date or `TOD` is listed with who's closed, or `the weekend`, and the nearest open days. A side says `none` if it has no open day that's covered and on or after the trade date. A day that it's too late to pay for is marked as its own row would be, as in `previous 2027-05-28 EUR MISSED`, but `SOON` isn't shown there. An earlier date or month, or the trade date's own month with no open day left, says `it's before the trade date`.

## The desk's file

Start from [examples/desk.json](examples/desk.json), whose holidays and cutoffs are only illustrations. Each entry in `calendars` has:

| Field | Meaning |
|-|-|
| `covers` | The `first` and `last` dates for which the holidays are complete. No date outside them is given |
| `weekend` | Days from `mon` to `sun` |
| `holidays` | Each holiday's date and name |
| `cutoff` | The `time` and IANA `zone` by which to pay on the settlement date, and `warn_minutes` (60 if left out) for when that's `SOON`. Only a traded currency needs it |

Each entry in `pairs` is named for two calendars, as in `EUR/USD`, and has:

| Field | Meaning |
|-|-|
| `delays` | How many of its own open days each currency needs after the trade date. Spot is the first day, once both have had theirs, that's open in all the pair's calendars. With `{"EUR": 2, "USD": 1}`, a US holiday on the day after the trade doesn't hold up spot |
| `rollover` | The `time` and `zone` at which the trade date ends. Add `"next_day": true` if it ends on the next local day, as at 07:00 in Auckland |
| `also_open` | Any other calendars that have to be open, such as `["USD"]` for a cross |
| `month_roll` | A term in months that ends on a closed day takes the next open one. With `modified_following`, the default, it takes the previous one instead of leaving its month. With `following` it may leave |
| `end_of_month` | If spot is its month's last open day, so is each term in months. It's `true` if left out |
| `day_roll` | A term in days or weeks that ends on a closed day takes the next open one. With `following`, the default, it may leave the month of its plain date. With `modified_following` it takes the previous open day instead, unless that's spot. It's independent of `month_roll` and `end_of_month`, and moves no other kind of term |

Each `zone` has to be `UTC`, `Etc/UTC` or a place, such as `America/New_York`. A place is a name in the tz database that has a `/` and doesn't begin with `Etc/`. Any other, such as `EST`, `CET` or `Etc/GMT+1`, is a mistake in the file, since it may not be the local time that you mean.

`00:00` is the start of a day. A cutoff may be then, but a rollover at exactly midnight is a mistake in the file unless it has `"next_day": true`, which makes it the end of the day. Neither this limit nor the one on zones applies to a pair that's built by hand.

A term that turns back has a negative ODD, and MOVED BY says `kept in month` and what closed the later days. It has no date if that month isn't covered to its end, or has no open day.

No forward settles on spot. So if spot is its month's last open day, a term in days or weeks that ends in that month rolls into the next, whatever `day_roll` says. Under `modified_following` its row also shows any holidays between spot and its plain date.

## The library

Add it to a Stet project with `stet add FOLDER fx/ladder`, and import `fx/ladder`, `fx/ladder/desk` or `fx/ladder/report`.

`ladder.build(pair, terms, now)` in [ladder.stet](ladder.stet) returns the table as data, and `report.text` lays it out. Get a pair from `desk.parse`, as [examples/three_months.stet](examples/three_months.stet) does, or build a [`Pair`](src/pair.stet) yourself, as [examples/by_hand.stet](examples/by_hand.stet) does. Its `month_roll`, `end_of_month` and `day_roll` have the same defaults as in the file. A row's `cutoff` is the earlier of its two, and `later_warning` has the other whenever CUTOFF shows both. The library reads no file or clock.

The broken dates are the terms `:value_date(date)`, `:month_end(month)` and `:imm(count)`. Their rows have a [`placement`](src/placement.stet), with the neighboring terms, their dates and both counts. A closed day's reason is `:closed`, whose [`ClosedDay`](src/closed_day.stet) has the closures and the days to offer, with `previous_missed` and `next_missed` for their missed cutoffs. [examples/broken_dates.stet](examples/broken_dates.stet) reads both.

Time zones come from a copy of the tz database that's built in, so rebuild with a newer Stet when a country changes its clocks' rules.

## What's proved and what's tested

### Proved
The first four lists are about `ladder.build`, for any pair, terms and time. A term's *plain date* is where it would end if banks never closed. The proofs take the tz database as given.

The ladder:
- Building it always ends, and never panics.
- A time outside the years 0 to 9999 in UTC is refused, with that reason. Otherwise there's a ladder unless the calendars don't cover the trade date, they have no day that could be spot, or the trade date would end after the year 9999.
- The trade date is the first day that hasn't rolled over and isn't the weekend for both currencies. `rolls_at` is its rollover, and is still to come.
- Spot is always a row. Each term that's asked for appears once, and is only listed as having no date if the rules give it none.
- The rows are in order of date, the day counts are the true distances, and the steps add up exactly to the days from the first row to the last. The odd days are measured from the plain date.

The dates:
- Each date is open in all the required calendars, and they cover every day from the trade date to it.
- No date is before the trade date. IMM dates, and terms in days, weeks or months, are after spot.
- Spot is the earliest open day that gives each currency its delay. `TOM` is the first open day after the trade date.
- A term in days or weeks is on the first open day from its plain date. The one exception is when `day_roll` is `modified_following` and that day is in a later month. Then the term takes the last open day of its plain date's month, unless that's spot. No other kind of term's date depends on `day_roll`.
- A term in months is on the one day that `month_roll` and `end_of_month` give it, and so in its target month when they demand it.
- A value date settles on that very day or not at all. A month settles on its last open day or not at all. An IMM date is the first open day from the right third Wednesday after spot.
- A rule only sends a term to its month's last open day if the calendars cover that month to its end.
- Each broken date's row, and no other, is placed by the nearest standard terms, on the dates that they get when they're asked for. Its counts are the true distances, and a shared date is named by the right term.

The reasons:
- Every holiday and weekend in a row is real. A holiday on any of the calendars' weekends counts as the weekend, except that spot's row may name one on another calendar's weekend if it lengthened its own currency's delay.
- Unless it's spot's or has a month rule, a row has just the closed days from its plain date to its date. If it left its month in spite of `day_roll`, it has the holidays since spot too.
- A row has a month rule, `kept in month` or `month end`, just when that rule applied.
- Under `end_of_month`, if spot needed a holiday to end its month and `month_roll` alone gives the same date, the row has just the closed days that `month_roll` alone would give it.
- Any other row with a month rule has the closed days after its date in that month, and none from earlier in that month, even if it passed them.
- If `end_of_month` changed a term's date, its row also has the closed days that made spot the end of its month. Otherwise a term in months names no holiday of spot's month.
- Each closed day on spot's row lengthened a currency's delay, could otherwise have been spot, or is a weekend between spot's plain date and spot. That none is missing is only tested.
- A term is said to be before the trade date just when it's an earlier date or month, or it's the trade date's own month and is known to have no open day left.
- Any other value date or `TOD` with no date is said to be closed just when the calendars cover it. The reason has just that day's weekends, or if there are none, just its holidays.
- The days offered instead are the nearest open ones on each side, from the trade date on. If a side has no offer, it has no such day.
- An offered day is marked as missed just when either currency's cutoff for it has come, and the mark is the earlier cutoff, as in its own row. Printing the mark is only tested.

The cutoffs:
- The time left in each row, and for same-day payment, runs to the earlier of the two cutoffs, and there's none once either has come. Each cutoff names its own currency, and is `SOON` from the start of that currency's warning until it's missed.
- While there's time to pay for a row's date, the row has a cutoff that's `SOON` if either currency's warning has begun, and never otherwise. It has the later cutoff only if that's `SOON` and the earlier is neither `SOON` nor `MISSED`.
- A rollover or a cutoff is the first moment at which its zone's clocks show that time on that date. This leaves out a time that the clocks skip, and the years 0 and 9999.

Of `desk.parse` and `report.text`:
- Neither panics.
- If a file is accepted, each pair requires just the calendars that the file names, with their coverage, weekends and holidays, and has the file's delays, month rules and `day_roll`. This starts from what Stet's JSON reader returns. That it has the file's rollover, cutoffs and warnings is only tested.
- Each row's cells for SETTLES, DAYS, STEP, ODD and CUTOFF spell that row's values, with the earlier cutoff first. The same-day verdict gives the time until the first cutoff, or says that it's too late or that banks are closed. The rest of the printing is only tested, including TERM, MOVED BY, the names of weekdays and putting the cells on the page.

### Only tested
On a thousand random deals, which reach the ends of the calendars, changes of the clocks, and the stroke of a rollover or a cutoff. These are compared with a plain model, which checks most of the above again:
- That spot's row has all the holidays that it should, and only those of the currency that was ready last. That no holiday is shown twice, even if its calendar is required twice, and that those shown are enough to put each date where it is.
- That each holiday shown would move its row's date, alone or with some of the others, if the calendars had no holidays but those. Every choice among them is tried, on rows with up to eight.
- A rollover or a cutoff at a time that the clocks skip.
- The other reasons for a term with no date: a day that isn't covered or a month with no open day. That a closed day's holidays are named once each and in order, and the wording of that reason and of each place.
- The printed page, which is read back and compared with the ladder: its heading, every cell under its own column, the span, the places, and the terms with no date. Each line's `SOON` is also compared with the pair's own warnings, and each offered day's `MISSED` with that day's own row.

On those deals, and 5,000 more with holidays and unusual weekends crowded around spot, that spot's row is enough to explain it: spot is the same with only the holidays shown, and with weekends only if the row has one.

On random pairs, that a valid desk's file is accepted, and keeps its rollovers, cutoffs and warnings. On random terms, that each reads back from its text. On every name in the tz database, that the file accepts just places and UTC.

By examples: that `sat` and the other names are the right days of the week (the proofs take that as given), which terms are malformed, a term that runs past the year 9999, which mistakes in the file are refused, its defaults, and the command's arguments, messages and exit codes. test/run.sh runs the built command on a very large desk, test/lost_output.sh runs it with a full disk, and test/user.sh runs the examples from another project.

Nothing has been compared with a market's published dates, so the model shares this project's reading of the conventions (see NOTES.md).
