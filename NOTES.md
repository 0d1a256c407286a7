# Notes

## Open questions about the spec
None.

## Rules that must always hold
1. I'm never given a settlement date on which a bank that my pair needs is closed, or might be.
2. A term in months stays in its target month when my pair's convention demands it.
3. The day counts between neighboring dates add up exactly to the whole span.
4. Spot gives each currency its full delay, and comes no later than it has to.
5. Nothing settles before the trade date, and no forward settles on or before spot.
6. A date that I name settles on that very day or not at all, and a month settles on its last open day or not at all.
7. A term in days or weeks takes the first open day from its plain date, unless that's in a later month and my pair's `day_roll` is `modified_following`. `day_roll` moves no other term.
8. The holidays shown beside a date are real, are enough to explain why it moved, and include none that had nothing to do with it. So from the same trade date, with only the holidays on spot's row, and with weekends only if it says `weekend`, I get the same spot. And a term in months names holidays of spot's month only if `end_of_month` changed its date.
9. The first time left in a row is the time to its earlier cutoff, so I'm never told that there's time left to pay once either currency's cutoff has passed.
10. While there's still time to pay for a row's date, the row says SOON if either currency's warning has begun, and never otherwise.
11. A day that's offered instead is one that I could ask for and get, and none on its side is nearer. If its cutoff has passed, I'm told so beside it.
12. A date is placed by the nearest standard terms, on the dates that they get when I ask for them, whatever else I ask for.

## Other rules

### Trade dates and cutoffs
- On the stroke of a rollover it's the next trade date, and on the stroke of a cutoff it's missed.
- A holiday can be a trade date. A day that's the weekend for both currencies can't, so a deal after Friday's rollover is Monday's.
- A time outside the years 0 to 9999 in UTC is refused with "it needs a date outside the years 0 to 9999", whatever the calendars cover. A deal early on 0000-01-01 gets that trade date, even if its rollover would give the day before.
- A cutoff or rollover time that a change of the clocks skips or repeats takes its earlier reading.
- Time left is rounded down when it's printed.

### Terms and rows
- Nothing is guessed outside `covers`, not even a weekend. So a term that has to take its month's last open day has no date unless that month has one, and is covered to its end.
- If the target month is too short for spot's day, a term's plain date is that month's last day. Spot's plain date is the trade date plus the longer delay, in plain days.
- The forwards of rule 5 are IMM dates and terms in days, weeks or months. A value date or a month may settle from the trade date on, even once that day's cutoff is missed.
- IMM dates are counted by their Wednesdays, so a closed one before spot isn't `IMM1`, even if it would roll to spot.
- 12M is the same term as 1Y, 1D as SN and IMM01 as IMM1, and each prints as the latter.
- Different terms that settle on one day each have a row. They're in order of their plain dates, and then as they were asked for.
- A standard term with no date places nothing. If several share a date, SPOT is named if it's among them, and otherwise the first in the default ladder's order. Both counts run from the earlier term, and past the last one a place reads as `day 158 after 1Y`.

### MOVED BY
- A row shows the closed days that its date was rolled forward over. One that says `kept in month` or `month end` shows those after its date in its month instead, and none that it passed on the way. If either of two holidays would have been enough, both may be shown.
- A holiday on any of the pair's calendars' weekends is shown as the weekend, except that spot's row may name one that lengthened its own currency's delay. A holiday has its year if that isn't the date's.
- A term that leaves its month in spite of `day_roll`, because it can't turn back onto spot, also shows the holidays between spot and its plain date.
- A row under `end_of_month` also shows the closed days after spot in spot's month. There are two exceptions, both for a term that `month_roll` alone gives the same date:
  - If spot needed a holiday to end its month, the row says `month end` and then just the closed days that it would show with the setting off, which may be none.
  - Otherwise it leaves out spot's weekend if weekends alone leave the term at most one day of its month to roll to.
- The holidays that moved spot are shown on spot's row only, and of those in the delay, just the ones of the currency that was ready last. One that lengthened a delay without keeping spot off any day isn't shown.
- Spot's row says `weekend` for one that lengthened the delay of the currency that was ready last, or closed a day between then and spot. It also says so whenever the holidays that it shows aren't enough by themselves to put spot there, whichever of the pair's calendars has the weekend.

### Terms with no date
- The first reason that applies is given. Being before the trade date comes first, then a day that isn't covered or is out of range or a month with no open day, and then a closed value date or TOD.
- An earlier date or month is said to be before the trade date, and so is the trade date's own month if it's known to have no open day left.
- A side of a closed day offers `none` if it has no open day that's covered and on or after the trade date. An offered day never says SOON.

### The desk's file
- A mistake anywhere in the file refuses all of it. That includes an unknown field, a repeated name, date or weekend day, a holiday outside `covers` and a weekend of seven days.
- Naming one of the pair's own currencies in `also_open` changes nothing.
- A pair has to be asked for exactly as the file names it.
