# Notes

## Open questions about the spec
None.

## Rules that must always hold
1. I'm never given a settlement date on which a bank that my pair needs is closed, or might be.
2. A term in months stays in its target month when my pair's convention demands it.
3. The day counts between neighboring dates add up exactly to the whole span.
4. Spot gives each currency its full delay, and comes no later than it has to.
5. Nothing settles before the trade date, and no forward settles on or before spot.
6. A date that I name settles on that very day or not at all, and a month settles on its last open day or not at all.
7. A term in days or weeks takes the first open day from its plain date, unless that's in a later month and my pair's `day_roll` is `modified_following`. `day_roll` moves no other term.
8. The holidays shown beside a date are real, are enough to explain why it moved, and include none that had nothing to do with it. So from the same trade date, with only the holidays on spot's row, and with weekends only if it says `weekend`, I get the same spot. And a term in months names holidays of spot's month only if `end_of_month` changed its date.
9. The first time left in a row is the time to its earlier cutoff, so I'm never told that there's time left to pay once either currency's cutoff has passed.
10. While there's still time to pay for a row's date, the row says SOON if either currency's warning has begun, and never otherwise.
11. A day that's offered instead is one that I could ask for and get, and none on its side is nearer. If its cutoff has passed, I'm told so beside it.
12. A date is placed by the nearest standard terms, on the dates that they get when I ask for them, whatever else I ask for.

## Other rules
- Nothing is guessed outside `covers`, not even a weekend. So a term only takes its month's last open day if the calendars cover that month to its end.
- On the stroke of a rollover it's the next trade date, and on the stroke of a cutoff it's missed.
- A holiday can be a trade date. A day that's the weekend for both currencies can't, so a deal after Friday's rollover is Monday's.
- No trade date is before 0000-01-01. A deal early on that day gets it as its trade date, even if its rollover would give the day before.
- "Same day" means the trade date, so after the rollover it counts down to the next trade date's cutoffs.
- A cutoff or rollover time that a change of the clocks skips or repeats takes its earlier reading.
- Time left is rounded down when it's printed.
- Calendars in `also_open` apply to every term, including TOD and TOM, but their cutoffs don't count. Naming one of the pair's own currencies there changes nothing.
- If the target month is too short for spot's day, the term ends on that month's last day, which isn't counted as odd.
- `end_of_month` applies under either `month_roll`.
- For spot, ODD is measured from the trade date plus the longer delay, in plain days.
- A row shows the holidays on the days that its date was moved past. One on any of the pair's calendars' weekends is shown as the weekend, except that spot's row may name one that lengthened its own currency's delay. If either of two holidays would have been enough, both may be shown.
- Under `end_of_month`, if spot needed a holiday to be its month's last open day and the term has the same date with the setting off, its row says `month end` and then just what it would show with the setting off. That may be nothing, if it's on its plain date.
- Any other row under `end_of_month` shows the closed days after its date in its month, and none that it passed on the way. It shows those after spot in spot's month too, unless weekends alone leave the term at most one day of its month to roll to and `month_roll` gives the same date.
- The holidays that moved spot are shown on spot's row only, and of those in the delay, just the ones of the currency that was ready last. One that lengthened a delay without keeping spot off any day isn't shown.
- Spot's row says `weekend` for one that lengthened the delay of the currency that was ready last, or closed a day between then and spot. It also says so whenever the holidays that it shows aren't enough by themselves to put spot there, whichever of the pair's calendars has the weekend.
- Spot is always in the ladder. A term that's asked for twice appears once, 12M prints as 1Y, and 1D as SN.
- An IMM date is a forward. A value date or a month isn't, and may settle from the trade date on, even once that day's cutoff is missed.
- IMM dates are counted by their Wednesdays, so a closed one before spot isn't `IMM1`, even if it would roll to spot. Their number is read like any term's count, so `IMM01` prints as IMM1.
- A value date and another term that settle on the same day each have a row. Rows that share a date are in order of their plain dates.
- A term with no date is listed below the table with the first reason that applies, and the command still exits with 0. Being before the trade date comes first, then a day that isn't covered or is out of range or a month with no open day, and then a closed value date or TOD.
- The library refuses a time outside the years 0 to 9999 in UTC, whatever the calendars cover, with "it needs a date outside the years 0 to 9999".
- A mistake anywhere in the desk's file refuses all of it. That includes an unknown field, a repeated name, date or weekend day, a holiday outside `covers` and a weekend of seven days.
- A pair has to be named exactly as the desk's file has it. Terms may be in either case.
