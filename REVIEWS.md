# Reviews

## 2027-01-08, at 648b245

One small bug, in MOVED BY. I found no wrong date, day count or time left.

### Bug: a month-end row names holidays that it doesn't need, and omits the one that it passed

    ladder examples/desk.json GBP/USD 3M --at 2027-05-26T12:00:00Z

Spot is Fri 28 May. 3M plainly ends on Sat 28 August, and Mon 30 August is a GBP holiday, so it settles on Tue 31 August. The program has that date right, and gives this reason:

    month end; weekend; GBP Spring Bank Holiday (31 May); USD Memorial Day (31 May)

The row should name `GBP Summer Bank Holiday (30 Aug)`. NOTES.md says that a row shows the holidays on the days that its date was moved past, and that it shows those of spot's month "unless the term would have gone to its month's end anyway". This one would: with both holidays of 31 May deleted, or with `"end_of_month": false`, it's still 31 August. May's holidays would be enough by themselves too, so NOTES.md may allow them beside August's, but not in its place.

EUR/GBP does the same on that day. Those are the only two such rows in the example desk's default ladders, over all four pairs and both years.

### For the owner to decide
Each follows the written rules, but could hurt a trader. All start from the example desk.
1. **A short term can leave its month in spite of `day_roll`.** With `modified_following`, `EUR/USD SN 2D 3D --at 2027-05-26T12:00:00Z` gives 1 June, where the ticket's words give 28 May, which is spot. The rows don't say that the setting was overruled. This is the open question in NOTES.md.
2. **A day is offered when it's too late to pay for it.** `EUR/USD 2027-05-31 --at 2027-05-28T20:00:00Z` offers `previous 2027-05-28`, six hours after EUR's cutoff. Only the heading says that it's too late.
3. **A rollover at midnight needs `next_day`.** `24:00` is refused, and `00:00` is the start of the day. With EUR/USD's rollover at `00:00`, a deal at 2027-05-13T12:00:00Z gets the trade date 14 May and spot 18 May, not 17 May. A cutoff at `00:00` is the start of its day too, and has no `next_day`.
4. **The zone `EST` is accepted, and has no summer time.** With it as CAD's cutoff zone, `USD/CAD TOD --at 2027-05-13T20:00:00Z` says `30m left`, half an hour after 15:30 in Toronto.
5. **"Same-day payment" may not mean today.** On Friday at 2027-05-14T21:00:00Z, EUR/USD says `2d 17h left`, which is for Monday. Friday's cutoffs have both come.

### What I tried
- 10,000 random desks through the command, with about 100 terms each, against a separate model in Python. They were crowded around month ends, and had both settings of each convention, unusual weekends, closed months, short coverage, 14 zones and the stroke of a rollover or cutoff. All 670,000 rows agreed in dates, counts, cutoffs and places, including 28,000 that `day_roll` turned back. So did the reasons for no date, and MOVED BY, which I didn't compare under `end_of_month`, and for spot only checked by rule 8.
- The ticket's eight cases, and other bad or repeated values of `day_roll`.
- Desk files that are empty, cut short, doubled, deeply nested, in Latin-1, linked or piped; huge and negative numbers; odd times, zones and terms; control characters in names; and a full disk.
- The years 0 and 9999, and 100,000 terms on a desk with 380,000 holidays, which took half a second.
- Pairs built by hand, with a weekend of seven days, a negative warning, and two calendars of one name.
