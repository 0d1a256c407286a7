# Reviews

## 2027-01-08, at 648b245

One small bug, in MOVED BY. I found no wrong date, day count or time left.

### Bug: a month-end row names holidays that it doesn't need, and omits the one that it passed

    ladder examples/desk.json GBP/USD 3M --at 2027-05-26T12:00:00Z

Spot is Fri 28 May. 3M plainly ends on Sat 28 August, and Mon 30 August is a GBP holiday, so it settles on Tue 31 August. The program has that date right, and gives this reason:

    month end; weekend; GBP Spring Bank Holiday (31 May); USD Memorial Day (31 May)

The row should name `GBP Summer Bank Holiday (30 Aug)`. NOTES.md says that a row shows the holidays on the days that its date was moved past, and that it shows those of spot's month "unless the term would have gone to its month's end anyway". This one would: with both holidays of 31 May deleted, or with `"end_of_month": false`, it's still 31 August. May's holidays would be enough by themselves too, so NOTES.md may allow them beside August's, but not in its place.

EUR/GBP does the same on that day. Those are the only two such rows in the example desk's default ladders, over all four pairs and both years.

### For the owner to decide
Each follows the written rules, but could hurt a trader. All start from the example desk.
1. **A short term can leave its month in spite of `day_roll`.** With `modified_following`, `EUR/USD SN 2D 3D --at 2027-05-26T12:00:00Z` gives 1 June, where the ticket's words give 28 May, which is spot. The rows don't say that the setting was overruled. This is the open question in NOTES.md.
2. **A day is offered when it's too late to pay for it.** `EUR/USD 2027-05-31 --at 2027-05-28T20:00:00Z` offers `previous 2027-05-28`, six hours after EUR's cutoff. Only the heading says that it's too late.
3. **A rollover at midnight needs `next_day`.** `24:00` is refused, and `00:00` is the start of the day. With EUR/USD's rollover at `00:00`, a deal at 2027-05-13T12:00:00Z gets the trade date 14 May and spot 18 May, not 17 May. A cutoff at `00:00` is the start of its day too, and has no `next_day`.
4. **The zone `EST` is accepted, and has no summer time.** With it as CAD's cutoff zone, `USD/CAD TOD --at 2027-05-13T20:00:00Z` says `30m left`, half an hour after 15:30 in Toronto.
5. **"Same-day payment" may not mean today.** On Friday at 2027-05-14T21:00:00Z, EUR/USD says `2d 17h left`, which is for Monday. Friday's cutoffs have both come.

### What I tried
- 10,000 random desks through the command, with about 100 terms each, against a separate model in Python. They were crowded around month ends, and had both settings of each convention, unusual weekends, closed months, short coverage, 14 zones and the stroke of a rollover or cutoff. All 670,000 rows agreed in dates, counts, cutoffs and places, including 28,000 that `day_roll` turned back. So did the reasons for no date, and MOVED BY, which I didn't compare under `end_of_month`, and for spot only checked by rule 8.
- The ticket's eight cases, and other bad or repeated values of `day_roll`.
- Desk files that are empty, cut short, doubled, deeply nested, in Latin-1, linked or piped; huge and negative numbers; odd times, zones and terms; control characters in names; and a full disk.
- The years 0 and 9999, and 100,000 terms on a desk with 380,000 holidays, which took half a second.
- Pairs built by hand, with a weekend of seven days, a negative warning, and two calendars of one name.

## 2027-01-08, at 800669c (a second review of the same code)

I found no wrong date, day count or time left. In two small cases the program does what README.md rules out. The bug above is still there.

### Bug: spot's row names a holiday that falls on the other currency's weekend
In the example desk, make EUR's weekend `["fri", "sat"]`, and give it a holiday "Feast" on Sunday 2027-06-13. `EUR/USD SPOT --at 2027-06-10T12:00:00Z` gives Tue 15 June, with `weekend; EUR Feast (13 Jun)`.

README.md lists as proved that "a holiday on any of the calendars' weekends counts as the weekend", and NOTES.md has the same rule. By them the row should say only `weekend`. I think that the row is right, and that both sentences need an exception for spot: without the holiday spot is 14 June, so rule 8 demands it. A pair such as USD/SAR meets this whenever Eid takes a Sunday out of its delay.

### Bug: `--help` has the wrong exit code when its output is lost
`ladder --help > /dev/full` exits with 101. README.md promises 3 if the output couldn't be written. It does say what went wrong.

### More cases for whoever fixes the month-end bug above
The dates are right in both.
- `GBP/USD 7M --at 2027-01-27T12:00:00Z` goes from Sun 29 to Tue 31 August, and says only `month end; weekend`. So the holiday of 30 August is left out even when spot's month has none to show. README.md allows that, but NOTES.md says that a row shows the holidays that it passed.
- Give EUR holidays on 28, 29 and 30 June 2027. `EUR/USD 1M --at 2027-05-26T12:00:00Z` turns back to 25 June, and names `USD Memorial Day (31 May)` as well as those three. It's 25 June without that holiday too. NOTES.md both rules this out ("would have gone to its month's end anyway") and allows it ("either of two holidays").

### For the owner to decide
Each follows the written rules, but could hurt a trader. All start from the example desk.
1. **A rollover that comes before the cutoffs hides today's warning.** With USD/CAD's rollover at 12:00 in Toronto, `USD/CAD TOD --at 2027-05-13T19:20:00Z` says `Same-day payment: 1d 0h left`. That's for Friday. Thursday's CAD cutoff is ten minutes away, and is nowhere on the page.
2. **TOD and TOM are lost when spot isn't covered.** `EUR/USD TOD TOM --at 2028-12-28T14:30:00Z` exits with 1 and prints no table, though both days are covered and open, and EUR's cutoff is in 30 minutes.
3. **The zone `Etc/GMT+1` is accepted, and is an hour behind UTC.** If it's mistaken for Berlin's winter time in EUR's cutoff, `EUR/USD TOD --at 2027-01-13T15:30:00Z` says `1h 30m left`, half an hour after 16:00 in Berlin. This goes with `EST` above.

### What I tried
- MOVED BY under `end_of_month` and for spot, which the first review left out. A model in Python took holidays away to see which ones matter, on 121,000 rows from eight lifelike pairs over 28 years, and on the spots of 133,000 crowded random desks. The holidays shown were always enough, none was shown twice, and each could move its date, alone or with some of the others.
- Swapping base and quote on those random desks. Spot and its holidays never changed. `weekend` came or went on 1,099 of them. In those that I read, both currencies were ready on the same day and the weekend had moved nothing.
- The last second before a rollover and a cutoff in all 598 zones, around each change of the clocks in 2027, 2040 and 2100. All 20,390 agreed with Python's reading of the same tz data.
- About 1,200 desk files with one field missing, null, of the wrong type or oddly written; a byte-order mark, CRLF and UTF-16; and names repeated by JSON escapes.
- The command as `stet release` builds it: README.md's examples, options first, odd file names, arguments that aren't UTF-8, another `TZ`, closed output, weekends that together fill the week, and a delay of two million days.
- The library from another project: editing a copy of a pair that shares its holidays, the largest counts, and going from `rolls_at` to `rolls_at` through the example desk's two years, asking for each row again as a value date.
