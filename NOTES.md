# Notes

## Open questions about the spec
- **What is an "odd day count"?** It's taken to be a term that is longer or shorter than it would be if banks never closed, such as a week of 8 days. Traders also say "odd date" for one between the standard terms, which can be asked for as a count of days, such as 45D.
- **How is the delay to spot counted?** Each currency counts its own delay in its own open days, and the later one wins. That lets a desk state the market's rule that a US holiday on the day after the trade doesn't hold up spot. A desk that counts only days on which both are open would get a later spot when the two have holidays on different days of the delay.
- **What about dates past the end of a holiday list?** Each calendar says which dates it covers, and nothing is guessed outside them.

## Rules that must always hold
1. I'm never given a settlement date on which a bank that my pair needs is closed, or might be.
2. A term in months stays in its target month when my pair's convention demands it.
3. The day counts between neighboring dates add up exactly to the whole span.
4. Spot gives each currency its full delay, and comes no later than it has to.
5. Nothing settles before the trade date, and no forward settles on or before spot.
6. I'm never told that there's time left to pay once either currency's cutoff has passed.
7. The holidays shown beside a date are real, and are enough to explain why it moved.
