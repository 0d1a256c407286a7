// A settlement date with the reasons for it, and the conventions that move one off a closed day.
import time { Date }
import ./calendar { Calendar, Closure, closures, first_open_from, is_first_open }

pub data Settlement {
  date: Date,
  unadjusted: Date,  // Where the term would end by the plain calendar, if banks never closed.
  moved_by: List<Closure>,
}

// How many days longer the term is than by the plain calendar. It's negative if it's shorter.
pub fn Settlement.odd_days(self) -> Int { time.days_between(@unadjusted, @date) }

// The "following" convention, which moves a closed day forward to the next open one.
pub fn following(calendars: [Calendar], unadjusted: Date) -> Settlement {
  claim if succeeds { is_first_open(calendars, unadjusted, result.date) }

  date = first_open_from(calendars, unadjusted)
  Settlement { date, unadjusted, moved_by: closures(calendars, unadjusted, date) }
}
