// A currency pair, with the calendars and conventions that decide its dates.
import time { Date }
import ./calendar { Calendar, all_know, all_open, is_weekend_day }
import ./daily_time { DailyTime }

// One of a pair's two currencies. Its calendar has its name.
pub data Currency {
  calendar: Calendar,
  delay: Size,  // How many of its own open days it needs between the trade date and spot.
  cutoff: DailyTime,  // A payment has to be made before this time on its settlement date.
  warning: Duration = 1h,  // The cutoff is approaching once no more than this is left.
}

// What a term does when it ends on a closed day. Both take the next open day, but
// modified_following takes the previous one instead of leaving the month.
pub type Roll = following | modified_following

// When one trade date ends and the next begins.
pub data Rollover {
  at: DailyTime,
  next_day: Bool = false,  // A trade date lasts into the next local day, as NZD's does until 07:00.
}

pub data Pair {
  base: Currency,
  quote: Currency,
  rollover: Rollover,
  also_open: List<Calendar> = [],  // Others that have to be open, as USD's is for most crosses.
  month_roll: Roll = :modified_following,  // For terms in months.
  end_of_month: Bool = true,  // If spot is its month's last open day, so is each term in months.
  day_roll: Roll = :following,  // For terms in days and weeks, which never turn back onto spot.
}

pub fn Pair.name(self) -> Text { "{@base.calendar.name}/{@quote.calendar.name}" }

// Whether the date is a working day in every calendar that the pair requires. This is spelled out
// from the desk's data, so that a slip in `is_open` or `calendars` can't change it too.
pub spec fn Pair.is_open(self, date: Date) -> Bool {
  is_working_day(@base.calendar, date)
    and is_working_day(@quote.calendar, date)
    and every other in @also_open { is_working_day(other, date) }
}

// Whether every calendar that the pair requires says if the date is open.
pub spec fn Pair.covers(self, date: Date) -> Bool {
  is_covered(@base.calendar, date)
    and is_covered(@quote.calendar, date)
    and every other in @also_open { is_covered(other, date) }
}

pub spec fn is_covered(calendar: Calendar, date: Date) -> Bool {
  calendar.covers.first <= date <= calendar.covers.last
}

pub spec fn is_working_day(calendar: Calendar, date: Date) -> Bool {
  is_covered(calendar, date)
    and calendar.holidays.get(date) is none
    and not is_weekend_day(calendar, date)
}

// The list that `calendars` returns, for claims to use.
pub spec fn Pair.required(self) -> [Calendar] { [@base.calendar, @quote.calendar] + @also_open }

// The calendars in which each of the pair's settlement dates has to be open.
pub fn Pair.calendars(self) -> List<Calendar> {
  claim identical(result, @required())
  claim every date: Date { all_open(result, date) == @is_open(date) }
  claim every date: Date { all_know(result, date) == @covers(date) }

  var required: List<Calendar> = [@base.calendar, @quote.calendar]
  required.extend(@also_open)
  required
}
