// Why a term has no settlement date.
import time { Date, YearMonth }
import ./closed_day { ClosedDay }

pub type NoDate =
  | before_trade_date
  | closed(ClosedDay)        // The term can only settle on this day.
  | month_closed(YearMonth)  // The term can only settle in this month.
  // The answer depends on holidays that weren't supplied.
  | not_covered(calendar: Text, date: Date)
  | out_of_range

pub NoDate is Shown {
  fn text(self) -> Text {
    match self {
      :before_trade_date => "it's before the trade date"
      :closed(day) => "{day}"
      :month_closed(month) => "no day of {month} is open in every calendar"
      :not_covered(calendar, date) => "the {calendar} calendar doesn't cover {date}"
      :out_of_range => "it needs a date outside the years 0 to 9999"
    }
  }
}
