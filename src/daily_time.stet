// A time that comes round each day on some city's clocks, such as a rollover or a payment cutoff.
import time { Date, TimeOfDay }
import zone { LocalTime, Zone }

pub data DailyTime { time: TimeOfDay, zone: Zone }

// If a change of the clocks repeats or skips the time, this takes the earlier of its two readings,
// so that nobody is told that they have longer than they might.
pub fn DailyTime.on(self, date: Date) -> Moment {
  spec wall = LocalTime { date, time: @time }

  // If the clocks ever show the time on that date, this is the first moment that they do. The zone
  // library makes no promise for the first and last years.
  claim if 0 < date.year < 9999 {
    every moment: Moment {
      if @zone.shows(moment, wall) { @zone.shows(result, wall) and result <= moment }
    }
  }

  claim wall.is_near(result)

  match @zone.to_moment(LocalTime { date, time: @time }) {
    :unique(moment) | :ambiguous(moment, _) | :skipped(moment, _) => moment
  }
}
