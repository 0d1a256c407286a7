// A time that comes round each day on some city's clocks, such as a rollover or a payment cutoff.
import time { Date, TimeOfDay }
import zone { LocalTime, Zone }

pub data DailyTime { time: TimeOfDay, zone: Zone }

// If a change of the clocks repeats or skips the time, this takes the earlier of its two readings,
// so that nobody is told that they have longer than they might.
pub fn DailyTime.on(self, date: Date) -> Moment {
  match @zone.to_moment(LocalTime { date, time: @time }) {
    :unique(moment) | :ambiguous(moment, _) | :skipped(moment, _) => moment
  }
}
