// Walks go by the village's clock, which is the server's time zone, whatever a phone is set to.
import calls
import time
import zone { LocalTime, Zone }

// When a walk is, as a calendar and a clock in the village show it.
pub data When { day: time.Date, from: time.TimeOfDay, to: time.TimeOfDay }

pub fn when(village: Zone, starts: Moment, ends: Moment) -> When {
  start = village.to_local(starts)
  When { day: start.date, from: start.time, to: village.to_local(ends).time }
}

pub fn moment(village: Zone, day: time.Date, at: time.TimeOfDay) -> Moment {
  match village.to_moment(LocalTime { date: day, time: at }) {
    :unique(instant) | :ambiguous(instant, _) => instant
    :skipped(_, _) =>
      fail calls.invalid("The clocks go forward then. Choose another time.", field: "at")
  }
}
