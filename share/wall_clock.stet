// What the workplace's clocks show. The server works this out and sends it with each shift, since a
// browser may have other rules for the same time zone.
import time { Date, Offset, TimeOfDay }
import ./spans { Minute }

// The offsets are in minutes ahead of UTC. This only holds near the shift that it was made for.
pub data WallClock { offset_before: Offset, changes_at: Minute, offset_after: Offset }

pub fn WallClock.day_at(self, minute: Minute) -> Date { time.date(@reading_at(minute)) }

pub fn WallClock.time_at(self, minute: Minute) -> TimeOfDay {
  time.time_of_day(@reading_at(minute))
}

// The moment at which a clock in UTC shows the same.
fn WallClock.reading_at(self, minute: Minute) -> Moment {
  offset = if minute < @changes_at { @offset_before } else { @offset_after }
  Moment.from_ms((minute + offset) * 60_000)
}
