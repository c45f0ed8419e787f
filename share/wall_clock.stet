// What the workplace's clocks show. The server works this out and sends it with each shift, since a
// browser may have other rules for the same time zone.
import time { Date, Offset, TimeOfDay }
import ./spans { Minute }

// The offsets are in minutes ahead of UTC. This only holds near the shift that it was made for.
pub data WallClock { offset_before: Offset, changes_at: Minute, offset_after: Offset }

pub fn WallClock.day_at(self, minute: Minute) -> Date { time.date(@reading_at(minute)) }

pub fn WallClock.time_at(self, minute: Minute) -> TimeOfDay {
  time.time_of_day(@reading_at(minute))
}

// What has to follow a time that the clocks show twice, on the night that they go back.
pub fn WallClock.suffix_at(self, minute: Minute) -> Literal {
  repeated = @offset_before - @offset_after
  if @changes_at - repeated <= minute < @changes_at { return " (old time)" }
  if @changes_at <= minute < @changes_at + repeated { return " (new time)" }
  ""
}

// The moment at which a clock in UTC shows the same.
pub fn WallClock.reading_at(self, minute: Minute) -> Moment {
  offset = if minute < @changes_at { @offset_before } else { @offset_after }
  Moment.from_ms((minute + offset) * 60_000)
}
