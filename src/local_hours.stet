// Turns the hours on a rota into real time, and back.
import calls
import time { Date, TimeOfDay }
import tzdata
import zone { LocalTime, Zone }
import ../share/spans { Minute, Span, minute_of, moment_of }
import ../share/wall_clock { WallClock }
import ./state { State, longest_shift }

// A shift whose end isn't later on the clock than its start ends on the next day.
pub fn span_of(place: Zone, day: Date, starts: TimeOfDay, ends: TimeOfDay) -> Span {
  claim if succeeds { result.length() <= longest_shift }

  last_day = day.plus_days(if starts < ends { 0 } else { 1 })
    else fail calls.invalid("That day is too far ahead.", field: "day")
  start = minute_at(place, LocalTime { date: day, time: starts }, "starts")
  end = minute_at(place, LocalTime { date: last_day, time: ends }, "ends")
  if start >= end {
    fail calls.invalid("Check the day and the times.", field: "day")
  }

  if end - start > longest_shift {
    fail calls.invalid("A shift can't be longer than 24 hours.", field: "ends")
  }

  Span { start, end }
}

fn minute_at(place: Zone, wall: LocalTime, field: Str) -> Minute {
  match place.to_moment(wall) {
    :unique(at) | :ambiguous(at, _) => minute_of(at)
    :skipped(_, _) => fail calls.invalid("The clocks skip that time on that night.", field: field)
  }
}

// No zone changes its clocks twice in one shift.
pub fn clock_for(place: Zone, shift: Span) -> WallClock {
  // The shift may start in a stretch that the clocks are repeating, which lasts up to two hours.
  since = moment_of(shift.start) - 2h
  change = place.next_change(since) else since
  WallClock {
    offset_before: place.offset_at(since).seconds / 60,
    changes_at: minute_of(change),
    offset_after: place.offset_at(change).seconds / 60,
  }
}

// This parses the zone each time, so call it outside a loop where you can.
pub fn saved_zone(name: Str) -> Zone { tzdata.load(name) else panic("a saved zone still exists") }

// This is UTC until a manager has chosen one.
pub fn workplace_zone(db: State) -> Zone { saved_zone(db.zone else "UTC") }

pub fn today(db: State, now: Moment) -> Date { workplace_zone(db).to_local(now).date }

// Each span has its own day, since one after midnight isn't on the shift's.
pub fn in_words(spans: [Span], clock: WallClock) -> Text {
  spans
    .map(it => "{zone.format("%A", clock.reading_at(it.start))} {range(it, clock)}")
    .join(" and ")
}

pub fn range(span: Span, clock: WallClock) -> Text {
  "{time_at(span.start, clock)}–{time_at(span.end, clock)}"
}

pub fn time_at(minute: Minute, clock: WallClock) -> Text {
  zone.format("%H:%M", clock.reading_at(minute)) + clock.suffix_at(minute)
}
