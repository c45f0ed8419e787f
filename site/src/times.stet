// Times in words. Each is on the clock of the zone that's named, in the reader's own style.
import locale
import time { Date }
import ../../share/spans { Minute, Span, moment_of }

pub fn clock(minute: Minute, zone: Str) -> Text {
  locale.moment_time(moment_of(minute), zone: zone)
}

pub fn range(span: Span, zone: Str) -> Text {
  "{clock(span.start, zone)} – {clock(span.end, zone)}"
}

pub fn day_of(at: Moment, zone: Str) -> Date { locale.local_date(at, zone) else time.date(at) }

// As in "Tuesday, Mar 2".
pub fn day_name(minute: Minute, zone: Str) -> Text {
  day = day_of(moment_of(minute), zone)
  "{locale.date(day, :weekday)}, {locale.date(day, :month_and_day)}"
}

// The day and the hours, as in "Tuesday, Mar 2 · 9:00 AM – 5:00 PM".
pub fn day_and_range(span: Span, zone: Str) -> Text {
  "{day_name(span.start, zone)} · {range(span, zone)}"
}

// As in "26h 30m". Hours of work aren't counted in days.
pub fn length(minutes: Int) -> Text {
  match (minutes / 60, minutes % 60) {
    (hours, 0) => "{hours}h"
    (0, rest) => "{rest}m"
    (hours, rest) => "{hours}h {rest}m"
  }
}

pub fn total(parts: [Span]) -> Text { length(parts.sum(part => part.length())) }

// The minutes of the span at which the zone's clocks show a multiple of `step` minutes.
pub fn marks(span: Span, zone: Str, step: Int) -> List<Minute> {
  require step > 0

  offset = (locale.utc_offset(moment_of(span.start), zone) else 0s).ms() / 60_000
  var found = List<Minute>()
  for minute in span.start..span.end {
    if (minute + offset) % step == 0 { found.push(minute) }
  }

  found
}
