// Times in words. Each is on the workplace's clock, in the reader's own style.
import locale
import ../../share/spans { Minute, Span }
import ../../share/wall_clock { WallClock }

pub fn at(minute: Minute, clock: WallClock) -> Text {
  "{locale.time(clock.time_at(minute))}{clock.suffix_at(minute)}"
}

pub fn range(span: Span, clock: WallClock) -> Text {
  "{at(span.start, clock)} – {at(span.end, clock)}"
}

// As in "Tuesday, Mar 2".
pub fn day_name(minute: Minute, clock: WallClock) -> Text {
  day = clock.day_at(minute)
  "{locale.date(day, :weekday)}, {locale.date(day, :month_and_day)}"
}

// The day and the hours, as in "Tuesday, Mar 2 · 9:00 AM – 5:00 PM".
pub fn day_and_range(span: Span, clock: WallClock) -> Text {
  "{day_name(span.start, clock)} · {range(span, clock)}"
}

// As in "26h 30m". Hours of work aren't counted in days.
pub fn length(minutes: Int) -> Text {
  match (minutes / 60, minutes % 60) {
    (hours, 0) => "{hours}h"
    (0, rest) => "{rest}m"
    (hours, rest) => "{hours}h {rest}m"
  }
}

// A minute that's in several stretches counts once, since one person can only work it once.
pub fn total(stretches: [Span]) -> Text {
  var minutes = 0, reached = 0
  for span in stretches.sorted_by(it => it.start) {
    if span.end <= reached { continue }
    minutes += span.end - max(span.start, reached)
    reached = span.end
  }

  length(minutes)
}

// The minutes of the span at which the clock shows a multiple of `step` minutes.
pub fn marks(span: Span, clock: WallClock, step: Int) -> List<Minute> {
  require step > 0

  var found = List<Minute>()
  for minute in span.start..span.end {
    shown = clock.time_at(minute)
    if (shown.hour * 60 + shown.minute) % step == 0 { found.push(minute) }
  }

  found
}
