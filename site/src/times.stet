// Times in words. Each is on the clock of the zone that's named, in the reader's own style.
import locale
import time { Date }
import ../../share/spans { Minute, Span, moment_of }

pub fn clock(minute: Minute, zone: Str) -> Text {
  locale.moment_time(moment_of(minute), zone: zone)
}

pub fn range(span: Span, zone: Str) -> Text {
  "{clock(span.start, zone)} – {clock(span.end, zone)}"
}

pub fn day_of(at: Moment, zone: Str) -> Date { locale.local_date(at, zone) else time.date(at) }
