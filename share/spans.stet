// Stretches of time, to the minute.

// Minutes since 1970 began in UTC, up to the year 9999. Unlike the time on a clock, this never
// skips or repeats, so a night shift has its true length when the clocks change.
pub type Minute = Int where 0 <= it <= 4_223_000_000

// `start` is the first minute, and `end` is the one after the last.
pub data Span { start: Minute, end: Minute } where start < end, "The end has to be after the start."

pub fn Span.length(self) -> Int { @end - @start }

pub fn Span.overlaps(self, other: Span) -> Bool { @start < other.end and other.start < @end }

pub fn Span.has(self, minute: Minute) -> Bool { @start <= minute < @end }

pub fn Span.contains(self, inner: Span) -> Bool { @start <= inner.start and inner.end <= @end }

// Whether the two overlap, or one begins just as the other ends.
pub fn Span.touches(self, other: Span) -> Bool { @start <= other.end and other.start <= @end }

pub fn Span.stretched_over(self, other: Span) -> Span {
  Span { start: min(@start, other.start), end: max(@end, other.end) }
}

// The minutes of this span that are in the other, if any.
pub fn Span.within(self, other: Span) -> Span? {
  if not @overlaps(other) { return none }
  Span { start: max(@start, other.start), end: min(@end, other.end) }
}

// What's left of this span, in order, once the others have been cut out of it.
pub fn Span.without(self, others: [Span]) -> List<Span> {
  claim every minute: Minute {
    is_in(result, minute) == (@has(minute) and not is_in(others, minute))
  }

  // It isn't cut anywhere else.
  claim every inner: Span {
    is_within_one(result, inner) == (@contains(inner) and not others.any(it => it.overlaps(inner)))
  }

  var left: List<Span> = [self]
  for done, other in others {
    invariant every minute: Minute {
      is_in(left, minute) == (@has(minute) and not is_in(others[..done], minute))
    }

    invariant every inner: Span {
      is_within_one(left, inner)
        == (@contains(inner) and not others[..done].any(it => it.overlaps(inner)))
    }

    left = cut_out(left, other)
  }

  left
}

fn cut_out(spans: [Span], hole: Span) -> List<Span> {
  claim every minute: Minute {
    is_in(result, minute) == (is_in(spans, minute) and not hole.has(minute))
  }

  claim every inner: Span {
    is_within_one(result, inner) == (is_within_one(spans, inner) and not hole.overlaps(inner))
  }

  var left = List<Span>()
  for done, Span { start, end } in spans {
    invariant every minute: Minute {
      is_in(left, minute) == (is_in(spans[..done], minute) and not hole.has(minute))
    }

    invariant every inner: Span {
      is_within_one(left, inner)
        == (is_within_one(spans[..done], inner) and not hole.overlaps(inner))
    }

    if start < hole.start { left.push(Span { start, end: min(end, hole.start) }) }
    if hole.end < end { left.push(Span { start: max(start, hole.end), end }) }
  }

  left
}

spec fn is_in(spans: [Span], minute: Minute) -> Bool {
  any span in spans { span.start <= minute < span.end }
}

spec fn is_within_one(spans: [Span], inner: Span) -> Bool {
  any span in spans { span.contains(inner) }
}

pub fn minute_of(at: Moment) -> Minute { (at.ms() / 60_000).clamp(0, 4_223_000_000) }

pub fn moment_of(minute: Minute) -> Moment { Moment.from_ms(minute * 60_000) }

test "a moment is in the minute that began at or before it" (minute: Minute) {
  expect minute_of(moment_of(minute) + each(0s, 59s)) == minute
}
