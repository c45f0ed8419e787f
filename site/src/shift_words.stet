// The words in which several screens speak of a shift, its people and its hours.
import locale
import time { Date }
import ../../share/spans { Minute, Span }
import ../../src/shown { Coworker, Lane, ShownShift }
import ./times

pub fn name_or_you(person: Coworker) -> Text {
  if person.is_me { "You" } else { person.name }
}

// A time on another day than the shift's start gets its weekday, or a helper might come a day
// early.
pub fn clock_in(shift: ShownShift, minute: Minute) -> Text {
  (day, clock) = (shift.clock.day_at(minute), times.at(minute, shift.clock))
  if day == first_day(shift) { clock } else { "{locale.date(day, :short_weekday)} {clock}" }
}

pub fn hours_in(shift: ShownShift, pieces: [Span]) -> Text {
  locale.list(pieces.map(it => "{clock_in(shift, it.start)} – {times.at(it.end, shift.clock)}"))
}

pub fn first_day(shift: ShownShift) -> Date { shift.clock.day_at(shift.span.start) }

// What to call it, so that words about one part aren't taken for the whole shift.
pub fn noun(shift: ShownShift) -> Literal {
  if shift.part_of is none { "shift" } else { "part" }
}

// As in "Part of 9:00 AM – 5:00 PM".
pub fn part_of(shift: ShownShift) -> Text? { "Part of {hours_in(shift, [try shift.part_of])}" }

// Tells a helper which hours they would actually work.
pub fn my_hours_in_words(shift: ShownShift, lane: Lane) -> Text {
  hours = hours_in(shift, lane.legs)
  is_open = shift.stage is :needs_cover | :ready
  if not lane.legs.is_empty() {
    return if is_open {
      "You'd work {hours}, once it's approved."
    } else {
      "You're on for {hours}."
    }
  }

  if not is_open { return "You aren't needed for this {noun(shift)}." }
  if lane.offers.all(offer => offer.without(lane.busy).is_empty()) {
    return "You're on another shift for all the hours you offered."
  }

  whose = if shift.part_of is none { "the" } else { "this part's" }
  "You're a backup, since {whose} relay doesn't need your hours right now."
}
