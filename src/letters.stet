// The words of each email. They describe the shift as it is when the email is sent, so one that's
// been held up can't tell someone to come in for a relay that has since been undone.
import zone
import ../share/lines
import ../share/relay
import ../share/spans { Minute, Span }
import ../share/wall_clock { WallClock }
import ./account
import ./clashes
import ./cover
import ./local_hours
import ./state { Shift, State }

// The two kinds of clash read the same, but emails about a `posted_clash` have a limit. A `cut` is
// about the rest of a shift, since the early part may be over by the time that it's sent. A `leg`
// is about the part that a reopened leg became.
pub type Topic = posted | ready | decided | posted_clash | reopened_clash | cut | leg | moved

// Only this file says where an email's lines begin, so no job or name can pass for one of them.
pub type Line = Text where lines.is_one_line(it)

pub data Letter { subject: Line, paragraphs: List<Line> }

pub fn Letter.text(self) -> Text { @paragraphs.join("\n\n") }

// Returns none if there's no longer anything to say. Given the hours that the shift had when the
// email was queued, this speaks for every part that they've since become.
pub fn write(
  db: State,
  topic: Topic,
  shift_id: Str,
  reader_id: Str,
  now: Minute,
  queued_hours: Span? = none,
) -> Letter? {
  shift = try db.shifts.get(shift_id)
  span = queued_hours else shift.span
  if span.end <= now { return none }

  all_parts = db.parts_of(shift_id).map(((_, part)) => part)
  parts = all_parts.filter(part => span.contains(part.span))
  clock = local_hours.clock_for(local_hours.saved_zone(shift.zone), all_parts[0].span)
  is_open = shift.status is :open and not shift.has_started(now)
  news = match topic {
    :posted if is_open => News("Cover wanted", "A coworker needs cover. Any hours help.")
    :ready if is_open and cover.is_complete(db, shift) =>
      News("Ready to approve", "The offers now cover this whole shift.")
    :leg if parts.all(part => part.status is :open) =>
      of_leg(parts, all_parts.filter(part => not part.has_ended(now)), span, reader_id, clock)
    :decided | :cut | :leg if reader_id == shift.owner_id => for_owner(parts, clock)
    :decided | :leg => for_helper(parts, reader_id, clock)
    :moved =>
      News("A handover moved", "A handover moved. {for_helper(parts, reader_id, clock).text}")
    :posted_clash | :reopened_clash => try of_clash(db, parts, clock, now)
    :cut => {
      start = (try db.shifts.get(try shift.cut_from)).span.start
      of_cut(all_parts.filter(it => start <= it.span.start < span.start), parts, reader_id, clock)
    }
    else => return none
  }

  day = zone.format("%A, %b %-d", clock.reading_at(span.start))
  owner = account.name_of(db, shift.owner_id)
  whose = if topic is :cut { "The rest of {owner}'s shift" } else { "{owner}'s shift" }
  details = "{whose}: {shift.job}, {day}, {range(span, clock)}"
  Letter {
    subject: "{news.subject}: {day}",
    paragraphs: [news.text, details].map(it => lines.flatten(it)),
  }
}

data News { subject: Text, text: Text }

fn News.new(subject: Str, text: Str) -> News { News { subject, text } }

fn for_owner(parts: [Shift], clock: WallClock) -> News {
  own = parts.filter(part => part.status is not :covered(_)).map(part => part.span)
  if 0 < own.size < parts.size {
    text = "A manager has approved cover for some of it. Still yours: {hours(own, clock)}."
    return News("Part of your shift is covered", text)
  }

  match parts[0].status {
    :covered(_) => News("Your shift is covered", "A manager has approved cover for all of it.")
    :open => News("Your shift was reopened", "It's yours again until a new relay is approved.")
    :canceled => News("Your shift is off the board", "It wasn't covered, so it stays with you.")
  }
}

fn for_helper(parts: [Shift], helper_id: Str, clock: WallClock) -> News {
  (legs, offered) = (approved_hours(parts, helper_id), hours_on_hold(parts, helper_id))
  on_hold = "Your hours on {hours(offered, clock)} are on hold."
  if not legs.is_empty() {
    working = "You're working {hours(legs, clock)}."
    return News("Relay approved", if offered.is_empty() { working } else { "{working} {on_hold}" })
  }

  if offered.is_empty() {
    News("You aren't needed", "Thanks for offering. You aren't needed for this shift.")
  } else if parts.size == 1 {
    News("Your hours are on hold", "This shift was reopened. Your offer still stands.")
  } else {
    News("Your hours are on hold", "Some of this shift is still open. {on_hold}")
  }
}

fn of_cut(early: [Shift], rest: [Shift], helper_id: Str, clock: WallClock) -> News {
  var text = "This shift was reopened from {time_at(rest[0].span.start, clock)}."
  standing = approved_hours(early, helper_id)
  if not standing.is_empty() { text += " Your hours on {hours(standing, clock)} stand." }

  (approved, offered) = (approved_hours(rest, helper_id), hours_on_hold(rest, helper_id))
  if not approved.is_empty() { text += " You're working {hours(approved, clock)}." }
  if not offered.is_empty() {
    text += " Your hours on {hours(offered, clock)} are on hold."
  }

  if approved.is_empty() and offered.is_empty() { text += " You aren't needed for the rest." }
  News("The rest of a shift was reopened", text)
}

fn of_leg(
  reopened: [Shift],
  all_parts: [Shift],
  leg: Span,
  reader_id: Str,
  clock: WallClock,
) -> News {
  var text = "This shift is open again on {hours([leg], clock)}."
  offered = hours_on_hold(reopened, reader_id)
  if reader_id == reopened[0].owner_id {
    text += " Those hours are yours until a new relay is approved."
  } else if offered.is_empty() {
    text += " You aren't needed then."
  } else {
    text += " Your hours on {hours(offered, clock)} are on hold."
  }

  standing = approved_hours(all_parts, reader_id)
  if not standing.is_empty() { text += " Your hours on {hours(standing, clock)} stand." }
  News("Some of a shift was reopened", text)
}

fn of_clash(db: State, parts: [Shift], clock: WallClock, now: Minute) -> News? {
  shared = open_ones(parts).flat_map(open => clashes.on(db, open, now)).map(clash => clash.span)
  if shared.is_empty() { return none }

  owner = account.name_of(db, parts[0].owner_id)
  News("Due in two places", "{owner} is due in two places {hours(shared, clock)}.")
}

fn approved_hours(parts: [Shift], helper_id: Str) -> List<Span> {
  relay.hours_of(helper_id, parts.flat_map(part => part.approved_legs()))
}

fn hours_on_hold(parts: [Shift], helper_id: Str) -> List<Span> {
  relay.hours_of(helper_id, open_ones(parts).flat_map(part => part.offers))
}

fn open_ones(parts: [Shift]) -> List<Shift> { parts.filter(part => part.status is :open) }

// Each span has its own day, since one after midnight isn't on the shift's.
fn hours(spans: [Span], clock: WallClock) -> Text {
  spans
    .map(it => "{zone.format("%A", clock.reading_at(it.start))} {range(it, clock)}")
    .join(" and ")
}

fn range(span: Span, clock: WallClock) -> Text {
  "{time_at(span.start, clock)}–{time_at(span.end, clock)}"
}

fn time_at(minute: Minute, clock: WallClock) -> Text {
  zone.format("%H:%M", clock.reading_at(minute)) + clock.suffix_at(minute)
}
