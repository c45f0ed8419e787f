// The words of each email. They describe the shift as it is when the email is sent, so one that's
// been held up can't tell someone to come in for a relay that has since been undone.
import zone
import ../share/lines
import ../share/relay
import ../share/spans { Minute, Span }
import ../share/wall_clock { WallClock }
import ./account
import ./clashes
import ./cover
import ./local_hours
import ./state { Shift, State }

// The two kinds of clash read the same, but emails about a `posted_clash` have a limit. A `cut` is
// about the rest of a shift, since the early part may be over by the time that it's sent.
pub type Topic = posted | ready | decided | posted_clash | reopened_clash | cut

// Only this file says where an email's lines begin, so no job or name can pass for one of them.
pub type Line = Text where lines.is_one_line(it)

pub data Letter { subject: Line, paragraphs: List<Line> }

pub fn Letter.text(self) -> Text { @paragraphs.join("\n\n") }

// Returns none if there's no longer anything to say.
pub fn write(db: State, topic: Topic, shift_id: Str, reader_id: Str, now: Minute) -> Letter? {
  shift = try db.shifts.get(shift_id)
  if shift.span.end <= now { return none }

  clock = local_hours.clock_for(local_hours.saved_zone(shift.zone), shift.span)
  is_open = shift.status is :open and not shift.has_started(now)
  news = match topic {
    :posted if is_open => News("Cover wanted", "A coworker needs cover. Any hours help.")
    :ready if is_open and cover.is_complete(db, shift) =>
      News("Ready to approve", "The offers now cover this whole shift.")
    :decided | :cut if reader_id == shift.owner_id => for_owner(shift)
    :decided => for_helper(shift, reader_id, clock)
    :posted_clash | :reopened_clash if shift.status is :open => try of_clash(db, shift, clock, now)
    :cut => of_cut(try db.shifts.get(try shift.cut_from), shift, reader_id)
    else => return none
  }

  day = zone.format("%A, %b %-d", clock.reading_at(shift.span.start))
  owner = account.name_of(db, shift.owner_id)
  whose = if topic is :cut { "The rest of {owner}'s shift" } else { "{owner}'s shift" }
  details = "{whose}: {shift.job}, {day}, {range(shift.span, clock)}"
  Letter {
    subject: "{news.subject}: {day}",
    paragraphs: [news.text, details].map(it => lines.flatten(it)),
  }
}

data News { subject: Text, text: Text }

fn News.new(subject: Str, text: Str) -> News { News { subject, text } }

fn for_owner(shift: Shift) -> News {
  match shift.status {
    :covered(_) => News("Your shift is covered", "A manager has approved cover for all of it.")
    :open => News("Your shift was reopened", "It's yours again until a new relay is approved.")
    :canceled => News("Your shift is off the board", "It wasn't covered, so it stays with you.")
  }
}

fn for_helper(shift: Shift, helper_id: Str, clock: WallClock) -> News {
  legs = relay.hours_of(helper_id, shift.approved_legs())
  if not legs.is_empty() {
    return News("Relay approved", "You're working {hours(legs, clock)}.")
  }

  if shift.status is :open and shift.helper_ids().has(helper_id) {
    return News("Your hours are on hold", "This shift was reopened. Your offer still stands.")
  }

  News("You aren't needed", "Thanks for offering. You aren't needed for this shift.")
}

fn of_cut(early: Shift, rest: Shift, helper_id: Str) -> News {
  clock = local_hours.clock_for(local_hours.saved_zone(early.zone), early.span)
  var text = "This shift was reopened from {time_at(rest.span.start, clock)}."
  standing = relay.hours_of(helper_id, early.approved_legs())
  if not standing.is_empty() { text += " Your hours on {hours(standing, clock)} stand." }

  offered = relay.hours_of(helper_id, rest.offers)
  approved = relay.hours_of(helper_id, rest.approved_legs())
  if rest.status is :open and not offered.is_empty() {
    text += " Your hours on {hours(offered, clock)} are on hold."
  } else if not approved.is_empty() {
    text += " You're working {hours(approved, clock)}."
  } else {
    text += " You aren't needed for the rest."
  }

  News("The rest of a shift was reopened", text)
}

fn of_clash(db: State, open: Shift, clock: WallClock, now: Minute) -> News? {
  shared = clashes.on(db, open, now).map(clash => clash.span)
  if shared.is_empty() { return none }

  owner = account.name_of(db, open.owner_id)
  News("Due in two places", "{owner} is due in two places {hours(shared, clock)}.")
}

// Each span has its own day, since one after midnight isn't on the shift's.
fn hours(spans: [Span], clock: WallClock) -> Text {
  spans
    .map(it => "{zone.format("%A", clock.reading_at(it.start))} {range(it, clock)}")
    .join(" and ")
}

fn range(span: Span, clock: WallClock) -> Text {
  "{time_at(span.start, clock)}–{time_at(span.end, clock)}"
}

fn time_at(minute: Minute, clock: WallClock) -> Text {
  zone.format("%H:%M", clock.reading_at(minute)) + clock.suffix_at(minute)
}
