// The words of each email. They describe the shift as it is when the email is sent, so one that's
// been held up can't tell someone to come in for a relay that has since been undone.
import zone
import ../share/lines
import ../share/relay
import ../share/spans { Minute, Span }
import ../share/wall_clock { WallClock }
import ./account
import ./clashes
import ./cover
import ./local_hours { in_words, range, time_at }
import ./posted_shift { PostedShift }
import ./state { Shift, State }

// The two kinds of clash read the same, but emails about a `posted_clash` have a limit. A `cut` is
// about the rest of a shift, since the early part may be over by the time that it's sent. A `leg`
// is about the part that a reopened leg became.
pub type Topic = posted | ready | decided | posted_clash | reopened_clash | cut | leg | moved

// Only this file says where an email's lines begin, so no job or name can pass for one of them.
pub type Line = Text where lines.is_one_line(it)

pub data Letter { subject: Line, paragraphs: List<Line> }

pub fn Letter.text(self) -> Text { @paragraphs.join("\n\n") }

// Returns none if there's no longer anything to say. Given the hours that the shift had when the
// email was queued, this speaks for every part that they've since become.
pub fn write(
  db: State,
  topic: Topic,
  shift_id: Str,
  reader_id: Str,
  now: Minute,
  queued_hours: Span? = none,
) -> Letter? {
  shift = try db.shifts.get(shift_id)
  span = queued_hours else shift.span
  if span.end <= now { return none }

  outlook = Outlook(db, shift_id, span, now)
  is_open = shift.status is :open and not shift.has_started(now)
  is_owner = reader_id == shift.owner_id
  news = match topic {
    :posted if is_open => News("Cover wanted", "A coworker needs cover. Any hours help.")
    :ready if is_open and cover.is_complete(db, shift) =>
      News("Ready to approve", "The offers now cover this whole {outlook.noun()}.")
    :leg if outlook.is_all_open() => of_leg(outlook, reader_id, is_owner)
    :decided | :cut | :leg if is_owner => for_owner(outlook)
    :decided | :leg => for_helper(outlook, reader_id)
    :moved => News("A handover moved", "A handover moved. {for_helper(outlook, reader_id).text}")
    :posted_clash | :reopened_clash => try of_clash(db, outlook)
    :cut => of_cut(outlook, reader_id)
    else => return none
  }

  day = zone.format("%A, %b %-d", outlook.clock.reading_at(span.start))
  extent = if topic is :cut and outlook.runs_to_end() {
    "The rest of "
  } else if span != outlook.posted {
    "Part of "
  } else {
    ""
  }

  owner = account.name_of(db, shift.owner_id)
  details = "{extent}{owner}'s shift: {shift.job}, {day}, {range(span, outlook.clock)}"
  Letter {
    subject: "{news.subject}: {day}",
    paragraphs: [news.text, details].map(it => lines.flatten(it)),
  }
}

// The news is about `span`, which may be just some of the hours that were `posted`. `parts` has all
// of those that haven't ended, since the reader may be due in any of them.
data Outlook {
  span: Span,
  posted: Span,
  parts: List<Shift>,
  is_split: Bool,
  clock: WallClock,
  now: Minute,
}

fn Outlook.new(db: State, shift_id: Str, span: Span, now: Minute) -> Outlook {
  posted = PostedShift(db, shift_id)
  Outlook {
    span,
    posted: posted.span,
    parts: posted.remaining(now),
    is_split: posted.parts.size > 1,
    clock: posted.clock(),
    now,
  }
}

fn Outlook.inside(self) -> List<Shift> { @parts.filter(part => @span.contains(part.span)) }

fn Outlook.outside(self) -> List<Shift> { @parts.filter(part => not @span.contains(part.span)) }

// Whether all of the news's hours are open, and none is in a part that has ended.
fn Outlook.is_all_open(self) -> Bool {
  @inside().sum(part => if part.status is :open { part.span.length() } else { 0 }) == @span.length()
}

fn Outlook.noun(self) -> Literal {
  if @span == @posted { "shift" } else { "part" }
}

fn Outlook.runs_to_end(self) -> Bool { @span.end == @posted.end }

// As in " Still yours: Tuesday 13:00–17:00.", or nothing if there are no such hours.
fn Outlook.sentence(self, before: Str, spans: [Span], after: Str = "") -> Text {
  if spans.is_empty() { "" } else { " {before} {in_words(spans, @clock)}{after}." }
}

// A part that has started can't be approved, so nobody is kept waiting for it.
fn Outlook.hours_on_hold(self, helper_id: Str) -> List<Span> {
  waiting = @parts.filter(part => part.status is :open and not part.has_started(@now))
  relay.hours_of(helper_id, waiting.flat_map(part => part.offers))
}

fn Outlook.on_hold(self, helper_id: Str) -> Text {
  @sentence("Your hours on", @hours_on_hold(helper_id), after: " are on hold")
}

// The hours that a helper works, and those that are on hold.
fn Outlook.plans_for(self, helper_id: Str) -> List<Span> {
  approved_hours(@parts, helper_id) + @hours_on_hold(helper_id)
}

fn Outlook.needs(self, helper_id: Str) -> Bool {
  @plans_for(helper_id).any(it => it.overlaps(@span))
}

data News { subject: Text, text: Text }

fn News.new(subject: Str, text: Str) -> News { News { subject, text } }

fn for_owner(outlook: Outlook) -> News {
  (inside, own) = (outlook.inside(), owners_hours(outlook.parts))
  is_whole = outlook.span == outlook.posted
  if own.is_empty() {
    extent = if is_whole { "all of it" } else { "this part of your shift, so all of it is covered" }
    return News("Your shift is covered", "A manager has approved cover for {extent}.")
  }

  still_yours = if outlook.is_split { outlook.sentence("Still yours:", own) } else { "" }
  if inside.any(part => part.status is :covered(_)) {
    text = "A manager has approved cover for some of it.{still_yours}"
    return News("Part of your shift is covered", text)
  }

  (yours, it, it_is) = if is_whole {
    ("Your shift", "It", "It's")
  } else {
    ("Part of your shift", "This part", "This part is")
  }

  if inside[0].status is :open {
    News("{yours} was reopened", "{it_is} yours again until a new relay is approved.{still_yours}")
  } else {
    News("{yours} is off the board", "{it} wasn't covered, so it stays with you.{still_yours}")
  }
}

fn for_helper(outlook: Outlook, helper_id: Str) -> News {
  (legs, on_hold) = (approved_hours(outlook.parts, helper_id), outlook.on_hold(helper_id))
  if legs.any(leg => leg.overlaps(outlook.span)) {
    return News("Relay approved", "You're working {in_words(legs, outlook.clock)}.{on_hold}")
  }

  if outlook.plans_for(helper_id).is_empty() {
    return News("You aren't needed", "Thanks for offering. You aren't needed for this shift.")
  }

  if not outlook.is_split {
    return News("Your hours are on hold", "This shift was reopened. Your offer still stands.")
  }

  lead = if not outlook.needs(helper_id) {
    "You aren't needed for this part."
  } else if outlook.inside().any(part => part.span == outlook.span) {
    "This part was reopened."
  } else {
    "Some of this shift is still open."
  }

  subject = if legs.is_empty() { "Your hours are on hold" } else { "Your other hours stand" }
  News(subject, "{lead}{outlook.sentence("You're still working", legs)}{on_hold}")
}

fn of_cut(outlook: Outlook, helper_id: Str) -> News {
  var text = "This shift was reopened from {time_at(outlook.span.start, outlook.clock)}"
  text += if outlook.runs_to_end() {
    "."
  } else {
    " until {time_at(outlook.span.end, outlook.clock)}."
  }

  text += outlook.sentence(
    "Your hours on",
    approved_hours(outlook.outside(), helper_id),
    after: " stand",
  )
  text += outlook.sentence("You're working", approved_hours(outlook.inside(), helper_id))
  text += outlook.on_hold(helper_id)

  (subject, reopened) = if outlook.runs_to_end() {
    ("The rest of a shift was reopened", "the rest")
  } else {
    ("Some of a shift was reopened", "this part")
  }

  if not outlook.needs(helper_id) { text += " You aren't needed for {reopened}." }
  News(subject, text)
}

fn of_leg(outlook: Outlook, reader_id: Str, is_owner: Bool) -> News {
  var text = "This shift is open again on {in_words([outlook.span], outlook.clock)}."
  if is_owner {
    text += " Those hours are yours until a new relay is approved."
    text += outlook.sentence("Also yours:", owners_hours(outlook.outside()))
  } else {
    if not outlook.needs(reader_id) { text += " You aren't needed then." }
    text += outlook.on_hold(reader_id)
    text += outlook.sentence(
      "Your hours on",
      approved_hours(outlook.parts, reader_id),
      after: " stand",
    )
  }

  News("Some of a shift was reopened", text)
}

fn of_clash(db: State, outlook: Outlook) -> News? {
  open = outlook.inside().filter(part => part.status is :open)
  shared = open.flat_map(part => clashes.on(db, part, outlook.now)).map(clash => clash.span)
  if shared.is_empty() { return none }

  owner = account.name_of(db, open[0].owner_id)
  News("Due in two places", "{owner} is due in two places {in_words(shared, outlook.clock)}.")
}

fn approved_hours(parts: [Shift], helper_id: Str) -> List<Span> {
  relay.hours_of(helper_id, parts.flat_map(part => part.approved_legs()))
}

// A part that was taken off the board stays with its owner too.
fn owners_hours(parts: [Shift]) -> List<Span> {
  parts.filter(part => part.status is not :covered(_)).map(part => part.span)
}
