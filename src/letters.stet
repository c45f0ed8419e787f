// The words of each email. They describe the shift as it is when the email is sent, so one that's
// been held up can't tell someone to come in for a relay that has since been undone.
import zone
import ../share/lines
import ../share/spans { Minute, Span }
import ./account
import ./clashes
import ./cover
import ./local_hours { in_words, range, time_at }
import ./outlook { Outlook }
import ./state { Shift, State }

// The two kinds of clash read the same, but emails about a `posted_clash` have a limit. A `cut` is
// about the rest of a shift, since the early part may be over by the time that it's sent. A `leg`
// is about the part that a reopened leg became.
pub type Topic = posted | ready | decided | posted_clash | reopened_clash | cut | leg | moved

// Only this file says where an email's lines begin, so no job or name can pass for one of them.
pub type Line = Text where lines.is_one_line(it)

pub data Letter { subject: Line, paragraphs: List<Line> }

pub fn Letter.text(self) -> Text { @paragraphs.join("\n\n") }

// Returns none if there's no longer anything to say. Given the hours that the shift had when the
// email was queued, this speaks for every part that they've since become.
pub fn write(
  db: State,
  topic: Topic,
  shift_id: Str,
  reader_id: Str,
  now: Minute,
  queued_hours: Span? = none,
) -> Letter? {
  shift = try db.shifts.get(shift_id)
  span = queued_hours else shift.span
  if span.end <= now { return none }

  outlook = Outlook(db, shift_id, span, reader_id, now)
  is_open = shift.status is :open and not shift.has_started(now)
  is_owner = reader_id == shift.owner_id
  news = match topic {
    :posted if is_open => News("Cover wanted", "A coworker needs cover. Any hours help.")
    :ready if is_open and cover.is_complete(db, shift) => of_readiness(outlook)
    :leg if outlook.is_all_open() => of_leg(outlook, is_owner)
    :decided | :cut | :leg if is_owner => for_owner(outlook)
    :decided | :leg => for_helper(outlook)
    :moved => of_move(outlook)
    :posted_clash | :reopened_clash => try of_clash(db, outlook, now)
    :cut => of_cut(outlook)
    else => return none
  }

  sentences = news.opening + list_hours(outlook, news.listing) + news.closing
  day = zone.format("%A, %b %-d", outlook.clock.reading_at(span.start))
  how_much = if topic is :cut and outlook.runs_to_end {
    "The rest of "
  } else if outlook.extent is :some_parts {
    "Part of "
  } else {
    ""
  }

  owner = account.name_of(db, shift.owner_id)
  details = "{how_much}{owner}'s shift: {shift.job}, {day}, {range(span, outlook.clock)}"
  Letter {
    subject: "{news.subject}: {day}",
    paragraphs: [sentences.join(" "), details].map(it => lines.flatten(it)),
  }
}

// The reader's hours go between the opening sentences and the closing ones.
data News { subject: Text, opening: List<Text>, listing: Listing, closing: List<Text> = [] }

fn News.new(subject: Str, opening: Str, listing: Listing = :nothing) -> News {
  News { subject, opening: [opening], listing }
}

// ## The reader's hours

// The words in which an email lists its reader's hours. News of a decision only lists `nothing` if
// they have none, or if the shift is in one piece, so that the opening speaks for all of it.
type Listing = nothing | still_yours | also_yours | working | still_working | after_cut | after_leg

// Each of a helper's listings has all of their approved hours, and all that are on hold.
fn list_hours(outlook: Outlook, listing: Listing) -> List<Text> {
  Outlook { owners_hours, approved_hours, hours_on_hold, clock, .. } = outlook
  on_hold = Mention("Your hours on", hours_on_hold, after: " are on hold")
  mentions: List<Mention> = match listing {
    :nothing => []
    :still_yours => [Mention("Still yours:", owners_hours)]

    // This follows an opening which has said that the news's hours are the owner's.
    :also_yours => [Mention("Also yours:", outlook.outside(owners_hours))]
    :working => [Mention("You're working", approved_hours), on_hold]
    :still_working => [Mention("You're still working", approved_hours), on_hold]
    :after_cut => [
      Mention("Your hours on", outlook.outside(approved_hours), after: " stand"),
      Mention("You're working", outlook.inside(approved_hours)),
      on_hold,
    ]
    :after_leg => [on_hold, Mention("Your hours on", approved_hours, after: " stand")]
  }

  mentions
    .filter(it => not it.hours.is_empty())
    .map(it => "{it.before} {in_words(it.hours, clock)}{it.after}.")
}

// A sentence that names some hours. It's left out if there are none.
data Mention { before: Literal, hours: List<Span>, after: Literal }

fn Mention.new(before: Literal, take hours: List<Span>, after: Literal = "") -> Mention {
  Mention { before, hours, after }
}

// ## Each kind of news

fn of_readiness(outlook: Outlook) -> News {
  noun = if outlook.extent is :some_parts { "part" } else { "shift" }
  News("Ready to approve", "The offers now cover this whole {noun}.")
}

fn for_owner(outlook: Outlook) -> News {
  is_part = outlook.extent is :some_parts
  if outlook.owners_hours.is_empty() {
    covered = if is_part { "this part of your shift, so all of it is covered" } else { "all of it" }
    return News("Your shift is covered", "A manager has approved cover for {covered}.")
  }

  (subject, opening) = if outlook.parts.any(part => part.status is :covered(_)) {
    ("Part of your shift is covered", "A manager has approved cover for some of it.")
  } else {
    still_the_owners(is_open: outlook.parts[0].status is :open, is_part: is_part)
  }

  News(subject, opening, if outlook.extent is :whole_shift { :nothing } else { :still_yours })
}

// The subject and the opening, for hours that were either reopened or taken off the board.
fn still_the_owners(is_open: Bool, is_part: Bool) -> (Literal, Literal) {
  match (is_open, is_part) {
    (true, false) => ("Your shift was reopened", "It's yours again until a new relay is approved.")
    (true, true) =>
      ("Part of your shift was reopened", "This part is yours again until a new relay is approved.")
    (false, false) => ("Your shift is off the board", "It wasn't covered, so it stays with you.")
    (false, true) =>
      ("Part of your shift is off the board", "This part wasn't covered, so it stays with you.")
  }
}

fn for_helper(outlook: Outlook) -> News {
  if not outlook.inside(outlook.approved_hours).is_empty() {
    return News { subject: "Relay approved", opening: [], listing: :working }
  }

  has_legs = not outlook.approved_hours.is_empty()
  if not has_legs and outlook.hours_on_hold.is_empty() {
    return News("You aren't needed", "Thanks for offering. You aren't needed for this shift.")
  }

  if outlook.extent is :whole_shift {
    return News("Your hours are on hold", "This shift was reopened. Your offer still stands.")
  }

  opening = if not outlook.needs_reader() {
    "You aren't needed for this part."
  } else if outlook.parts.any(part => part.span == outlook.span) {
    "This part was reopened."
  } else {
    "Some of this shift is still open."
  }

  subject = if has_legs { "Your other hours stand" } else { "Your hours are on hold" }
  News(subject, opening, :still_working)
}

fn of_move(outlook: Outlook) -> News {
  var news = for_helper(outlook)
  news.subject = "A handover moved"
  news.opening.insert(0, "A handover moved.")
  news
}

// This is for a helper. The owner hears of a cut as they do of any decision.
fn of_cut(outlook: Outlook) -> News {
  Outlook { span, clock, .. } = outlook
  (from, until) = (time_at(span.start, clock), time_at(span.end, clock))
  (subject, when, reopened) = if outlook.runs_to_end {
    ("The rest of a shift was reopened", "from {from}", "the rest")
  } else {
    ("Some of a shift was reopened", "from {from} until {until}", "this part")
  }

  var news = News(subject, "This shift was reopened {when}.", :after_cut)
  if not outlook.needs_reader() { news.closing.push("You aren't needed for {reopened}.") }
  news
}

fn of_leg(outlook: Outlook, is_owner: Bool) -> News {
  var news = News(
    "Some of a shift was reopened",
    "This shift is open again on {in_words([outlook.span], outlook.clock)}.",
    if is_owner { :also_yours } else { :after_leg },
  )

  if is_owner {
    news.opening.push("Those hours are yours until a new relay is approved.")
  } else if not outlook.needs_reader() {
    news.opening.push("You aren't needed then.")
  }

  news
}

fn of_clash(db: State, outlook: Outlook, now: Minute) -> News? {
  open = outlook.parts.filter(part => part.status is :open)
  shared = open.flat_map(part => clashes.on(db, part, now)).map(clash => clash.span)
  if shared.is_empty() { return none }

  owner = account.name_of(db, open[0].owner_id)
  News("Due in two places", "{owner} is due in two places {in_words(shared, outlook.clock)}.")
}
