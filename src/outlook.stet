// How a posted shift stands for one reader of an email. letters.stet puts this into words.
import ../share/relay
import ../share/spans { Minute, Span }
import ../share/wall_clock { WallClock }
import ./posted_shift { PostedShift }
import ./state { Shift, State }

// How much of the posted shift the news is about. `all_parts` is all of a shift that has been cut
// or split. That's still "the shift", but its parts may not stand alike, so an email has to list
// hours.
pub type Extent = whole_shift | all_parts | some_parts

// The three lists of hours are from every part that hasn't ended, and not just those that the news
// is about, since the reader may be due in any of them.
pub data Outlook {
  span: Span,  // the hours that the news is about
  extent: Extent,
  runs_to_end: Bool,
  parts: List<Shift>,  // those in `span` that haven't ended
  clock: WallClock,
  owners_hours: List<Span>,
  approved_hours: List<Span>,
  hours_on_hold: List<Span>,
}

pub fn Outlook.new(db: State, shift_id: Str, span: Span, reader_id: Str, now: Minute) -> Outlook {
  posted = PostedShift(db, shift_id)
  var parts = posted.remaining(now)

  // A part that was taken off the board stays with its owner too.
  owners_hours = parts.filter(part => part.status is not :covered(_)).map(part => part.span)

  // A part that has started can't be approved, so nobody is kept waiting for it.
  waiting = parts.filter(part => part.status is :open and not part.has_started(now))
  hours_on_hold = relay.hours_of(reader_id, waiting.flat_map(part => part.offers))

  parts.retain(part => span.contains(part.span))
  Outlook {
    span,
    extent: extent_of(span == posted.span, is_in_parts: posted.parts.size > 1),
    runs_to_end: span.end == posted.span.end,
    parts,
    clock: posted.clock(),
    owners_hours,
    approved_hours: posted.approved_hours(reader_id, now),
    hours_on_hold,
  }
}

table extent_of(has_all_hours: Bool, is_in_parts: Bool) -> Extent {
  true  | false => :whole_shift
  true  | true  => :all_parts
  false | _     => :some_parts
}

// Those of these hours that the news is about.
pub fn Outlook.inside(self, hours: [Span]) -> List<Span> { hours.filter(it => @span.contains(it)) }

pub fn Outlook.outside(self, hours: [Span]) -> List<Span> {
  hours.filter(it => not @span.contains(it))
}

// Whether all of the news's hours are open, and none is in a part that has ended.
pub fn Outlook.is_all_open(self) -> Bool {
  @parts.sum(part => if part.status is :open { part.span.length() } else { 0 }) == @span.length()
}

// Whether the reader works any of the news's hours, or has any of them on hold.
pub fn Outlook.needs_reader(self) -> Bool {
  (@approved_hours + @hours_on_hold).any(it => it.overlaps(@span))
}
