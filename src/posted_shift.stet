// A shift as it was posted, seen through all the parts that it has since become.
import ../share/relay
import ../share/spans { Minute, Span }
import ../share/wall_clock { WallClock }
import ./local_hours
import ./state { Shift, State }

// The parts are earliest first, with their ids. A shift that has never been cut or split is its own
// only part.
pub data PostedShift { span: Span, parts: List<(Text, Shift)> }

// The id may be that of any of its parts.
pub fn PostedShift.new(db: State, id: Text) -> PostedShift {
  var first_id = copy id
  while db.shifts.get(first_id)?.cut_from is some(whole_id) { first_id = whole_id }

  var parts = db.shifts.get_all([first_id]), done = 0
  while done < parts.size {
    parts.append(db.parts_taken_from(parts[done].0))
    done += 1
  }

  parts.sort_by(((_, part)) => part.span.start)
  PostedShift { span: parts[0].1.span.stretched_over(parts[parts.size - 1].1.span), parts }
}

pub fn PostedShift.clock(self) -> WallClock {
  local_hours.clock_for(local_hours.saved_zone(@parts[0].1.zone), @span)
}

// The parts that haven't ended.
pub fn PostedShift.remaining(self, now: Minute) -> List<Shift> {
  @parts.filter_map(((_, part)) => if part.has_ended(now) { none } else { some(part) })
}

// A helper's legs in the parts that haven't ended, earliest first.
pub fn PostedShift.approved_hours(self, helper_id: Str, now: Minute) -> List<Span> {
  legs = @parts.flat_map(((_, part)) => if part.has_ended(now) { [] } else { part.approved_legs() })
  relay.hours_of(helper_id, legs)
}

// The hours that were posted, for each of these shifts that's a part, by its id.
pub fn spans_of(db: State, shifts: [(Text, Shift)]) -> Map<Text, Span> {
  var found = Map<Text, Span>()
  for (id, shift) in shifts {
    if not shift.is_part() or found.has(id) { continue }
    posted = PostedShift(db, id)
    for (part_id, _) in posted.parts { found[part_id] = posted.span }
  }

  found
}
