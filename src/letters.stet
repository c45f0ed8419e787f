// The words of each email. They describe the shift as it is when the email is sent, so one that's
// been held up can't tell someone to come in for a relay that has since been undone.
import tzdata
import zone { Zone }
import ../share/relay
import ../share/spans { Minute, Span, moment_of }
import ./account
import ./cover
import ./state { Shift, State }

pub type Topic = posted | ready | decided

pub data Letter { subject: Text, text: Text }

// Returns none if there's no longer anything to say.
pub fn write(db: State, topic: Topic, shift_id: Str, reader_id: Str, now: Minute) -> Letter? {
  shift = try db.shifts.get(shift_id)
  if shift.span.end <= now { return none }

  place = try tzdata.load(shift.zone)
  is_open = shift.status is :open and not shift.has_started(now)
  news = match topic {
    :posted if is_open => Letter("Cover wanted", "A coworker needs cover. Any hours help.")
    :ready if is_open and cover.is_complete(db, shift) =>
      Letter("Ready to approve", "The offers now cover this whole shift.")
    :decided if reader_id == shift.owner_id => for_owner(shift)
    :decided => for_helper(shift, reader_id, place)
    else => return none
  }

  day = place.format("%A, %b %-d", moment_of(shift.span.start))
  owner = account.name_of(db, shift.owner_id)
  Letter(
    "{news.subject}: {day}",
    "{news.text}\n\n{owner}'s shift: {shift.job}, {day}, {range(shift.span, place)}",
  )
}

fn Letter.new(subject: Str, text: Str) -> Letter { Letter { subject, text } }

fn for_owner(shift: Shift) -> Letter {
  match shift.status {
    :covered(_) => Letter("Your shift is covered", "A manager has approved cover for all of it.")
    :open => Letter("Your shift was reopened", "It's yours again until a new relay is approved.")
    :canceled => Letter("Your shift is off the board", "It wasn't covered, so it stays with you.")
  }
}

fn for_helper(shift: Shift, helper_id: Str, place: Zone) -> Letter {
  // Each leg has its own day, since one after midnight isn't on the shift's.
  legs = relay.hours_of(helper_id, shift.approved_legs()).map(leg => {
    "{place.format("%A", moment_of(leg.start))} {range(leg, place)}"
  })

  if not legs.is_empty() {
    return Letter("Relay approved", "You're working {legs.join(" and ")}.")
  }

  if shift.status is :open and shift.helper_ids().has(helper_id) {
    return Letter("Your hours are on hold", "This shift was reopened. Your offer still stands.")
  }

  Letter("You aren't needed", "Thanks for offering. You aren't needed for this shift.")
}

fn range(span: Span, place: Zone) -> Text {
  [span.start, span.end].map(minute => place.format("%H:%M", moment_of(minute))).join("–")
}
