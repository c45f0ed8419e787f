// Putting a shift on the board, and taking it off.
import calls { Seen }
import time { Date, TimeOfDay }
import tzdata
import server/backend { Tx, User }
import server/private_rows { Private }
import ../share/spans { Minute, Span, minute_of }
import ./access
import ./local_hours
import ./notices
import ./state { Job, Note, Reason, Shift, State }

// The day and the times are on the workplace's clock.
pub data NewShift {
  job: Job,
  day: Date,
  starts: TimeOfDay,
  ends: TimeOfDay,
  note: Note = "",
  reason: Note = "",
}

// A date that's further ahead than this is most likely a mistyped year.
const furthest_ahead = 366 * 24 * 60

const needs_zone = "A manager has to set the workplace's time zone first."

// Returns the shift's id.
export mutation post(user: User, edit db: State, edit tx: Tx, new: NewShift) -> Text {
  access.check_on_team(user)
  zone = db.zone else fail calls.invalid(needs_zone)
  place = tzdata.load(zone) else fail calls.invalid(needs_zone)
  span = local_hours.span_of(place, new.day, new.starts, new.ends)
  check_hours(db, user.id, span, minute_of(tx.now))

  id = tx.new_id()
  db.shifts.insert(id, Shift { owner_id: user.id, job: new.job, note: new.note, span, zone })
  if not new.reason.is_blank() {
    db.reasons.insert(id, Private(user.id, Reason { text: new.reason }))
  }

  notices.tell(edit tx, db.subscribers.all().keys(), :posted, id)
  id
}

fn check_hours(db: State, owner_id: Str, span: Span, now: Minute) {
  if span.start <= now {
    fail calls.invalid("That time has already passed.", field: "starts")
  }

  if span.start - now > furthest_ahead {
    fail calls.invalid("That day is over a year ahead.", field: "day")
  }

  is_repeat = db.shifts_during(span).any(((_, other)) => {
    other.owner_id == owner_id and other.status is not :canceled and not other.is_missed(now)
  })

  if is_repeat {
    fail calls.invalid("You've already posted a shift at that time.")
  }
}

// A shift's hours as a page showed them. After a cut or a split, the same id has fewer.
pub data SeenHours { key id: Text, span: Span }

// The row stays, so that someone who had offered can see what became of it.
export mutation cancel(user: User, edit db: State, edit tx: Tx, seen: Seen<SeenHours>) {
  claim if succeeds { (old db).shifts.row(seen.value.id)?.span == seen.value.span }
  claim db.shifts.differs_only_at((old db).shifts, seen.value.id)

  id = seen.value.id
  shift = access.seen_shift_to(
    :cancel,
    db,
    user,
    seen,
    minute_of(tx.now),
    "it wasn't taken off the board",
  )
  db.shifts.put(id, Shift { ..shift, status: :canceled })
  notices.tell_of_decision(edit tx, id, shift)
}
