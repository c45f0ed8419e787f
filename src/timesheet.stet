// A month's approved cover, for payroll.
import fields
import time { YearMonth }
import server/backend { Now, User }
import ../share/spans { Span, minute_of, moment_of }
import ../share/wall_clock { WallClock }
import ./access
import ./account
import ./local_hours
import ./roles { Role }
import ./state { State }

// One approved leg. The table sorts by `starts` and `minutes`.
pub data Entry {
  shift_id: Text,
  helper: Text,
  owner: Text,
  job: Text,
  span: Span,
  clock: WallClock,
  starts: Moment,
  minutes: Int,
}

pub Entry is fields.Fields

pub data Sheet { month: YearMonth, entries: List<Entry> }

// A leg belongs to the month that it starts in. With no month, this gives the current one.
export query of_month(user: User, db: State, now: Now, wanted: YearMonth?) -> Sheet {
  claim succeeds == (user.role >= Role.worker.rank())
  claim if succeeds {
    every entry in result.entries { may_be_listed(db, user, entry) }
  }

  month = wanted else local_hours.today(db, now).year_month()

  // No zone is a whole day from UTC, so this has every minute of the month in any of them.
  (from, until) = (month.first_day().start_of_day() - 24h, month.last_day().start_of_day() + 48h)
  var entries = List<Entry>()
  for (shift_id, shift) in access.shifts_since(db, user, minute_of(from)) {
    invariant every entry in entries { may_be_listed(db, user, entry) }

    if shift.span.start > minute_of(until) { break }
    if shift.status is not :covered(_) { continue }
    clock = local_hours.clock_for(local_hours.saved_zone(shift.zone), shift.span)
    for leg in shift.approved_legs() {
      invariant every entry in entries { may_be_listed(db, user, entry) }

      if not access.is_on_timesheet(user, leg.helper_id) { continue }
      if clock.day_at(leg.span.start).year_month() != month { continue }
      entries.push(Entry {
        shift_id,
        helper: account.name_of(db, leg.helper_id),
        owner: account.name_of(db, shift.owner_id),
        job: shift.job,
        span: leg.span,
        clock,
        starts: moment_of(leg.span.start),
        minutes: leg.span.length(),
      })
    }
  }

  Sheet { month, entries }
}

// Whether the entry is an approved leg at its true length, and is the user's unless they're a
// manager.
spec fn may_be_listed(db: State, user: User, entry: Entry) -> Bool {
  db.shifts.row(entry.shift_id) is some(shift) and any leg in shift.approved_legs() {
    entry.span == leg.span
      and entry.minutes == leg.span.end - leg.span.start
      and entry.helper == account.name_of(db, leg.helper_id)
      and (leg.helper_id == user.id or user.role >= Role.manager.rank())
  }
}
