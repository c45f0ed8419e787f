// The workplace's time zone. Hours are typed and shown in it, whatever a person's device says,
// since someone who can't make a shift may well be abroad.
import calls { Edit }
import time { Date }
import tzdata
import server/backend { Now, Staff, User }
import ../share/spans { minute_of }
import ./access
import ./local_hours
import ./state { State }

export query time_zone(user: User, db: State) -> Text? {
  access.check_on_team(user)
  db.zone
}

export query today(user: User, db: State, now: Now) -> Date {
  access.check_on_team(user)
  local_hours.today(db, now)
}

export query time_zones(_: Staff) -> List<Text> { tzdata.names() }

export mutation set_time_zone(_: Staff, edit db: State, now: Now, change: Edit<Text?>) -> Text? {
  name = change.over(db.zone) else ""
  if db.zone == name { return name }
  if tzdata.load(name) is none { fail calls.invalid("That isn't a time zone.") }

  // With shifts in two zones on the board, two that look simultaneous might not clash.
  if not db.shifts_ending_after(minute_of(now)).is_empty() {
    fail calls.invalid("The time zone can't change while there are shifts on the board.")
  }

  db.zone = name
  name
}
