import calls { Seen }
import time { YearMonth }
import server/access_test { Customer }
import server/scenarios { TestClient, anonymous, checkpoint, wait }
import server/two_worlds
import ../share/spans { Span, minute_of, moment_of }
import ./approvals
import ./main { play }
import ./offers
import ./people
import ./shifts { NewShift }
import ./timesheet
import ./scenes/steps {
  approve_now, choose_zone, cut_now, hours, move_now, new_shift, offer_hours, post_shift,
  reopen_leg_now, seen_by, split_now, take_off,
}
import ./scenes/users { invited, joined, signed_in }

// This fails if a user can see or change what's another's, or use what's only for staff. It finds
// each export by itself. What the app is meant to share is listed here.
test "each route keeps users apart" with scenarios {
  set_time_limit(5m)
  access_test.run(play_with_zone, set_up_users, [
    :shared("/_calls/account/join"),
    :shared("/_calls/reset/*"),
    :shared_reply("/_calls/board/*"),
    :shared_input("POST /_calls/board/parts", "id"),
    :shared_input("POST /_calls/board/leeways", "id"),
    :shared("/_calls/offers/*"),
    :shared("/_calls/workplace/time_zone"),
    :untested("/_calls/approvals/approve_covered"),  // See below.
    :untested("/_calls/approvals/reopen_leg"),
    :untested("/_calls/approvals/move_handover"),
  ])
}

// A request that only works once is only tried by everyone else if it's the set-up's last, so each
// kind of split has a test of its own, and so does a move.
test "approving the covered hours keeps users apart" with scenarios {
  set_time_limit(5m)
  access_test.run(play_with_zone, set_up_split, [
    :untested("/_calls/* except /_calls/approvals/approve_covered /_calls/timesheet/*"),
  ])
}

test "reopening a leg keeps users apart" with scenarios {
  set_time_limit(5m)
  access_test.run(play_with_zone, set_up_reopened_leg, [
    :untested("/_calls/* except /_calls/approvals/reopen_leg /_calls/timesheet/*"),
  ])
}

test "moving a handover keeps users apart" with scenarios {
  set_time_limit(5m)
  access_test.run(play_with_zone, set_up_move, [
    :untested("/_calls/* except /_calls/approvals/move_handover /_calls/timesheet/*"),
  ])
}

// The access test lets a `:shared` route send anything. This one plays a scene twice, changing only
// a secret, and fails if any route then sends an outsider something different.
test "only a manager can tell what a worker's email address is" with scenarios {
  set_time_limit(5m)
  two_worlds.run(play, worlds => {
    (admin, (bo, _)) = (signed_in("admin"), invited("bo"))
    choose_zone(admin, "UTC")
    _ = worlds.secretly_either(
      owner: admin,
      outsiders: [bo, anonymous()],
      () => admin.post_call(Server.people.invite("Ann", "ann@example.com", :worker)),
      () => admin.post_call(Server.people.invite("Ann", "amy@example.com", :worker)),
    )
    try_the_writes(bo)
  })
}

test "a coworker can't tell why someone can't make a shift, or whether they said" with scenarios {
  set_time_limit(5m)
  two_worlds.run(play, worlds => {
    ((ann, _), (bo, _)) = (invited("ann"), invited("bo"))
    choose_zone(signed_in("admin"), "UTC")
    shift = new_shift("Till", 9, 17)
    _ = worlds.secretly_either(
      owner: ann,
      outsiders: [bo, anonymous()],
      () => ann.post_call(Server.shifts.post(shift)),
      () => ann.post_call(Server.shifts.post(NewShift { ..shift, reason: "Dentist" })),
    )
    try_the_writes(bo)
  })
}

// The tests above can't make up a relay or a span by themselves.
fn try_the_writes(worker: TestClient) {
  take_off(worker, post_shift(worker, "Bar", 9, 17))
  seen = seen_by(worker, post_shift(worker, "Bar", 9, 17))
  _ = worker.post_call(Server.approvals.approve(Seen.of(seen)))
  _ = worker.post_call(Server.approvals.approve_covered(Seen.of(seen)))
  _ = worker.post_call(Server.approvals.reopen(Seen.of(seen)))
  _ = worker.post_call(Server.approvals.reopen_rest(Seen.of(seen), seen.span.start))
  _ = worker.post_call(Server.approvals.reopen_leg(Seen.of(seen), seen.span.start))
  _ = worker.post_call(
    Server.approvals.move_handover(Seen.of(seen), seen.span.start, seen.span.end)
  )

  theirs = post_shift(signed_in("admin"), "Bar", 9, 17)
  offer_hours(worker, theirs, 9, 17)
  worker.send(Server.offers.withdraw(theirs, hours(9, 17)))
}

// List what a lower role may use after `except`, so that a route that's added later is refused too.
const only_for_admins = """
  /_calls/people/* except /_calls/people/list /_calls/people/invite /_calls/people/withdraw
  /_calls/people/let_in /_calls/people/set_disabled
  """

const only_for_the_team = """
  /_calls/* except /_calls/account/* /_calls/reset/* /_calls/session /_calls/sign_out
  """

fn play_with_zone(scene: fn()) {
  play(() => {
    choose_zone(signed_in("admin"), "UTC") catch e { panic("the zone wasn't set: {e}") }
    scene()
  })
}

// This is called for each of two users, on one server. If the test can't make an export work, it
// prints a line to add here, and a release waits for that.
fn set_up_users(name: Str) -> Customer {
  (user, signed_out, admin) = (invited(name).0, joined("old-{name}"), signed_in("admin"))
  expect signed_out.post("/_calls/sign_out", "").status() == 204

  // Managers are emailed about everyone's shifts, so their names mustn't mark them as one user's.
  initial = name.first_bytes(1)
  ((manager, _), (leaver, leaver_id)) =
    (invited("manager-{initial}", :manager), invited("left-{initial}", :manager))
  newcomer = joined("new-{name}")

  // `leavers` aren't tried on the shared routes, so this manager has left already.
  (gone, gone_id) = invited("gone-{initial}", :manager)
  admin.send(Server.people.set_disabled(gone_id, true))

  // The zone is set already, and saving it unchanged is a request that works every time.
  choose_zone(admin, "UTC")
  for start in [6, 10, 14] {
    id = post_shift(user, "{name}'s till", start, start + 4)
    offer_hours(manager, id, start, start + 4)
    if start == 6 { manager.send(Server.offers.withdraw(id, hours(6, 10))) }
    if start == 14 { approve_now(admin, id) }
  }

  // The user and the leaver each cover a shift for the other, which gives both a timesheet.
  for (owner, helper, start) in [(user, leaver, 18), (leaver, user, 22)] {
    id = post_shift(owner, "{name}'s bar", start, start + 4)
    offer_hours(helper, id, start, start + 4)
    approve_now(admin, id)
  }

  expect user.send(Server.timesheet.of_month(YearMonth.parse("2027-03"))).entries.size == 1

  // Only a shift that's under way can be cut.
  soon = minute_of(Moment.from_ms(checkpoint().at)) + 2
  (starts, ends) = (time.time_of_day(moment_of(soon)), time.time_of_day(moment_of(soon + 120)))
  today = NewShift { job: "{name}'s van", day: time.date(moment_of(soon)), starts, ends }
  van = user.send(Server.shifts.post(today))
  manager.send(Server.offers.add(van, Span { start: soon, end: soon + 120 }))
  approve_now(admin, van)
  wait(2m)
  _ = cut_now(admin, van, soon + 60)

  Customer {
    people: [user],
    staff: [copy admin, copy manager],  // They may see every user's data.
    staff_only: [
      "/_calls/approvals/*", "/_calls/people/*", "/_calls/workplace/set_time_zone",
      "/_calls/workplace/time_zones",
    ],
    refused: [
      (signed_out, "/_calls/account/my_name"),
      (newcomer, only_for_the_team),
      (gone, only_for_the_team),
      (manager, only_for_admins),
    ],
    leavers: [(leaver, admin.new_call(Server.people.set_disabled(leaver_id, true)))],
  }
}

fn set_up_split(name: Str) -> Customer {
  customer = set_up_users(name)
  id = post_shift(customer.people[0], "{name}'s stock", 30, 34)
  offer_hours(customer.staff[1], id, 30, 32)
  split_now(customer.staff[0], id)
  customer
}

fn set_up_reopened_leg(name: Str) -> Customer {
  customer = set_up_users(name)
  id = post_shift(customer.people[0], "{name}'s stock", 30, 34)
  offer_hours(customer.staff[1], id, 30, 34)
  approve_now(customer.staff[0], id)
  _ = reopen_leg_now(customer.staff[0], id, hours(30, 34).start)
  customer
}

fn set_up_move(name: Str) -> Customer {
  customer = set_up_users(name)
  id = post_shift(customer.people[0], "{name}'s stock", 30, 34)
  offer_hours(customer.staff[1], id, 30, 33)
  offer_hours(invited("helper-{name.first_bytes(1)}").0, id, 31, 34)
  approve_now(customer.staff[0], id)
  move_now(customer.staff[0], id, hours(30, 33).end, hours(30, 32).end)
  customer
}
