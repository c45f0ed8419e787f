// These tests break each rule on purpose. The mutations never do, so nothing else would notice if
// a rule were weakened or removed.

fn shift_of(owner_id: Str) -> Shift {
  Shift { owner_id, job: "Till", note: "", span: Span { start: 100, end: 200 }, zone: "UTC" }
}

fn piece(helper_id: Str, start: Int, end: Int) -> Piece {
  Piece { helper_id, span: Span { start, end } }
}

fn offered(offers: List<Piece>) -> Shift { Shift { ..shift_of("ann"), offers } }

// Returns the rule that this edit breaks, if any, starting from a State in which Bo has offered
// to take the whole of Ann's shift.
fn broken_rule(user_id: Str, role: Role = :worker, make_edit: fn(edit State)) -> Text? {
  var before = State { zone: "UTC" }
  before.shifts.insert("open", offered([piece("bo", 100, 200)]))
  broken_from(before, user_id, role, make_edit)
}

fn broken_from(
  before: State,
  user_id: Str,
  role: Role,
  now: Moment = Moment.epoch(),
  make_edit: fn(edit State),
) -> Text? {
  var after = copy before, tx = saved_state.fake_tx(user_id, now, role.rank())
  make_edit(edit after)
  saved_state.run_rules(before, after, edit tx)
  tx.broken_rule.map(rule => "{rule.text()}")
}

test "only a manager can set someone else's name" {
  expect broken_rule("ann", db => db.names.put("ann", "Ann")) is none
  expect broken_rule("bo", db => db.names.put("ann", "Ann")) is not none
  expect broken_rule("bo", :manager, db => db.names.put("ann", "Ann")) is none
}

test "nobody posts a shift in someone else's name" {
  expect broken_rule("bo", db => db.shifts.put("new", shift_of("bo"))) is none
  expect broken_rule("bo", db => db.shifts.put("new", shift_of("ann")))
    == "nobody posts a shift in someone else's name"
}

test "nobody swamps the board, even with shifts that they take off again" {
  var before = State { zone: "UTC" }
  status = each(Status.open, Status.canceled)
  for i in 0..999 { before.shifts.put("{i}", Shift { ..shift_of("bo"), status }) }
  expect broken_from(before, "bo", :worker, db => db.shifts.put("new", shift_of("bo"))) is none

  before.shifts.put("last", shift_of("bo"))
  expect broken_from(before, "bo", :worker, db => db.shifts.put("new", shift_of("bo")))
    == "You can have up to 1,000 shifts, including recent ones and any that were taken off."
  expect broken_from(before, "cy", :worker, db => db.shifts.put("new", shift_of("cy"))) is none
  taken_off = Shift { ..shift_of("bo"), status: :canceled }
  expect broken_from(before, "bo", :worker, db => db.shifts.put("last", taken_off)) is none

  // They stop counting 30 days after they started.
  later = Shift { ..shift_of("bo"), span: Span { start: 50_000, end: 50_100 } }
  now = spans.moment_of(100) + each(720h, 720h + 1m)
  broken = broken_from(before, "bo", :worker, now: now, db => db.shifts.put("new", later))
  expect (broken is none) == (now > spans.moment_of(100) + 720h)
}

test "only the team can change the board" {
  expect broken_rule("bo", :newcomer, db => db.shifts.put("new", shift_of("bo")))
    == "only the team can change the board"
}

test "only a manager sets the time zone" {
  expect broken_from(State {}, "mia", :manager, db => { db.zone = "UTC" }) is none
  expect broken_from(State {}, "ann", :worker, db => { db.zone = "UTC" })
    == "only a manager sets the time zone"
}

test "the shifts on the board are in the workplace's time zone" {
  rule = "the shifts on the board are in the workplace's time zone"
  abroad = Shift { ..shift_of("bo"), zone: "Asia/Tokyo" }
  expect broken_rule("bo", db => db.shifts.put("new", abroad)) == rule
  expect broken_rule("mia", :manager, db => { db.zone = "Asia/Tokyo" }) == rule
}

// The same as `broken_rule`, for an edit of the open shift.
fn broken_by_edit(user_id: Str, role: Role = :worker, make_edit: fn(edit Shift)) -> Text? {
  broken_rule(user_id, role, db => { _ = db.shifts.update("open", shift => make_edit(edit shift)) })
}

test "an edit changes none of a shift's owner, hours, job, note and zone" {
  rule = "a shift keeps its owner, job, note and zone, and only a cut or a split changes its hours"
  (user_id, role) = each(("ann", Role.worker), ("cy", Role.worker), ("mia", Role.manager))
  expect broken_by_edit(user_id, role, shift => { shift.span.end = 300 }) == rule
  expect broken_by_edit(user_id, role, shift => { shift.job = "Bar" }) == rule
  expect broken_by_edit(user_id, role, shift => { shift.note = "Bring keys" }) == rule
  expect broken_by_edit("cy", shift => { shift.owner_id = "cy" }) == rule
  expect broken_rule(user_id, role, db => db.shifts.remove("open")) == rule

  // The rule about the workplace's zone would allow this one.
  var before = State { zone: "Asia/Tokyo" }
  before.shifts.put("open", shift_of("ann"))
  moved = Shift { ..shift_of("ann"), zone: "Asia/Tokyo" }
  expect broken_from(before, user_id, role, db => db.shifts.put("open", moved)) == rule
}

const deadline_rule = "only a cut or a split changes a shift that has started"

test "a shift isn't posted or edited once it has started" {
  started = Shift { ..shift_of("ann"), span: Span { start: 0, end: 60 } }
  expect broken_rule("ann", db => db.shifts.put("new", started)) == deadline_rule
}

test "an offer is its helper's, though a manager may remove it" {
  rule = "an offer is its helper's, though a manager may remove it"
  expect broken_by_edit("cy", shift => shift.offers.push(piece("cy", 100, 150))) is none
  expect broken_by_edit("ann", shift => shift.offers.push(piece("cy", 100, 150))) == rule
  expect broken_by_edit("mia", :manager, shift => shift.offers.push(piece("cy", 100, 150))) == rule
  expect broken_by_edit("bo", shift => shift.offers.clear()) is none
  expect broken_by_edit("mia", :manager, shift => shift.offers.clear()) is none
  expect broken_by_edit("ann", shift => shift.offers.clear()) == rule
}

test "one helper's offers never touch" {
  first = piece("bo", 100, 150)
  expect broken_by_edit("bo", shift => { shift.offers = [first, piece("bo", 151, 200)] }) is none

  second = each(first, piece("bo", 120, 130), piece("bo", 150, 200))
  expect broken_by_edit("bo", shift => { shift.offers = [first, second] })
    == "one helper's offers never touch"
}

fn covered_by(legs: List<Piece>) -> Status {
  :covered(Approval { legs, manager_id: "mia", at: Moment.epoch() })
}

test "only a manager changes who covers a shift" {
  status = covered_by([piece("bo", 100, 200)])
  expect broken_by_edit("mia", :manager, shift => { shift.status = status }) is none
  expect broken_by_edit(each("ann", "bo"), shift => { shift.status = status })
    == "only a manager changes who covers a shift"
}

test "an approved relay covers each minute once, within its offers" {
  status = each(
    covered_by([]),
    covered_by([piece("bo", 100, 199)]),
    covered_by([piece("bo", 100, 151), piece("bo", 150, 200)]),
    covered_by([piece("cy", 100, 200)]),
  )
  expect broken_by_edit("mia", :manager, shift => { shift.status = status })
    == "an approved relay covers each minute once, within its offers"
}

test "nobody covers two shifts at the same time" {
  start = each(199, 200)
  legs: List<Piece> = [piece("mia", 100, 200), piece("mia", start, 300)]
  var before = State {}
  for i, leg in legs {
    before.shifts.put("{i}", Shift { ..shift_of("ann"), span: leg.span, offers: [leg] })
  }

  broken = broken_from(before, "mia", :manager, db => {
    for i, leg in legs {
      _ = db.shifts.update("{i}", shift => { shift.status = covered_by([leg]) })
    }
  })

  expect (broken else "")
    == (if start == 199 { "nobody covers two shifts at the same time" } else { "" })
}

test "nobody is given cover during an open shift of their own" {
  (start, status) = (each(199, 200), each(Status.open, Status.canceled))
  var before = State {}
  before.shifts.put("open", offered([piece("bo", 100, 200)]))
  before.shifts.put("bo's", Shift { ..shift_of("bo"), span: Span { start, end: 300 }, status })

  broken = broken_from(before, "mia", :manager, db => {
    _ = db.shifts.update("open", shift => { shift.status = covered_by([piece("bo", 100, 200)]) })
  })

  if start == 199 and status is :open {
    expect broken == "nobody is given cover during an open shift of their own"
  } else {
    expect broken is none
  }
}

test "only its owner or a manager takes a shift down" {
  expect broken_by_edit("ann", shift => { shift.status = :canceled }) is none
  expect broken_by_edit("mia", :manager, shift => { shift.status = :canceled }) is none
  expect broken_by_edit("bo", shift => { shift.status = :canceled })
    == "only its owner or a manager takes a shift down"
}

// The same as `broken_rule`, for a change to the status of Ann's shift.
fn broken_by_status(user_id: Str, role: Role, from: Status, to: Status) -> Text? {
  shift = offered([piece("bo", 100, 200), piece("cy", 100, 200)])
  var before = State {}
  before.shifts.put("ann's", Shift { ..shift, status: from })
  broken_from(before, user_id, role, db => db.shifts.put("ann's", Shift { ..shift, status: to }))
}

const order_rule =
  "a shift is posted open, stays off the board, and has to be reopened unless one handover moves"

test "a shift is posted open, is only decided while it's open, and stays off the board" {
  (by_bo, by_cy) = (covered_by([piece("bo", 100, 200)]), covered_by([piece("cy", 100, 200)]))
  expect broken_by_status("mia", :manager, by_bo, :open) is none
  expect broken_by_status("ann", :worker, :canceled, :open) == order_rule
  expect broken_by_status("mia", :manager, :canceled, each(Status.open, by_bo)) == order_rule
  expect broken_by_status("mia", :manager, by_bo, each(Status.canceled, by_cy)) == order_rule

  never_open = Shift { ..shift_of("bo"), status: :canceled }
  expect broken_rule("bo", db => db.shifts.put("new", never_open)) == order_rule
}

test "only a manager undoes an approval" {
  expect broken_by_status(each("ann", "bo"), :worker, covered_by([piece("bo", 100, 200)]), :open)
    == "only a manager changes who covers a shift"
}

test "an approval says who gave it, and when" {
  rule = "an approval says who gave it, and when"
  given = Approval { legs: [piece("bo", 100, 200)], manager_id: "mia", at: Moment.epoch() }
  forged = each(Approval { ..given, manager_id: "max" }, Approval { ..given, at: given.at + 1s })
  expect broken_by_status("mia", :manager, :open, :covered(given)) is none
  expect broken_by_status("mia", :manager, :open, :covered(forged)) == rule

  // Nor can someone put their own name to one that has been given.
  expect broken_by_status(
    "ann",
    :worker,
    :covered(given),
    :covered(Approval { ..given, manager_id: "ann" }),
  ) == order_rule
}

test "only its owner writes a reason" {
  anns = Private("ann", Reason { text: "Dentist" })
  expect broken_rule("ann", db => db.reasons.put("open", anns)) is none
  expect broken_rule("mia", :manager, db => db.reasons.put("open", anns))
    == "only its owner writes a reason"
  expect broken_rule("bo", db => db.reasons.put("open", Private("bo", Reason { text: "Beach" })))
    == "only its owner writes a reason"

  var before = State {}
  before.shifts.put("open", shift_of("ann"))
  before.reasons.put("open", anns)
  expect broken_from(before, "mia", :manager, db => db.reasons.remove("open"))
    == "only its owner writes a reason"
}

test "nobody switches someone else's emails" {
  expect broken_rule("bo", db => db.subscribers.put("ann", Moment.epoch()))
    == "nobody switches someone else's emails"
}

// ## Cuts

const split_rule = "only a manager cuts or splits a shift, and its parts are exactly what it was"

// Bo is on Ann's shift until minute 150, and then Cy.
fn under_way() -> State {
  legs: List<Piece> = [piece("bo", 100, 150), piece("cy", 150, 200)]
  var db = State { zone: "UTC" }
  db.shifts.put("till", Shift { ..offered(legs), status: covered_by(legs) })
  db.reasons.put("till", Private("ann", Reason { text: "Dentist" }))
  db
}

// Returns the rule that's broken by cutting that shift at minute 160, and then making this edit.
fn broken_by_cut(
  before: State,
  role: Role = :manager,
  minute: Minute = 120,
  spoil: fn(edit State),
) -> Text? {
  legs: List<Piece> = [piece("bo", 100, 150), piece("cy", 150, 160)]
  early = Shift { ..offered(legs), span: Span { start: 100, end: 160 }, status: covered_by(legs) }
  rest = Shift { ..offered([piece("cy", 160, 200)]), span: Span { start: 160, end: 200 } }
  broken_from(before, "max", role, now: spans.moment_of(minute), db => {
    db.shifts.put("till", Shift { ..early, rest_id: "rest" })
    db.shifts.put("rest", Shift { ..rest, cut_from: "till" })
    db.reasons.put("rest", Private("ann", Reason { text: "Dentist" }))
    spoil(edit db)
  })
}

test "only a manager cuts a shift, while it's under way and at a minute that hasn't begun" {
  expect broken_by_cut(under_way(), minute: each(100, 159), _ => {}) is none
  expect broken_by_cut(under_way(), minute: each(99, 160), _ => {}) == split_rule
  expect broken_by_cut(under_way(), role: :worker, _ => {}) == split_rule
}

test "a cut loses no minute, doubles none, and changes nothing else" {
  slip = each(0..13)
  expect broken_by_cut(under_way(), db => {
    var early = db.shifts.get("till") else never, rest = db.shifts.get("rest") else never
    match slip {
      0 => rest.span.start = 159
      1 => rest = Shift { ..rest, span: Span { start: 161, end: 200 }, offers: [] }
      2 => rest.span.end = 201
      3 => rest.owner_id = "max"
      4 => rest.job = "Bar"
      5 => rest.offers.push(piece("bo", 160, 200))
      6 => rest.status = covered_by(rest.offers)
      7 => early.status = covered_by([piece("cy", 100, 160)])
      8 => early.status = :open
      9 => early.offers.push(piece("max", 100, 160))
      10 => db.shifts.put("second rest", rest)
      11 => db.reasons.put("rest", Private("ann", Reason { text: "Beach" }))
      else => db.reasons.remove("rest")
    }

    db.shifts.put("till", early)
    db.shifts.put("rest", rest)
  }) == split_rule
}

test "neither half of a cut comes without the other" {
  before = under_way()
  whole = before.shifts.get("till") else never
  expect broken_by_cut(before, db => db.shifts.remove("rest")) == split_rule
  expect broken_by_cut(before, db => db.shifts.put("till", whole)) == split_rule
}

test "neither the limit of 1,000 shifts nor a helper's own open shift prevents a cut" {
  var before = under_way()
  for i in 0..1000 { before.shifts.put("{i}", shift_of("ann")) }
  before.shifts.put("cy's", shift_of("cy"))
  expect broken_by_cut(before, _ => {}) is none
}

// ## Splits

// Bo, Cy and Di have each offered some of Ann's shift, and may have been approved.
const thirds: List<Piece> = [piece("bo", 100, 130), piece("cy", 130, 170), piece("di", 170, 200)]

fn unsplit(status: Status) -> State {
  var db = under_way()
  db.shifts.put("till", Shift { ..offered(thirds), status })
  db
}

// Returns the rule that's broken by leaving just Cy's third open, and then making this edit.
fn broken_by_split(
  before: State,
  user_id: Str = "mia",
  role: Role = :manager,
  minute: Minute = 0,
  spoil: fn(edit State),
) -> Text? {
  broken_from(before, user_id, role, now: spans.moment_of(minute), db => {
    for i, id in ["till", "gap", "last"] {
      status = if i == 1 { Status.open } else { covered_by([thirds[i]]) }
      part = Shift { ..offered([thirds[i]]), span: thirds[i].span, status }
      db.shifts.put(
        id,
        if i == 0 { Shift { ..part, rest_id: "gap" } } else { Shift { ..part, cut_from: "till" } },
      )
      db.reasons.put(id, Private("ann", Reason { text: "Dentist" }))
    }

    spoil(edit db)
  })
}

test "only a manager splits a shift, before it starts or at a leg that hasn't begun" {
  (open, covered) = (unsplit(:open), unsplit(covered_by(thirds)))
  expect broken_by_split(open, _ => {}) is none
  expect broken_by_split(covered, user_id: "max", minute: each(0, 129), _ => {}) is none
  expect broken_by_split(open, minute: 100, _ => {}) == split_rule
  expect broken_by_split(covered, minute: 130, _ => {}) == split_rule
  expect broken_by_split(unsplit(:canceled), _ => {}) == split_rule
  expect broken_by_split(each(open, covered), role: :worker, _ => {}) == split_rule
}

test "a split loses no minute, doubles none, and changes nothing else" {
  (before, slip) = (unsplit(each(Status.open, covered_by(thirds))), each(0..9))
  expect broken_by_split(before, db => {
    var gap = db.shifts.get("gap") else never
    match slip {
      0 => gap.span.end = 171
      1 => gap = Shift { ..gap, span: Span { start: 130, end: 169 }, offers: [] }
      2 => gap.note = "Bring keys"
      3 => gap.offers.push(piece("bo", 130, 140))
      4 => gap.status = :canceled
      5 => db.shifts.put("second gap", gap)
      6 => db.shifts.remove("last")
      7 => db.shifts.put("till", before.shifts.get("till") else never)
      else => db.reasons.remove("last")
    }

    db.shifts.put("gap", gap)
  }) == split_rule
}

test "a reopened leg leaves the approval of the others as it was" {
  resigned = Approval { legs: [thirds[2]], manager_id: "max", at: Moment.epoch() }
  expect broken_by_split(unsplit(covered_by(thirds)), user_id: "max", db => {
    _ = db.shifts.update("last", last => { last.status = :covered(resigned) })
  }) == split_rule
}

test "the covered parts of an open shift are held to the rules of any approval" {
  expect broken_by_split(unsplit(:open), user_id: "max", _ => {})
    == "an approval says who gave it, and when"
  expect broken_by_split(unsplit(:open), db => {
    _ = db.shifts.update("last", last => { last.status = covered_by([piece("di", 171, 200)]) })
  }) == "an approved relay covers each minute once, within its offers"

  var before = unsplit(:open)
  before.shifts.put("other", shift_of("di"))
  expect broken_by_split(before, _ => {})
    == "nobody is given cover during an open shift of their own"

  legs: List<Piece> = [piece("di", 100, 200)]
  before.shifts.put("other", Shift { ..offered(legs), status: covered_by(legs) })
  expect broken_by_split(before, _ => {}) == "nobody covers two shifts at the same time"
}

test "a helper's own open shift doesn't prevent the reopening of another's leg" {
  var before = unsplit(covered_by(thirds))
  before.shifts.put("di's", shift_of("di"))
  expect broken_by_split(before, _ => {}) is none
}

test "the limit of 1,000 shifts doesn't prevent a split" {
  var before = unsplit(each(Status.open, covered_by(thirds)))
  for i in 0..999 { before.shifts.put("{i}", shift_of("ann")) }
  expect broken_by_split(before, _ => {}) is none
}

// ## Handovers

// Bo, Cy and Di have each offered all of Ann's shift, and work a third of it.
fn in_thirds() -> State {
  offers = ["bo", "cy", "di"].map(id => piece(id, 100, 200))
  var db = State {}
  db.shifts.put("till", Shift { ..offered(offers), status: covered_by(thirds) })
  db
}

fn handing_over_at(first: Int, second: Int) -> List<Piece> {
  [piece("bo", 100, first), piece("cy", first, second), piece("di", second, 200)]
}

// Returns the rule that's broken by giving that shift these legs, in Mia's name.
fn broken_by_legs(
  before: State,
  legs: List<Piece>,
  user_id: Str = "mia",
  role: Role = :manager,
) -> Text? {
  broken_from(before, user_id, role, db => {
    _ = db.shifts.update("till", shift => { shift.status = covered_by(legs) })
  })
}

test "only a manager moves a handover, in their own name, and before the shift starts" {
  legs = each(handing_over_at(101, 170), handing_over_at(130, 199))
  expect broken_by_legs(in_thirds(), legs) is none
  expect broken_by_legs(in_thirds(), legs, role: :worker)
    == "only a manager changes who covers a shift"
  expect broken_by_legs(in_thirds(), legs, user_id: "max")
    == "an approval says who gave it, and when"
  expect broken_from(in_thirds(), "mia", :manager, now: spans.moment_of(100), db => {
    _ = db.shifts.update("till", shift => { shift.status = covered_by(legs) })
  }) == deadline_rule
}

test "a move changes one handover, and keeps the people, their order and the offers" {
  legs: List<Piece> = each(
    handing_over_at(120, 180),
    [piece("cy", 100, 120), piece("bo", 120, 170), thirds[2]],
    [piece("bo", 100, 170), thirds[2]],
    [piece("bo", 100, 120), piece("di", 120, 130), thirds[1], thirds[2]],
  )
  expect broken_by_legs(in_thirds(), legs) == order_rule
  expect broken_from(in_thirds(), "mia", :manager, db => {
    _ = db.shifts.update("till", shift => {
      shift.status = covered_by(handing_over_at(120, 170))
      shift.offers.push(piece("mia", 100, 200))
    })
  }) == order_rule
}

test "a moved handover leaves no gap, and stays within the offers" {
  rule = "an approved relay covers each minute once, within its offers"
  expect broken_by_legs(in_thirds(), [thirds[0], piece("cy", each(129, 131), 170), thirds[2]])
    == rule
  expect broken_by_legs(unsplit(covered_by(thirds)), handing_over_at(each(129, 131), 170)) == rule
}

test "a move gives nobody a minute of another shift, but leaves a clash that they had" {
  var before = in_thirds()
  before.shifts.put("cy's", Shift { ..shift_of("cy"), span: Span { start: 160, end: 170 } })
  before.shifts.put("cy's early", Shift { ..shift_of("cy"), span: Span { start: 100, end: 120 } })
  legs: List<Piece> = [piece("cy", 180, 200)]
  before.shifts.put("bar", Shift { ..offered(legs), span: legs[0].span, status: covered_by(legs) })

  expect broken_by_legs(before, handing_over_at(each(120, 140), 170)) is none
  expect broken_by_legs(before, handing_over_at(130, each(165, 180))) is none
  expect broken_by_legs(before, handing_over_at(119, 170))
    == "nobody is given cover during an open shift of their own"
  expect broken_by_legs(before, handing_over_at(130, 181))
    == "nobody covers two shifts at the same time"
}
