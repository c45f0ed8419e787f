// These tests break each rule on purpose. The mutations never do, so nothing else would notice if
// a rule were weakened or removed.

fn shift_of(owner_id: Str) -> Shift {
  Shift { owner_id, job: "Till", note: "", span: Span { start: 100, end: 200 }, zone: "UTC" }
}

fn piece(helper_id: Str, start: Int, end: Int) -> Piece {
  Piece { helper_id, span: Span { start, end } }
}

fn offered(offers: List<Piece>) -> Shift { Shift { ..shift_of("ann"), offers } }

// Returns the rule that this edit breaks, if any, starting from a State in which Bo has offered
// to take the whole of Ann's shift.
fn broken_rule(user_id: Str, role: Role = :worker, make_edit: fn(edit State)) -> Text? {
  var before = State {}
  before.shifts.insert("open", offered([piece("bo", 100, 200)]))
  broken_from(before, user_id, role, make_edit)
}

fn broken_from(before: State, user_id: Str, role: Role, make_edit: fn(edit State)) -> Text? {
  var after = copy before, tx = saved_state.fake_tx(user_id, Moment.epoch(), role.rank())
  make_edit(edit after)
  saved_state.run_rules(before, after, edit tx)
  tx.broken_rule.map(rule => "{rule.text()}")
}

test "only a manager can set someone else's name" {
  expect broken_rule("ann", db => db.names.put("ann", "Ann")) is none
  expect broken_rule("bo", db => db.names.put("ann", "Ann")) is not none
  expect broken_rule("bo", :manager, db => db.names.put("ann", "Ann")) is none
}

test "nobody posts a shift in someone else's name" {
  expect broken_rule("bo", db => db.shifts.put("new", shift_of("bo"))) is none
  expect broken_rule("bo", db => db.shifts.put("new", shift_of("ann")))
    == "nobody posts a shift in someone else's name"
}

test "only the team can change the board" {
  expect broken_rule("bo", :newcomer, db => db.shifts.put("new", shift_of("bo")))
    == "only the team can change the board"
}

test "only a manager sets the time zone" {
  expect broken_rule("mia", :manager, db => { db.zone = "UTC" }) is none
  expect broken_rule("ann", db => { db.zone = "UTC" }) == "only a manager sets the time zone"
}

// The same as `broken_rule`, for an edit of the open shift.
fn broken_by_edit(user_id: Str, role: Role = :worker, make_edit: fn(edit Shift)) -> Text? {
  broken_rule(user_id, role, db => { _ = db.shifts.update("open", shift => make_edit(edit shift)) })
}

test "a shift's owner and hours never change" {
  rule = "a shift's owner and hours never change"
  expect broken_by_edit("ann", shift => { shift.span.end = 300 }) == rule
  expect broken_by_edit("cy", shift => { shift.owner_id = "cy" }) == rule
  expect broken_rule("ann", db => db.shifts.remove("open")) == rule
}

test "a shift doesn't change once it has started" {
  started = Shift { ..shift_of("ann"), span: Span { start: 0, end: 60 } }
  expect broken_rule("ann", db => db.shifts.put("new", started))
    == "a shift doesn't change once it has started"
}

test "an offer is its helper's, though a manager may remove it" {
  rule = "an offer is its helper's, though a manager may remove it"
  expect broken_by_edit("cy", shift => shift.offers.push(piece("cy", 100, 150))) is none
  expect broken_by_edit("ann", shift => shift.offers.push(piece("cy", 100, 150))) == rule
  expect broken_by_edit("mia", :manager, shift => shift.offers.push(piece("cy", 100, 150))) == rule
  expect broken_by_edit("bo", shift => shift.offers.clear()) is none
  expect broken_by_edit("mia", :manager, shift => shift.offers.clear()) is none
  expect broken_by_edit("ann", shift => shift.offers.clear()) == rule
}

test "one helper's offers never touch" {
  first = piece("bo", 100, 150)
  expect broken_by_edit("bo", shift => { shift.offers = [first, piece("bo", 151, 200)] }) is none

  second = each(first, piece("bo", 120, 130), piece("bo", 150, 200))
  expect broken_by_edit("bo", shift => { shift.offers = [first, second] })
    == "one helper's offers never touch"
}

fn covered_by(legs: List<Piece>) -> Status {
  :covered(Approval { legs, manager_id: "mia", at: Moment.epoch() })
}

test "only a manager changes who covers a shift" {
  status = covered_by([piece("bo", 100, 200)])
  expect broken_by_edit("mia", :manager, shift => { shift.status = status }) is none
  expect broken_by_edit(each("ann", "bo"), shift => { shift.status = status })
    == "only a manager changes who covers a shift"
}

test "an approved relay covers each minute once, within its offers" {
  status = each(
    covered_by([]),
    covered_by([piece("bo", 100, 199)]),
    covered_by([piece("bo", 100, 151), piece("bo", 150, 200)]),
    covered_by([piece("cy", 100, 200)]),
  )
  expect broken_by_edit("mia", :manager, shift => { shift.status = status })
    == "an approved relay covers each minute once, within its offers"
}

test "nobody covers two shifts at the same time" {
  start = each(199, 200)
  legs: List<Piece> = [piece("mia", 100, 200), piece("mia", start, 300)]
  var before = State {}
  for i, leg in legs {
    before.shifts.put("{i}", Shift { ..shift_of("ann"), span: leg.span, offers: [leg] })
  }

  broken = broken_from(before, "mia", :manager, db => {
    for i, leg in legs {
      _ = db.shifts.update("{i}", shift => { shift.status = covered_by([leg]) })
    }
  })

  expect (broken else "")
    == (if start == 199 { "nobody covers two shifts at the same time" } else { "" })
}

test "nobody is given cover during an open shift of their own" {
  (start, status) = (each(199, 200), each(Status.open, Status.canceled))
  var before = State {}
  before.shifts.put("open", offered([piece("bo", 100, 200)]))
  before.shifts.put("bo's", Shift { ..shift_of("bo"), span: Span { start, end: 300 }, status })

  broken = broken_from(before, "mia", :manager, db => {
    _ = db.shifts.update("open", shift => { shift.status = covered_by([piece("bo", 100, 200)]) })
  })

  if start == 199 and status is :open {
    expect broken == "nobody is given cover during an open shift of their own"
  } else {
    expect broken is none
  }
}

test "only its owner or a manager takes a shift down" {
  expect broken_by_edit("ann", shift => { shift.status = :canceled }) is none
  expect broken_by_edit("mia", :manager, shift => { shift.status = :canceled }) is none
  expect broken_by_edit("bo", shift => { shift.status = :canceled })
    == "only its owner or a manager takes a shift down"
}

test "only its owner writes a reason" {
  anns = Private("ann", Reason { text: "Dentist" })
  expect broken_rule("ann", db => db.reasons.put("open", anns)) is none
  expect broken_rule("mia", :manager, db => db.reasons.put("open", anns))
    == "only its owner writes a reason"
}

test "nobody switches someone else's emails" {
  expect broken_rule("bo", db => db.subscribers.put("ann", Moment.epoch()))
    == "nobody switches someone else's emails"
}
