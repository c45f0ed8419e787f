// These tests break each rule on purpose. The mutations never do, so nothing else would notice if
// a rule were weakened or removed.

fn shift_of(owner_id: Str) -> Shift {
  Shift { owner_id, job: "Till", note: "", span: Span { start: 100, end: 200 }, zone: "UTC" }
}

// Returns the rule that this edit breaks, if any, starting from a State with one shift of Ann's.
fn broken_rule(user_id: Str, role: Role = :worker, make_edit: fn(edit State)) -> Text? {
  var before = State {}
  before.shifts.insert("open", shift_of("ann"))
  var after = copy before, tx = saved_state.fake_tx(user_id, Moment.epoch(), role.rank())
  make_edit(edit after)
  saved_state.run_rules(before, after, edit tx)
  tx.broken_rule.map(rule => "{rule.text()}")
}

test "only a manager can set someone else's name" {
  expect broken_rule("ann", db => db.names.put("ann", "Ann")) is none
  expect broken_rule("bo", db => db.names.put("ann", "Ann")) is not none
  expect broken_rule("bo", :manager, db => db.names.put("ann", "Ann")) is none
}

test "nobody posts a shift in someone else's name" {
  expect broken_rule("bo", db => db.shifts.put("new", shift_of("bo"))) is none
  expect broken_rule("bo", db => db.shifts.put("new", shift_of("ann")))
    == "nobody posts a shift in someone else's name"
}

test "only the team can change the board" {
  expect broken_rule("bo", :newcomer, db => db.shifts.put("new", shift_of("bo")))
    == "only the team can change the board"
}

test "only a manager sets the time zone" {
  expect broken_rule("mia", :manager, db => { db.zone = "UTC" }) is none
  expect broken_rule("ann", db => { db.zone = "UTC" }) == "only a manager sets the time zone"
}
