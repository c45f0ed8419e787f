test "nothing is written about a shift that has ended" {
  var db = State {}
  span = Span { start: 100, end: 200 }
  db.shifts.put("till", Shift { owner_id: "ann", job: "Till", note: "", span, zone: "UTC" })
  expect write(db, :decided, "till", "ann", 199) is not none
  expect write(db, :decided, "till", "ann", 200) is none
}
