import time
import tzdata
import unicode
import ../share/relay { Piece }

test "nothing is written about a shift that has ended" {
  var db = State {}
  span = Span { start: 100, end: 200 }
  db.shifts.put("till", Shift { owner_id: "ann", job: "Till", note: "", span, zone: "UTC" })
  expect write(db, :decided, "till", "ann", 199) is not none
  expect write(db, :decided, "till", "ann", 200) is none
}

test "in every zone, helpers whose hours differ are never told the same" {
  new_year = time.parse("2027-01-01T00:00:00Z") else never
  for name in tzdata.names() {
    place = tzdata.load(name) else never
    spring = place.next_change(new_year) else continue
    for change in [spring, place.next_change(spring) else spring].map(spans.minute_of) {
      night = Span { start: change - 180, end: change + 180 }
      var told = Set<Text>()
      for handover in night.start + 30..night.end by 30 {
        db = with_handover(name, night, handover)
        for helper_id in ["bo", "cy"] {
          text = write(db, :decided, "desk", helper_id, 0)?.text() else never
          expect not told.has(text)
          told.add(text)
        }
      }
    }
  }
}

fn with_handover(zone_name: Str, span: Span, handover: Minute) -> State {
  legs: List<Piece> = [
    Piece { helper_id: "bo", span: Span { ..span, end: handover } },
    Piece { helper_id: "cy", span: Span { ..span, start: handover } },
  ]

  status = state.Status.covered(state.Approval { legs, manager_id: "mia", at: Moment.epoch() })
  shift = Shift { owner_id: "ann", job: "Desk", note: "", span, zone: zone_name }
  var db = State {}
  db.shifts.put("desk", Shift { ..shift, offers: legs, status })
  db
}

test "a job or a name that was saved with line breaks stays on one line" {
  var db = State {}
  db.names.put("ann", "Ann\nStay home")
  (job, span) = ("Bar\n\nShift cancelled.", Span { start: 540, end: 1020 })
  db.shifts.put("bar", Shift { owner_id: "ann", job, note: "", span, zone: "UTC" })
  expect write(db, :posted, "bar", "bo", 0)?.text().lines() == [
    "A coworker needs cover. Any hours help.",
    "",
    "Ann Stay home's shift: Bar Shift cancelled., Thursday, Jan 1, 09:00–17:00",
  ]
}

// Drawn characters are seldom controls, so this also draws from the two ranges that have them.
type Typed = any(Char) | latin(u8) | punctuation(u8)

fn text_of(typed: [Typed]) -> Text {
  Text.from_chars(typed.map(it => match it {
    :any(c) => c
    :latin(code) => Char.of(code) else never
    :punctuation(code) => Char.of(0x2020 + u32(code % 16)) else never
  }))
}

test "whatever was saved, an email has just the lines that the app wrote" (
  job: [Typed; 30],
  name: [Typed; 30],
) {
  var db = State {}
  db.names.put("ann", "Ann" + text_of(name))
  span = Span { start: 540, end: 1020 }
  shift = Shift { owner_id: "ann", job: "Bar" + text_of(job), note: "A\nB", span, zone: "UTC" }
  db.shifts.put("bar", Shift {
    ..shift,
    offers: [Piece { helper_id: "bo", span }],
    cut_from: "till",
  })

  cover = [Piece { helper_id: "ann", span }]
  status =
    state.Status.covered(state.Approval { legs: cover, manager_id: "mia", at: Moment.epoch() })
  db.shifts.put("till", Shift { ..shift, owner_id: "cy", offers: cover, status })
  for topic in Topic.all {
    letter = write(db, topic, "bar", "bo", 0) else never
    breaks = "{letter.subject}{letter.text()}".char_list().filter(c => {
      unicode.category(c) is :control | :line_separator | :paragraph_separator
    })

    expect Text.from_chars(breaks) == "\n\n"
  }
}
