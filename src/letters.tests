import time
import tzdata
import unicode
import ../share/relay { Piece }

test "nothing is written about a shift that has ended" {
  var db = State {}
  span = Span { start: 100, end: 200 }
  db.shifts.put("till", Shift { owner_id: "ann", job: "Till", note: "", span, zone: "UTC" })
  expect write(db, :decided, "till", "ann", 199) is not none
  expect write(db, :decided, "till", "ann", 200) is none
}

test "in every zone, helpers whose hours differ are never told the same" {
  new_year = time.parse("2027-01-01T00:00:00Z") else never
  for name in tzdata.names() {
    place = tzdata.load(name) else never
    spring = place.next_change(new_year) else continue
    for change in [spring, place.next_change(spring) else spring].map(spans.minute_of) {
      night = Span { start: change - 180, end: change + 180 }
      var told = Set<Text>()
      for handover in night.start + 30..night.end by 30 {
        db = with_handover(name, night, handover)
        for helper_id in ["bo", "cy"] {
          text = write(db, :decided, "desk", helper_id, 0)?.text() else never
          expect not told.has(text)
          told.add(text)
        }
      }
    }
  }
}

fn with_handover(zone_name: Str, span: Span, handover: Minute) -> State {
  legs: List<Piece> = [
    Piece { helper_id: "bo", span: Span { ..span, end: handover } },
    Piece { helper_id: "cy", span: Span { ..span, start: handover } },
  ]

  status = state.Status.covered(state.Approval { legs, manager_id: "mia", at: Moment.epoch() })
  shift = Shift { owner_id: "ann", job: "Desk", note: "", span, zone: zone_name }
  var db = State {}
  db.shifts.put("desk", Shift { ..shift, offers: legs, status })
  db
}

test "a job or a name that was saved with line breaks stays on one line" {
  var db = State {}
  db.names.put("ann", "Ann\nStay home")
  (job, span) = ("Bar\n\nShift cancelled.", Span { start: 540, end: 1020 })
  db.shifts.put("bar", Shift { owner_id: "ann", job, note: "", span, zone: "UTC" })
  expect write(db, :posted, "bar", "bo", 0)?.text().lines() == [
    "A coworker needs cover. Any hours help.",
    "",
    "Ann Stay home's shift: Bar Shift cancelled., Thursday, Jan 1, 09:00–17:00",
  ]
}

// Drawn characters are seldom controls, so this also draws from the two ranges that have them.
type Typed = any(Char) | latin(u8) | punctuation(u8)

fn text_of(typed: [Typed]) -> Text {
  Text.from_chars(typed.map(it => match it {
    :any(c) => c
    :latin(code) => Char.of(code) else never
    :punctuation(code) => Char.of(0x2020 + u32(code % 16)) else never
  }))
}

test "whatever was saved, an email has just the lines that the app wrote" (
  job: [Typed; 30],
  name: [Typed; 30],
) {
  var db = State {}
  db.names.put("ann", "Ann" + text_of(name))
  span = Span { start: 540, end: 1020 }
  shift = Shift { owner_id: "ann", job: "Bar" + text_of(job), note: "A\nB", span, zone: "UTC" }
  db.shifts.put("bar", Shift {
    ..shift,
    offers: [Piece { helper_id: "bo", span }],
    cut_from: "till",
  })

  cover = [Piece { helper_id: "ann", span }]
  status =
    state.Status.covered(state.Approval { legs: cover, manager_id: "mia", at: Moment.epoch() })
  db.shifts.put("till", Shift { ..shift, owner_id: "cy", offers: cover, status })
  for topic in Topic.all {
    letter = write(db, topic, "bar", "bo", 0) else never
    breaks = "{letter.subject}{letter.text()}".char_list().filter(c => {
      unicode.category(c) is :control | :line_separator | :paragraph_separator
    })

    expect Text.from_chars(breaks) == "\n\n"
  }
}

// ## A shift in parts

// Each part lasts two hours, from 9:00, and Bo has a role in each of them. A role of `:chosen` is
// only an offer unless the part is covered, and then Cy works the hours that Bo doesn't.
type Role = absent | offered | chosen
type Fate = open | covered | canceled
data DrawnPart { fate: Fate, roles: [Role; 2] }
type Position = Int where 0 <= it <= 3
type Hour = Int where 6 <= it <= 16

fn hours_from(start: Int, count: Int) -> Span {
  Span { start: start * 60, end: (start + count) * 60 }
}

fn with_parts(drawn: [DrawnPart]) -> State {
  var db = State {}
  for at, DrawnPart { fate, roles } in drawn {
    var offers = List<Piece>(), legs = List<Piece>()
    for i, role in roles {
      span = hours_from(9 + 2 * at + i, 1)
      if role is not :absent { offers.push(Piece { helper_id: "bo", span }) }
      legs.push(Piece { helper_id: if role is :chosen { "bo" } else { "cy" }, span })
    }

    status: state.Status = match fate {
      :open => :open
      :canceled => :canceled
      :covered => :covered(state.Approval { legs, manager_id: "mia", at: Moment.epoch() })
    }

    span = hours_from(9 + 2 * at, 2)
    shift = Shift { owner_id: "ann", job: "Till", note: "", span, zone: "UTC", offers, status }
    db.shifts.put("{at}", Shift { ..shift, cut_from: if at == 0 { none } else { "{at - 1}" } })
  }

  db
}

// The hours of the day in the parts that haven't ended, for which `is_wanted` holds.
fn hours_where(drawn: [DrawnPart], now: Hour, is_wanted: fn(Fate, Role, Bool) -> Bool) -> Set<Int> {
  var found = Set<Int>()
  for at, part in drawn {
    start = 9 + 2 * at
    for i, role in part.roles {
      if now < start + 2 and is_wanted(part.fate, role, now < start) { found.add(start + i) }
    }
  }

  found
}

// The hours of the day that are named in the sentences that have any of these words.
fn hours_named(text: Str, words: [Str]) -> Set<Int> {
  var found = Set<Int>()
  for sentence in text.split('.') {
    if not words.any(it => sentence.contains(it)) { continue }
    for word in sentence.words() {
      (from, some(until)) = word.cut_text("–") else continue
      for hour in (from[..2].to_int() else never)..(until[..2].to_int() else never) {
        found.add(hour)
      }
    }
  }

  found
}

// The news is of the parts from one position to another, as when an email has been held up.
test "whatever is decided about some parts, an email gives its reader's hours in all of them" (
  drawn: [DrawnPart; 4],
  ends: [Position; 2],
  now: Hour,
) {
  (first, last) = (min(ends[0], ends[1]), max(ends[0], ends[1]))
  (db, from, until) = (with_parts(drawn), 9 + 2 * first, 11 + 2 * last)
  if until <= now { return }

  for topic in [Topic.decided, :cut, :leg, :moved] {
    if topic is :cut and first == 0 { continue }
    span = hours_from(from, until - from)
    to_bo = write(db, topic, "{first}", "bo", now * 60, queued_hours: span) else never
    (text, all) = (to_bo.paragraphs[0], "{to_bo.subject} {to_bo.text()}")
    working = hours_where(drawn, now, (fate, role, _) => fate is :covered and role is :chosen)
    held = hours_where(drawn, now, (fate, role, is_to_come) => {
      fate is :open and role is not :absent and is_to_come
    })

    expect hours_named(text, ["working", "stand"]) == working
    expect hours_named(text, ["on hold"]) == held
    expect working.size == 0 or not all.contains("Your hours are on hold")
    for hour in 9..17 {
      if not working.has(hour) and not held.has(hour) { continue }
      expect not all.contains("aren't needed:") and not all.contains("needed for this shift")
      expect hour < from or not all.contains("needed for the rest")
      expect not (from <= hour < until) or not all.contains("aren't needed")
    }

    // An owner is never told of a move.
    if topic is :moved { continue }
    to_ann = write(db, topic, "{first}", "ann", now * 60, queued_hours: span) else never
    own = hours_where(drawn, now, (fate, _, _) => fate is not :covered)
    expect hours_named(to_ann.paragraphs[0], ["yours", "open again"]) == own
    expect to_ann.subject.starts_with("Your shift is covered") == (own.size == 0)
    expect to_ann.text().contains("all of it") == (own.size == 0)
  }
}
