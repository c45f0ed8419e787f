fn piece(helper_id: Str, start: Int, end: Int) -> Piece {
  Piece { helper_id, span: Span { start, end } }
}

const day = Span { start: 9, end: 17 }

test "each leg goes to the offer that reaches furthest, which may not be the longest" {
  offers = [piece("a", 9, 11), piece("b", 10, 16), piece("c", 9, 13), piece("d", 13, 17)]
  expect propose(day, offers) == [piece("c", 9, 13), piece("d", 13, 17)]
}

test "a helper takes over when the one before them has to leave" {
  expect propose(day, [piece("b", 11, 20), piece("a", 7, 14)])
    == [piece("a", 9, 14), piece("b", 14, 17)]
}

test "a tie goes to whoever offered first" {
  expect propose(day, [piece("b", 9, 17), piece("a", 9, 17)]) == [piece("b", 9, 17)]
}

test "gaps are found at the start, in the middle and at the end" {
  legs = propose(day, [piece("a", 10, 12), piece("b", 13, 16)])
  expect gaps(day, legs).map(gap => (gap.start, gap.end)) == [(9, 10), (12, 13), (16, 17)]
  expect gaps(day, propose(day, [])) == [day]
}

test "a relay isn't valid with a gap, an overlap, or a minute that its helper didn't offer" {
  offers = [piece("a", 9, 14), piece("b", 11, 17)]
  expect is_valid(day, offers, [piece("a", 9, 12), piece("b", 12, 17)])
  expect not is_valid(day, offers, [])
  expect not is_valid(day, offers, [piece("a", 9, 12), piece("b", each(11, 13), 17)])
  expect not is_valid(day, offers, [piece("a", 9, 12), piece("b", 12, 16)])
  expect not is_valid(day, offers, [piece("a", 9, 15), piece("b", 15, 17)])
  expect not is_valid(day, offers, [piece("b", 9, 12), piece("a", 12, 17)])
}

type Offset = Int where 0 <= it <= 7

fn offers_from(drawn: [(Offset, Offset)]) -> List<Piece> {
  var offers = List<Piece>()
  for i, (start, length) in drawn[..min(drawn.size, 8)] {
    offers.push(piece("{i}", 8 + start, 9 + start + length))
  }

  offers
}

// Tries every set of offers, and returns the size of the smallest that has each minute of the day.
fn smallest_cover(offers: [Piece], chosen: [Piece]) -> Int? {
  if offers.is_empty() {
    for minute in day.start..day.end {
      if not chosen.any(offer => offer.span.start <= minute < offer.span.end) { return none }
    }

    return chosen.size
  }

  with_first = smallest_cover(offers[1..], chosen + offers[..1])
  [smallest_cover(offers[1..], chosen), with_first].filter_map(size => size).min()
}

test "no set of offers covers the shift with fewer people" (drawn: List<(Offset, Offset)>) {
  offers = offers_from(drawn)
  legs = propose(day, offers)
  match smallest_cover(offers, []) {
    some(size) => expect is_valid(day, offers, legs) and legs.size == size
    none => expect not is_valid(day, offers, legs)
  }
}

test "the gaps are just the minutes that nobody offered" (drawn: List<(Offset, Offset)>) {
  offers = offers_from(drawn)
  found = gaps(day, propose(day, offers))
  for minute in 0..24 {
    is_gap = 9 <= minute < 17 and not offers.any(it => it.span.start <= minute < it.span.end)
    expect found.count(gap => gap.start <= minute < gap.end) == (if is_gap { 1 } else { 0 })
  }
}
