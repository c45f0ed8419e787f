// Splits a shift into the stretches that some legs cover, and those that they leave open.
part splits_proofs

import server/backend { Tx }
import ../share/relay { Piece }
import ../share/spans { Minute, Span }
import ./cover
import ./state { Approval, Shift, State, Status }

// The parts, earliest first. Those that have a leg get this approval, with just their own legs.
pub fn parts_under(approval: Approval, whole: Shift) -> List<Shift> {
  claim divide(whole, result) and result[0].cut_from == whole.cut_from
  claim every part in result { is_under(approval, whole, part) }

  relay.stretches(whole.span, approval.legs).map(span => {
    has_leg = approval.legs.any(leg => leg.span.has(span.start))
    if has_leg { covered_part(span, whole, approval) } else { open_part(span, whole) }
  })
}

// The parts, earliest first, once this leg of the approval is open again.
pub fn parts_around(
  leg: Piece,
  approval: Approval,
  whole: Shift,
  leaver_ids: [Text],
) -> List<Shift> {
  require whole.span.contains(leg.span)
  claim divide(whole, result) and result[0].cut_from == whole.cut_from
  claim every part in result { is_around(leg, approval, whole, leaver_ids, part) }
  claim result.get(if leg.span.start == whole.span.start { 0 } else { 1 })?.span == leg.span

  var parts = List<Shift>()
  if whole.span.start < leg.span.start {
    parts.push(covered_part(Span { ..whole.span, end: leg.span.start }, whole, approval))
  }

  parts.push(without_spare_offers(open_part(leg.span, whole), leaver_ids + [leg.helper_id]))
  if leg.span.end < whole.span.end {
    late = covered_part(Span { ..whole.span, start: leg.span.end }, whole, approval)
    parts.push(without_spare_offers(late, leaver_ids))
  }

  parts
}

fn open_part(span: Span, whole: Shift) -> Shift {
  Shift { ..whole, span, offers: relay.within(span, whole.offers), status: :open }
}

fn covered_part(span: Span, whole: Shift, approval: Approval) -> Shift {
  status = Status.covered(Approval { ..approval, legs: relay.within(span, approval.legs) })
  Shift { ..open_part(span, whole), status }
}

// Removes these people's offers, unless they have a leg. A shift that's under way still has the
// offers of those who have left, but one that's to come mustn't.
fn without_spare_offers(part: Shift, helper_ids: [Text]) -> Shift {
  offers = part.offers.filter(offer => {
    not helper_ids.has(offer.helper_id)
      or part.approved_legs().any(leg => leg.helper_id == offer.helper_id)
  })

  Shift { ..part, offers }
}

// Saves the parts of a split or a cut in place of the shift, and returns their ids. The first keeps
// the shift's id, and each of the others gets a copy of its reason.
pub fn save(edit db: State, edit tx: Tx, id: Text, parts: [Shift]) -> List<Text> {
  require db.shifts.has(id) and parts.size > 0
  claim has_saved(old db, db, id, parts, result)

  var ids: List<Text> = [id]
  for done, part in parts[1..] {
    invariant ids.size == done + 1 and has_added(old db, db, id, parts, ids)
    invariant db.shifts.row(id) == (old db).shifts.row(id)

    part_id = tx.new_id()
    db.shifts.insert(part_id, Shift { ..part, cut_from: id, rest_id: none })
    if db.reasons.get(id) is some(reason) { db.reasons.insert(part_id, reason) }
    ids.push(part_id)
  }

  db.shifts.put(id, if ids.size > 1 { Shift { ..parts[0], rest_id: ids[1] } } else { parts[0] })
  ids
}
