// Splits a shift into the stretches that some legs cover, and those that they leave open.
import server/backend { Tx }
import ../share/relay
import ../share/spans { Span }
import ./state { Approval, Shift, State, Status }

// The parts, earliest first. Those that have a leg get this approval, with just their own legs.
pub fn parts_under(approval: Approval, whole: Shift) -> List<Shift> {
  relay.stretches(whole.span, approval.legs).map(span => part_in(span, approval, whole))
}

fn part_in(span: Span, approval: Approval, whole: Shift) -> Shift {
  legs = relay.within(span, approval.legs)
  status: Status = if legs.is_empty() { :open } else { :covered(Approval { ..approval, legs }) }
  Shift { ..whole, span, offers: relay.within(span, whole.offers), status }
}

// Saves the parts in place of the shift, and returns their ids. The first keeps the shift's.
pub fn save(edit db: State, edit tx: Tx, id: Text, parts: [Shift]) -> List<Text> {
  var ids: List<Text> = [id]
  for part in parts[1..] {
    part_id = tx.new_id()
    db.shifts.insert(part_id, Shift { ..part, cut_from: id, rest_id: none })
    if db.reasons.get(id) is some(reason) { db.reasons.insert(part_id, reason) }
    ids.push(part_id)
  }

  db.shifts.put(id, if ids.size > 1 { Shift { ..parts[0], rest_id: ids[1] } } else { parts[0] })
  ids
}
