// Cuts a covered shift that's under way in two, so that the rest of it can be covered again.
import server/backend { Tx }
import ../share/relay
import ../share/spans { Minute, Span }
import ./notices
import ./roles
import ./state { Approval, Shift, State }

// Returns the id of the rest, which has none of the leavers' offers.
pub fn cut(
  edit db: State,
  edit tx: Tx,
  id: Text,
  shift: Shift,
  at: Minute,
  leaver_ids: [Text],
) -> Text {
  require shift.span.start < at < shift.span.end

  :covered(approval) = shift.status else panic("only a covered shift is cut")
  (early, late) = (Span { ..shift.span, end: at }, Span { ..shift.span, start: at })
  rest_id = tx.new_id()
  offers = relay.within(late, shift.offers).filter(offer => not leaver_ids.has(offer.helper_id))
  db.shifts.insert(rest_id, Shift {
    ..shift,
    span: late,
    offers,
    status: :open,
    cut_from: id,
    rest_id: none,
  })

  db.shifts.put(id, Shift {
    ..shift,
    span: early,
    offers: relay.within(early, shift.offers),
    status: :covered(Approval { ..approval, legs: relay.within(early, approval.legs) }),
    rest_id,
  })

  if db.reasons.get(id) is some(reason) { db.reasons.insert(rest_id, reason) }
  notices.tell(edit tx, shift.helper_ids() + [shift.owner_id], :cut, rest_id)
  rest_id
}

// Those who have offered, and are now disabled or newcomers.
pub fn leavers_of(tx: Tx, shift: Shift) -> List<Text> {
  shift.helper_ids().filter(id => {
    member = tx.members.get(id) else return true
    member.disabled or not roles.is_on_team(member.role)
  })
}
