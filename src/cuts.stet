// Cuts a covered shift that's under way in two, so that the rest of it can be covered again.
import server/backend { Tx }
import ../share/relay
import ../share/spans { Minute, Span }
import ./notices
import ./splits
import ./state { Approval, Shift, State, Status }

// Returns the id of the rest, which has none of the leavers' offers.
pub fn cut(edit db: State, edit tx: Tx, id: Text, at: Minute, leaver_ids: [Text]) -> Text {
  claim has_cut(old db, db, id, result, at, leaver_ids)

  whole = db.shifts.get(id) else panic("only a saved shift is cut")
  (early, rest) = halves(whole, at, leaver_ids)
  rest_id = splits.save(edit db, edit tx, id, [early, rest])[1]
  reader_ids = whole.helper_ids() + [whole.owner_id]
  notices.tell(edit tx, reader_ids, :cut, rest_id, hours: Span { ..whole.span, start: at })
  rest_id
}

fn halves(whole: Shift, at: Minute, leaver_ids: [Text]) -> (Shift, Shift) {
  require whole.status is :covered(_) and whole.span.start < at < whole.span.end
  claim are_cut_at(at, whole, result.0, result.1, leaver_ids)

  given = whole.approval() else never
  (early, late) = (Span { ..whole.span, end: at }, Span { ..whole.span, start: at })
  proof relay.stays_valid_when_cut(whole.span, whole.offers, given.legs, early)
  status = Status.covered(Approval { ..given, legs: relay.within(early, given.legs) })
  offers = relay.within(late, whole.offers).filter(offer => not leaver_ids.has(offer.helper_id))
  (
    Shift { ..whole, span: early, offers: relay.within(early, whole.offers), status },
    Shift { ..whole, span: late, offers, status: :open, rest_id: none },
  )
}

// Whether the shift with this id has been cut, and no other has changed.
pub spec fn has_cut(
  before: State,
  after: State,
  id: Text,
  rest_id: Text,
  at: Minute,
  leaver_ids: [Text],
) -> Bool {
  whole = before.shifts.row(id) else return false
  early = after.shifts.row(id) else return false
  rest = after.shifts.row(rest_id) else return false
  before.shifts.row(rest_id) is none
    and early.rest_id == rest_id
    and rest.cut_from == id
    and are_cut_at(at, whole, early, rest, leaver_ids)
    and splits.copies_reason(before, after, id, rest_id)
    and (every key: Text {
      key == rest_id or after.reasons.row(key) == before.reasons.row(key)
    })
    and every key: Text {
      key == id or key == rest_id or after.shifts.row(key) == before.shifts.row(key)
    }
}

// Whether the halves meet at that minute, and are as sound as the whole was.
pub spec fn are_cut_at(
  at: Minute,
  whole: Shift,
  early: Shift,
  rest: Shift,
  leaver_ids: [Text],
) -> Bool {
  opaque

  rest.span.start == at
    and are_halves(whole, early, rest)
    and keeps_offers(whole, rest, leaver_ids)
    and (state.has_valid_relay(early) or not state.has_valid_relay(whole))
    and (not relay.are_apart(whole.offers)
      or (relay.are_apart(early.offers) and relay.are_apart(rest.offers)))
}

spec fn are_halves(whole: Shift, early: Shift, rest: Shift) -> Bool {
  (:covered(given), :covered(kept)) = (whole.status, early.status) else return false
  early.span.start == whole.span.start
    and early.span.end == rest.span.start
    and rest.span.end == whole.span.end
    and state.is_same_work(whole, early)
    and state.is_same_work(whole, rest)
    and early.cut_from == whole.cut_from
    and rest.rest_id is none
    and kept == Approval { ..given, legs: relay.within(early.span, given.legs) }
    and early.offers == relay.within(early.span, whole.offers)
    and rest.status is :open
    and rest.offers.all(offer => relay.is_offered(offer, whole.offers))
}

// Whether the rest has what's left of everyone's offers but the leavers', oldest first.
pub spec fn keeps_offers(whole: Shift, rest: Shift, leaver_ids: [Text]) -> Bool {
  rest.offers
    == relay.within(rest.span, whole.offers).filter(it => not leaver_ids.has(it.helper_id))
}

// A cut is a split into two, so the store's rules allow it.
pub proof fn is_a_true_split(
  before: State,
  after: State,
  id: Text,
  rest_id: Text,
  at: Minute,
  leaver_ids: [Text],
  now: Minute,
) {
  require before.shifts.row(id) is some(whole)
    and after.shifts.row(id) is some(early)
    and after.shifts.row(rest_id) is some(rest)
    and early.rest_id == rest_id
    and whole.span.start <= now < at
    and are_cut_at(at, whole, early, rest, leaver_ids)
  require before.shifts.row(rest_id) is none and splits.copies_reason(before, after, id, rest_id)
  require every key: Text {
    state.is_made_from(before, after, key, id) == (key == id or key == rest_id)
  }

  claim state.is_in_true_split(before, after, id, now)
  claim state.is_in_true_split(before, after, rest_id, now)

  prove state.is_made_from(before, after, id, id) and state.is_made_from(before, after, rest_id, id)
  prove state.has_each_minute_once(before, after, id)
}
