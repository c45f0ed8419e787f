// Who is emailed that a shift has become ready to approve. Every manager is, apart from one who
// made it ready from that shift's own page, where they can see it for themselves.
import server/backend { Tx }
import ../share/relay { Piece }
import ../share/spans { minute_of }
import ./cover
import ./notices
import ./state { Shift, State }

type Cause = offer | opening | leaver | freed_helper

fn tell(edit tx: Tx, id: Str, cause: Cause) {
  reader_ids: List<Text> = match cause {
    :offer | :opening => notices.manager_ids(tx).filter(it => it != tx.user_id)

    // This is an opening too, so the others hear of it as one. But its manager was on People.
    :leaver => [tx.user_id]

    // Whoever freed the helper was looking at another shift.
    :freed_helper => notices.manager_ids(tx)
  }

  notices.tell_all(edit tx, reader_ids, :ready, id)
}

// ## The ways in which a shift becomes ready

pub fn after_offer(db: State, edit tx: Tx, id: Str, was: Shift, offered: Shift) {
  if cover.is_complete(db, offered) and not cover.is_complete(db, was) { tell(edit tx, id, :offer) }
}

// A shift or a part that has just been reopened may have all the offers that it needs.
pub fn after_opening(db: State, edit tx: Tx, id: Str, shift: Shift) {
  if cover.is_complete(db, shift) { tell(edit tx, id, :opening) }
}

// These shifts were reopened because they needed a leaver.
pub fn after_leaving(db: State, edit tx: Tx, reopened_ids: [Text]) {
  for id in reopened_ids {
    shift = db.shifts.get(id) else panic("no shift is removed")
    if cover.is_complete(db, shift) { tell(edit tx, id, :leaver) }
  }
}

// People no longer have these duties, so their offers may now complete a shift that needed cover.
pub fn after_freeing(before: State, after: State, edit tx: Tx, freed: [Piece]) {
  helped_ids = freed.flat_map(duty => {
    after.shifts_during(duty.span)
      .filter(((_, shift)) => shift.offers.any(offer => offer.clashes_with(duty)))
      .map(((id, _)) => id)
  })

  now = minute_of(tx.now)
  for id in Set.of(helped_ids) {
    (some(was), some(shift)) = (before.shifts.get(id), after.shifts.get(id)) else continue
    if was.status is not :open or shift.status is not :open or shift.has_started(now) { continue }
    if cover.is_complete(after, shift) and not cover.is_complete(before, was) {
      tell(edit tx, id, :freed_helper)
    }
  }
}
