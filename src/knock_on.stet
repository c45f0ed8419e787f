// What a change to one shift does to others. This looks at every change, so it doesn't matter which
// route made it.
import server/backend { Tx }
import ../share/relay { Piece }
import ../share/spans { Minute, minute_of }
import ./clashes
import ./cover
import ./letters { Topic }
import ./notices
import ./state { Shift, State }

pub fn tell(before: State, after: State, edit tx: Tx) {
  var freed = List<Piece>()
  _ = after.shifts.all_changes(before.shifts, (id, was, now) => {
    shift = now else return true
    kept = shift.duties()
    freed.append((was?.duties() else []).filter(duty => not kept.has(duty)))

    // Nobody is given cover during an open shift, so a clash can only begin when one opens. A part
    // of one that was open already is a gap, so it has no new clash, and isn't ready.
    if shift.status is :open and state.source_of(before, was, now)?.status != shift.status {
      is_posted = was is none and shift.cut_from is none
      tell_of_clash(
        after,
        edit tx,
        id,
        shift,
        if is_posted { :posted_clash } else { :reopened_clash },
      )

      // If the manager didn't do this from the shift's page, `drop_helper` tells them too.
      if cover.is_complete(after, shift) {
        managers = notices.manager_ids(tx)
        notices.tell(edit tx, managers, :ready, id)
      }
    }

    true
  })

  // A manager who freed the helper was looking at another shift, so they're told too.
  for id in completed_by(freed, before, after, minute_of(tx.now)) {
    managers = notices.manager_ids(tx)
    notices.tell_all(edit tx, managers, :ready, id)
  }
}

fn tell_of_clash(db: State, edit tx: Tx, id: Str, open: Shift, topic: Topic) {
  if clashes.on(db, open, minute_of(tx.now)).is_empty() { return }
  reader_ids = notices.manager_ids(tx) + [open.owner_id]
  notices.tell(edit tx, reader_ids, topic, id, hours: open.span)
}

// The shifts that needed cover, and are ready now that people no longer have these duties.
fn completed_by(freed: [Piece], before: State, after: State, now: Minute) -> List<Text> {
  helped = freed.flat_map(duty => {
    after.shifts_during(duty.span)
      .filter(((_, shift)) => shift.offers.any(offer => offer.clashes_with(duty)))
      .map(((id, _)) => id)
  })

  var completed = List<Text>()
  for id in Set.of(helped) {
    (some(was), some(shift)) = (before.shifts.get(id), after.shifts.get(id)) else continue
    if was.status is not :open or shift.status is not :open or shift.has_started(now) { continue }
    if cover.is_complete(after, shift) and not cover.is_complete(before, was) { completed.push(id) }
  }

  completed
}
