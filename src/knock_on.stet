// What a change to one shift does to others. This looks at every change, so it doesn't matter which
// route made it.
import server/backend { Tx }
import ../share/relay { Piece }
import ../share/spans { minute_of }
import ./clashes
import ./letters { Topic }
import ./notices
import ./readiness
import ./state { Shift, State }

pub fn tell(before: State, after: State, edit tx: Tx) {
  var freed = List<Piece>()
  _ = after.shifts.all_changes(before.shifts, (id, was, now) => {
    shift = now else return true
    kept = shift.duties()
    freed.append((was?.duties() else []).filter(duty => not kept.has(duty)))

    // Nobody is given cover during an open shift, so a clash can only begin when one opens. A part
    // of one that was open already is a gap, so it has no new clash, and isn't ready.
    if shift.status is :open and state.source_of(before, was, now)?.status != shift.status {
      is_posted = was is none and shift.cut_from is none
      topic: Topic = if is_posted { :posted_clash } else { :reopened_clash }
      tell_of_clash(after, edit tx, id, shift, topic)
      readiness.after_opening(after, edit tx, id, shift)
    }

    true
  })

  readiness.after_freeing(before, after, edit tx, freed)
}

fn tell_of_clash(db: State, edit tx: Tx, id: Str, open: Shift, topic: Topic) {
  if clashes.on(db, open, minute_of(tx.now)).is_empty() { return }
  reader_ids = notices.manager_ids(tx) + [open.owner_id]
  notices.tell(edit tx, reader_ids, topic, id, hours: open.span)
}
