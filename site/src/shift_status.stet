// The badge and the warnings that say how a shift stands, on the board and on its own page.
import icons { Icon }
import ../../share/spans { Span }
import ../../src/shown { ShownShift, Stage }
import ./shift_words { hours_in }
import ./times

pub view StageBadge(stage: Stage, gaps: List<Span>) {
  match stage {
    :needs_cover => <span class="badge warning">"{times.total(gaps)} to cover"</span>
    :ready => <span class="badge primary">"Ready to approve"</span>
    :covered => <span class="badge success">"Covered"</span>
    :canceled => <span class="badge">"Off the board"</span>
    :missed => <span class="badge danger">"Not covered"</span>
  }
}

// One warning for each person who is due in two places, with all of their hours.
pub view ClashWarnings(shift: ShownShift) {
  for i, clash in shift.clashes key i {
    id = clash.person.id
    if shift.clashes[..i].any(earlier => earlier.person.id == id) { continue }
    hours = shift.clashes.filter(it => it.person.id == id).map(it => it.span)
    <div class="alert danger clash">
      <Icon name={icons.triangle_alert}/>
      "{clash.person.name} is due in two places {hours_in(shift, hours)}."
    </div>
  }
}
