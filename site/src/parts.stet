// Small things that several screens show about a shift.
import ../../src/shown { Coworker, Lane, ShownShift }
import ./times

pub fn name_or_you(person: Coworker) -> Text {
  if person.is_me { "You" } else { person.name }
}

pub fn my_lane(shift: ShownShift) -> Lane? { shift.lanes.first_where(lane => lane.helper.is_me) }

// Which of the style sheet's six colors a helper has on this shift.
pub fn color_of(shift: ShownShift, helper: Coworker) -> Int {
  (shift.lanes.find_where(lane => lane.helper.id == helper.id) else 0) % 6
}

pub view StageBadge(shift: ShownShift) {
  match shift.stage {
    :needs_cover => <span class="badge warning">"{times.total(shift.gaps)} to cover"</span>
    :ready => <span class="badge primary">"Ready to approve"</span>
    :covered => <span class="badge success">"Covered"</span>
    :canceled => <span class="badge">"Off the board"</span>
    :missed => <span class="badge danger">"Not covered"</span>
  }
}
