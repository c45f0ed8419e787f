// Finding a helper's lane of the timeline, and its color.
import ../../src/shown { Coworker, Lane, ShownShift }

pub fn my_lane(shift: ShownShift) -> Lane? { shift.lanes.first_where(lane => lane.helper.is_me) }

// Which of the style sheet's colors a helper has on this shift. The reader always has the first.
pub fn color_of(shift: ShownShift, helper: Coworker) -> Int {
  others = shift.lanes.filter(lane => not lane.helper.is_me)
  position = others.find_where(lane => lane.helper.id == helper.id) else return 0
  1 + position % 6
}
