// Where a manager picks another time for one handover.
import calls
import time { TimeOfDay }
import ../../share/spans { Minute }
import ../../src/handovers { Leeway }
import ../../src/shown { Coworker, ShownShift }
import ./shift_words { clock_in }
import ./times

pub view HandoverForm(
  shift: ShownShift,
  leeway: Leeway,
  giver: Coworker,
  taker: Coworker,
  on.move: Minute,
) {
  live who = "{giver.name} to {taker.name}"
  live quarters = other_times(leeway, shift, 15)
  var typed: TimeOfDay? = none

  fn move(quarter: Minute?) {
    to = if @typed is none {
      quarter
    } else {
      other_times(leeway, shift, 1).first_where(it => shift.clock.time_at(it) == @typed)
    }

    await on.move(to else fail calls.invalid(limits_of(leeway, shift)))
  }

  <form class="handover" on.submit={await move(form)}>
    <h3>"Handover from {@who} at {clock_in(shift, leeway.at)}"</h3>
    if leeway.times.length() == 1 {
      <small>"There's no other time for this handover."</small>
    } else {
      if @quarters.is_empty() {
        <small>"There's no quarter hour that it can be moved to."</small>
      }
      <div class="row">
        if not @quarters.is_empty() {
          <label>
            "Move to"
            <select name="quarter" aria-label="Move to: {@who}" on.change={@typed = none}>
              for minute in @quarters key minute {
                <option value={minute}>{clock_in(shift, minute)}</option>
              }
            </select>
          </label>
        }
        <label>
          "Or type a time"
          <input type="time" aria-label="Or type a time: {@who}" value={edit @typed}/>
        </label>
        <button aria-label="Move handover: {@who}">"Move handover"</button>
      </div>
    }
  </form>
}

fn other_times(leeway: Leeway, shift: ShownShift, step: Int) -> List<Minute> {
  times.marks(leeway.times, shift.clock, step).filter(it => it != leeway.at)
}

fn limits_of(leeway: Leeway, shift: ShownShift) -> Text {
  (earliest, latest) = (clock_in(shift, leeway.times.start), clock_in(shift, leeway.times.end - 1))
  "Choose another time from {earliest} to {latest}. Both helpers have to keep at least a minute, "
    + "in hours that they offered and are free for."
}
