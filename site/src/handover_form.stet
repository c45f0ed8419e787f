// Where a manager picks another time for one handover.
import ../../share/spans { Minute }
import ../../src/handovers { Leeway }
import ../../src/shown { Coworker, ShownShift }
import ./parts { clock_in }
import ./times

pub view HandoverForm(
  shift: ShownShift,
  leeway: Leeway,
  giver: Coworker,
  taker: Coworker,
  on.move: Minute,
) {
  live who = "{giver.name} to {taker.name}"
  live quarters = times.marks(leeway.times, shift.clock, 15).filter(it => it != leeway.at)

  // allow(unchecked-edit): the time is only a suggestion, and the call checks the relay.
  <form class="handover" on.submit={await on.move(form)}>
    <strong>"{@who} at {clock_in(shift, leeway.at)}"</strong>
    if @quarters.first() is some(first_choice) {
      <div class="row">
        <select name="value" aria-label="New time: {@who}" value={first_choice}>
          for minute in @quarters key minute {
            <option value={minute}>{clock_in(shift, minute)}</option>
          }
        </select>
        <button aria-label="Move handover: {@who}">"Move handover"</button>
      </div>
    } else {
      <small>"There's no other time for this handover."</small>
    }
  </form>
}
