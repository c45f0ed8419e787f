// The relay as a list of who works when, and a manager's decisions about it.
import calls
import icons { Icon }
import router
import widgets/dialog
import widgets/menus
import ../../share/relay
import ../../share/spans { Minute, Span }
import ../../src/approvals
import ../../src/handovers { Leeway }
import ../../src/shifts { SeenHours }
import ../../src/shown { Coworker, ShownShift }
import ./handover_form { HandoverForm }
import ./lanes { color_of }
import ./shift_words { clock_in, hours_in, name_or_you, noun }
import ./times

// A leg, or a gap if it has no helper.
data Step { helper: Coworker?, span: Span }

pub view RelayCard(shift: ShownShift, leeways: List<Leeway>) {
  live decision = calls.deciding_on(shift.relay)

  fn approve_covered() {
    working = shift.legs.map(leg => "{leg.helper.name} works {hours_in(shift, [leg.span])}.\n")
    detail = "{working.join("")}\n{shift.owner.name} keeps {hours_in(shift, shift.gaps)}, "
      + "unless you approve cover for that later. "
      + "The {noun(shift)} is split into parts, which never rejoin."
    if await dialog.confirm("Approve the covered hours?", detail: detail, accept: "Approve") {
      await Server.approvals.approve_covered(@decision.seen)
    }
  }

  // The handover is the one before the leg at this position.
  fn move_handover(position: Int, to: Minute) {
    (early, late) = (shift.legs[position - 1], shift.legs[position])
    moved = relay.with_handover(shift.relay.legs, position, to)
    working = [early.helper, late.helper].map(helper => {
      "{helper.name} works {hours_in(shift, relay.hours_of(helper.id, moved))}.\n"
    })

    detail = "{working.join("")}\nThe {noun(shift)} then counts as approved by you."
    question = "Move the handover to {clock_in(shift, to)}?"
    if await dialog.confirm(question, detail: detail, accept: "Move") {
      await Server.approvals.move_handover(@decision.seen, late.span.start, to)
    }
  }

  fn reopen() {
    detail = "It goes back to {shift.owner.name} until you approve another relay."
    if await dialog.confirm("Reopen this {noun(shift)}?", detail: detail, accept: "Reopen") {
      await Server.approvals.reopen(@decision.seen)
    }
  }

  fn reopen_rest(from: Minute) {
    rest = hours_in(shift, [Span { ..shift.span, start: from }])
    detail = "{rest} becomes a new shift, which is {shift.owner.name}'s unless you approve a relay "
      + "before it starts. The hours before that stand."
    question = "Reopen the rest of this {noun(shift)}?"
    if await dialog.confirm(question, detail: detail, accept: "Reopen") {
      rest_id = await Server.approvals.reopen_rest(@decision.seen, from)
      router.push("/shifts/{rest_id}")
    }
  }

  fn reopen_leg(helper: Coworker, span: Span) {
    detail =
      "{hours_in(shift, [span])} goes back to {shift.owner.name} unless you approve new cover "
        + "before it starts, and {helper.name}'s offer of those hours is removed. Any other legs stand."
    if await dialog.confirm("Reopen {helper.name}'s leg?", detail: detail, accept: "Reopen") {
      open_id = await Server.approvals.reopen_leg(@decision.seen, span.start)
      router.push("/shifts/{open_id}")
    }
  }

  <section class="card stack relay">
    <hgroup>
      <h2>
        if shift.stage is :covered { "Approved relay" } else { "Proposed relay" }
      </h2>
      <p>{summary(shift)}</p>
    </hgroup>
    <ol class="list">
      for step in steps_of(shift) key step.span.start {
        <StepRow shift={shift} step={step} on.reopen={await reopen_leg(value, step.span)}/>
      }
    </ol>
    for leeway in leeways {
      // The two come from separate queries, so one may be newer for a moment.
      position = shift.legs.find_where(leg => leg.span.start == leeway.at) else continue
      giver = shift.legs.get(position - 1)?.helper else continue
      <HandoverForm
        shift={shift}
        leeway={leeway}
        giver={giver}
        taker={shift.legs[position].helper}
        on.move={await move_handover(position, value)}
      />
    }
    if shift.allowed.has(:approve) {
      <div class="row">
        <button
          class="primary"
          disabled={shift.stage is not :ready}
          on.click={await Server.approvals.approve(@decision.seen)}
        >
          <Icon name={icons.check}/>
          "Approve relay"
        </button>
        if shift.stage is :needs_cover and not shift.legs.is_empty() {
          <button on.click={await approve_covered()}>"Approve the covered hours"</button>
        }
        if not shift.lanes.is_empty() { <TurnDownMenu shift={shift}/> }
      </div>
    }
    if shift.allowed.has(:reopen) {
      <button on.click={await reopen()}>"Reopen {noun(shift)}"</button>
    }
    if shift.allowed.has(:reopen_rest) {
      <RestForm shift={shift} on.reopen={await reopen_rest(value)}/>
    }
  </section>
}

view RestForm(shift: ShownShift, on.reopen: Minute) {
  live handovers = shift.legs.map(leg => leg.span.start).filter(it => it > shift.shown_at)
  live quarters = times.marks(shift.span, shift.clock, 15)
    .filter(it => it > shift.shown_at and not @handovers.has(it))

  // Someone most often drops out of a whole leg, so the next handover is chosen at first.
  first_choice = @handovers.first() else @quarters.first() else return

  // allow(unchecked-edit): the time is only a suggestion, and the call checks the relay.
  <form on.submit={await on.reopen(form)}>
    <label>
      "Reopen from"
      <select name="value" value={first_choice}>
        for minute in (@handovers + @quarters).sorted() key minute {
          <option value={minute}>
            "{clock_in(shift, minute)}{if @handovers.has(minute) { " (handover)" } else { "" }}"
          </option>
        }
      </select>
      <small>
        "If a helper drops out, the rest of the {noun(shift)} can go back on the board."
      </small>
    </label>
    <footer><button>"Reopen the rest"</button></footer>
  </form>
}

view TurnDownMenu(shift: ShownShift) {
  action turn_down(helper: Coworker) {
    skip if running

    // allow(unchecked-edit): the dialog names these hours, and the server says if they've changed.
    seen = calls.Seen.of(SeenHours { id: shift.id, span: shift.span })
    if await dialog.confirm(
      "Turn down {helper.name}'s offer?",
      detail: "This is for all of this {noun(shift)}, {hours_in(shift, [shift.span])}.",
      accept: "Turn down",
      is_destructive: true,
    ) {
      await Server.approvals.turn_down(seen, helper.id)
    }
  }

  <menus.Menu class="ghost">
    view label() { "Turn down an offer" <Icon name={icons.chevron_down}/> }
    for lane in shift.lanes key lane.helper.id {
      <menus.MenuItem on.click={turn_down(lane.helper)}>
        "{lane.helper.name}'s offer"
      </menus.MenuItem>
    }
  </menus.Menu>
}

view StepRow(shift: ShownShift, step: Step, on.reopen: Coworker) {
  live may_reopen = shift.allowed.has(:reopen_leg) and shift.shown_at < step.span.start

  <li>
    if step.helper is some(helper) {
      <i class="dot helper-{color_of(shift, helper)}"></i>
      <div>
        <strong>{name_or_you(helper)}</strong>
        if @may_reopen {
          <small>
            <button
              class="link"
              aria-label="Reopen this leg: {helper.name}, {hours_in(shift, [step.span])}"
              on.click={await on.reopen(helper)}
            >
              "Reopen this leg"
            </button>
          </small>
        }
      </div>
    } else {
      <i class="dot nobody"></i>
      <div><strong class="warning">"Nobody yet"</strong></div>
    }
    <span class="hours">{hours_in(shift, [step.span])}</span>
    <span class="muted number length">{times.length(step.span.length())}</span>
  </li>
}

fn steps_of(shift: ShownShift) -> List<Step> {
  legs = shift.legs.map(leg => Step { helper: leg.helper, span: leg.span })
  gaps = shift.gaps.map(span => Step { helper: none, span })
  (legs + gaps).sorted_by(step => step.span.start)
}

fn summary(shift: ShownShift) -> Text {
  if not shift.gaps.is_empty() {
    return "{times.total(shift.gaps)} of {times.length(shift.span.length())} still to cover."
  }

  if shift.legs.size == 1 { return "One person takes it all, with no handovers." }

  // An approved relay may have been moved or cut, so only a proposal is sure to have the fewest.
  count = (shift.legs.size - 1).with_noun("handover", "handovers")
  if shift.stage is :covered { "{count}." } else { "{count}, the fewest that the offers allowed." }
}
