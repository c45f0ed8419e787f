// One shift, with its timeline and its relay.
import calls
import icons { Icon }
import widgets/dialog
import ../../src/board
import ../../src/shifts { SeenHours }
import ../../src/shown { ShownShift }
import ./helper_card { HelperCard }
import ./lanes { my_lane }
import ./layout { Shell }
import ./parts_card { PartsCard }
import ./relay_card { RelayCard }
import ./shift_status { ClashWarnings, StageBadge }
import ./shift_words { noun }
import ./timeline { Timeline }
import ./times

view ShiftScreen(id: Text) at "/shifts/{id}" in Shell {
  live shift = await Server.board.one(id)
  live parts = await Server.board.parts(id)
  live leeways = await Server.board.leeways(id)

  <title>"{@shift.job}, {times.day_name(@shift.span.start, @shift.clock)}"</title>
  <header>
    <hgroup>
      <h1>{@shift.job}</h1>
      <p>{times.day_and_range(@shift.span, @shift.clock)}</p>
    </hgroup>
    if @shift.allowed.has(:cancel) { <CancelButton shift={@shift}/> }
  </header>
  <section class="card stack">
    <div class="row" role="status">
      <StageBadge stage={@shift.stage} gaps={@shift.gaps}/>
      <p>{whose_it_is(@shift)}</p>
    </div>
    <ClashWarnings shift={@shift}/>
    if not @shift.note.is_blank() { <p class="note">{@shift.note}</p> }
    if @shift.reason is some(reason) {
      <p class="note">
        <span class="badge"><Icon name={icons.lock}/>"For managers"</span>
        " {reason}"
      </p>
    }
    if @shift.stage is not :canceled { <Timeline shift={@shift}/> }
  </section>
  <div class="cards">
    if @shift.allowed.has(:offer) or my_lane(@shift) is not none { <HelperCard shift={@shift}/> }
    if @shift.stage is :needs_cover | :ready | :covered {
      <RelayCard shift={@shift} leeways={@leeways}/>
    }
    <PartsCard shift={@shift} parts={@parts}/>
  </div>
}

view CancelButton(shift: ShownShift) {
  live decision = calls.deciding_on(SeenHours { id: shift.id, span: shift.span })

  fn cancel() {
    detail = "It stays with its owner, and the offers for it lapse."
    if await dialog.confirm(
      "Take this {noun(shift)} off the board?",
      detail: detail,
      accept: "Take it off",
      is_destructive: true,
    ) {
      await Server.shifts.cancel(@decision.seen)
    }
  }

  <button on.click={await cancel()}>"Take off the board"</button>
}

fn whose_it_is(shift: ShownShift) -> Text {
  owner = if shift.owner.is_me { "you" } else { shift.owner.name }
  match shift.stage {
    :needs_cover | :ready =>
      "This {noun(shift)} stays with {owner} until a manager approves a relay."
    :covered => "{shift.approved_by} approved this cover for {owner}."
    :canceled => "This {noun(shift)} no longer needs cover."
    :missed => "No relay was approved in time, so this {noun(shift)} stayed with {owner}."
  }
}
