// The first screen, with every shift that hasn't ended.
import icons { Icon }
import widgets/tabs
import ../../src/account
import ../../src/alerts
import ../../src/board
import ../../src/shown { ShownShift, Stage }
import ../../src/workplace
import ./agenda { Agenda }
import ./layout { Shell }
import ./time_zone_form { TimeZoneForm }

table Filter | label: Str | stage: Stage? | if_empty: Str {
  everything | "All"      | none          | "The board is clear. If you can't make a shift, post it here."
  gaps       | "Open"     | :needs_cover  | "No shift has a gap."
  ready      | "Ready"    | :ready        | "No relay is waiting for a manager."
  covered    | "Covered"  | :covered      | "No upcoming shift is covered yet."
}

fn Filter.admits(self, shift: ShownShift) -> Bool { @stage is none or @stage == shift.stage }

view BoardScreen(edit show: Filter = :everything) at "/" in Shell {
  live shifts = await Server.board.upcoming()
  live zone = await Server.workplace.time_zone()
  live has_alerts = await Server.alerts.are_on()
  live is_manager = await Server.account.is_manager()

  <title>"Shift board"</title>
  <header>
    <hgroup>
      <h1>"Shift board"</h1>
      <p>"Offer the hours you can spare. A few pieces cover a whole shift."</p>
    </hgroup>
    if @zone is not none {
      <AlertSwitch is_on={@has_alerts}/>
      <a class="button primary" href="/post"><Icon name={icons.plus}/>"Post a shift"</a>
    }
  </header>
  if @zone is not none {
    <FilteredShifts shifts={@shifts} filter={edit @show}/>
  } else if @is_manager {
    <TimeZoneForm saved={none}/>
  } else {
    <p class="empty">"A manager has to set the workplace's time zone first."</p>
  }
}

view AlertSwitch(is_on: Bool) {
  <label>
    <input
      type="checkbox"
      role="switch"
      checked={is_on}
      on.change={await Server.alerts.switch(checked)}
    />
    "Email me new shifts"
  </label>
}

view FilteredShifts(shifts: List<ShownShift>, edit filter: Filter) {
  live admitted = shifts.filter(shift => @filter.admits(shift))

  <tabs.Tabs
    id="stages"
    aria-label="Stage"
    items={Filter.all}
    selected={@filter}
    on.select={@filter = value}
  >
    view label(tab) {
      "{tab.label} "
      <span class="badge">"{shifts.count(shift => tab.admits(shift))}"</span>
    }
  </tabs.Tabs>
  <tabs.Panel id="stages">
    if @admitted.is_empty() {
      <div class="empty"><Icon name={icons.coffee}/><p>{@filter.if_empty}</p></div>
    }
    <Agenda shifts={@admitted}/>
  </tabs.Panel>
}
