// The first screen, with every shift that hasn't ended.
import icons { Icon }
import ../../src/account
import ../../src/board
import ../../src/workplace
import ./layout { Shell }
import ./time_zone_form { TimeZoneForm }
import ./times

view BoardScreen() at "/" in Shell {
  live shifts = await Server.board.upcoming()
  live zone = await Server.workplace.time_zone()
  live is_manager = await Server.account.is_manager()

  <title>"Shift board"</title>
  <header>
    <h1>"Shift board"</h1>
    if @zone is not none {
      <a class="button primary" href="/post"><Icon name={icons.plus}/>"Post a shift"</a>
    }
  </header>
  if @zone is none and @is_manager {
    <TimeZoneForm saved={none}/>
  } else if @zone is none {
    <p class="empty">"A manager has to set the workplace's time zone first."</p>
  } else if @shifts.is_empty() {
    <p class="empty">"No shifts need cover."</p>
  }
  <ul class="list">
    for shift in @shifts {
      <li>
        <a href="/shifts/{shift.id}">"{shift.job} ({shift.owner.name})"</a>
        <span class="hours">{times.range(shift.span, shift.zone)}</span>
      </li>
    }
  </ul>
}
