// The first screen, with every shift that hasn't ended.
import ../../src/board
import ./layout { Shell }

view BoardScreen() at "/" in Shell {
  live shifts = await Server.board.upcoming()

  <title>"Shift board"</title>
  <h1>"Shift board"</h1>
  if @shifts.is_empty() { <p class="empty">"No shifts need cover."</p> }
  <ul class="list">
    for shift in @shifts { <li>"{shift.job} ({shift.owner})"</li> }
  </ul>
}
