// The shifts that the reader has offered to help with, and those that they've posted.
import ../../share/spans { Span }
import ../../src/board
import ../../src/shown { ShownShift }
import ./agenda { Agenda }
import ./lanes { my_lane }
import ./layout { Shell }
import ./times

view MyHoursScreen() at "/mine" in Shell {
  live shifts = await Server.board.upcoming()
  live helping = @shifts.filter(shift => my_lane(shift) is not none)
  live posted = @shifts.filter(shift => shift.owner.is_me)

  <title>"My hours"</title>
  <header>
    <hgroup>
      <h1>"My hours"</h1>
      <p>"Proposed hours can change as offers come and go. Approved hours are yours to work."</p>
    </hgroup>
  </header>
  <dl class="stats">
    <Total label="Approved for you" hours={@helping.filter(is_covered).flat_map(my_legs)}/>
    <Total
      label="Proposed for you"
      hours={@helping.filter(it => not is_covered(it)).flat_map(my_legs)}
    />
    <Total
      label="Posted, still yours"
      hours={@posted.filter(it => not is_covered(it)).map(it => it.span)}
    />
  </dl>
  <section class="helping">
    <h2>"Where you're helping"</h2>
    if @helping.is_empty() {
      <div class="empty">
        <p>"You haven't offered any hours."</p>
        <a href="/?show=gaps">"See who needs cover"</a>
      </div>
    }
    <Agenda shifts={@helping}/>
  </section>
  <section class="posted">
    <h2>"Shifts you've posted"</h2>
    if @posted.is_empty() { <p class="empty">"You have no shifts on the board."</p> }
    <Agenda shifts={@posted}/>
  </section>
}

view Total(label: Str, hours: List<Span>) {
  <div><dt>{label}</dt><dd>{times.total(hours)}</dd></div>
}

fn is_covered(shift: ShownShift) -> Bool { shift.stage is :covered }

fn my_legs(shift: ShownShift) -> List<Span> { my_lane(shift)?.legs else [] }
