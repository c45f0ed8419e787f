// Shifts as cards, under the days that they start on.
import locale
import time { Date }
import ../../src/shown { ShownShift }
import ./lanes { my_lane }
import ./shift_status { ClashWarnings, StageBadge }
import ./shift_words { first_day, my_hours_in_words, part_of }
import ./timeline { RelayStrip }
import ./times

pub view Agenda(shifts: List<ShownShift>) {
  <div class="agenda">
    for day in days_of(shifts) key "{day}" {
      <h2>
        "{locale.date(day, :weekday)} "
        <span class="muted">{locale.date(day, :month_and_day)}</span>
      </h2>
      <ul>
        for shift in shifts if first_day(shift) == day { <ShiftCard shift={shift}/> }
      </ul>
    }
  </div>
}

view ShiftCard(shift: ShownShift) {
  <li class="card stack shift">
    <div>
      <div class="row top">
        <h3><a href="/shifts/{shift.id}">{shift.job}</a></h3>
        <StageBadge stage={shift.stage} gaps={shift.gaps}/>
      </div>
      <p class="muted">
        <span class="hours">{times.range(shift.span, shift.clock)}</span>
        if shift.owner.is_me { " · Your shift" } else { " · {shift.owner.name}'s shift" }
        if part_of(shift) is some(words) { " · " <span class="part-of">{words}</span> }
      </p>
    </div>
    <RelayStrip shift={shift}/>
    <ClashWarnings shift={shift}/>
    if my_lane(shift) is some(lane) { <p class="mine">{my_hours_in_words(shift, lane)}</p> }
  </li>
}

fn days_of(shifts: [ShownShift]) -> List<Date> {
  var days = List<Date>()
  for day in shifts.map(first_day) {
    if not days.has(day) { days.push(day) }
  }

  days
}
