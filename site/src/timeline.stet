// Draws a shift from left to right: its relay, its gaps, and a lane for each helper's offers.
import locale
import ../../share/spans { Minute, Span }
import ../../src/shown { Lane, ShownShift }
import ./lanes { color_of }
import ./shift_words { hours_in, name_or_you }
import ./times

pub view Timeline(shift: ShownShift) {
  live hours_apart = shift.span.length().ceil_div(9 * 60)
  live ticks = times.marks(shift.span, shift.clock, @hours_apart * 60)

  <div class="timeline" role="group" aria-label="Timeline">
    <div class="axis" aria-hidden="true">
      for tick in @ticks if percent_at(shift.span, tick) < 92.0 {
        <span style.left="{percent_at(shift.span, tick)}%">
          {locale.time(shift.clock.time_at(tick))}
        </span>
      }
    </div>
    <strong class="name">"Relay"</strong>
    <RelayStrip shift={shift}/>
    for lane in shift.lanes key lane.helper.id {
      <span class="name">{name_or_you(lane.helper)}</span>
      <LaneTrack shift={shift} lane={lane} ticks={@ticks}/>
    }
  </div>
  <Legend shift={shift}/>
}

// The legs and the gaps, side by side.
pub view RelayStrip(shift: ShownShift) {
  <div class="track strip">
    for leg in shift.legs key leg.span.start {
      <Bar
        shift={shift}
        span={leg.span}
        meaning="{leg.helper.name} works"
        class="leg helper-{color_of(shift, leg.helper)}"
      >
        {name_or_you(leg.helper)}
      </Bar>
    }
    for gap in shift.gaps key gap.start {
      <Bar shift={shift} span={gap} meaning="Gap" class="gap">"Gap"</Bar>
    }
  </div>
}

// Only its tooltip has the hours of an offer or a duty, so those bars take the focus.
view LaneTrack(shift: ShownShift, lane: Lane, ticks: List<Minute>) {
  live name = lane.helper.name

  <div class="track lane helper-{color_of(shift, lane.helper)}">
    for tick in ticks {
      <i class="tick" style.left="{percent_at(shift.span, tick)}%"></i>
    }
    for span in lane.offers key span.start {
      <Bar shift={shift} span={span} meaning="{@name} offers" class="offer" tabindex="0"/>
    }
    for i, span in lane.busy key i {
      <Bar shift={shift} span={span} meaning="{@name} is busy" class="busy" tabindex="0"/>
    }
    for span in lane.legs key span.start {
      <Bar shift={shift} span={span} meaning="{@name} works" class="leg">
        {times.length(span.length())}
      </Bar>
    }
  </div>
}

view Bar(shift: ShownShift, span: Span, meaning: Str, children: view(), ...div) {
  live label = "{meaning} {hours_in(shift, [span])}"
  live left = percent_at(shift.span, span.start)

  <div
    class="bar"
    role="img"
    aria-label={@label}
    data-tip={@label}
    style.left="{@left}%"
    style.width="{percent_at(shift.span, span.end) - @left}%"
    ...
  >
    <span>children()</span>
  </div>
}

view Legend(shift: ShownShift) {
  <ul class="legend" aria-hidden="true">
    if not shift.legs.is_empty() { <li><i class="leg"></i>"In the relay"</li> }
    if not shift.lanes.is_empty() { <li><i class="offer"></i>"Offered"</li> }
    if shift.lanes.any(lane => not lane.busy.is_empty()) {
      <li><i class="busy"></i>"On another shift"</li>
    }
    if not shift.gaps.is_empty() { <li><i class="gap"></i>"Not covered"</li> }
  </ul>
}

fn percent_at(whole: Span, minute: Minute) -> F64 {
  F64(minute - whole.start) * 100.0 / F64(whole.length())
}
