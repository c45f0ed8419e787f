// Where a coworker picks the hours that they could take, and sees what would come of it.
import calls
import widgets/range_slider { Range, Slider }
import ../../share/spans { Minute, Span }
import ../../src/offers { Forecast }
import ../../src/shown { ShownShift }
import ./shift_words { clock_in, hours_in, noun }
import ./times

// An offer begins and ends at a stop, and `chosen` has the positions of the two. Unlike a time of
// day, a position is never in doubt on a shift that runs overnight.
pub view OfferForm(shift: ShownShift, on.offered) {
  live stops = stops_of(shift)
  var chosen = stops_around(stops_of(shift), shift.gaps.first() else shift.span)
  live span = span_between(@stops, @chosen)

  fn send() {
    hours = @span else fail calls.invalid("Choose an end that's after the start.")
    await Server.offers.add(shift.id, hours)
    await on.offered()
  }

  <form on.submit={await send()}>
    <div class="row">
      for gap in shift.gaps if gap != shift.span key gap.start {
        <button type="button" class="small" on.click={@chosen = stops_around(@stops, gap)}>
          "Fill {hours_in(shift, [gap])}"
        </button>
      }
      <button type="button" class="small" on.click={@chosen = stops_around(@stops, shift.span)}>
        "Whole {noun(shift)}"
      </button>
    </div>
    <Slider
      aria-label="Your hours"
      low_label="Start"
      high_label="End"
      max={@stops.size - 1}
      value={edit @chosen}
    />
    <div class="fields">
      <StopField
        label="From"
        stops={@stops}
        shift={shift}
        position={@chosen.low}
        on.pick={@chosen = Range { low: value, high: max(value, @chosen.high) }}
      />
      <StopField
        label="Until"
        stops={@stops}
        shift={shift}
        position={@chosen.high}
        on.pick={@chosen = Range { low: min(value, @chosen.low), high: value }}
      />
    </div>
    if @span is some(span) { <ForecastLine shift={shift} span={span}/> }
    <footer><button class.primary={not shift.gaps.is_empty()}>"Offer these hours"</button></footer>
  </form>
}

view StopField(label: Str, stops: List<Minute>, shift: ShownShift, position: Int, on.pick: Int) {
  <label>
    {label}
    <select value={position} on.change={on.pick(value)}>
      for i, stop in stops key i { <option value={i}>{clock_in(shift, stop)}</option> }
    </select>
  </label>
}

view ForecastLine(shift: ShownShift, span: Span) {
  live latest = Server.offers.forecast(shift.id, span)
  live shown = calls.keep_previous(@latest)

  <p class="forecast muted" role="status">
    if @shown.value is some(forecast) { {in_words(forecast, shift)} }
  </p>
}

fn in_words(forecast: Forecast, shift: ShownShift) -> Text {
  match forecast {
    :refused(reason) => reason
    :busy => "You're on another shift for all of that time."
    :spare => "The relay doesn't need those hours, so you'd be a backup."
    :completes(legs) => "You'd work {hours_in(shift, legs)}, and there'd be no gaps."
    :helps(legs, gaps) =>
      "You'd work {hours_in(shift, legs)}, leaving {times.total(gaps)} to cover."
  }
}

// The shift's start and end, and each quarter of an hour between them.
fn stops_of(shift: ShownShift) -> List<Minute> {
  var stops: List<Minute> = [shift.span.start]
  stops.append(times.marks(shift.span, shift.clock, 15).filter(mark => mark > shift.span.start))
  stops.push(shift.span.end)
  stops
}

fn stops_around(stops: [Minute], span: Span) -> Range {
  low = stops.count(stop => stop <= span.start) - 1
  Range { low, high: max(low, stops.count(stop => stop < span.end)) }
}

fn span_between(stops: [Minute], chosen: Range) -> Span? {
  (start, end) = (try stops.get(chosen.low), try stops.get(chosen.high))
  if start < end { Span { start, end } } else { none }
}
