// What the reader has offered on a shift, and what they would actually work.
import ../../share/spans { Span }
import ../../src/offers
import ../../src/shown { ShownShift }
import ./lanes { my_lane }
import ./offer_form { OfferForm }
import ./shift_words { hours_in, my_hours_in_words, noun }

pub view HelperCard(shift: ShownShift) {
  live lane = my_lane(shift)
  var is_adding = false

  <section class="card stack helper">
    if @lane is some(lane) {
      <h2>"Your part"</h2>
      <p class="verdict">{my_hours_in_words(shift, lane)}</p>
      <ul class="list">
        for span in lane.offers key span.start { <OfferRow shift={shift} span={span}/> }
      </ul>
    } else {
      <hgroup>
        <h2>"Can you take a piece?"</h2>
        <p>"Offer all the hours you could do. You may be needed for only some."</p>
      </hgroup>
    }
    if shift.allowed.has(:offer) {
      if @lane is none or @is_adding {
        <OfferForm key="{shift.id} {shift.span.end}" shift={shift} on.offered={@is_adding = false}/>
      } else {
        <div><button on.click={@is_adding = true}>"Offer more hours"</button></div>
      }
    }
  </section>
}

view OfferRow(shift: ShownShift, span: Span) {
  live hours = hours_in(shift, [span])
  live is_promised =
    shift.stage is :covered and shift.legs.any(leg => leg.helper.is_me and span.overlaps(leg.span))

  <li>
    <div>
      "You offered {@hours}"
      if @is_promised and shift.allowed.has(:withdraw) {
        <small>"If you can't make it after all, ask a manager to reopen the {noun(shift)}."</small>
      }
    </div>
    if shift.allowed.has(:withdraw) and not @is_promised {
      <button
        aria-label="Withdraw {@hours}"
        on.click={await Server.offers.withdraw(shift.id, span)}
      >
        "Withdraw"
      </button>
    }
  </li>
}
