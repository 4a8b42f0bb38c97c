// The notice that a nearer crew could take over a call.
import icons { Icon }
import ../rules/takeover { Offer }
import ../words
import ../state
import ./order_button { OrderButton }

pub view SendNotice(offer: Offer) {
  live medic = words.medic(offer.crew)
  live place = offer.call.place.title
  live delay = state.today.delay_from(offer)

  <article class="offer">
    <Icon name={icons.ambulance}/>
    <b>
      "{@medic} could reach {@place} {words.span(offer.saving)} sooner than {words.medic(offer.relieved)}"
    </b>
    <OrderButton
      class="small"
      aria-label="Send {@medic} to {@place}"
      on.order={state.take_over(offer)}
    >
      "Send"
    </OrderButton>
    if @delay is some(delay) {
      <p>
        "It would leave the {delay.call.urgency.name} call at {delay.call.place.title}, which would be reached {how_much_later(delay.seconds)}."
      </p>
    }
  </article>
}

fn how_much_later(seconds: Int) -> Text {
  if seconds == 0 { return "just as soon" }
  if seconds > 0 { "{words.span(seconds)} later" } else { "{words.span(-seconds)} sooner" }
}
