// The notice that a nearer crew could take over a call.
import icons { Icon }
import ../rules/takeover { Offer }
import ../words
import ../state

pub view SendNotice(offer: Offer) {
  live medic = words.medic(offer.crew)
  live place = offer.call.place.title
  live delay = state.today.delay_from(offer)

  // Another notice may take this one's place at once, and a double click mustn't answer that too.
  fn send(click: PointerEvent) {
    if click.click_count < 2 { state.take_over(offer) }
  }

  <article class="offer">
    <Icon name={icons.ambulance}/>
    <b>
      "{@medic} could reach {@place} {words.span(offer.saving)} sooner than {words.medic(offer.relieved)}"
    </b>
    <button class="small" aria-label="Send {@medic} to {@place}" on.click={send(event)}>
      "Send"
    </button>
    if @delay is some(delay) {
      <p>
        "It would leave the {delay.call.urgency.name} call at {delay.call.place.title}, which would be reached {how_much_later(delay.seconds)}."
      </p>
    }
  </article>
}

fn how_much_later(seconds: Int) -> Text {
  if seconds == 0 { return "just as soon" }
  if seconds > 0 { "{words.span(seconds)} later" } else { "{words.span(-seconds)} sooner" }
}
