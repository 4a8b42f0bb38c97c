// The notice that a nearer crew could take over a call.
import icons { Icon }
import ../rules/takeover { Offer }
import ../words
import ../state

pub view SendNotice(offer: Offer) {
  live medic = words.medic(offer.crew)
  live place = offer.call.place.title

  // Another notice may take this one's place at once, and a double click mustn't answer that too.
  fn send(click: PointerEvent) {
    if click.click_count < 2 { state.send_nearer(offer) }
  }

  <article class="offer">
    <Icon name={icons.ambulance}/>
    <b>
      "{@medic} could reach {@place} {words.span(offer.saving)} sooner than {words.medic(offer.relieved)}"
    </b>
    <button class="small" aria-label="Send {@medic} to {@place}" on.click={send(event)}>
      "Send"
    </button>
  </article>
}
