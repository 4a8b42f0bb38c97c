// A place's tooltip. Stet's own keeps the words that it opened with, and these change with the
// county.
import widgets/floating
import ../rules/county { Place }
import ../rules/coverage
import ../rules/crew { Crew }
import ../rules/network { Network }
import ../words

const delay = 300ms

// This is long enough for the pointer to cross from a place to its tooltip.
const grace = 100ms

// Follows which place has its tooltip open.
pub helper tip_state() {
  var pointed: Place? = none
  var ringed: Place? = none
  pub live place = if @pointed is none { @ringed } else { @pointed }

  action point_after(time: Duration, place: Place?) {
    restart if running

    await sleep(time)
    @pointed = place
  }

  pub fn enter(entered: Place) {
    point_after(if @place is none { delay } else { 0ms }, entered)
  }

  pub fn leave() { point_after(grace, none) }

  // The pointer has only gone onto the tooltip, or onto an ambulance that's over the place.
  pub fn stay() { point_after.stop() }

  pub fn ring(ringed: Place?) {
    if ringed is not none { close() }
    @ringed = ringed
  }

  fn close() {
    point_after.stop()
    (@pointed, @ringed) = (none, none)
  }

  task close_on_press {
    loop {
      await Window.wait_for(["pointerdown", "wheel"])
      close()
    }
  }

  // Other keys leave it open, so that she can run the clock and watch it.
  task close_on_escape {
    run while @place is not none

    await Window.wait_for_key("Escape")
    close()
  }
}

pub view PlaceTip(network: Network, crews: [Crew], tip: tip_state) {
  if tip.place is some(place) {
    <div style.display="contents" on.pointerenter={tip.stay()} on.pointerleave={tip.leave()}>
      <floating.Panel
        key={place}
        id="place-tip"
        anchor={:element(".place[data-place=\"{place.title}\"]")}
        placement={floating.Placement { align: :center }}
      >
        <div role="tooltip">{about(network, crews, place)}</div>
      </floating.Panel>
    </div>
  }
}

pub fn about(network: Network, crews: [Crew], place: Place) -> Text {
  homes = "{place.title}, {place.neighborhood.title}: {place.residents.with_commas()} residents."
  (crew, seconds) =
    coverage.nearest_help(network, crews, place) else return "{homes} No crew is free."
  "{homes} {words.medic(crew.number)} is {words.stopwatch(seconds)} away."
}
