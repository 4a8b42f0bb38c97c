// The buttons with which a trainee makes her shift harder.
import icons { Icon }
import ../rules/roads { Bridge }
import ../rules/shift
import ../words
import ../state

pub view TroubleBar() {
  live is_over = state.today.is_over()
  live is_busy = state.today.is_busy()

  <div class="trouble" role="group" aria-label="Make it harder">
    for bridge in Bridge.all {
      is_closed = state.today.network.closed.has(bridge)
      <button
        class="small"
        class.on={is_closed}
        disabled={@is_over}
        on.click={if is_single(event) { state.toggle_bridge(bridge) }}
      >
        <Icon name={icons.construction}/>
        if is_closed { "Reopen {bridge.title}" } else { "Close {bridge.title}" }
      </button>
    }
    <button
      class="small"
      class.on={@is_busy}
      disabled={@is_over or @is_busy}
      on.click={if is_single(event) { state.start_busy_hour() }}
    >
      <Icon name={icons.siren}/>
      if @is_busy {
        "Busy until {words.clock(min(state.today.busy_until, shift.length))}"
      } else {
        "Start a busy hour"
      }
    </button>
  </div>
}

// These buttons appear where those that start a new day were, so the second half of a double click
// can land on one. It would also reopen a bridge that the first half had closed.
fn is_single(click: PointerEvent) -> Bool { click.click_count < 2 }
