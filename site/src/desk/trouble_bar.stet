// The buttons with which a trainee makes her shift harder.
import icons { Icon }
import ../rules/roads { Bridge }
import ../rules/shift
import ../words
import ../state
import ./order_button { OrderButton }

pub view TroubleBar() {
  live is_over = state.today.is_over()
  live is_busy = state.today.is_busy()

  <div class="trouble" role="group" aria-label="Make it harder">
    for bridge in Bridge.all {
      is_closed = state.today.network.closed.has(bridge)
      <OrderButton
        class="small"
        class.on={is_closed}
        disabled={@is_over}
        on.order={state.toggle_bridge(bridge)}
      >
        <Icon name={icons.construction}/>
        if is_closed { "Reopen {bridge.title}" } else { "Close {bridge.title}" }
      </OrderButton>
    }
    <OrderButton
      class="small"
      class.on={@is_busy}
      disabled={@is_over or @is_busy}
      on.order={state.start_busy_hour()}
    >
      <Icon name={icons.siren}/>
      if @is_busy {
        "Busy until {words.clock(min(state.today.busy_until, shift.length))}"
      } else {
        "Start a busy hour"
      }
    </OrderButton>
  </div>
}
