// The screen on which a shift is worked.
import ../map/picture { CountyMap }
import ../rules/roads { step_seconds }
import ./state

pub view Desk() {
  // An ambulance glides from one step to the next, in the time that a step takes.
  live glide = F64(step_seconds) / state.speed.rate

  <div class="desk" style.--glide="{@glide}s">
    <CountyMap
      network={state.today.network}
      crews={state.today.crews}
      calls={state.today.open_calls()}
    />
  </div>
}
