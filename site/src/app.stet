import ./map/ground
import ./map/land
import ./rules/calls { Call }
import ./rules/coverage
import ./rules/shift { Shift }

var today = Shift(1, [Call { number: 1, place: :guildhall, urgency: :urgent, received_at: 0 }])

view Page() {
  live gaps = coverage.gaps(@today.network, @today.crews)

  <main class="dark">
    <svg viewBox="0 0 {land.width} {land.height}" role="img" aria-label="Wendle County">
      <ground.Land gaps={@gaps}/>
      <ground.Roads network={@today.network} crews={@today.crews}/>
      <ground.Names gaps={@gaps}/>
    </svg>
  </main>
}
