// The whole map, at one moment of a shift.
import extra/zoomable { Zoomable }
import ../rules/calls { Call }
import ../rules/coverage
import ../rules/crew { Crew }
import ../rules/network { Network }
import ../rules/standby { Effect }
import ./geometry { Point }
import ./ground
import ./land
import ./markers
import ./shading { Band }
import ./tip { PlaceTip, tip_state }

// An ambulance that's this near to a place may be drawn over some of it.
const overlap = 50.0

// `calls` are those that nobody has reached yet, and `preview` has moves that are being considered.
// `on.pick` gets the number of a crew that's clicked, and the children are drawn on top.
pub view CountyMap(
  network: Network,
  crews: [Crew],
  calls: [Call],
  preview: Effect = Effect {},
  on.pick: Int,
  children: view() = view() {},
) {
  live gaps = coverage.gaps(network, crews)
  live tip = tip_state()

  fn move_over(spot: Point) {
    is_over_place = @tip.place is some(place) and spot.distance_to(land.point_of(place)) < overlap
    if not is_over_place { @tip.leave() }
  }

  <figure class="map">
    <Zoomable label="Map of Wendle County" fills most={4.0}>
      <svg viewBox="-10 -10 {land.width + 20} {land.height + 20}">
        <ground.Land gaps={@gaps} preview={preview}/>
        <ground.Roads network={network} crews={crews}/>
        <markers.Bridges closed={network.closed}/>
        <markers.Routes network={network} crews={crews}/>
        <markers.Arrows network={network} crews={crews} moves={preview.moves}/>
        <ground.Names gaps={@gaps}/>
        <markers.Hospitals/>
        <markers.Places tip={@tip}/>
        <markers.PlaceCursor network={network} crews={crews} tip={@tip}/>
        <markers.Calls calls={calls}/>
        for crew in crews {
          spot = markers.parking_spot(crews, crew)
          <markers.Ambulance
            crew={crew}
            spot={spot}
            role="presentation"
            on.click={on.pick(crew.number)}
            on.pointerenter={@tip.stay()}
            on.pointermove={move_over(spot)}
            on.pointerleave={@tip.leave()}
          />
        }
        children()
      </svg>
    </Zoomable>
    <PlaceTip network={network} crews={crews} tip={@tip}/>
    <Legend/>
  </figure>
}

view Legend() {
  <figcaption>
    <span class="scale">
      "Minutes from a free crew"
      for band in Band.all { <span class="swatch {band.name}">{band.title}</span> }
    </span>
    <span><i class="hatched"></i>"Gap"</span>
    <span><i class="dot"></i>"{land.residents_per_dot} residents"</span>
    <span><i class="post"></i>"Post"</span>
    <span><i class="crew free"></i>"Free"</span>
    <span><i class="crew"></i>"Busy"</span>
  </figcaption>
}
