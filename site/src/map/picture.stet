// The whole map, at one moment of a shift.
import extra/zoomable { Zoomable }
import ../rules/calls { Call }
import ../rules/coverage
import ../rules/crew { Crew }
import ../rules/network { Network }
import ../rules/standby { Effect }
import ./ground
import ./land
import ./markers
import ./shading { Band }

// `calls` are those that nobody has reached yet, and `preview` has moves that are being considered.
// `on.pick` gets the number of a crew that's clicked, and the children are drawn on top.
pub view CountyMap(
  network: Network,
  crews: [Crew],
  calls: [Call],
  preview: Effect = Effect {},
  on.pick: Int,
  children: view() = view() {},
) {
  live gaps = coverage.gaps(network, crews)

  <figure class="map">
    <Zoomable label="Map of Wendle County" fills most={4.0}>
      <svg viewBox="-10 -10 {land.width + 20} {land.height + 20}">
        <ground.Land gaps={@gaps} preview={preview}/>
        <ground.Roads network={network} crews={crews}/>
        <markers.Bridges closed={network.closed}/>
        <markers.Routes network={network} crews={crews}/>
        <markers.Arrows network={network} crews={crews} moves={preview.moves}/>
        <ground.Names gaps={@gaps}/>
        <markers.Hospitals/>
        <markers.Places network={network} crews={crews}/>
        <markers.PlaceCursor network={network} crews={crews}/>
        <markers.Calls calls={calls}/>
        for crew in crews {
          <markers.Ambulance
            crew={crew}
            spot={markers.parking_spot(crews, crew)}
            role="presentation"
            on.click={on.pick(crew.number)}
          />
        }
        children()
      </svg>
    </Zoomable>
    <Legend/>
  </figure>
}

view Legend() {
  <figcaption>
    <span class="scale">
      "Minutes from a free crew"
      for band in Band.all { <span class="swatch {band.name}">{band.title}</span> }
    </span>
    <span><i class="hatched"></i>"Gap"</span>
    <span><i class="dot"></i>"{land.residents_per_dot} residents"</span>
    <span><i class="post"></i>"Post"</span>
    <span><i class="crew free"></i>"Free"</span>
    <span><i class="crew"></i>"Busy"</span>
  </figcaption>
}
