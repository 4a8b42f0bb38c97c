// What stands on the map or moves over it: hospitals, calls, ambulances and their routes.
import ../rules/calls { Call }
import ../rules/county { Place }
import ../rules/crew { Crew }
import ../rules/network { Network, Position }
import ../rules/roads { Bridge }
import ../rules/standby { Move }
import ../rules/work
import ../words
import ./geometry { Point }
import ./land
import ./tip { about, tip_state }

pub view Hospitals() {
  for place in county.hospitals {
    <g class="hospital" transform="translate({place.x} {place.y})">
      <rect x="-10" y="-10" width="20" height="20" rx="4"/>
      <path d="M-4 -5V5M4 -5V5M-4 0H4"/>
    </g>
  }
}

// Each place has a tooltip, and each post a diamond.
pub view Places(tip: tip_state) {
  for place in Place.all {
    <g
      class="place"
      transform="translate({place.x} {place.y})"
      data-place={place.title}
      on.pointerenter={if not event.touch { tip.enter(place) }}
      on.pointerleave={tip.leave()}
    >
      <circle r="22"/>
      if county.posts.has(place) { <path class="post" d="M0 -7L7 0L0 7L-7 0Z"/> }
    </g>
  }
}

// The keyboard gets the same tooltips from one ring, which the arrow keys move from place to place.
pub view PlaceCursor(network: Network, crews: [Crew], tip: tip_state) {
  var place = Place.all[0]

  fn press(key: KeyEvent) {
    step = match key.key {
      "ArrowRight" | "ArrowDown" => 1
      "ArrowLeft" | "ArrowUp" => -1
      else => return
    }

    // The map would otherwise pan too.
    key.prevent_default()
    key.stop_propagation()
    @place = Place.all[(Int(@place) + step).floor_mod(Place.all.size)]
    Window.focus("place-cursor")
  }

  // Each place gets a new element, so that the focus arrives anew and a screen reader reads it.
  <circle
    key={@place}
    id="place-cursor"
    class="place-cursor"
    cx={@place.x}
    cy={@place.y}
    r="22"
    role="img"
    tabindex="0"
    aria-label={about(network, crews, @place)}
    on.focusin={tip.ring(@place)}
    on.focusout={tip.ring(none)}
    on.keydown={press(event)}
  />
}

pub view Bridges(closed: [Bridge]) {
  for bridge in Bridge.all {
    (west, east) = (land.point_of(bridge.west), land.point_of(bridge.east))
    middle = west.toward(east, 0.5)
    is_closed = closed.has(bridge)
    <g class="bridge" class.closed={is_closed} transform="translate({middle.x} {middle.y})">
      <path class="parapet" d="M-19 -10l4 4h30l4 -4M-19 10l4 -4h30l4 4"/>
      if is_closed {
        <circle r="10"/>
        <path class="bar" d="M-6 0h12"/>
      }
      <text y="25">
        if is_closed { "{bridge.title} closed" } else { {bridge.title} }
      </text>
    </g>
  }
}

// Each call is a pin, with an exclamation mark for each degree of urgency.
pub view Calls(calls: [Call]) {
  for call in calls {
    <g
      class="call {call.urgency.name}"
      data-call={call.number}
      transform="translate({call.place.x} {call.place.y})"
    >
      <circle class="ripple" r="24"/>
      <path d="M0 -4C-5 -12 -12 -17 -12 -26a12 12 0 0 1 24 0C12 -17 5 -12 0 -4Z"/>
      <text y="-21">{"!".repeat(call.urgency.rank)}</text>
    </g>
  }
}

fn route_path(network: Network, from: Position, to: Place) -> Text {
  network.route(from, to).map(leg => land.road_ahead(leg).path()).join("")
}

pub view Routes(network: Network, crews: [Crew]) {
  for crew in crews {
    goal = work.destination(crew) else continue
    <path class="route {words.status_of(crew).name}" d={route_path(network, crew.position, goal)}/>
  }
}

// Each move is an arrow along the roads that its crew would take.
pub view Arrows(network: Network, crews: [Crew], moves: [Move]) {
  <marker
    id="arrowhead"
    viewBox="-10 -6 12 12"
    refX="8"
    markerWidth="4.5"
    markerHeight="4.5"
    orient="auto"
  >
    <path class="arrowhead" d="M-9 -5L1 0L-9 5Z"/>
  </marker>
  for move in moves key move.crew {
    crew = crews.first_where(crew => crew.number == move.crew) else continue
    path = route_path(network, crew.position, move.to)
    <path class="arrow-edge" d={path}/>
    <path class="arrow" d={path} marker-end="url(#arrowhead)"/>
  }
}

// Ambulances that are in the same spot line up side by side, and none hides a hospital's sign.
pub fn parking_spot(crews: [Crew], crew: Crew) -> Point {
  spot = land.road_ahead(crew.position).start
  ahead = crews.count(other => other.number < crew.number and other.position == crew.position)
  is_at_hospital = county.hospitals.any(place => crew.position.is_at(place))
  Point { ..spot, x: spot.x + F64(ahead + if is_at_hospital { 1 } else { 0 }) * 27.0 }
}

pub view Ambulance(crew: Crew, spot: Point, ...g) {
  <g
    class="ambulance {words.status_of(crew).name}"
    class.free={crew.is_free()}
    data-crew={crew.number}
    style.transform="translate({spot.x.round_to(1)}px, {spot.y.round_to(1)}px)"
    ...
  >
    <circle class="halo" r="19"/>
    <circle class="body" r="13"/>
    <text y="5">"{crew.number}"</text>
  </g>
}
