// The quickest ways around the county, given which bridges are closed.
import ./county { Place }
import ./roads { Bridge, Drive, step_seconds }

const place_count: Int = Place.all.size
const no_way: Drive = 86_400

// An ambulance is `driven` seconds past one place, and `remaining` seconds short of the next.
pub data Position { behind: Place, ahead: Place, driven: Drive = 0, remaining: Drive = 0 }
  where driven + remaining <= no_way

pub fn Position.at(place: Place) -> Position { Position { behind: place, ahead: place } }

pub fn Position.is_at(self, place: Place) -> Bool { self == Position.at(place) }

fn Position.turned_around(self) -> Position {
  Position { behind: @ahead, ahead: @behind, driven: @remaining, remaining: @driven }
}

// The quickest way between two places takes `seconds`, and goes first to `next`.
data Way { seconds: Drive, next: Place }

pub type Network { pub readonly closed: List<Bridge>, ways: List<Way> }
  claim @ways.size == place_count * place_count

fn slot(from: Place, to: Place) -> Int { Int(from) * place_count + Int(to) }

pub fn Network.new(closed: [Bridge] = []) -> Network {
  var ways = List.filled(place_count * place_count, Way { seconds: no_way, next: :market })
  for place in Place.all { ways[slot(place, place)] = Way { seconds: 0, next: place } }
  for road in roads.all {
    if not road.is_open(closed) { continue }
    ways[slot(road.from, road.to)] = Way { seconds: road.seconds, next: road.to }
    ways[slot(road.to, road.from)] = Way { seconds: road.seconds, next: road.from }
  }

  for via in Place.all { take_shortcuts(edit ways, via) }
  Network { closed: copy closed, ways }
}

pub fn Network.toggled(self, bridge: Bridge) -> Network {
  Network(Bridge.all.filter(other => @closed.has(other) != (other == bridge)))
}

// This is one round of the Floyd-Warshall algorithm.
fn take_shortcuts(edit ways: [Way], via: Place) {
  for from in Place.all {
    first = copy ways[slot(from, via)]
    for to in Place.all {
      seconds = first.seconds + ways[slot(via, to)].seconds
      if seconds < ways[slot(from, to)].seconds {
        ways[slot(from, to)] = Way { seconds, next: first.next }
      }
    }
  }
}

pub fn Network.between(self, from: Place, to: Place) -> Drive { @ways[slot(from, to)].seconds }

// An ambulance can turn around in the road. One that's on a bridge when it closes may leave by
// either end.
pub fn Network.seconds(self, from: Position, to: Place) -> Int {
  min(from.remaining + @between(from.ahead, to), from.driven + @between(from.behind, to))
}

// Returns the same spot, facing along the quickest way to `goal`.
fn Network.facing(self, position: Position, goal: Place) -> Position {
  if position.remaining == 0 {
    next = @ways[slot(position.ahead, goal)].next
    return Position {
      behind: position.ahead,
      ahead: next,
      remaining: @between(position.ahead, next),
    }
  }

  is_on_course = position.remaining + @between(position.ahead, goal) == @seconds(position, goal)
  if is_on_course { position } else { position.turned_around() }
}

// Returns the junction that an ambulance is at, or will reach next on its way to `goal`.
pub fn Network.next_junction(self, from: Position, goal: Place) -> Place {
  if from.remaining == 0 { from.ahead } else { @facing(from, goal).ahead }
}

// Returns where an ambulance is after one step toward `goal`.
pub fn Network.step(self, from: Position, goal: Place) -> Position {
  claim never panics

  if from.is_at(goal) { return from }
  now = @facing(from, goal)
  if now.remaining <= step_seconds { return Position.at(now.ahead) }
  Position { ..now, driven: now.driven + step_seconds, remaining: now.remaining - step_seconds }
}

// Returns the stretches of road that are left to drive, each as the position at which it begins.
pub fn Network.route(self, from: Position, goal: Place) -> List<Position> {
  var legs = List<Position>(), position = from
  while not position.is_at(goal) {
    leg = @facing(position, goal)
    legs.push(leg)
    position = Position.at(leg.ahead)
  }

  legs
}

pub fn Network.nearest(self, from: Position, places: [Place]) -> Place? {
  places.min_by(place => @seconds(from, place))
}
