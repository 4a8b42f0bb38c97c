fn with_closed(mill: Bool, market: Bool, harbor: Bool) -> Network {
  Network(Bridge.all.filter(bridge => [mill, market, harbor][Int(bridge)]))
}

// The plain way to find travel times is to relax every road until nothing changes.
fn plain_times(start: Place, closed: [Bridge]) -> List<Int> {
  var times = Place.all.map(place => if place == start { 0 } else { 1_000_000 })
  open = roads.all.filter(road => not closed.any(bridge => road.joins(bridge.west, bridge.east)))
  loop {
    before = copy times
    for road in open {
      (a, b) = (Int(road.from), Int(road.to))
      times[a] = min(times[a], times[b] + road.seconds)
      times[b] = min(times[b], times[a] + road.seconds)
    }

    if times == before { return times }
  }
}

test "every travel time is the shortest, and under an hour, whichever bridges are closed" {
  network = with_closed(each(false, true), each(false, true), each(false, true))
  for from in Place.all {
    times = Place.all.map(to => Int(network.between(from, to)))
    expect times == plain_times(from, network.closed)
    expect times.all(seconds => seconds < 3600)
  }
}

test "only the three bridges and the dam cross the river" {
  crossings = roads.all.filter(road => road.from.neighborhood.bank != road.to.neighborhood.bank)
  expect crossings.map(road => road.bridge) == [some(:mill), some(:harbor), some(:market), none]
}

test "no two roads join the same places, and none has a quicker way around it" {
  network = Network()
  for road in roads.all {
    expect roads.all.count(other => other.joins(road.from, road.to)) == 1
    expect network.between(road.from, road.to) == road.seconds
  }
}

test "a drive takes as long as was expected, and keeps off a closed bridge" (
  from: Place,
  to: Place,
) {
  network = Network([:market])
  var position = Position.at(from), seconds = 0
  while not position.is_at(to) {
    position = network.step(position, to)
    seconds += step_seconds
    expect not (position.behind == :market and position.ahead == :union_street)
    expect not (position.behind == :union_street and position.ahead == :market)
    expect seconds + network.seconds(position, to) == network.between(from, to)
  }
}

test "an ambulance turns around when that's quicker" {
  network = Network()
  leaving = network.step(network.step(Position.at(:market), :union_street), :union_street)
  expect network.seconds(leaving, :market) == 20
  expect network.step(network.step(leaving, :market), :market).is_at(:market)
}

test "an ambulance that's on a bridge when it closes finishes crossing" {
  crossing = Network().step(Position.at(:market), :union_street)
  expect Network([:market]).route(crossing, :ironside).map(leg => leg.ahead)
    == [:union_street, :ironside]
}
