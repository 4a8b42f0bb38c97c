const sample = Road { from: :market, to: :guildhall, grade: :street, seconds: 300, bridge: none }

test "a road changes color where the response passes eight minutes, from either end" {
  times = Place.all.map(place => if place == :market { 400 } else { 440 })
  expect stretches(sample, times, []) == [
    Stretch { band: :timely, from: 0, to: 80 },
    Stretch { band: :late, from: 80, to: 260 },
    Stretch { band: :timely, from: 260, to: 300 },
  ]
}

test "a crew that's partway along a road shades it from where it is" {
  crew = Position { behind: :guildhall, ahead: :market, driven: 20, remaining: 280 }
  times = Place.all.map(place => if place == :market { 280 } else { 20 })
  expect stretches(sample, times, [crew])
    == [Stretch { band: :timely, from: 0, to: 40 }, Stretch { band: :quick, from: 40, to: 300 }]
}

test "every road is far when no crew is free" {
  busy = Crew { ..Crew(1, :market), duty: :restocking(60) }
  expect paths(Network(), [busy]).map(path => path.is_empty()) == [true, true, true, false]
}

test "the bands end at four, eight and twelve minutes" {
  expect [240, 241, 480, 481, 720, 721].map(band_of)
    == [:quick, :timely, :timely, :late, :late, :far]
}

test "a closed bridge isn't shaded" {
  bridge = roads.all.first_where(road => road.bridge == :market) else panic("it's a road")
  drawn = land.curve_of(bridge).piece(0.0, 1.0).path()
  expect paths(Network(), [])[3].contains(drawn)
    and not paths(Network([:market]), [])[3].contains(drawn)
}
