import ./calls { Call }
import ./crew { Duty }
import ./helpers { open_roads }

const fall = Call { number: 1, place: :market, urgency: :routine, received_at: 0 }

test "the eight stations cover all 103,400 residents" {
  expect covered(open_roads, crew.at_stations()) == 103_400 and county.population == 103_400
}

test "a crew at Quarry Gate covers the places within eight minutes of it" {
  places = Place.all.filter(place => is_covered(open_roads, [Crew(1, :quarry)], place))
  expect places == [
    :crow_pass, :high_farm, :quarry, :sawmill, :weavers, :dairy, :oxley_cross, :fairground,
    :tollhouse,
  ]
  expect covered(open_roads, [Crew(1, :quarry)])
    == 400 + 500 + 900 + 1400 + 2400 + 500 + 1700 + 1300 + 2200
}

test "two crews at one post cover no more than one does" (post: Place) {
  expect covered(open_roads, [Crew(1, post), Crew(2, post)]) == covered(open_roads, [Crew(1, post)])
}

test "a crew that's busy covers nobody" {
  duty: Duty = each(
    :responding(fall),
    :treating(fall, 60),
    :transporting(fall, :st_brides),
    :handing_over(fall, 60),
    :restocking(60),
    :resting(60),
  )
  busy = Crew { ..Crew(1, :market), duty }
  expect covered(open_roads, [busy]) == 0 and nearest_help(open_roads, [busy], :market) is none
}

test "a closed bridge cuts off the far bank" {
  crews = [Crew(1, :market)]
  expect is_covered(open_roads, crews, :union_street)
  expect not is_covered(Network([:market]), crews, :union_street)
}

test "the exposed neighborhoods add up to all who are in the gaps, worst first" {
  for post in Place.all {
    crews = [Crew(1, post)]
    exposed = exposures(gaps(open_roads, crews)).map(exposure => exposure.residents)
    expect exposed.sum() == 103_400 - covered(open_roads, crews)
    expect exposed == exposed.sorted().reversed() and not exposed.has(0)
    expect exposures([post])
      == [Exposure { neighborhood: post.neighborhood, residents: post.residents }]
  }
}
