import ./calls { Call }
import ./crew { Duty }

const open_roads = Network()
const fall = Call { number: 1, place: :market, urgency: :routine, received_at: 0 }

test "the eight stations cover all 103,400 residents" {
  expect covered(open_roads, crew.at_stations()) == 103_400 and county.population == 103_400
}

test "a crew at Quarry Gate covers the places within eight minutes of it" {
  places = Place.all.filter(place => is_covered(open_roads, [Crew(1, :quarry)], place))
  expect places == [
    :crow_pass, :high_farm, :quarry, :sawmill, :weavers, :dairy, :oxley_cross, :fairground,
    :tollhouse,
  ]
  expect covered(open_roads, [Crew(1, :quarry)])
    == 400 + 500 + 900 + 1400 + 2400 + 500 + 1700 + 1300 + 2200
}

test "two crews at one post cover no more than one does" (post: Place) {
  expect covered(open_roads, [Crew(1, post), Crew(2, post)]) == covered(open_roads, [Crew(1, post)])
}

test "a crew that's busy covers nobody" {
  duty: Duty = each(
    :responding(fall),
    :treating(fall, 60),
    :transporting(fall, :st_brides),
    :handing_over(fall, 60),
    :restocking(60),
    :resting(60),
  )
  busy = Crew { ..Crew(1, :market), duty }
  expect covered(open_roads, [busy]) == 0 and nearest_help(open_roads, [busy], :market) is none
}

test "a closed bridge cuts off the far bank" {
  crews = [Crew(1, :market)]
  expect is_covered(open_roads, crews, :union_street)
  expect not is_covered(Network([:market]), crews, :union_street)
}
