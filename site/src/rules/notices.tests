import ./breaks { Break }
import ./helpers { Action, left_alone, open_roads, worked }

fn due_at_1000(number: Int, post: Place) -> Crew {
  Crew { ..Crew(number, post), parked_for: 300, breaks: [Break { opens: 1000 }] }
}

test "a notice comes five minutes before the break, but never for one that's held" {
  var crews: List<Crew> = [due_at_1000(1, :market)]
  expect [690, 700, 990].map(now => notices(open_roads, crews, now).size) == [0, 1, 1]
  crews[0].obey(:hold, 700)
  expect [700, 3400, 3690].all(now => notices(open_roads, crews, now).is_empty())
}

test "a break gets a notice if it costs 8,000, but not 7,900" {
  var costs = Set<Int>()
  for post in Place.all {
    for other in Place.all {
      crews = [due_at_1000(1, post), Crew(2, other)]
      cost = coverage.covered(open_roads, crews) - coverage.covered(open_roads, crews[1..])
      found = notices(open_roads, crews, 700).map(notice => notice.cost)
      expect found == if cost >= 8000 { [cost] } else { [] }
      costs.add(cost)
    }
  }

  expect costs.has(7900) and costs.has(8000)
}

test "after any orders, the notices are for just the costly breaks that are about to start" (
  day: u8,
  actions: [(Action, u8); 8],
) {
  set_time_limit(120s)
  var shift = worked(Int(day), actions)
  for _ in 0..20 {
    gaps = coverage.gaps(shift.network, shift.crews)
    var expected = List<Notice>()
    for crew in shift.crews {
      others = shift.crews.filter(other => other.number != crew.number)
      places = coverage.gaps(shift.network, others).filter(place => not gaps.has(place))
      cost = places.sum(place => place.residents)
      for i, start in left_alone(shift.network, crew, shift.now) {
        starts_at = start else continue
        if starts_at <= shift.now + 300 and cost >= 8000 and not crew.breaks[i].is_held {
          expected.push(Notice {
            crew: crew.number,
            due_at: crew.breaks[i].opens,
            starts_at,
            cost,
            places,
          })
        }
      }
    }

    expect notices(shift.network, shift.crews, shift.now) == expected
    for _ in 0..10 { shift.step() }
  }
}
