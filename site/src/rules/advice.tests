import ./breaks { Break }
import ./crew { Duty }
import ./network { Position }
import ./roads { Bridge }
import ./work

const open_roads = Network()

// Returns the crews at their stations, except that one has this duty.
fn all_but(number: Int, duty: Duty) -> List<Crew> {
  crew.at_stations().map(crew => if crew.number == number { Crew { ..crew, duty } } else { crew })
}

test "nothing is proposed when everyone is covered, or when no crew is free" {
  expect suggestions(open_roads, crew.at_stations(), 0).is_empty()
  expect suggestions(open_roads, [Crew { ..Crew(1, :quarry), duty: :restocking(60) }], 0).is_empty()
}

// With Medic 3 away, 17,100 people around Old Town are exposed. Medic 7 leaves 3,600 when it goes.
test "two crews make short moves to spare one a long drive" {
  relay = suggestions(open_roads, all_but(3, :restocking(60)), 0)[1]
  expect relay.proposal.moves == [Move { crew: 5, to: :market }, Move { crew: 7, to: :campus }]
  expect relay.proposal.gain() == 17_100 - 3600
  expect relay.alone == open_roads.between(:observatory, :market)
}

test "nobody is sent to cover for a crew whose break is about to end" {
  expect not suggestions(open_roads, all_but(3, :resting(900)), 0).is_empty()
  expect suggestions(open_roads, all_but(3, :resting(900)), 800).is_empty()
}

// The drive from Market Square to Guildhall takes 210 seconds, and settling takes 300 more.
test "a move's cost to a break depends on when the crew would settle" {
  crew = Crew { ..Crew(1, :market), breaks: [Break { opens: 1000 }] }
  costs = [490, 500, 3190, 3200].map(now => break_cost(open_roads, crew, :guildhall, now))
  expect costs == [none, some(:delayed), some(:delayed), some(:lost)]
}

data Sample { from: Place, post: u8, is_free: Bool }

test "driving a proposal out takes the time and brings the coverage that it promised" (
  samples: [Sample; 6],
  closed: List<Bridge>,
) {
  network = Network(closed)
  crews = List.filled_by(6, i => Crew {
    number: i + 1,
    post: county.posts[Int(samples[i].post) % county.posts.size],
    position: network.step(Position.at(samples[i].from), :market),
    duty: if samples[i].is_free { :standby } else { :restocking(100_000) },
  })

  for suggestion in suggestions(network, crews, 0) {
    moves = suggestion.proposal.moves
    longest = moves.map(move => network.seconds(crews[move.crew - 1].position, move.to)).max()
      else panic("it has a move")
    var driving = standby.ordered(crews, moves)
    for now in 10..=3600 by 10 {
      work.advance(network, edit driving, now)
      is_complete = moves.all(move => driving[move.crew - 1].position.is_at(move.to))
      expect is_complete == (now >= longest)
    }

    expect coverage.covered(network, driving) == suggestion.proposal.after
    expect coverage.covered(network, driving) > coverage.covered(network, crews)
  }
}
