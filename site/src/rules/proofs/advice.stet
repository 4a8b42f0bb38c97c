// Why the search's shortcuts give the same figures as counting the whole county does.
part of advice

// With the crew at either post, the people covered are those whom the others cover, and those of
// the rest who are near that post.
proof fn counts_exactly(network: Network, crews: [Crew], crew: Crew, post: Place) {
  require is_free_member(crews, crew)

  spec others = standby.arrived(crews.filter(other => other.number != crew.number))
  spec exposed = Place.all.filter(place => not coverage.is_covered(network, others, place))
  spec moves = [Move { crew: crew.number, to: post }]
  claim true_gain(network, crews, moves)
    == residents_near(network, post, exposed) - residents_near(network, crew.post, exposed)

  (before, after) = (standby.arrived(crews), standby.arrived(standby.ordered(crews, moves)))
  prove every place in Place.all { adds_post(network, others, before, crew.post, place) }
  prove every place in Place.all { adds_post(network, others, after, post, place) } by {
    moved_helps(network, crews, crew, post, place)
  }

  adds_those_near(network, others, before, crew.post, Place.all)
  adds_those_near(network, others, after, post, Place.all)
}

proof fn moved_helps(network: Network, crews: [Crew], crew: Crew, post: Place, place: Place) {
  require is_free_member(crews, crew)

  spec others = standby.arrived(crews.filter(other => other.number != crew.number))
  spec after = standby.arrived(standby.ordered(crews, [Move { crew: crew.number, to: post }]))
  claim adds_post(network, others, after, post, place)

  prove every i, other in crews {
    after[i].duty == other.duty
      and (other.duty is not :standby
        or after[i].position
          == Position.at(if other.number == crew.number { post } else { other.post }))
  }
}

spec fn adds_post(
  network: Network,
  others: [Crew],
  all: [Crew],
  post: Place,
  place: Place,
) -> Bool {
  has_help(network, all, place)
    == (has_help(network, others, place) or network.between(post, place) <= 8 * 60)
}

proof fn adds_those_near(
  network: Network,
  others: [Crew],
  all: [Crew],
  post: Place,
  places: [Place],
) {
  require every place in places { adds_post(network, others, all, post, place) }
  claim places.sum(place => if has_help(network, all, place) { place.residents } else { 0 })
    == places.sum(place => if has_help(network, others, place) { place.residents } else { 0 })
      + residents_near(
        network,
        post,
        places.filter(place => not coverage.is_covered(network, others, place)),
      )

  if places.size > 0 {
    adds_those_near(network, others, all, post, places[..places.size - 1])
  }
}

spec fn can_relay(crews: [Crew], crew: Crew, partner: Crew) -> Bool {
  are_numbered(crews)
    and is_free_member(crews, crew)
    and crews.has(partner)
    and partner.duty is :standby
    and partner.post != crew.post
}

// A relay ends with the same posts filled as a drive alone, but with the two crews swapped.
proof fn relay_gains_the_same(
  network: Network,
  crews: [Crew],
  crew: Crew,
  partner: Crew,
  target: Place,
) {
  spec relay = [
    Move { crew: partner.number, to: target },
    Move { crew: crew.number, to: partner.post },
  ]
  spec alone = [Move { crew: crew.number, to: target }]
  claim if can_relay(crews, crew, partner) {
    true_gain(network, crews, relay) == true_gain(network, crews, alone)
  }

  if not can_relay(crews, crew, partner) { return }
  a = standby.arrived(standby.ordered(crews, relay))
  b = standby.arrived(standby.ordered(crews, alone))
  (i, j) = (crew.number - 1, partner.number - 1)
  prove crews[i] == crew and crews[j] == partner and i != j
  prove every k in 0..crews.size {
    a[k].duty == b[k].duty
      and (k == i or k == j or a[k].duty is not :standby or a[k].position == b[k].position)
  }

  coverage.same_help_same_count(network, a, b)
}
