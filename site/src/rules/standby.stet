// Standby moves, and the test that a set of them has to pass before it can be proposed.
import ./county { Place }
import ./coverage { covered }
import ./crew { Crew }
import ./network { Network, Position }
import ./roads { step_seconds }
import ./work { forecast }

pub data Move { crew: Int, to: Place }

// Returns the crews once these moves have been ordered. Nobody has driven anywhere yet.
pub fn ordered(crews: [Crew], moves: [Move]) -> List<Crew> {
  claim result.size == crews.size
  claim every i, crew in crews {
    result[i].duty == crew.duty
      and result[i].position == crew.position
      and (result[i].post == crew.post
        or (crew.duty is :standby and moves.has(Move { crew: crew.number, to: result[i].post })))
  }

  // A free crew that has been given a move does take it up.
  claim every i, crew in crews {
    crew.duty is not :standby
      or not moves.any(move => move.crew == crew.number)
      or moves.has(Move { crew: crew.number, to: result[i].post })
  }

  crews.map(crew => with_orders(crew, moves))
}

fn with_orders(crew: Crew, moves: [Move]) -> Crew {
  move = moves.first_where(move => move.crew == crew.number) else return crew
  if not crew.is_free() or move.to == crew.post { return crew }
  Crew { ..crew, post: move.to, is_moving_up: true, parked_for: 0 }
}

// Returns the crews once each free one has got to its post.
pub fn arrived(crews: [Crew]) -> List<Crew> {
  claim result.size == crews.size
  claim every i, crew in crews {
    result[i].duty == crew.duty
      and (crew.duty is not :standby or result[i].position == Position.at(crew.post))
  }

  crews.map(crew => if crew.is_free() {
    Crew { ..crew, position: Position.at(crew.post) }
  } else {
    crew
  })
}

// Returns how many residents will be covered once the free crews are all at their posts.
pub fn covered_on_arrival(network: Network, crews: [Crew]) -> Int {
  covered(network, arrived(crews))
}

// Returns how many residents will be covered this many steps after `now`, if no call comes in.
pub fn covered_after(network: Network, crews: [Crew], now: Int, steps: Size) -> Int {
  covered(network, forecast(network, crews, now, steps)[steps])
}

// Moves are complete when the last of their crews arrives. Other crews may still be on the road.
pub fn steps_to_complete(network: Network, crews: [Crew], moves: [Move]) -> Size {
  var longest = 0
  for move in moves {
    crew = crews.first_where(crew => crew.number == move.crew) else continue
    longest = max(longest, network.seconds(crew.position, move.to))
  }

  longest.ceil_div(step_seconds)
}

// Only `propose` can make one of these. `before` and `after` count the residents who'll be covered
// once the driving is done, without the moves and with them.
pub type Proposal {
  pub readonly moves: List<Move>,
  pub readonly before: Int,
  pub readonly after: Int,
}
  claim @after > @before >= 0

pub fn Proposal.gain(self) -> Int { @after - @before }

// The moves have to cover more residents than are covered now, and more than would be without them.
// That goes for the moment at which they're complete, by when other crews may have come free or
// begun a break. It also goes for the figures on a card, which put each crew that's free now at its
// post.
pub spec fn increases_coverage(network: Network, crews: [Crew], moves: [Move], now: Int) -> Bool {
  steps = steps_to_complete(network, crews, moves)
  completed = covered_after(network, ordered(crews, moves), now, steps)
  settled = covered_on_arrival(network, ordered(crews, moves))
  completed > covered(network, crews)
    and completed > covered_after(network, crews, now, steps)
    and settled > covered(network, crews)
    and settled > covered_on_arrival(network, crews)
}

pub spec fn are_free(crews: [Crew], moves: [Move]) -> Bool {
  every move in moves {
    any crew in crews { crew.number == move.crew and crew.duty is :standby }
  }
}

pub fn propose(network: Network, crews: [Crew], moves: [Move], now: Int) -> Proposal? {
  claim (result is not none)
    == (are_free(crews, moves) and increases_coverage(network, crews, moves, now))
  claim if result is some(proposal) {
    proposal.moves == moves
      and proposal.before == covered_on_arrival(network, crews)
      and proposal.after == covered_on_arrival(network, ordered(crews, moves))
  }

  if not moves.all(move => crews.any(crew => crew.number == move.crew and crew.is_free())) {
    return none
  }

  moving = ordered(crews, moves)
  at_present = covered(network, crews)
  before = covered_on_arrival(network, crews)
  after = covered_on_arrival(network, moving)
  if after <= before or after <= at_present { return none }

  steps = steps_to_complete(network, crews, moves)
  completed = covered_after(network, moving, now, steps)
  if completed <= at_present or completed <= covered_after(network, crews, now, steps) {
    return none
  }

  Proposal { moves: copy moves, before, after }
}

// These are the places that some moves would bring within reach, and those that they'd put beyond.
pub data Effect { moves: List<Move> = [], gained: List<Place> = [], lost: List<Place> = [] }

pub fn effect_of(network: Network, crews: [Crew], moves: [Move]) -> Effect {
  claim every place in Place.all {
    without = coverage.has_help(network, arrived(crews), place)
    with_moves = coverage.has_help(network, arrived(ordered(crews, moves)), place)
    result.gained.has(place) == (with_moves and not without)
      and result.lost.has(place) == (without and not with_moves)
  }

  before = coverage.gaps(network, arrived(crews))
  after = coverage.gaps(network, arrived(ordered(crews, moves)))
  Effect {
    moves: copy moves,
    gained: before.filter(place => not after.has(place)),
    lost: after.filter(place => not before.has(place)),
  }
}
