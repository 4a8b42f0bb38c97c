// Standby moves, what they gain, and the test that they have to pass before they can be proposed.
import ./county { Place }
import ./coverage { covered, has_help }
import ./crew { Crew }
import ./network { Network, Position }
import ./roads { step_seconds }
import ./work { forecast }

pub data Move { crew: Int, to: Place }

// Returns the crews once these moves have been ordered. Nobody has driven anywhere yet.
pub fn ordered(network: Network, crews: [Crew], moves: [Move], now: Int) -> List<Crew> {
  claim result.size == crews.size
  claim every i, crew in crews {
    result[i].duty == crew.duty
      and result[i].position == crew.position
      and (result[i].post == crew.post
        or (crew.duty is :standby and moves.has(Move { crew: crew.number, to: result[i].post })))
  }

  // A free crew that has been given a move does take it up.
  claim every i, crew in crews {
    crew.duty is not :standby
      or not moves.any(move => move.crew == crew.number)
      or moves.has(Move { crew: crew.number, to: result[i].post })
  }

  crews.map(crew => with_orders(network, crew, moves, now))
}

fn with_orders(network: Network, crew: Crew, moves: [Move], now: Int) -> Crew {
  move = moves.first_where(move => move.crew == crew.number) else return crew
  crew.moved_to(network, move.to, now)
}

// Returns the crews once each free one has got to its post.
pub fn arrived(crews: [Crew]) -> List<Crew> {
  claim result.size == crews.size
  claim every i, crew in crews {
    result[i].duty == crew.duty
      and (crew.duty is not :standby or result[i].position == Position.at(crew.post))
  }

  crews.map(crew => if crew.is_free() {
    Crew { ..crew, position: Position.at(crew.post) }
  } else {
    crew
  })
}

// Returns how many residents will be covered once the free crews are all at their posts.
pub fn covered_on_arrival(network: Network, crews: [Crew]) -> Int {
  covered(network, arrived(crews))
}

// Returns the crews this many steps after `now`, if no call comes in and no order is given.
pub fn crews_after(network: Network, crews: [Crew], now: Int, steps: Size) -> List<Crew> {
  forecast(network, crews, now, steps)[steps]
}

// Moves are complete when the last of their crews arrives. Other crews may still be on the road.
pub fn steps_to_complete(network: Network, crews: [Crew], moves: [Move]) -> Size {
  var longest = 0
  for move in moves {
    crew = crews.first_where(crew => crew.number == move.crew) else continue
    longest = max(longest, network.seconds(crew.position, move.to))
  }

  longest.ceil_div(step_seconds)
}

// These are the places that some moves would bring within reach, and those that they'd put beyond.
pub data Effect { moves: List<Move> = [], gained: List<Place> = [], lost: List<Place> = [] }

// This compares the county with some moves and without them, at the moment when they're done. By
// then other crews may have come free or begun a break. Both figures are residents covered.
pub data Outlook { done_at: Int, without: Int, with_moves: Int, effect: Effect }

pub fn Outlook.gain(self) -> Int { @with_moves - @without }

// All that the page says of a move's coverage comes from here, whether it's proposed or her own.
pub fn outlook_of(network: Network, crews: [Crew], moves: [Move], now: Int) -> Outlook {
  steps = steps_to_complete(network, crews, moves)
  moved = crews_after(network, ordered(network, crews, moves, now), now, steps)
  unmoved = crews_after(network, crews, now, steps)
  Outlook {
    done_at: now + steps * step_seconds,
    without: covered(network, unmoved),
    with_moves: covered(network, moved),
    effect: effect_of(network, moves, moved, unmoved),
  }
}

pub fn effect_of(network: Network, moves: [Move], moved: [Crew], unmoved: [Crew]) -> Effect {
  claim result.moves == moves
  claim every place in Place.all {
    without = has_help(network, unmoved, place)
    with_moves = has_help(network, moved, place)
    result.gained.has(place) == (with_moves and not without)
      and result.lost.has(place) == (without and not with_moves)
  }

  (gaps_with, gaps_without) = (coverage.gaps(network, moved), coverage.gaps(network, unmoved))
  Effect {
    moves: copy moves,
    gained: gaps_without.filter(place => not gaps_with.has(place)),
    lost: gaps_with.filter(place => not gaps_without.has(place)),
  }
}

// Only `propose` can make one of these.
pub type Proposal { pub readonly moves: List<Move>, pub readonly outlook: Outlook }
  claim @outlook.with_moves > @outlook.without >= 0

pub fn Proposal.gain(self) -> Int { @outlook.gain() }

// As they're completed, the moves have to cover more residents than are covered now, and more than
// would be without them. The gain also has to last, so the same goes once every crew that's free
// now is at its post. Otherwise cards would undo each other, and turn crews around without end.
pub spec fn increases_coverage(network: Network, crews: [Crew], moves: [Move], now: Int) -> Bool {
  steps = steps_to_complete(network, crews, moves)
  completed =
    covered(network, crews_after(network, ordered(network, crews, moves, now), now, steps))
  settled = covered_on_arrival(network, ordered(network, crews, moves, now))
  completed > covered(network, crews)
    and completed > covered(network, crews_after(network, crews, now, steps))
    and settled > covered(network, crews)
    and settled > covered_on_arrival(network, crews)
}

pub spec fn are_free(crews: [Crew], moves: [Move]) -> Bool {
  every move in moves {
    any crew in crews { crew.number == move.crew and crew.duty is :standby }
  }
}

pub fn propose(network: Network, crews: [Crew], moves: [Move], now: Int) -> Proposal? {
  claim (result is not none)
    == (are_free(crews, moves) and increases_coverage(network, crews, moves, now))
  claim if result is some(proposal) {
    proposal.moves == moves and proposal.outlook == outlook_of(network, crews, moves, now)
  }

  if not moves.all(move => crews.any(crew => crew.number == move.crew and crew.is_free())) {
    return none
  }

  at_present = covered(network, crews)
  settled = covered_on_arrival(network, ordered(network, crews, moves, now))
  if settled <= at_present or settled <= covered_on_arrival(network, crews) { return none }

  outlook = outlook_of(network, crews, moves, now)
  if outlook.with_moves <= at_present or outlook.gain() <= 0 { return none }
  Proposal { moves: copy moves, outlook }
}
