// The search for standby moves that are worth proposing. It's a heuristic, and each idea that it
// has still has to pass `standby.propose`.
import ./breaks
import ./county { Place }
import ./coverage { has_help }
import ./crew { Crew, are_numbered }
import ./network { Network, Position }
import ./standby { Move, Proposal, covered_on_arrival }

part proofs/advice

const most_suggestions = 3

// A move isn't worth a crew's trouble for fewer residents than this.
const least_gain = 1000

// A gap tends to close by itself within this many seconds, so a move is worth its gain times what's
// left of them when it's complete.
const horizon = 40 * 60

// A second crew is only disturbed if that finishes the job this many seconds sooner.
const relay_margin = 180

// `seconds` is the longest of its drives. If it's a relay of two crews, `alone` is the drive that
// the first would have had by itself.
data Idea { moves: List<Move>, target: Place, gain: Int, seconds: Int, alone: Int? = none }

fn Idea.worth(self) -> Int { @gain * (horizon - @seconds) }

pub data Suggestion { key target: Place, proposal: Proposal, alone: Int? }

// Returns the best few ways to improve coverage, best first. They're alternatives, each for a
// different post.
pub fn suggestions(network: Network, crews: [Crew], now: Int) -> List<Suggestion> {
  claim every suggestion in result {
    standby.increases_coverage(network, crews, suggestion.proposal.moves, now)
      and standby.are_free(crews, suggestion.proposal.moves)
  }

  claim if are_numbered(crews) {
    every suggestion in result { suggestion.proposal.gain() >= 1000 }
  }

  var found = List<Suggestion>()
  for idea in ideas(network, crews).sorted_by(idea => -idea.worth()) {
    if found.size == most_suggestions { break }
    if found.any(other => other.target == idea.target) { continue }
    if is_too_late(network, crews, idea, now) { continue }
    proposal = standby.propose(network, crews, idea.moves, now) else continue
    found.push(Suggestion { target: idea.target, proposal, alone: idea.alone })
  }

  found
}

fn ideas(network: Network, crews: [Crew]) -> List<Idea> {
  claim if are_numbered(crews) {
    every idea in result {
      idea.gain >= 1000 and idea.gain == true_gain(network, crews, idea.moves)
    }
  }

  var found = List<Idea>()
  for crew in crews {
    if not crew.is_free() { continue }
    for (target, gain) in gains(network, crews, crew) {
      if gain < least_gain { continue }
      idea = quickest_way(network, crews, crew, target, gain)
      if idea.worth() > 0 { found.push(idea) }
    }
  }

  found
}

// This is what moves gain by the plain rule, which counts the whole county with them and without.
spec fn true_gain(network: Network, crews: [Crew], moves: [Move]) -> Int {
  covered_on_arrival(network, standby.ordered(crews, moves)) - covered_on_arrival(network, crews)
}

spec fn is_free_member(crews: [Crew], crew: Crew) -> Bool {
  crew.duty is :standby
    and crews.has(crew)
    and every other in crews { other.number != crew.number or other == crew }
}

// Returns each post, and the change in residents covered if this free crew stood by there. For
// speed it only counts the places that no other crew will cover.
pub fn gains(network: Network, crews: [Crew], crew: Crew) -> List<(Place, Int)> {
  claim result.map(((post, _)) => post) == county.posts
  claim if is_free_member(crews, crew) {
    every (post, gain) in result {
      gain == true_gain(network, crews, [Move { crew: crew.number, to: post }])
    }
  }

  others = standby.arrived(crews.filter(other => other.number != crew.number))
  exposed = Place.all.filter(place => not coverage.is_covered(network, others, place))
  held = residents_near(network, crew.post, exposed)
  prove every post in county.posts {
    if is_free_member(crews, crew) {
      residents_near(network, post, exposed) - held
        == true_gain(network, crews, [Move { crew: crew.number, to: post }])
    }
  } by {
    counts_exactly(network, crews, crew, post)
  }

  county.posts.map(post => (post, residents_near(network, post, exposed) - held))
}

fn residents_near(network: Network, post: Place, places: [Place]) -> Int {
  places.sum(place => if network.between(post, place) <= coverage.timely_seconds {
    place.residents
  } else {
    0
  })
}

// The crew can drive all the way. Or it can take over a second crew's post while that one drives
// on, which leaves the same posts filled.
fn quickest_way(network: Network, crews: [Crew], crew: Crew, target: Place, gain: Int) -> Idea {
  claim result.gain == gain
  claim if are_numbered(crews) and is_free_member(crews, crew) {
    true_gain(network, crews, result.moves)
      == true_gain(network, crews, [Move { crew: crew.number, to: target }])
  }

  alone = network.seconds(crew.position, target)
  var best = Idea { moves: [Move { crew: crew.number, to: target }], target, gain, seconds: alone }
  for partner in crews {
    if not partner.is_free() or partner.post == crew.post { continue }
    seconds =
      max(network.seconds(crew.position, partner.post), network.seconds(partner.position, target))
    if seconds <= alone - relay_margin and seconds < best.seconds {
      moves: List<Move> = [
        Move { crew: partner.number, to: target },
        Move { crew: crew.number, to: partner.post },
      ]
      proof relay_gains_the_same(network, crews, crew, partner, target)
      best = Idea { moves, target, gain, seconds, alone }
    }
  }

  best
}

// There's no point in covering for a crew whose break will be over before the move is. That could
// still pass `standby.propose`, by pushing the rested crew off to another post.
fn is_too_late(network: Network, crews: [Crew], idea: Idea, now: Int) -> Bool {
  by_then = crews.map(crew => match crew.duty {
    :resting(until) if until <= now + idea.seconds => Crew { ..crew, duty: :standby }
    else => crew
  })

  by_then != crews and standby.propose(network, by_then, idea.moves, now) is none
}

pub type BreakCost = delayed | lost

// Says what driving to a post would do to a crew's next break.
pub fn break_cost(network: Network, crew: Crew, post: Place, now: Int) -> BreakCost? {
  rest = try crew.breaks.first_where(rest => rest.outcome is :ahead)
  settled_at = now + network.seconds(crew.position, post) + breaks.settling
  if settled_at > rest.closes() { return :lost }
  if settled_at > rest.opens { :delayed } else { none }
}
