// The search for standby moves that are worth proposing. It's a heuristic, and each idea that it
// has still has to pass `standby.propose`.
import ./county { Place }
import ./coverage { covered }
import ./crew { Crew }
import ./network { Network }
import ./roads { step_seconds }
import ./standby { Move, Proposal }
import ./work

const most_suggestions = 3

// A move isn't worth a crew's trouble for fewer residents than this.
const least_gain = 1000

// A gap tends to close by itself within this many seconds, so a move is worth its gain times what's
// left of them when it's complete.
const horizon = 40 * 60

// A second crew is only disturbed if that finishes the job this many seconds sooner.
const relay_margin = 180

// `seconds` is the longest of its drives. If it's a relay of two crews, `alone` is the drive that
// the first would have had by itself.
data Idea { moves: List<Move>, target: Place, seconds: Int, alone: Int? = none }

fn Idea.worth(self, gain: Int) -> Int { gain * (horizon - @seconds) }

pub data Suggestion { key target: Place, proposal: Proposal, alone: Int?, worth: Int }

// Returns the best few ways to improve coverage, best first. They're alternatives, each for a
// different post.
pub fn suggestions(network: Network, crews: [Crew], now: Int) -> List<Suggestion> {
  claim every suggestion in result {
    standby.increases_coverage(network, crews, suggestion.proposal.moves, now)
      and standby.are_free(crews, suggestion.proposal.moves)
  }

  claim every suggestion in result {
    suggestion.proposal.outlook
        == standby.outlook_of(network, crews, suggestion.proposal.moves, now)
      and suggestion.proposal.gain() >= 1000
  }

  var found = List<Suggestion>()
  for (idea, hope) in promising(network, crews, now) {
    // Running the crews ahead is slow, so it's only done for an idea that might earn a card.
    if not earns_card(found, idea.target, hope) { continue }
    proposal = standby.propose(network, crews, idea.moves, now) else continue
    worth = idea.worth(proposal.gain())
    if proposal.gain() < least_gain or not earns_card(found, idea.target, worth) { continue }

    found.retain(other => other.target != idea.target)
    found.push(Suggestion { target: idea.target, proposal, alone: idea.alone, worth })
    found.sort_by(suggestion => -suggestion.worth)
    found.truncate(most_suggestions)
  }

  found
}

// A move has to beat the card for the same post, or else the last card if there's no room for more.
fn earns_card(found: [Suggestion], target: Place, worth: Int) -> Bool {
  if found.first_where(other => other.target == target) is some(same) { return worth > same.worth }
  found.size < most_suggestions or found.any(other => worth > other.worth)
}

// Returns the ideas that look good enough, each with what it seems to be worth, best first. For
// speed they share one forecast, which has no moves. So the guess is off if a move would change the
// post that a busy crew comes back to, or a relay's first crew would start a break.
fn promising(network: Network, crews: [Crew], now: Int) -> List<(Idea, Int)> {
  all = ideas(network, crews)
  longest = all.map(idea => idea.seconds).max() else return []
  course = work.forecast(network, crews, now, longest.ceil_div(step_seconds))
  at_present = covered(network, crews)

  var found = List<(Idea, Int)>()
  for idea in all {
    by_then = course[idea.seconds.ceil_div(step_seconds)]
    with_moves = covered(network, placed(by_then, idea.moves))
    if with_moves <= at_present { continue }
    gain = with_moves - covered(network, by_then)
    if gain >= least_gain { found.push((idea, idea.worth(gain))) }
  }

  found.sorted_by(((_, hope)) => -hope)
}

// Returns the crews with those that these moves name free, and at their new posts.
fn placed(crews: [Crew], moves: [Move]) -> List<Crew> {
  crews.map(crew => match moves.first_where(move => move.crew == crew.number) {
    some(move) => Crew(crew.number, move.to)
    none => crew
  })
}

// Returns a way for each free crew to fill each better post, if that can be done soon enough.
fn ideas(network: Network, crews: [Crew]) -> List<Idea> {
  var found = List<Idea>()
  for crew in crews {
    if not crew.is_free() { continue }
    for target in better_posts(network, crews, crew) {
      idea = quickest_way(network, crews, crew, target)
      if idea.seconds < horizon { found.push(idea) }
    }
  }

  found
}

// Returns the posts from which this crew would add more than it does from its own, with the other
// free crews at theirs. `standby.propose` would refuse any other.
fn better_posts(network: Network, crews: [Crew], crew: Crew) -> List<Place> {
  others = standby.arrived(crews.filter(other => other.number != crew.number))
  exposed = coverage.gaps(network, others)
  held = residents_near(network, crew.post, exposed)
  county.posts.filter(post => residents_near(network, post, exposed) > held)
}

fn residents_near(network: Network, post: Place, places: [Place]) -> Int {
  places.sum(place => if network.between(post, place) <= coverage.timely_seconds {
    place.residents
  } else {
    0
  })
}

// The crew can drive all the way. Or it can take over a second crew's post while that one drives
// on, which leaves the same posts filled.
fn quickest_way(network: Network, crews: [Crew], crew: Crew, target: Place) -> Idea {
  alone = network.seconds(crew.position, target)
  var best = Idea { moves: [Move { crew: crew.number, to: target }], target, seconds: alone }
  for partner in crews {
    if not partner.is_free() or partner.post == crew.post { continue }
    seconds =
      max(network.seconds(crew.position, partner.post), network.seconds(partner.position, target))
    if seconds <= alone - relay_margin and seconds < best.seconds {
      moves: List<Move> = [
        Move { crew: partner.number, to: target },
        Move { crew: crew.number, to: partner.post },
      ]
      best = Idea { moves, target, seconds, alone }
    }
  }

  best
}

pub type BreakCost = delayed | lost

// Says what driving to a post would do to a break that's within the crew's reach.
pub fn break_cost(network: Network, crew: Crew, post: Place, now: Int) -> BreakCost? {
  claim (result == :lost) == any rest in crew.breaks {
    crew.can_reach(network, rest, now)
      and not crew.moved_to(network, post, now).can_reach(network, rest, now)
  }

  moved = crew.moved_to(network, post, now)
  var cost: BreakCost? = none
  for rest in crew.breaks {
    without = crew.break_start(network, rest, now) else continue
    with_move = moved.break_start(network, rest, now) else return :lost
    if with_move > without { cost = :delayed }
  }

  cost
}
