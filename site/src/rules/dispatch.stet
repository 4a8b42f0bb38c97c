// Which crew goes to which call.
import ./breaks { spares_moves }
import ./calls { Call, Urgency }
import ./crew { Crew, Duty }
import ./network { Network }

// A crew is only diverted if it would beat the nearest free crew by more than this many seconds.
const diversion_margin = 120

// A break is only called off for a critical call, and only if that saves more than this.
const break_margin = 240

pub spec fn is_more_urgent(a: Urgency, b: Urgency) -> Bool {
  (a == :critical and b != :critical) or (a == :urgent and b == :routine)
}

// These are the only ways in which dispatching may change what a crew is doing. In particular, one
// that's with a patient is left alone.
pub spec fn is_fair(was: Duty, now: Duty) -> Bool {
  now == was
    or (now is :responding(call) and match was {
      :standby => true
      :resting(_) => call.urgency == :critical
      :responding(first) => is_more_urgent(call.urgency, first.urgency)
      else => false
    })
}

pub spec fn stays_put(was: Crew, crew: Crew) -> Bool {
  crew.number == was.number
    and crew.position == was.position
    and crew.post == was.post
    and crew.parked_for == was.parked_for
}

// The crew that's dispatched is at least as near as a free one that isn't. To be diverted it has to
// be over two minutes nearer, and to lose its break over four.
pub spec fn beats(network: Network, sent: Crew, free: Crew, call: Call) -> Bool {
  lead = network.seconds(free.position, call.place) - network.seconds(sent.position, call.place)
  match sent.duty {
    :standby => lead >= 0
    :responding(_) => lead > 2 * 60
    else => lead > 4 * 60
  }
}

// If a crew has been given a call, it beats every crew that was left free.
pub spec fn was_best(network: Network, was: Crew, crew: Crew, crews: [Crew]) -> Bool {
  crew.duty == was.duty
    or (crew.duty is :responding(call) and every other in crews {
      other.duty is not :standby or beats(network, was, other, call)
    })
}

// Each crew that's responding has its own copy of an open call, and no two have the same one.
pub spec fn is_matched(crews: [Crew], open_calls: [Call]) -> Bool {
  every i, crew in crews {
    if crew.duty is :responding(call) {
      open_calls.has(call) and every j, other in crews { j == i or other.duty != crew.duty }
    }
  }
}

pub spec fn are_distinct(calls: [Call]) -> Bool {
  every a in calls {
    every b in calls { a.number != b.number or a == b }
  }
}

pub spec fn has_crew(crews: [Crew], call: Call) -> Bool {
  any crew in crews { crew.duty == :responding(call) }
}

// No call is left without a crew while one is free.
pub spec fn are_served(crews: [Crew], open_calls: [Call]) -> Bool {
  (every crew in crews { crew.duty is not :standby })
    or every call in open_calls { has_crew(crews, call) }
}

// Every call that's more urgent than this one has a crew, so none can take this one's.
pub spec fn is_secure(crews: [Crew], open_calls: [Call], call: Call) -> Bool {
  every other in open_calls {
    not is_more_urgent(other.urgency, call.urgency) or has_crew(crews, other)
  }
}

// No call is left without a crew while one is driving to a less urgent call.
pub spec fn are_triaged(crews: [Crew], open_calls: [Call]) -> Bool {
  every crew in crews {
    if crew.duty is :responding(call) { is_secure(crews, open_calls, call) }
  }
}

spec fn could_divert(crews: [Crew], call: Call) -> Bool {
  any crew in crews {
    crew.duty is :responding(first) and is_more_urgent(call.urgency, first.urgency)
  }
}

// Returns the seconds that count against a crew when one is chosen for this call, or none if the
// crew can't be dispatched at all.
fn handicap(crew: Crew, call: Call) -> Int? {
  match crew.duty {
    :standby => 0
    :responding(first) if call.outranks(first) => diversion_margin
    :resting(_) if call.urgency == :critical => break_margin
    else => none
  }
}

// Returns the position in `crews` of the one to dispatch. A free crew wins a tie.
fn choose(network: Network, crews: [Crew], call: Call) -> Int? {
  claim if result is some(i) {
    0 <= i < crews.size and is_fair(crews[i].duty, :responding(call))
  }

  claim if any crew in crews { crew.duty is :standby } { result is not none }
  claim if could_divert(crews, call) { result is not none }
  claim if result is some(i) {
    every other in crews {
      other.duty is not :standby or beats(network, crews[i], other, call)
    }
  }

  var chosen: Int? = none, best = (0, 0)
  for i, crew in crews {
    invariant if chosen is some(at) {
      0 <= at < i
        and handicap(crews[at], call) == best.1
        and best.0 == network.seconds(crews[at].position, call.place) + best.1
    }

    extra = handicap(crew, call) else continue
    cost = (network.seconds(crew.position, call.place) + extra, extra)
    if chosen is none or cost < best { (chosen, best) = (i, cost) }
  }

  chosen
}

// Gives a crew to each open call that has none, most urgent first and then oldest first. A call
// that loses its crew comes later in that order, so it gets another at once if one is free.
pub fn assign(network: Network, edit crews: [Crew], open_calls: [Call], now: Int) {
  claim every i in 0..crews.size { is_fair(old crews[i].duty, crews[i].duty) }
  claim every i in 0..crews.size { stays_put(old crews[i], crews[i]) }
  claim every i in 0..crews.size { was_best(network, old crews[i], crews[i], crews) }
  claim every i in 0..crews.size { spares_moves(old crews[i].breaks, crews[i].breaks) }
  claim every i in 0..crews.size {
    breaks.start_fairly(old crews[i].breaks, crews[i].breaks, false, now)
  }

  claim every i in 0..crews.size { crews[i].duty is :responding(_) or crews[i] == old crews[i] }
  claim if are_distinct(open_calls) and is_matched(old crews, open_calls) {
    is_matched(crews, open_calls) and are_served(crews, open_calls)
  }

  claim if are_distinct(open_calls) and is_matched(old crews, open_calls) {
    are_triaged(crews, open_calls)
  }

  claim every i, was in old crews {
    if was.duty is :responding(own) and is_secure(old crews, open_calls, own) {
      crews[i].duty == was.duty
    }
  }

  // Nothing changes if every call already has a crew.
  claim if every call in open_calls { has_crew(old crews, call) } { identical(crews, old crews) }

  spec is_sound = are_distinct(open_calls) and is_matched(crews, open_calls)
  queue = in_order(open_calls)
  for done, call in queue {
    invariant if is_sound { is_matched(crews, open_calls) }
    invariant if is_sound { are_served(crews, queue[..done]) }

    invariant if is_sound {
      every earlier in queue[..done] {
        has_crew(crews, earlier) or not could_divert(crews, earlier)
      }
    }

    invariant every i, was in old crews {
      if was.duty is :responding(own) and is_secure(old crews, open_calls, own) {
        crews[i].duty == was.duty and is_secure(crews, open_calls, own)
      }
    }

    // The queue's order means that this call can't take the crew of one that has had its turn.
    prove every earlier in queue[..done] { not is_more_urgent(call.urgency, earlier.urgency) }

    if crews.any(crew => crew.is_responding_to(call)) { continue }
    if choose(network, crews, call) is some(i) { crews[i].respond_to(network, call, now) }
  }
}

// A call's turn depends only on its urgency and on when it came in, so a diversion can't send it to
// the back of the queue.
pub fn in_order(calls: [Call]) -> List<Call> {
  claim is_permutation(result, calls)
  claim every i in 1..result.size {
    (ahead, behind) = (result[i - 1], result[i])
    is_more_urgent(ahead.urgency, behind.urgency)
      or (ahead.urgency == behind.urgency and ahead.received_at <= behind.received_at)
  }

  claim every i, ahead in result {
    every behind in result[i..] { not is_more_urgent(behind.urgency, ahead.urgency) }
  }

  calls.sorted_by(call => (-call.urgency.rank, call.received_at))
}
