// The nearer crews that the dispatcher is offered for calls that already have one on the way.
import ./calls { Call }
import ./crew { Crew }
import ./dispatch { is_more_urgent }
import ./network { Network }
import ./roads { step_seconds }

// A crew is only offered if it would save more than this many seconds.
const margin = 120

// `crew` would reach the call `saving` seconds sooner than `relieved`, which is driving there.
pub data Offer { call: Call, crew: Int, relieved: Int, saving: Int }

pub spec fn may_take(crew: Crew, call: Call) -> Bool {
  crew.duty is :standby
    or (crew.duty is :responding(first) and is_more_urgent(call.urgency, first.urgency))
}

// This is how much sooner one crew would reach a call than another. Nobody takes under ten seconds.
pub spec fn lead(network: Network, crew: Crew, other: Crew, call: Call) -> Int {
  max(network.seconds(other.position, call.place), 10)
    - max(network.seconds(crew.position, call.place), 10)
}

// The offer is of a crew that may take the call, and that leads its crew by the time that's shown.
pub spec fn is_sound(network: Network, crews: [Crew], offer: Offer) -> Bool {
  1 <= offer.crew <= crews.size
    and 1 <= offer.relieved <= crews.size
    and crews[offer.relieved - 1].duty == :responding(offer.call)
    and may_take(crews[offer.crew - 1], offer.call)
    and offer.saving == lead(network, crews[offer.crew - 1], crews[offer.relieved - 1], offer.call)
    and offer.saving > 2 * 60
}

// Returns an offer for each call that has one, in the queue's order.
pub fn offers(network: Network, crews: [Crew], open_calls: [Call]) -> List<Offer> {
  claim if crew.are_numbered(crews) {
    every offer in result { is_sound(network, crews, offer) }
  }

  dispatch.in_order(open_calls).filter_map(call => offer_for(network, crews, call))
}

pub fn offer_for(network: Network, crews: [Crew], call: Call) -> Offer? {
  claim if result is some(offer) and crew.are_numbered(crews) {
    offer.call == call and is_sound(network, crews, offer)
  }

  // No crew that may take the call is nearer than the one that's offered.
  claim if result is some(offer) and crew.are_numbered(crews) {
    every other in crews {
      not may_take(other, call) or lead(network, other, crews[offer.crew - 1], call) <= 0
    }
  }

  // A call that has a crew only goes without an offer if nobody would save enough.
  claim if result is none and dispatch.has_crew(crews, call) {
    any own in crews {
      own.duty == :responding(call) and every other in crews {
        not may_take(other, call) or lead(network, other, own, call) <= 2 * 60
      }
    }
  }

  driving = try crews.first_where(crew => crew.duty == :responding(call))
  nearest = try crews
    .filter(crew => can_take(crew, call))
    .min_by(crew => (network.seconds(crew.position, call.place), not crew.is_free(), crew.number))
  saving = time_to_reach(network, driving, call) - time_to_reach(network, nearest, call)
  if saving <= margin { return none }
  Offer { call, crew: nearest.number, relieved: driving.number, saving }
}

// Even the dispatcher diverts a crew only to a more urgent call.
fn can_take(crew: Crew, call: Call) -> Bool {
  crew.is_free() or (crew.duty is :responding(first) and call.outranks(first))
}

// A crew that's already on the spot still only reaches the patient on the clock's next step.
fn time_to_reach(network: Network, crew: Crew, call: Call) -> Int {
  max(network.seconds(crew.position, call.place), step_seconds)
}
