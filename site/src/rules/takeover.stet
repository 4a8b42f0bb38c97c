// The nearer crews that the dispatcher is offered for calls that already have one on the way.
import ./calls { Call }
import ./crew { Crew }
import ./dispatch
import ./network { Network }
import ./roads { step_seconds }

// A crew is only offered if it would save more than this many seconds.
const margin = 120

// `crew` would reach the call `saving` seconds sooner than `relieved`, which is driving there.
pub data Offer { call: Call, crew: Int, relieved: Int, saving: Int }

// Returns an offer for each call that has one, in the queue's order.
pub fn offers(network: Network, crews: [Crew], open_calls: [Call]) -> List<Offer> {
  dispatch.in_order(open_calls).filter_map(call => offer_for(network, crews, call))
}

pub fn offer_for(network: Network, crews: [Crew], call: Call) -> Offer? {
  driving = try crews.first_where(crew => crew.is_responding_to(call))
  nearest = try crews
    .filter(crew => can_take(crew, call))
    .min_by(crew => (network.seconds(crew.position, call.place), not crew.is_free(), crew.number))
  saving = time_to_reach(network, driving, call) - time_to_reach(network, nearest, call)
  if saving <= margin { return none }
  Offer { call, crew: nearest.number, relieved: driving.number, saving }
}

// Even the dispatcher diverts a crew only to a more urgent call.
fn can_take(crew: Crew, call: Call) -> Bool {
  crew.is_free() or (crew.duty is :responding(first) and call.outranks(first))
}

// A crew that's already on the spot still only reaches the patient on the clock's next step.
fn time_to_reach(network: Network, crew: Crew, call: Call) -> Int {
  max(network.seconds(crew.position, call.place), step_seconds)
}
