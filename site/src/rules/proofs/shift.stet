// What standby moves, breaks and Send do in a running shift. The page never calls these.
part of shift

// Runs a shift on with some moves and without, until their last crew is due. Unless a call comes in
// or the shift ends first, the time and the coverage are then just what their outlook said. That
// goes for any moves, and if they pass as a proposal, more are covered than at first or without
// them.
pub fn pays_off(shift: Shift, moves: [Move]) -> Bool {
  proved require dispatch.are_served(shift.crews, shift.open_calls())
  claim result

  if shift.is_over() or not shift.crews.any(crew => crew.is_free()) { return true }
  said = standby.outlook_of(shift.network, shift.crews, moves, shift.now)
  var moved = copy shift, unmoved = copy shift
  is_proposal = moved.accept(moves)
  if not is_proposal { moved.obey(:moves(copy moves)) }
  prove moved.crews == standby.ordered(shift.network, shift.crews, moves, shift.now)
  steps = standby.steps_to_complete(shift.network, shift.crews, moves)
  with_moves = work.forecast(shift.network, moved.crews, shift.now, steps)
  without = work.forecast(shift.network, shift.crews, shift.now, steps)
  for done in 0..steps {
    invariant is_quiet_since(moved, shift, done) and moved.crews == with_moves[done]
    invariant is_quiet_since(unmoved, shift, done) and unmoved.crews == without[done]

    if moved.is_over() { return true }
    moved.step()
    unmoved.step()
    if moved.calls != shift.calls or unmoved.calls != shift.calls { return true }
  }

  prove moved.crews == standby.crews_after(
    shift.network,
    standby.ordered(shift.network, shift.crews, moves, shift.now),
    shift.now,
    steps,
  )

  on_arrival = covered(moved.network, moved.crews)
  without_moves = covered(unmoved.network, unmoved.crews)
  moved.now == said.done_at
    and (said.with_moves, said.without) == (on_arrival, without_moves)
    and said.effect == standby.effect_of(shift.network, moves, moved.crews, unmoved.crews)
    and (not is_proposal or on_arrival > max(covered(shift.network, shift.crews), without_moves))
}

// `later` is this many steps on from `start`, with no new call and none that needs a crew.
spec fn is_quiet_since(later: Shift, start: Shift, steps: Int) -> Bool {
  later.now == start.now + steps * step_seconds
    and later.network == start.network
    and later.calls == start.calls
    and later.has_crew_for_each_call()
}

// Leaves a crew alone for one step. If its row gave that time for its next break, the break starts,
// and otherwise the row still gives the same time. So step by step, it starts when its row says.
pub fn starts_when_said(shift: Shift, i: Int) -> Bool {
  proved require 0 <= i < shift.crews.size
  claim result

  was = shift.crews[i]
  next = was.breaks.find_where(rest => rest.outcome is :ahead) else return true
  said = was.break_start(shift.network, was.breaks[next], shift.now) else return true
  if not drives_on_time(shift.network, was.position, was.post) { return true }

  now = shift.now + step_seconds
  crews = work.advanced(shift.network, shift.crews, now)
  rest = crews[i].breaks[next]
  if said == now {
    rest.outcome == :taken(now)
  } else {
    crews[i].break_start(shift.network, rest, now) == said
  }
}

// Runs a shift on with Send and without. Unless a call comes in or the shift ends first, the call
// is reached sooner by just the time that was shown.
pub fn arrives_sooner(shift: Shift, offer: Offer) -> Bool {
  proved require shift.is_triaged() and shift.offers().has(offer)
  claim result

  var sent = copy shift
  sent.obey(:take_over(offer.call.number, offer.crew))
  with_send = reached_by_own_crew(sent, offer.crew - 1, offer.call) else return true
  without = reached_by_own_crew(shift, offer.relieved - 1, offer.call) else return true
  without - with_send == offer.saving
}

// Leaves a shift alone, and returns when the call that this crew is driving to is reached. That's
// after just the crew's driving time.
fn reached_by_own_crew(shift: Shift, i: Int, call: Call) -> Int? {
  proved require shift.is_triaged()
  proved require 0 <= i < shift.crews.size and shift.crews[i].duty == :responding(call)
  claim if result is some(at) {
    at == shift.now + max(shift.network.seconds(shift.crews[i].position, call.place), step_seconds)
  }

  start = shift.crews[i].position
  drive = shift.network.seconds(start, call.place)
  if start.is_at(call.place) and drive != 0 { return none }

  var later = copy shift
  loop {
    invariant later.is_triaged() and later.network == shift.network and later.calls == shift.calls
    invariant later.crews.size == shift.crews.size and later.crews[i].duty == :responding(call)
    invariant later.now + shift.network.seconds(later.crews[i].position, call.place)
      == shift.now + drive
    invariant later.now >= shift.now
    invariant not later.crews[i].position.is_at(call.place)
      or (later.now == shift.now and drive == 0)

    if later.is_over() or not drives_on_time(shift.network, later.crews[i].position, call.place) {
      return none
    }

    later.step()
    if later.calls != shift.calls { return none }
    if later.reached.get(call.number) is some(at) { return at }
  }
}

// Runs a shift on with Send and without. The notice speaks of a call exactly if the offered crew is
// driving to it. Unless a call comes in or the shift ends first, that one is reached later by just
// the time that was shown.
pub fn delays_as_shown(shift: Shift, offer: Offer) -> Bool {
  proved require shift.offers().has(offer)
  claim result

  duty = shift.crews[offer.crew - 1].duty
  said = shift.delay_from(offer) else return duty is :standby
  if duty != :responding(said.call) { return false }
  var sent = copy shift
  sent.obey(:take_over(offer.call.number, offer.crew))
  with_send = reached_by_any_crew(sent, said.call) else return true
  without = reached_by_any_crew(shift, said.call) else return true
  with_send - without == said.seconds
}

// Leaves a shift alone, and returns when a call is reached, whether or not it has a crew yet.
// That's just when Send's forecast said.
fn reached_by_any_crew(shift: Shift, call: Call) -> Int? {
  proved require not shift.reached.has(call.number)
  claim result is none or result == foreseen_arrival(shift, call)

  foreseen = foreseen_arrival(shift, call)
  var later = copy shift
  loop {
    invariant shift.now <= later.now < foreseen and later.calls == shift.calls

    if later.is_over() { return none }
    later.step()
    if later.calls != shift.calls { return none }
    prove identical(later, left_alone(shift, (later.now - shift.now) / step_seconds))
    if later.reached.get(call.number) is some(at) { return at }
  }
}

// A step takes ten seconds off a drive, and the crew is there when none are left.
fn drives_on_time(network: Network, position: Position, goal: Place) -> Bool {
  if position.is_at(goal) { return true }
  next = network.step(position, goal)
  left = network.seconds(position, goal) - step_seconds
  if next.is_at(goal) { left == 0 } else { left == network.seconds(next, goal) }
}
