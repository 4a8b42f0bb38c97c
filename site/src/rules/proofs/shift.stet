// What standby moves and breaks do in a running shift. The page never calls these.
part of shift

// Runs a shift on with some moves and without, until their last crew is due. Unless a call comes in
// or the shift ends first, the time and the coverage are then just what their outlook said. That
// goes for any moves, and if they pass as a proposal, more are covered than at first or without
// them.
pub fn pays_off(shift: Shift, moves: [Move]) -> Bool {
  proved require dispatch.are_served(shift.crews, shift.open_calls())
  claim result

  if shift.is_over() or not shift.crews.any(crew => crew.is_free()) { return true }
  said = standby.outlook_of(shift.network, shift.crews, moves, shift.now)
  var moved = copy shift, unmoved = copy shift
  is_proposal = moved.accept(moves)
  if not is_proposal { moved.obey(:moves(copy moves)) }
  prove moved.crews == standby.ordered(shift.network, shift.crews, moves, shift.now)
  steps = standby.steps_to_complete(shift.network, shift.crews, moves)
  with_moves = work.forecast(shift.network, moved.crews, shift.now, steps)
  without = work.forecast(shift.network, shift.crews, shift.now, steps)
  for done in 0..steps {
    invariant is_quiet_since(moved, shift, done) and moved.crews == with_moves[done]
    invariant is_quiet_since(unmoved, shift, done) and unmoved.crews == without[done]

    if moved.is_over() { return true }
    moved.step()
    unmoved.step()
    if moved.calls != shift.calls or unmoved.calls != shift.calls { return true }
  }

  prove moved.crews == standby.crews_after(
    shift.network,
    standby.ordered(shift.network, shift.crews, moves, shift.now),
    shift.now,
    steps,
  )

  on_arrival = covered(moved.network, moved.crews)
  without_moves = covered(unmoved.network, unmoved.crews)
  moved.now == said.done_at
    and (said.with_moves, said.without) == (on_arrival, without_moves)
    and said.effect == standby.effect_of(shift.network, moves, moved.crews, unmoved.crews)
    and (not is_proposal or on_arrival > max(covered(shift.network, shift.crews), without_moves))
}

// `later` is this many steps on from `start`, with no new call and none that needs a crew.
spec fn is_quiet_since(later: Shift, start: Shift, steps: Int) -> Bool {
  later.now == start.now + steps * step_seconds
    and later.network == start.network
    and later.calls == start.calls
    and later.has_crew_for_each_call()
}

// Leaves a crew alone for one step. If its row gave that time for its next break, the break starts,
// and otherwise the row still gives the same time. So step by step, it starts when its row says.
pub fn starts_when_said(shift: Shift, i: Int) -> Bool {
  proved require 0 <= i < shift.crews.size
  claim result

  was = shift.crews[i]
  next = was.breaks.find_where(rest => rest.outcome is :ahead) else return true
  said = was.break_start(shift.network, was.breaks[next], shift.now) else return true
  if not drives_on_time(shift.network, was) { return true }

  now = shift.now + step_seconds
  crews = work.advanced(shift.network, shift.crews, now)
  rest = crews[i].breaks[next]
  if said == now {
    rest.outcome == :taken(now)
  } else {
    crews[i].break_start(shift.network, rest, now) == said
  }
}

// A step takes ten seconds off the drive to a crew's post, and it's there when none are left.
fn drives_on_time(network: Network, crew: Crew) -> Bool {
  if crew.position.is_at(crew.post) { return true }
  next = network.step(crew.position, crew.post)
  left = network.seconds(crew.position, crew.post) - step_seconds
  if next.is_at(crew.post) { left == 0 } else { left == network.seconds(next, crew.post) }
}
