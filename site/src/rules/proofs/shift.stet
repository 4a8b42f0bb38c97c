// What standby moves do to a running shift. The page never calls this.
part of shift

// Runs a shift on with some moves and without, until their last crew is due. Unless a call comes in
// or the shift ends first, the time and the coverage are then just what their outlook said. That
// goes for any moves, and if they pass as a proposal, more are covered than at first or without
// them.
pub fn pays_off(shift: Shift, moves: [Move]) -> Bool {
  proved require dispatch.are_served(shift.crews, shift.open_calls())
  claim result

  if shift.is_over() or not shift.crews.any(crew => crew.is_free()) { return true }
  said = standby.outlook_of(shift.network, shift.crews, moves, shift.now)
  var moved = copy shift, unmoved = copy shift
  is_proposal = moved.accept(moves)
  if not is_proposal { moved.obey(:moves(copy moves)) }
  prove moved.crews == standby.ordered(shift.network, shift.crews, moves, shift.now)
  steps = standby.steps_to_complete(shift.network, shift.crews, moves)
  with_moves = work.forecast(shift.network, moved.crews, shift.now, steps)
  without = work.forecast(shift.network, shift.crews, shift.now, steps)
  for done in 0..steps {
    invariant is_quiet_since(moved, shift, done) and moved.crews == with_moves[done]
    invariant is_quiet_since(unmoved, shift, done) and unmoved.crews == without[done]

    if moved.is_over() { return true }
    moved.step()
    unmoved.step()
    if moved.calls != shift.calls or unmoved.calls != shift.calls { return true }
  }

  prove moved.crews == standby.crews_after(
    shift.network,
    standby.ordered(shift.network, shift.crews, moves, shift.now),
    shift.now,
    steps,
  )

  on_arrival = covered(moved.network, moved.crews)
  without_moves = covered(unmoved.network, unmoved.crews)
  moved.now == said.done_at
    and (said.with_moves, said.without) == (on_arrival, without_moves)
    and said.effect == standby.effect_of(shift.network, moves, moved.crews, unmoved.crews)
    and (not is_proposal or on_arrival > max(covered(shift.network, shift.crews), without_moves))
}

// `later` is this many steps on from `start`, with no new call and none that needs a crew.
spec fn is_quiet_since(later: Shift, start: Shift, steps: Int) -> Bool {
  later.now == start.now + steps * step_seconds
    and later.network == start.network
    and later.calls == start.calls
    and later.has_crew_for_each_call()
}
