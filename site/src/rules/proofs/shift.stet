// What accepting a proposal does to a running shift. The page never calls this.
part of shift

// Runs a shift on with some moves and without, until their last crew is due. Unless a call comes in
// or the shift ends first, more are then covered than at first, and the two runs cover just what the
// card said.
pub fn pays_off(shift: Shift, moves: [Move]) -> Bool {
  proved require dispatch.are_served(shift.crews, shift.open_calls())
  claim result

  card = standby.propose(shift.network, shift.crews, moves, shift.now) else return true
  var moved = copy shift, unmoved = copy shift
  if not moved.accept(moves) { return true }
  steps = standby.steps_to_complete(shift.network, shift.crews, moves)
  with_moves = work.forecast(shift.network, moved.crews, shift.now, steps)
  without = work.forecast(shift.network, shift.crews, shift.now, steps)
  for done in 0..steps {
    invariant is_quiet_since(moved, shift, done) and moved.crews == with_moves[done]
    invariant is_quiet_since(unmoved, shift, done) and unmoved.crews == without[done]

    if moved.is_over() { return true }
    moved.step()
    unmoved.step()
    if moved.calls != shift.calls or unmoved.calls != shift.calls { return true }
  }

  on_arrival = covered(moved.network, moved.crews)
  on_arrival > covered(shift.network, shift.crews)
    and on_arrival > covered(unmoved.network, unmoved.crews)
    and (card.before, card.after) == (covered(unmoved.network, unmoved.crews), on_arrival)
}

// `later` is this many steps on from `start`, with no new call and none that needs a crew.
spec fn is_quiet_since(later: Shift, start: Shift, steps: Int) -> Bool {
  later.now == start.now + steps * step_seconds
    and later.network == start.network
    and later.calls == start.calls
    and later.has_crew_for_each_call()
}
