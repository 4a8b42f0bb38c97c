// What accepting a proposal does to a running shift. The page never calls this.
part of shift

// Runs a shift on with some moves and without, until their last crew is due. Unless a call comes in
// or the shift ends first, more are then covered than at first, and than without the moves.
pub fn pays_off(shift: Shift, moves: [Move]) -> Bool {
  proved require dispatch.are_served(shift.crews, shift.open_calls())
  claim result

  var moved = copy shift, unmoved = copy shift
  if not moved.accept(moves) { return true }
  for _ in 0..standby.steps_to_complete(shift.network, shift.crews, moves) {
    if moved.is_over() { return true }
    moved.step()
    unmoved.step()
    if moved.calls != shift.calls or unmoved.calls != shift.calls { return true }
  }

  on_arrival = covered(moved.network, moved.crews)
  on_arrival > covered(shift.network, shift.crews)
    and on_arrival > covered(unmoved.network, unmoved.crews)
}
