import ./helpers { Action, worked }

test "a shift that's run again ends as it did, and any policy meets the same calls" (
  day: u8,
  actions: [(Action, u8); 8],
) {
  set_time_limit(120s)
  shift = worked(Int(day), actions)
  expect rerun(shift, :as_worked).shift == shift

  unmoved = rerun(shift, :no_moves).shift
  expect unmoved.calls == shift.calls and unmoved.network == shift.network
  expect unmoved.orders.all(((_, order)) => order is not :moves(_))
}

test "there's a frame for each minute that has begun" {
  counts =
    [0, 1, 6, 7].map(steps => rerun(worked(1, [(:accept, u8(steps))]), :as_worked).frames.size)
  expect counts == [0, 1, 1, 2]
}

test "over whole shifts, taking the top proposal covers more than never moving does" {
  set_time_limit(120s)
  var shift = opening(each(1..=5))
  while not shift.is_over() { shift.step() }
  (unmoved, advised) = (rerun(shift, :no_moves), rerun(shift, :top_proposal))
  expect advised.shift.calls == unmoved.shift.calls
  expect advised.frames.sum(frame => frame.covered) > unmoved.frames.sum(frame => frame.covered)
  expect advised.shift.crews.all(crew => crew.breaks.all(rest => rest.outcome is not :ahead))
}
