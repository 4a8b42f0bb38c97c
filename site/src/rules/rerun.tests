import ./breaks { BreakOrder }
import ./findings
import ./helpers { Action, step_until, unmoved_until, worked }
import ./standby { Move }

test "a shift that's run again ends as it did, and any policy meets the same calls" (
  day: u8,
  actions: [(Action, u8); 8],
) {
  set_time_limit(120s)
  shift = worked(Int(day), actions)
  expect rerun(shift, :as_worked).shift == shift

  unmoved = rerun(shift, :no_moves).shift
  expect unmoved.calls == shift.calls and unmoved.network == shift.network
  expect unmoved.orders.all(((_, order)) => order is :toggle(_) | :busy_hour)
}

test "there's a frame for each minute that has begun" {
  counts =
    [0, 1, 6, 7].map(steps => rerun(worked(1, [(:accept, u8(steps))]), :as_worked).frames.size)
  expect counts == [0, 1, 1, 2]
}

test "a frame between minutes is of its own run, whatever the policy" {
  (policy, time) = (each(Policy.all), 5 * 60 + 30)
  run = rerun(worked(1, [(:move(3, 0), 60)]), policy)
  stopped_then = rerun(worked(1, [(:move(3, 0), u8(time / step_seconds))]), policy)
  expect run.frame_at(time) == frame_of(stopped_then.shift)
}

test "over whole shifts, taking the top proposal covers more than never moving does" {
  set_time_limit(120s)
  ended = unmoved_until(each(1..=5), shift.length)
  (unmoved, advised) = (rerun(ended, :no_moves), rerun(ended, :top_proposal))
  expect advised.shift.calls == unmoved.shift.calls
  expect advised.frames.sum(frame => frame.covered) > unmoved.frames.sum(frame => frame.covered)
  expect advised.shift.crews.all(crew => crew.breaks.all(rest => rest.outcome is not :ahead))
}

// Works two hours by hand, with a bridge closed after ten minutes. She either makes one poor move
// of her own, or accepts the top card at the start of each minute. Returns the coverage in each
// minute.
fn by_hand(edit shift: Shift, takes_advice: Bool) -> List<Int> {
  var covered = List<Int>()
  if not takes_advice { shift.obey(:moves([Move { crew: 4, to: :quarry }])) }
  for minute in 0..120 {
    if minute == 10 { shift.obey(:toggle(:market)) }
    if takes_advice and advice.suggestions(shift.network, shift.crews, shift.now) is [best, ..] {
      expect shift.accept(best.proposal.moves)
    }

    covered.push(coverage.covered(shift.network, shift.crews))
    step_until(edit shift, shift.now + 60)
  }

  covered
}

test "each run in a review is the shift that working that way would have given" {
  var own = opening(each(1..=3)), advised = copy own
  own_cover = by_hand(edit own, takes_advice: false)
  advised_cover = by_hand(edit advised, takes_advice: true)
  expect rerun(own, :as_worked).frames.map(frame => frame.covered) == own_cover

  again = rerun(own, :top_proposal)
  expect again.shift == advised and again.frames.map(frame => frame.covered) == advised_cover
}

// Her orders fall on any step, and so does the review. A step is seen once its orders are given.
test "in each row, Lowest is the least that the desk would have shown in any step" (
  day: u8,
  policy: Policy,
  turns: [(Bridge, u8); 4],
  last: Bridge,
) {
  set_time_limit(120s)
  var shift = opening(Int(day)), seen = List<Int>()
  for (bridge, steps) in turns {
    shift.obey(:toggle(bridge))
    if policy == :as_worked { shift.obey(:for_break(Int(steps) % 8 + 1, :start)) }
    for _ in 0..steps {
      if policy != :no_moves and shift.now % 60 == 0 { accept_best(edit shift) }
      seen.push(coverage.covered(shift.network, shift.crews))
      shift.step()
    }
  }

  shift.obey(:toggle(last))
  seen.push(coverage.covered(shift.network, shift.crews))
  if shift.now > 0 {
    expect findings.score(rerun(shift, policy)).lowest == seen.min()
  }
}

test "only her own run replays her break orders, in the order in which she gave them" {
  var shift = unmoved_until(1, 15 * 60)
  shift.obey(:moves([Move { crew: 1, to: :market }]))
  shift.obey(:for_break(1, :start))
  expect shift.crew(1).post == :market and not shift.crew(1).is_free()
  step_until(edit shift, 3600)
  expect rerun(shift, :as_worked).shift == shift

  policy = each(Policy.no_moves, Policy.top_proposal)
  expect rerun(shift, policy) == rerun(unmoved_until(1, 3600), policy)
}

// Works a day with every kind of order but Send, and returns its three scores and its total wait.
fn results(day: Int) -> List<Int> {
  actions: List<(Action, u8)> = List.filled_by(36, i => match i % 6 {
    0 => (:accept, 60)
    1 => (:toggle(Bridge.all[i / 6 % 3]), 60)
    2 => (:for_break(u8(i), BreakOrder.all[i / 6 % 3]), 60)
    3 => (:move(u8(i / 6), u8(i)), 60)
    4 if i == 16 => (:busy_hour, 60)
    else => (:accept, 60)
  })

  shift = worked(day, actions)
  scores = Policy.all.map(policy => findings.score(rerun(shift, policy)))
  scores.flat_map(it => [it.average, it.lowest, it.timely, it.moves, it.breaks_lost])
    + [shift.calls.sum(call => shift.waited(call))]
}

// These figures were recorded from the program, so they catch a change that wasn't meant.
test "a shift with every kind of order but Send gets its recorded scores" {
  set_time_limit(120s)
  (day, recorded) = each(
    (1, [76_031, 0, 19, 23, 2, 63_467, 0, 18, 0, 5, 83_490, 0, 21, 110, 4, 10_660]),
    (2, [77_944, 19_400, 16, 25, 5, 65_999, 11_300, 15, 0, 1, 85_770, 33_700, 18, 87, 5, 6690]),
    (3, [63_465, 0, 17, 24, 5, 54_415, 0, 15, 0, 4, 71_160, 0, 17, 90, 5, 13_920]),
  )
  expect results(day) == recorded
}

// At 15:15 on day 1 a crew comes free that's nearer to call 9.
test "only her own run replays Send, and it isn't a crew moved" {
  var shift = unmoved_until(1, 75 * 60)
  shift.obey(:take_over(9, shift.offers()[0].crew))
  step_until(edit shift, 2 * 3600)
  own = rerun(shift, :as_worked)
  expect shift.orders.size == 1 and own.shift == shift and findings.score(own).moves == 0

  policy = each(Policy.no_moves, Policy.top_proposal)
  expect rerun(shift, policy) == rerun(unmoved_until(1, 2 * 3600), policy)
}
