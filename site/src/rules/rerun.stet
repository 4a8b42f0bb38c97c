// Runs a shift again from its orders, either as it was worked or with other standby moves and no
// break orders. The calls, the closed bridges and the busy hours are the same each time.
import ./advice
import ./calls { Call }
import ./county { Place }
import ./coverage
import ./crew { Crew }
import ./demand
import ./roads { Bridge, step_seconds }
import ./shift { Shift }

pub table Policy | title: Str {
  as_worked      | "Your moves"
  no_moves       | "No moves"
  top_proposal   | "Every top proposal"
}

// This is the county at one step, after any orders given then.
pub data Frame {
  crews: List<Crew>,
  calls: List<Call>,
  closed: List<Bridge>,
  is_busy: Bool,
  gaps: List<Place>,
  covered: Int,
}

// `shift` is how it ended, and there's a frame for each minute that it began. `covered_by_step` has
// the residents who were covered at every step, up to and including the last.
pub data Run { policy: Policy, shift: Shift, frames: List<Frame>, covered_by_step: List<Int> }

// Frames are only kept for minutes, so any other step is run up to again. Whatever the policy did
// is among its shift's orders, so running that as worked repeats it, with no search for moves.
pub fn Run.frame_at(self, time: Int) -> Frame {
  require 0 <= time <= @shift.now and time % step_seconds == 0

  if time % 60 == 0 and time < @shift.now { return @frames[time / 60] }
  frame_of(rerun_until(@shift, :as_worked, time).shift)
}

pub fn opening(day: Int) -> Shift {
  claim every crew in result.crews { crew.breaks.size == 2 }

  Shift(day, [demand.opening_call])
}

pub fn rerun(worked: Shift, policy: Policy) -> Run { rerun_until(worked, policy, worked.now) }

fn rerun_until(worked: Shift, policy: Policy, end: Int) -> Run {
  var again = opening(worked.day), frames = List<Frame>(), covered_by_step = List<Int>()
  loop {
    for (at, order) in worked.orders {
      if at == again.now and (policy == :as_worked or order is :toggle(_) | :busy_hour) {
        again.obey(order)
      }
    }

    // A move changes nobody's cover until its crew drives, so this needn't wait for a proposal.
    covered_by_step.push(coverage.covered(again.network, again.crews))
    if again.now >= end { return Run { policy, shift: again, frames, covered_by_step } }
    if again.now % 60 == 0 {
      if policy == :top_proposal { accept_best(edit again) }
      frames.push(frame_of(again))
    }

    again.step()
  }
}

fn accept_best(edit shift: Shift) {
  best = advice.suggestions(shift.network, shift.crews, shift.now).first() else return
  _ = shift.accept(best.proposal.moves)
}

fn frame_of(shift: Shift) -> Frame {
  claim result.crews == shift.crews and result.closed == shift.network.closed
  claim result.covered == coverage.covered(shift.network, shift.crews)
  claim every place in Place.all {
    result.gaps.has(place) == not coverage.has_help(shift.network, shift.crews, place)
  }

  Frame {
    crews: shift.crews,
    calls: shift.open_calls(),
    closed: shift.network.closed,
    is_busy: shift.is_busy(),
    gaps: coverage.gaps(shift.network, shift.crews),
    covered: coverage.covered(shift.network, shift.crews),
  }
}
