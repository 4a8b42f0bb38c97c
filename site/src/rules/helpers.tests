import ./advice
import ./calls { Call }
import ./county
import ./crew { Crew }
import ./rerun
import ./roads { Bridge }
import ./shift { Shift }
import ./standby { Move }

// Returns the call that the crew is driving to or looking after.
pub fn call_of(crew: Crew) -> Call? {
  match crew.duty {
    :responding(call) | :treating(call, _) | :transporting(call, _) | :handing_over(call, _) => call
    :standby | :restocking(_) | :resting(_) => none
  }
}

pub type Action = accept | toggle(Bridge) | busy_hour | send(crew: u8, post: u8)

// Works a shift, in which each action is followed by a wait of up to 255 steps.
pub fn worked(day: Int, actions: [(Action, u8)]) -> Shift {
  var shift = rerun.opening(day)
  for (action, steps) in actions {
    match action {
      :accept => if advice.suggestions(shift.network, shift.crews, shift.now).first()
          is some(best) {
        _ = shift.accept(best.proposal.moves)
      }
      :toggle(bridge) => shift.obey(:toggle(bridge))
      :busy_hour => shift.obey(:busy_hour)
      :send(crew, post) => {
        to = county.posts[Int(post) % county.posts.size]
        shift.obey(:moves([Move { crew: Int(crew) % 8 + 1, to }]))
      }
    }

    for _ in 0..steps { shift.step() }
  }

  shift
}
