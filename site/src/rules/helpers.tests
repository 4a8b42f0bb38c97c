import ./calls { Call }
import ./crew { Crew }

// Returns the call that the crew is driving to or looking after.
pub fn call_of(crew: Crew) -> Call? {
  match crew.duty {
    :responding(call) | :treating(call, _) | :transporting(call, _) | :handing_over(call, _) => call
    :standby | :restocking(_) | :resting(_) => none
  }
}
