import ./advice
import ./breaks { BreakOrder }
import ./calls { Call, Urgency }
import ./county { Place }
import ./crew { Crew }
import ./dispatch
import ./network { Network }
import ./rerun
import ./roads { Bridge }
import ./shift { Shift }
import ./standby { Move }
import ./takeover { Offer }
import ./work

pub const open_roads = Network()

// Call 1 comes in as the shift begins, and each of the others a minute after the one before.
pub fn call_at(number: Int, place: Place, urgency: Urgency) -> Call {
  Call { number, place, urgency, received_at: (number - 1) * 60 }
}

// Returns the call that the crew is driving to or looking after.
pub fn call_of(crew: Crew) -> Call? {
  match crew.duty {
    :responding(call) | :treating(call, _) | :transporting(call, _) | :handing_over(call, _) => call
    :standby | :restocking(_) | :resting(_) => none
  }
}

// Runs a crew on by itself, and returns when it starts each of its breaks. That's none for one that
// it loses or has already had, and for all of them if it isn't free.
pub fn left_alone(network: Network, crew: Crew, now: Int) -> List<Int?> {
  var alone: List<Crew> = [crew], time = now
  while alone[0].is_free() and alone[0].breaks.any(rest => rest.outcome is :ahead) {
    time += 10
    work.advance(network, edit alone, time)

    // A crew that has settled and hasn't started a break only has to wait.
    if alone[0].parked_for >= 300 { break }
  }

  List.filled_by(crew.breaks.size, i => match alone[0].breaks[i].outcome {
    _ if not crew.is_free() or crew.breaks[i].outcome is not :ahead => none
    :taken(at) => at
    :ahead => crew.breaks[i].opens + if crew.breaks[i].is_held { 45 * 60 } else { 0 }
    :lost(_, _) => none
  })
}

// Runs the crews on with no new calls, and no end to the shift, until one is treating this patient.
fn treated_at(shift: Shift, call: Call) -> Int {
  var crews = copy shift.crews, waiting = shift.open_calls(), time = shift.now
  while waiting.has(call) {
    time += 10
    work.advance(shift.network, edit crews, time)
    waiting.retain(
      it => not crews.any(crew => crew.duty is :treating(patient, _) and patient == it)
    )
    dispatch.assign(shift.network, edit crews, waiting, time)
  }

  time
}

// Returns the call that the offered crew is driving to, and how much longer Send would make it
// wait.
pub fn expected_delay(shift: Shift, offer: Offer) -> (Call, Int)? {
  left = try call_of(shift.crew(offer.crew))
  var sent = copy shift
  sent.obey(:take_over(offer.call.number, offer.crew))
  (left, treated_at(sent, left) - treated_at(shift, left))
}

pub fn step_until(edit shift: Shift, time: Int) {
  while shift.now < time { shift.step() }
}

// Returns a day as it stands at this time, if no order is given.
pub fn unmoved_until(day: Int, time: Int) -> Shift {
  var shift = rerun.opening(day)
  step_until(edit shift, time)
  shift
}

pub type Action =
  | accept
  | toggle(Bridge)
  | busy_hour
  | move(crew: u8, post: u8)
  | for_break(crew: u8, BreakOrder)
  | take_over

// Works a shift, in which each action is followed by a wait of up to 255 steps.
pub fn worked(day: Int, actions: [(Action, u8)]) -> Shift {
  var shift = rerun.opening(day)
  for (action, steps) in actions {
    match action {
      :accept => if advice.suggestions(shift.network, shift.crews, shift.now).first()
          is some(best) {
        _ = shift.accept(best.proposal.moves)
      }
      :toggle(bridge) => shift.obey(:toggle(bridge))
      :busy_hour => shift.obey(:busy_hour)
      :for_break(choice, order) => {
        able = shift.crews.filter(crew => crew.can_obey(order, shift.now))
        if not able.is_empty() {
          shift.obey(:for_break(able[Int(choice) % able.size].number, order))
        }
      }
      :take_over => {
        // Offers are rare, so this waits up to 20 minutes for one.
        for _ in 0..120 {
          if shift.offers().is_empty() { shift.step() }
        }

        if shift.offers() is [offer, ..] { shift.obey(:take_over(offer.call.number, offer.crew)) }
      }
      :move(crew, post) => {
        to = county.posts[Int(post) % county.posts.size]
        shift.obey(:moves([Move { crew: Int(crew) % 8 + 1, to }]))
      }
    }

    for _ in 0..steps { shift.step() }
  }

  shift
}
