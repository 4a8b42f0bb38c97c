// Send, from start to finish: the crews on offer, the swap itself, and the forecast for the call
// that's left. takeover.stet chooses the crew, and `Shift.obey` takes the order.
part of shift

// Returns the nearer crews that she can send now.
pub fn Shift.offers(self) -> List<Offer> {
  claim every offer in result { takeover.is_sound(@network, @crews, offer) }

  if @is_over() { [] } else { takeover.offers(@network, @crews, @open_calls()) }
}

// The new crew goes first, so it no longer holds a post that the other might return to.
fn Shift.relieve(edit self, offer: Offer) {
  proved require takeover.is_sound(@network, @crews, offer)
  claim identical(self, Shift { ..old self, crews: @crews, journal: @journal })
  claim @crews.size == (old @crews).size and every i, was in old @crews {
    if was.number == offer.crew {
      @crews[i].duty == :responding(offer.call)
    } else if was.number == offer.relieved {
      @crews[i].duty is :standby
    } else {
      @crews[i] == was
    }
  }

  claim if (old self).is_triaged() { dispatch.is_secure(@crews, @open_calls(), offer.call) }

  (sent, relieved) = (offer.crew - 1, offer.relieved - 1)
  (call, was) = (offer.call, copy @crews[sent].duty)
  @crews[sent].respond_to(@network, call, @now)
  work.stand_down(@network, edit @crews, relieved)
  @journal.push(Change { at: @now, crew: offer.crew, was, duty: :responding(call) })
  @journal.push(Change {
    at: @now,
    crew: offer.relieved,
    was: :responding(call),
    duty: :standby,
    relieved_by: offer.crew,
  })
}

// Send would take a crew off this call, and add `seconds` to its wait. That may be less than
// nothing.
pub data Delay { call: Call, seconds: Int }

// Says what Send would do to the call that the offered crew is driving to, if it has one.
pub fn Shift.delay_from(self, offer: Offer) -> Delay? {
  :responding(call) = @crews[offer.crew - 1].duty else return none
  var sent = copy self
  sent.obey(:take_over(offer.call.number, offer.crew))
  Delay { call, seconds: foreseen_arrival(sent, call) - foreseen_arrival(self, call) }
}

// Returns when a call is reached if the shift is left alone. Every crew comes free in the end, and
// the road over the dam never closes, so it always is.
fn foreseen_arrival(shift: Shift, call: Call) -> Int {
  proved require not shift.reached.has(call.number)
  spec steps = (result - shift.now) / step_seconds
  claim result > shift.now and result % step_seconds == 0
  claim left_alone(shift, steps).reached.get(call.number) == result
  claim every earlier in 0..steps { not left_alone(shift, earlier).reached.has(call.number) }

  var later = copy shift
  loop {
    invariant later.now >= shift.now and not later.reached.has(call.number)
    invariant identical(later, left_alone(shift, (later.now - shift.now) / step_seconds))
    invariant every earlier in 0..=(later.now - shift.now) / step_seconds {
      not left_alone(shift, earlier).reached.has(call.number)
    }

    later = after_quiet_step(later)
    if later.reached.get(call.number) is some(at) { return at }
  }
}

spec fn left_alone(shift: Shift, steps: Int) -> Shift {
  if steps <= 0 { shift } else { after_quiet_step(left_alone(shift, steps - 1)) }
}

// This is a step in which no call comes in, and it goes on past the end of the shift.
fn after_quiet_step(take shift: Shift) -> Shift {
  shift.advance_crews()
  shift.dispatch_crews()
  shift
}
