// What a crew does when it's left to itself: it drives, treats, hands over, restocks and rests.
import ./breaks
import ./calls { Call }
import ./county { Place }
import ./crew { Crew, Duty, rests_fairly }
import ./network { Network, Position }
import ./roads { step_seconds }

const restocking_seconds = 360

// Returns where the crew is driving to, or none if its duty keeps it where it is.
pub fn destination(crew: Crew) -> Place? {
  match crew.duty {
    :standby => crew.post
    :responding(call) => call.place
    :transporting(_, hospital) => hospital
    else => none
  }
}

// Work never gives a crew a new call, and never takes one away before the crew has got there. Nor
// does it free a crew before its patient, its restocking or its break is done.
pub spec fn follows(was: Duty, duty: Duty, now: Int) -> Bool {
  duty == was or match was {
    :responding(call) => duty is :treating(patient, _) and patient == call
    :treating(call, until) =>
      now >= until and (duty is :transporting(_, _) or (duty is :standby and call.handover is none))
    :transporting(_, _) => duty is :handing_over(_, _)
    :handing_over(_, until) => now >= until and duty is :restocking(_)
    :restocking(until) | :resting(until) => now >= until and duty is :standby
    :standby => duty is :resting(_)
  }
}

// A crew gets one step nearer to its post, its call or its hospital, and otherwise stays put.
pub spec fn drives_on(network: Network, was: Crew, crew: Crew) -> Bool {
  crew.number == was.number and match was.duty {
    :standby => crew.position == network.step(was.position, was.post) and crew.post == was.post
    :responding(call) => crew.position == network.step(was.position, call.place)
    :transporting(_, hospital) => crew.position == network.step(was.position, hospital)
    else => crew.position == was.position
  }
}

pub spec fn treats_on_arrival(was: Duty, crew: Crew) -> Bool {
  if was is :responding(call) {
    (crew.duty is :treating(_, _)) == (crew.position == Position.at(call.place))
  }
}

// One of the clock's steps ends at `now`, and none of the crew's breaks was overdue as that began.
spec fn was_timely(was: Crew, now: Int) -> Bool {
  now > 0 and now % step_seconds == 0 and breaks.are_timely(was.breaks, now - step_seconds)
}

// A free crew's next break starts once it's due and the crew has been parked for five minutes. A
// held one waits for 45 minutes more.
spec fn awaits_break(was: Crew, crew: Crew, now: Int) -> Bool {
  every i, rest in was.breaks {
    if rest.outcome is :ahead
        and every earlier in was.breaks[..i] { earlier.outcome is not :ahead } {
      if crew.parked_for >= 5 * 60 and now >= rest.opens + if rest.is_held { 45 * 60 } else { 0 } {
        crew.breaks[i].outcome is :taken(at) and at == now
      } else {
        crew.duty is :standby
          and crew.breaks[i].is_held == rest.is_held
          and (crew.breaks[i].outcome is :ahead) == (now < rest.opens + 45 * 60)
      }
    }
  }
}

spec fn counts_parking(was: Crew, crew: Crew) -> Bool {
  is_parked = was.duty is :standby and was.position == Position.at(was.post)
  crew.parked_for == if is_parked { was.parked_for + step_seconds } else { 0 }
}

// Moves every crew on by the one step that ends at `now`.
pub fn advance(network: Network, edit crews: [Crew], now: Int) {
  claim every i in 0..crews.size { follows(old crews[i].duty, crews[i].duty, now) }
  claim every i in 0..crews.size { drives_on(network, old crews[i], crews[i]) }
  claim every i in 0..crews.size { breaks.spares_moves(old crews[i].breaks, crews[i].breaks) }
  claim every i in 0..crews.size {
    if was_timely(old crews[i], now) {
      breaks.are_timely(crews[i].breaks, now) and rests_fairly(old crews[i], crews[i], now)
    }
  }

  claim every i in 0..crews.size { counts_parking(old crews[i], crews[i]) }
  claim every i in 0..crews.size {
    if old crews[i].is_free() and was_timely(old crews[i], now) {
      awaits_break(old crews[i], crews[i], now)
    }
  }

  // A crew starts to treat its patient just as it gets there, and no sooner or later.
  claim every i in 0..crews.size { treats_on_arrival(old crews[i].duty, crews[i]) }

  for i in 0..crews.size {
    is_parked = crews[i].is_free() and crews[i].position.is_at(crews[i].post)
    crews[i].parked_for = if is_parked { crews[i].parked_for + step_seconds } else { 0 }
    if destination(crews[i]) is some(goal) {
      crews[i].position = network.step(crews[i].position, goal)
    }

    duty = next_duty(network, crews[i], now)
    if duty is :standby and not crews[i].is_free() {
      crews[i].post = post_to_return_to(network, crews, crews[i])
    }

    crews[i].duty = duty
    keep_breaks(edit crews[i], now)
  }
}

// This is `advance` in a form that a claim can use.
pub fn advanced(network: Network, crews: [Crew], now: Int) -> List<Crew> {
  var moved: List<Crew> = copy crews
  advance(network, edit moved, now)
  moved
}

// Returns the crews at `now` and after each of the next few steps, if they get no new call or
// order.
pub fn forecast(network: Network, crews: [Crew], now: Int, steps: Size) -> List<List<Crew>> {
  claim result.size == steps + 1 and result[0] == crews
  claim every i in 1..=steps {
    result[i] == advanced(network, result[i - 1], now + i * step_seconds)
  }

  var course: List<List<Crew>> = [copy crews]
  for i in 1..=steps {
    course.push(advanced(network, course[i - 1], now + i * step_seconds))
  }

  course
}

// Starts a break that's due if the crew has settled, unless a hold keeps it back. Writes it off if
// its window has closed.
fn keep_breaks(edit crew: Crew, now: Int) {
  claim crew.duty == old crew.duty
    or (old crew.duty is :standby and old crew.parked_for > 0 and crew.duty is :resting(_))
  claim breaks.spares_moves(old crew.breaks, crew.breaks)
  claim if old crew.is_free() and was_timely(old crew, now) { awaits_break(old crew, crew, now) }
  claim if was_timely(old crew, now) {
    breaks.are_timely(crew.breaks, now) and rests_fairly(old crew, crew, now)
  }

  is_settled = crew.is_free() and crew.parked_for >= breaks.settling
  if is_settled { crew.is_moving_up = false }
  due = crew.breaks.find_where(rest => rest.is_due(now)) else return
  if is_settled and now < crew.breaks[due].earliest() {
    crew.breaks[due].was_held_back = true
  } else if is_settled {
    crew.breaks[due].outcome = :taken(now)
    crew.duty = :resting(now + breaks.length)
  } else if now >= crew.breaks[due].closes() {
    crew.breaks[due].outcome = :lost(crew.breaks[due].reason_if_lost(), now)
  }
}

fn next_duty(network: Network, crew: Crew, now: Int) -> Duty {
  claim follows(crew.duty, result, now)
  claim treats_on_arrival(crew.duty, Crew { ..crew, duty: result })

  match crew.duty {
    :responding(call) if crew.position.is_at(call.place) => :treating(call, now + call.treatment)
    :treating(call, until) if now >= until => after_treating(network, crew.position, call)
    :transporting(call, hospital) if crew.position.is_at(hospital) =>
      :handing_over(call, now + (call.handover else panic("only some patients are taken in")))
    :handing_over(_, until) if now >= until => :restocking(now + restocking_seconds)
    :restocking(until) | :resting(until) if now >= until => :standby
    else => crew.duty
  }
}

fn after_treating(network: Network, position: Position, call: Call) -> Duty {
  if call.handover is none { return :standby }
  :transporting(call, network.nearest(position, county.hospitals) else panic("there's a hospital"))
}

// A crew that's relieved of its call is free where it is. Its five minutes of parking start afresh,
// even if it was only just sent and hasn't left its post.
pub fn stand_down(network: Network, edit crews: [Crew], i: Int) {
  crews[i].post = post_to_return_to(network, crews, crews[i])
  crews[i].duty = :standby
  crews[i].parked_for = 0
}

// A crew that comes free goes back to its post. If another has moved up to that meanwhile, it goes
// to the nearest post that's nobody's.
fn post_to_return_to(network: Network, crews: [Crew], crew: Crew) -> Place {
  claim every other in crews { other.duty is not :standby or other.post != result }
  claim result == crew.post
    or ((any other in crews { other.duty is :standby and other.post == crew.post })
      and every other in crews { other.post != result })

  if not crews.any(other => other.is_free() and other.post == crew.post) { return crew.post }
  vacant = county.posts.filter(post => not crews.any(other => other.post == post))
  network.nearest(crew.position, vacant) else panic("there are more posts than crews")
}
