// An ambulance and its crew. Every time here is in seconds, and counts from the start of the shift.
import ./breaks { Break, BreakOrder, Loss }
import ./calls { Call }
import ./county { Place }
import ./network { Network, Position }
import ./roads { step_seconds }

// A crew on standby is either at its post or on its way there.
pub type Duty =
  | standby
  | responding(Call)
  | treating(Call, until: Int)
  | transporting(Call, hospital: Place)
  | handing_over(Call, until: Int)
  | restocking(until: Int)
  | resting(until: Int)

pub data Crew {
  key number: Int,
  post: Place,
  position: Position,
  duty: Duty = :standby,
  breaks: List<Break> = [],
  // This is how many seconds the crew has been free and parked at its post.
  parked_for: Int = 0,
  // This is true from when a standby move is ordered until the crew settles, rests or gets a call.
  is_moving_up: Bool = false,
}

pub fn Crew.new(number: Int, post: Place) -> Crew {
  Crew { number, post, position: Position.at(post) }
}

// A move names its crew by number, so no two may share one.
pub fn are_numbered(crews: [Crew]) -> Bool {
  every i, crew in crews { crew.number == i + 1 }
}

pub fn at_stations() -> List<Crew> {
  claim are_numbered(result)
  claim every crew in result { crew.breaks.size == 2 and breaks.are_timely(crew.breaks, 0) }

  List.filled_by(county.stations.size, i => Crew {
    ..Crew(i + 1, county.stations[i]),
    breaks: breaks.roster(i + 1),
  })
}

pub fn Crew.is_free(self) -> Bool { @duty is :standby }

pub fn Crew.is_responding_to(self, call: Call) -> Bool {
  @duty is :responding(own) and own.number == call.number
}

// Returns the crew's first break that's neither taken nor lost.
pub fn Crew.next_break(self) -> Break? { @breaks.first_where(rest => rest.outcome is :ahead) }

// A crew only begins to rest as one of its breaks starts, and for 15 minutes.
pub spec fn rests_fairly(was: Crew, crew: Crew, now: Int) -> Bool {
  breaks.start_fairly(was.breaks, crew.breaks, was.duty is :standby, now)
    and (crew.duty is not :resting(_)
      or crew.duty == was.duty
      or (crew.duty is :resting(until) and until == now + 15 * 60 and any i, rest in was.breaks {
        rest.outcome is :ahead and crew.breaks[i].outcome == :taken(now)
      }))
}

// Returns the crew once it has been told to stand by at this post.
pub fn Crew.moved_to(self, network: Network, post: Place, now: Int) -> Crew {
  if not @is_free() or post == @post { return self }
  moved = Crew { ..self, post, is_moving_up: true, parked_for: 0 }
  Crew {
    ..moved,
    breaks: @blamed(:to_move, network, now, rest => moved.can_reach(network, rest, now)),
  }
}

// Returns the crew once a bridge has closed or reopened. Only a closing can make its drive longer.
pub fn Crew.rerouted(self, before: Network, after: Network, now: Int) -> Crew {
  Crew { ..self, breaks: @blamed(:to_bridge, before, now, rest => @can_reach(after, rest, now)) }
}

// Returns when the crew would start this break if it were left alone, or none if that's out of
// reach. A crew's breaks are too far apart for one to hold up the next.
pub fn Crew.break_start(self, network: Network, rest: Break, now: Int) -> Int? {
  if not @is_free() or rest.outcome is not :ahead { return none }
  until_settled = if @position.is_at(@post) {
    max(breaks.settling - @parked_for, step_seconds)
  } else {
    network.seconds(@position, @post) + breaks.settling
  }

  start = max(now + until_settled, rest.earliest())
  if start <= rest.closes() { start } else { none }
}

pub fn Crew.can_reach(self, network: Network, rest: Break, now: Int) -> Bool {
  @break_start(network, rest, now) is not none
}

// Returns the crew's breaks, with `cause` blamed for each that's within reach and won't stay so.
fn Crew.blamed(
  self,
  cause: Loss,
  network: Network,
  now: Int,
  stays_in_reach: fn(Break) -> Bool,
) -> List<Break> {
  @breaks.map(rest => if @can_reach(network, rest, now) and not stays_in_reach(rest) {
    Break { ..rest, blame: cause }
  } else {
    rest
  })
}

pub fn Crew.can_obey(self, order: BreakOrder, now: Int) -> Bool {
  claim result == any i, rest in @breaks {
    rest.outcome is :ahead
      and (every earlier in @breaks[..i] { earlier.outcome is not :ahead })
      and now >= rest.opens - 30 * 60
      and if order == :start { @duty is :standby } else { rest.is_held == (order == :release) }
  }

  rest = @next_break() else return false
  rest.takes_orders(now) and match order {
    :start => @is_free()
    :hold => not rest.is_held
    :release => rest.is_held
  }
}

// A crew that's told to start its break stops where it is, even on the road.
pub fn Crew.obey(edit self, order: BreakOrder, now: Int) {
  require @can_obey(order, now)

  next = @breaks.find_where(rest => rest.outcome is :ahead) else panic("it has a next break")
  match order {
    :start => {
      @breaks[next].outcome = :taken(now)
      @breaks[next].was_started_by_hand = true
      @duty = :resting(now + breaks.length)
      @is_moving_up = false
    }
    :hold => @breaks[next].is_held = true
    :release => @breaks[next].is_held = false
  }
}

// A crew that's resting loses its break.
pub fn Crew.respond_to(edit self, network: Network, call: Call, now: Int) {
  claim @duty == :responding(call)
  claim breaks.spares_moves(old @breaks, @breaks)
  claim breaks.start_fairly(old @breaks, @breaks, false, now)

  if @duty is :resting(until) {
    for edit rest in @breaks {
      if rest.outcome == :taken(until - breaks.length) { rest.outcome = :lost(:called_off, now) }
    }
  }

  @breaks = @blamed(:to_calls, network, now, _ => false)
  @duty = :responding(call)
  @is_moving_up = false
}
