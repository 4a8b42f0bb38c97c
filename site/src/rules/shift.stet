// One shift at the dispatch desk. Every time here is in seconds, and counts from its start.
import ./advice
import ./breaks { BreakOrder, spares_moves }
import ./calls { Call, are_numbered }
import ./county { Place }
import ./coverage { cost_of_break, covered }
import ./crew { Crew, Duty, rests_fairly }
import ./demand
import ./dispatch { is_more_urgent }
import ./journal { Change, CrewChange, changes }
import ./network { Network, Position }
import ./roads { Bridge, step_seconds }
import ./standby { Move, covered_on_arrival }
import ./takeover { Offer }
import ./work

part shift/orders, shift/send, proofs/shift

pub const length = 6 * 3600
pub const busy_length = 3600

pub type Shift {
  pub readonly day: Int,
  pub readonly crews: List<Crew>,
  pub readonly calls: List<Call>,
  pub readonly now: Int = 0,
  pub readonly network: Network = Network(),
  pub readonly busy_until: Int = 0,
  // This has the time at which help arrived, by the call's number.
  pub readonly reached: Map<Int, Int> = Map(),
  pub readonly journal: List<Change> = [],
  // This has each order that was obeyed, with its time, which is enough to run the shift again.
  pub readonly orders: List<(Int, Order)> = [],
}
  // A number stands for just one crew or call, and nobody arrives at a call that has yet to come.
  claim crew.are_numbered(@crews) and are_numbered(@calls)
  claim every number, _ in @reached { number <= @calls.size }
  // No wait is ever less than nothing, or ends in the future.
  claim @now >= 0 and every call in @calls {
    0 <= call.received_at <= (@reached.get(call.number) else @now) <= @now
  }
  // A crew only drives to a call that's waiting, and never to one that has another crew.
  claim dispatch.is_matched(@crews, @open_calls())
  // Whatever happens in a shift, a crew is diverted only to a more urgent call. The one other way
  // off a call is to be stood down by her order. `relieve` is a part of `obey`, which is covered.
  claim every method except [relieve] {
    @crews.size == (old self).crews.size and every i, was in (old self).crews {
      keeps_faith(was.duty, @crews[i].duty, @now) or was_relieved(old self, self, was)
    }
  }
  // No call is ever dropped or rewritten, so each keeps the time at which it came in.
  claim every method { (old self).calls.is_prefix_of(@calls) }
  // A call's clock only stops when a crew is there treating the patient, and so not on a diversion.
  // The time that's recorded is that very moment.
  claim every method {
    every number, at in @reached {
      (old self).reached.has(number) or (at == @now and is_treated(@crews, number))
    }
  }
  // An arrival that has been recorded is never changed or forgotten.
  claim every method {
    every number, at in (old self).reached { @reached.get(number) == at }
  }
  // The journal, from which the radio reads, gives each arrival the same call and the same time.
  claim every change in @journal {
    if change.duty is :treating(call, _) {
      @calls.has(call) and @reached.get(call.number) == change.at
    }
  }
  // A crew only treats a patient at the place of the call, whose clock has then stopped.
  claim every crew in @crews {
    if crew.duty is :treating(call, _) {
      crew.position == Position.at(call.place) and @reached.has(call.number)
    }
  }
  // Crews get anywhere only by driving, one step for each step of the clock.
  claim every method {
    every i, was in (old self).crews {
      if @now == (old self).now {
        @crews[i].position == was.position
      } else {
        @now == (old self).now + step_seconds and work.drives_on(@network, was, @crews[i])
      }
    }
  }
  // A break is only ever blamed on a move as that's ordered, and if it comes with a warning.
  claim every method {
    every i, was in (old self).crews {
      spares_moves(was.breaks, @crews[i].breaks)
        or (@now == (old self).now and was_warned(@network, was, @crews[i], @now))
    }
  }
  // Every break is taken or lost by 45 minutes after it falls due, however it's held.
  claim @now % step_seconds == 0 and every crew in @crews { breaks.are_timely(crew.breaks, @now) }
  claim every crew in @crews { crew.parked_for % step_seconds == 0 }
  // Each crew keeps the breaks that it was owed, and each starts at most once, in its window.
  claim every method {
    every i, was in (old self).crews { rests_fairly(was, @crews[i], @now) }
  }

spec fn was_warned(network: Network, was: Crew, crew: Crew, now: Int) -> Bool {
  crew == was.moved_to(network, crew.post, now)
    and advice.break_cost(network, was, crew.post, now) == :lost
}

// She has just sent another crew, which was over two minutes nearer, to this one's call.
spec fn was_relieved(before: Shift, after: Shift, was: Crew) -> Bool {
  was.duty is :responding(call)
    and after.orders.size == before.orders.size + 1
    and after.orders[before.orders.size].1 is :take_over(number, sent)
    and number == call.number
    and 1 <= sent <= before.crews.size
    and takeover.lead(before.network, before.crews[sent - 1], was, call) > 2 * 60
}

spec fn is_treated(crews: [Crew], number: Int) -> Bool {
  any crew in crews { crew.duty is :treating(call, _) and call.number == number }
}

// A crew that's driving to a call stays with it unless it gets a more urgent one. A crew that's
// with a patient isn't sent to any, unless it has just finished with one who can stay at home.
spec fn keeps_faith(was: Duty, duty: Duty, now: Int) -> Bool {
  match was {
    :responding(first) => match duty {
      :responding(call) => call == first or is_more_urgent(call.urgency, first.urgency)
      :treating(call, _) => call == first
      else => false
    }
    :treating(call, until) => duty is not :responding(_) or (now >= until and call.handover is none)
    :transporting(_, _) | :handing_over(_, _) => duty is not :responding(_)
    else => true
  }
}

spec fn Shift.has_crew_for_each_call(self) -> Bool {
  every call in @open_calls() { dispatch.has_crew(@crews, call) }
}

// This holds as a shift begins and after each step and order, though not partway through them.
spec fn Shift.is_triaged(self) -> Bool { dispatch.are_triaged(@crews, @open_calls()) }

// `calls` are those that come in as the shift begins. They and the crews are numbered from 1.
pub fn Shift.new(
  day: Int,
  take calls: List<Call> = [],
  take crews: List<Crew> = crew.at_stations(),
) -> Shift {
  require crew.are_numbered(crews) and crews.all(crew => crew.is_free())
  require crews.all(
    crew => breaks.are_timely(crew.breaks, 0) and crew.parked_for % step_seconds == 0
  )
  require are_numbered(calls) and calls.all(call => call.received_at == 0)
  claim dispatch.are_served(result.crews, result.open_calls()) and result.is_triaged()
  claim result.crews.size == crews.size
    and every i, crew in result.crews { crew.breaks.size == crews[i].breaks.size }

  var shift = Shift { day, crews, calls }
  shift.dispatch_crews()
  shift
}

pub fn Shift.is_over(self) -> Bool { @now >= length }

pub fn Shift.is_busy(self) -> Bool { @now < @busy_until }

pub fn Shift.crew(self, number: Int) -> read Crew {
  @crews.first_where(crew => crew.number == number) else panic("there's no such crew")
}

// Returns the calls that no crew has reached yet.
pub fn Shift.open_calls(self) -> List<Call> { @calls.filter(call => not @reached.has(call.number)) }

// A call waits from when it came in until a crew gets there, however many are sent on the way.
pub fn Shift.waited(self, call: Call) -> Int {
  claim @reached.has(call.number) or result == @now - call.received_at
  claim if @reached.get(call.number) is some(at) { call.received_at + result == at }

  (@reached.get(call.number) else @now) - call.received_at
}

// Returns each time that a call changed hands, in order.
pub fn Shift.crew_changes(self, call: Call) -> List<CrewChange> {
  @journal.filter_map(change => change.crew_change(call))
}

pub fn Shift.diversions(self, call: Call) -> List<CrewChange> {
  @crew_changes(call).filter(change => change.handoff == :diverted)
}

pub fn Shift.step(edit self) {
  claim (old self).is_over() or @now == old @now + step_seconds

  // No call is left without a crew while one is free.
  claim (old self).is_over() or dispatch.are_served(@crews, @open_calls())

  // Nor is one left without while a crew is driving to a less urgent call.
  claim if (old self).is_triaged() or not (old self).is_over() { @is_triaged() }

  // A new call's wait starts now.
  claim every call in @calls[(old @calls).size..] { call.received_at == @now }

  // Each open call's wait grows with the clock, even if its crew is diverted in this step.
  claim every call in old @calls {
    if not (old @reached).has(call.number) {
      @waited(call) == (old self).waited(call) + (@now - old @now)
    }
  }

  // Unless a call comes in, a crew stays with its own until it gets there, which stops the wait.
  claim if not (old self).is_over() and (old self).is_triaged() and @calls == old @calls {
    every i, was in old @crews {
      if was.duty is :responding(call) {
        if @crews[i].position == Position.at(call.place) {
          @reached.get(call.number) == @now
        } else {
          @crews[i].duty == was.duty
        }
      }
    }
  }

  // If no call needs a crew, they all do just what a proposal supposes that they will.
  claim @network == old @network
  claim if not (old self).is_over()
      and (old self).has_crew_for_each_call()
      and @calls == old @calls {
    @crews == work.advanced(@network, old @crews, @now) and @has_crew_for_each_call()
  }

  // If no call comes in, the step is just the one that Send's notice supposes.
  claim if not (old self).is_over() and @calls == old @calls {
    identical(self, after_quiet_step(old self))
  }

  if @is_over() { return }
  @advance_crews()
  if demand.call_at(@day, @now, @is_busy(), @calls.size + 1) is some(call) { @calls.push(call) }

  // This comes last, so that a crew that's needed for a waiting call is never shown as free.
  @dispatch_crews()
}

fn Shift.dispatch_crews(edit self) {
  claim identical(self, Shift { ..old self, crews: @crews, journal: @journal })
  claim every i in 0..@crews.size { dispatch.is_fair(old @crews[i].duty, @crews[i].duty) }
  claim every i in 0..@crews.size { dispatch.stays_put(old @crews[i], @crews[i]) }
  claim every i in 0..@crews.size {
    dispatch.was_best(@network, old @crews[i], @crews[i], @crews)
  }

  claim every i in 0..@crews.size { spares_moves(old @crews[i].breaks, @crews[i].breaks) }
  claim every i in 0..@crews.size {
    breaks.start_fairly(old @crews[i].breaks, @crews[i].breaks, false, @now)
  }

  claim every i in 0..@crews.size {
    @crews[i].duty is :responding(_) or @crews[i] == old @crews[i]
  }

  claim every i, was in old @crews {
    if was.duty is :responding(call) and dispatch.is_secure(old @crews, @open_calls(), call) {
      @crews[i].duty == was.duty
    }
  }

  claim dispatch.are_served(@crews, @open_calls()) and @is_triaged()
  claim if (old self).has_crew_for_each_call() { @crews == old @crews }

  before = copy @crews
  dispatch.assign(@network, edit @crews, @open_calls(), @now)
  @journal.append(changes(before, @crews, @now))
}

// The clock moves on here too, since no crew may move without it.
fn Shift.advance_crews(edit self) {
  claim identical(self, Shift {
    ..old self,
    now: @now,
    crews: @crews,
    journal: @journal,
    reached: @reached,
  })

  claim @now == old @now + step_seconds
  claim every i in 0..@crews.size { work.drives_on(@network, old @crews[i], @crews[i]) }
  claim every i in 0..@crews.size { work.follows(old @crews[i].duty, @crews[i].duty, @now) }
  claim every i in 0..@crews.size { spares_moves(old @crews[i].breaks, @crews[i].breaks) }
  claim every i in 0..@crews.size { rests_fairly(old @crews[i], @crews[i], @now) }
  claim every number, at in @reached { (old @reached).has(number) or at == @now }
  claim @crews == work.advanced(@network, old @crews, @now)
  claim if (old self).has_crew_for_each_call() { @has_crew_for_each_call() }
  claim if (old self).is_triaged() { @is_triaged() }
  claim every i in 0..@crews.size { work.treats_on_arrival(old @crews[i].duty, @crews[i]) }

  @now += step_seconds
  before = copy @crews
  work.advance(@network, edit @crews, @now)

  // A crew that has just begun to treat a patient was driving to a call that nobody had reached.
  prove every i, crew in @crews {
    if crew.duty is :treating(call, _) and crew.duty != before[i].duty {
      @calls.has(call) and not @reached.has(call.number)
    }
  }

  @journal.append(changes(before, @crews, @now))
  for done, crew in @crews {
    invariant every number, at in (old @reached) { @reached.get(number) == at }
    invariant every number, at in @reached { (old @reached).has(number) or at == @now }
    invariant every earlier in @crews[..done] {
      if earlier.duty is :treating(call, _) { @reached.has(call.number) }
    }

    if crew.duty is :treating(call, _) and not @reached.has(call.number) {
      @reached[call.number] = @now
    }
  }
}
