// The dispatcher's orders, and what each does to a shift.
part of shift

// The Send button gives `take_over`. Toggling a bridge closes it or reopens it.
pub type Order =
  | moves(List<Move>)
  | for_break(crew: Int, BreakOrder)
  | take_over(call: Int, crew: Int)
  | toggle(Bridge)
  | busy_hour

// Orders moves that were proposed. They're tested again, in case a crew has been called away or a
// bridge has closed since. Returns false if they no longer help.
pub fn Shift.accept(edit self, moves: [Move]) -> Bool {
  claim result
    == (not (old self).is_over()
      and standby.are_free(old @crews, moves)
      and standby.increases_coverage(old @network, old @crews, moves, @now))
  claim if result {
    @crews == standby.ordered(@network, old @crews, moves, @now)
      and covered_on_arrival(@network, @crews) > covered_on_arrival(@network, old @crews)
  } else {
    identical(self, old self)
  }

  claim identical(self, Shift { ..old self, crews: @crews, orders: @orders })
  claim if (old self).is_triaged() { @is_triaged() }

  if @is_over() or standby.propose(@network, @crews, moves, @now) is none { return false }
  @obey(:moves(copy moves))
  true
}

// Moves that are given here are the dispatcher's own, and may be bad ones. Only a free crew goes.
// An order for a break does nothing unless its crew can obey it, and nor does an order to take over
// a call unless that's on offer.
pub fn Shift.obey(edit self, order: Order) {
  claim if dispatch.are_served(old @crews, (old self).open_calls()) {
    dispatch.are_served(@crews, @open_calls())
  }

  claim if (old self).is_triaged() { @is_triaged() }

  // After Send, the call has exactly one crew driving to it, and that's the one that was offered.
  claim every offer in (old self).offers() {
    if order == :take_over(offer.call.number, offer.crew) and (old self).is_triaged() {
      every crew in @crews {
        (crew.duty == :responding(offer.call)) == (crew.number == offer.crew)
      }
    }
  }

  claim if order is :moves(moves) and not @is_over() {
    @crews == standby.ordered(@network, old @crews, moves, @now)
      and identical(self, Shift { ..old self, crews: @crews, orders: @orders })
  }

  // Starting a break by hand lowers coverage at once by exactly its cost.
  claim every i, was in old @crews {
    if order == :for_break(was.number, :start) and was.can_obey(:start, @now) and not @is_over() {
      @crews[i].duty == :resting(@now + 15 * 60)
        and covered(@network, @crews)
          == covered(@network, old @crews) - cost_of_break(@network, old @crews, was)
    }
  }

  // Holding or releasing a break never takes it, or any other, out of reach.
  claim if order is :for_break(_, :hold | :release) {
    every i, was in old @crews {
      every j, rest in was.breaks {
        @crews[i].can_reach(@network, @crews[i].breaks[j], @now)
          == was.can_reach(@network, rest, @now)
      }
    }
  }

  if @is_over() or (order is :busy_hour and @is_busy()) { return }
  match order {
    :moves(moves) => @crews = standby.ordered(@network, @crews, moves, @now)
    :for_break(number, told) => {
      i = @crews.find_where(crew => crew.number == number and crew.can_obey(told, @now)) else return
      before = copy @crews
      @crews[i].obey(told, @now)
      proof if told == :start { coverage.falls_by_cost(@network, before, @crews, i) }
      @journal.append(changes(before, @crews, @now))
    }
    :take_over(call, crew) => {
      offer = @offers().first_where(it => it.call.number == call and it.crew == crew) else return
      prove every other in @offers() { other.call.number != call or other.call == offer.call }
      @relieve(offer)
      @dispatch_crews()
      prove if (old self).is_triaged() { @crews[crew - 1].duty == :responding(offer.call) }
    }
    :toggle(bridge) => {
      toggled = @network.toggled(bridge)
      @crews = @crews.map(crew => crew.rerouted(@network, toggled, @now))
      @network = toggled
    }
    :busy_hour => @busy_until = @now + busy_length
  }

  @orders.push((@now, order))
}
