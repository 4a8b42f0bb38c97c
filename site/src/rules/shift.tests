import ./calls { Urgency }
import ./helpers { call_at, call_of, step_until }

// Finds the first day whose first call has this urgency and comes in the first two minutes.
fn day_opening_with(urgency: Urgency) -> Int {
  for day in 1..1000 {
    first = [20, 40, 60].filter_map(now => demand.call_at(day, now, false, 1)).first()
    if first?.urgency == urgency { return day }
  }

  panic("no day opens that way")
}

test "a call that loses its crew is timed from when it first came in" {
  fall = call_at(1, :lighthouse, :routine)
  var shift = Shift(day_opening_with(:critical), [fall], [Crew(1, :quarry)])
  expect shift.crews[0].duty == :responding(fall)

  step_until(edit shift, 120)
  expect shift.crews[0].duty == :responding(shift.calls[1])
  expect shift.open_calls()[0] == fall and shift.waited(fall) == 120
  expect shift.diversions(fall).map(change => change.at) == [shift.calls[1].received_at]
}

test "a call's wait stops when the crew gets there" {
  fall = call_at(1, :guildhall, :critical)
  var shift = Shift(1, [fall])
  step_until(edit shift, 600)
  expect shift.waited(fall) == 210 and not shift.open_calls().has(fall)
}

test "with every bridge closed, a crew goes around by the dam" {
  var shift = Shift(1, [call_at(1, :union_street, :critical)], [Crew(1, :market)])
  for bridge in Bridge.all { shift.obey(:toggle(bridge)) }
  var has_crossed_dam = false
  while not shift.reached.has(1) {
    shift.step()
    if shift.crews[0].position.is_at(:east_dam) { has_crossed_dam = true }
  }

  expect has_crossed_dam
}

test "a bridge that's toggled twice is open again" {
  var shift = Shift(1)
  for bridge in [Bridge.harbor, Bridge.mill, Bridge.harbor] { shift.obey(:toggle(bridge)) }
  expect shift.network.closed == [:mill]
}

test "a busy hour lasts an hour, even if it's asked for twice" {
  var shift = Shift(1)
  shift.obey(:busy_hour)
  step_until(edit shift, 3590)
  shift.obey(:busy_hour)
  expect shift.is_busy()
  shift.step()
  expect not shift.is_busy()
}

test "a busy hour slows the handover of its own patients, and of none before or after" {
  var usual = Shift(each(1..=3)), busy = copy usual
  step_until(edit busy, 3600)
  busy.obey(:busy_hour)
  step_until(edit busy, length)
  step_until(edit usual, length)
  expect busy.calls.size > usual.calls.size
  for call in usual.calls {
    delay = if 3600 < call.received_at < 7200 { 10 * 60 } else { 0 }
    same = busy.calls.first_where(it => it.received_at == call.received_at) else panic("it's kept")
    expect same.handover == call.handover.map(wait => wait + delay)
  }
}

test "nothing changes once the shift is over" {
  var shift = Shift(1)
  step_until(edit shift, length)
  ended = copy shift
  shift.step()
  shift.obey(:toggle(:mill))
  shift.obey(:busy_hour)
  expect shift == ended
}

test "a move can't be accepted twice, or once its crew has taken a call" {
  moves = [Move { crew: 1, to: :market }]
  var shift = Shift(1, [], [Crew(1, :quarry)])
  expect shift.accept(moves) and shift.crews[0].post == :market
  expect not shift.accept(moves)

  var busy = Shift(1, [call_at(1, :dairy, :routine)], [Crew(1, :quarry)])
  expect not busy.accept(moves)
  busy.obey(:moves(moves))
  expect busy.crews[0].post == :quarry
}

// This checks the rules from outside, on each step of a day that's far too busy.
test "through a hard shift, no call waits while a crew is free, and none has two crews" {
  set_time_limit(120s)
  var shift = Shift(each(1..=4)), diversions = 0
  while not shift.is_over() {
    shift.obey(:busy_hour)
    if shift.now % 1500 == 0 { shift.obey(:toggle(Bridge.all[shift.now / 1500 % 3])) }
    before = copy shift.crews
    shift.step()
    for call in shift.open_calls() {
      sent = shift.crews.count(crew => call_of(crew) == call)
      expect sent == 1 or (sent == 0 and not shift.crews.any(crew => crew.is_free()))
    }

    for i, crew in shift.crews {
      // The proofs that a break starts when its row says, and that Send saves what it says, take
      // this as given.
      expect drives_on_time(shift.network, crew.position, crew.post)
      if crew.duty is :responding(call) {
        expect drives_on_time(shift.network, crew.position, call.place)
      }

      if before[i].duty is :responding(first)
          and call_of(crew) is some(second)
          and second != first {
        diversions += 1
        expect Int(second.urgency) > Int(first.urgency) and shift.open_calls().has(first)
        expect shift.waited(first) == shift.now - first.received_at
      }
    }
  }

  expect diversions > 0 and diversions == shift.calls.sum(call => shift.diversions(call).size)
}

// The proof about Send says nothing where `reached_by_own_crew` gives up, so it mustn't do that
// without cause.
test "the arrival that's proved is found for a crew on the road, and for one on the spot" {
  (place, seconds) = each((Place.guildhall, 210), (Place.market, 10))
  call = call_at(1, place, :routine)
  expect reached_by_own_crew(Shift(1, [call], [Crew(1, :market)]), 0, call) == seconds
}
