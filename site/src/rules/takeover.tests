import random
import ./breaks { Break }
import ./calls { Urgency }
import ./county { Place }
import ./crew { Duty }
import ./helpers { call_at, call_of, expected_delay, open_roads, unmoved_until }
import ./journal { CrewChange }
import ./network { Position }
import ./rerun
import ./roads { Bridge }
import ./shift { Shift }
import ./standby { Move }

const stroke = call_at(1, :market, :urgent)
const fall = call_at(2, :dairy, :routine)

// The crew is on Market Bridge, this many seconds from the stroke.
fn away(number: Int, seconds: Int, duty: Duty = :standby) -> Crew {
  position = Position {
    behind: :union_street,
    ahead: :market,
    driven: 300 - seconds,
    remaining: seconds,
  }

  Crew { ..Crew(number, :campus), position, duty }
}

// Medic 1 is 290 seconds from the stroke, and driving there.
fn offered(others: [Crew]) -> Offer? {
  offer_for(open_roads, [away(1, 290, :responding(stroke))] + others, stroke)
}

test "a crew is offered only if it would save over two minutes" {
  expect offered([]) is none and offered([away(2, 170)]) is none
  expect offered([away(2, 160)]) == Offer { call: stroke, crew: 2, relieved: 1, saving: 130 }
}

test "a call with no crew on its way has no offer" {
  expect offer_for(open_roads, [away(1, 290), away(2, 10)], stroke) is none
}

test "a crew that's on the spot counts as ten seconds away" {
  expect offered([Crew(2, :market)])?.saving == 280
  expect offer_for(open_roads, [away(1, 130, :responding(stroke)), Crew(2, :market)], stroke)
    is none
}

test "the nearest is offered, then a free one, then the lowest number" {
  expect offered([away(2, 60), away(3, 50, :responding(fall))])?.crew == 3
  expect offered([away(2, 50, :responding(fall)), away(3, 50)])?.crew == 3
  expect offered([away(2, 60), away(3, 50), away(4, 50)])?.crew == 3
}

test "a crew that's with a patient, restocking or on a break is passed over" {
  duty: Duty = each(
    :treating(fall, 60),
    :transporting(fall, :st_brides),
    :handing_over(fall, 60),
    :restocking(60),
    :resting(60),
  )
  crash = call_at(1, :market, :critical)
  crews = [away(1, 290, :responding(crash)), away(2, 10, duty), away(3, 100)]
  expect offer_for(open_roads, crews, crash)?.crew == 3
}

test "a crew on its way to a call is offered only for a more urgent one" (
  first: Urgency,
  second: Urgency,
) {
  (own, call) = (call_at(1, :dairy, first), call_at(2, :market, second))
  crews = [away(1, 290, :responding(call)), away(2, 10, :responding(own)), away(3, 100)]
  expect offer_for(open_roads, crews, call)?.crew == if Int(second) > Int(first) { 2 } else { 3 }
}

test "each call has one offer, and they're in the queue's order" {
  calls = [
    call_at(1, :market, :routine), call_at(2, :guildhall, :routine), call_at(3, :market, :urgent),
  ]
  driving = calls.map(call => Crew { ..Crew(call.number, :lighthouse), duty: :responding(call) })
  found = offers(open_roads, driving + [Crew(4, :market), Crew(5, :guildhall)], calls)
  expect found.map(offer => (offer.call.number, offer.crew)) == [(3, 4), (1, 4), (2, 5)]
}

// For one of these calls the nearest crew can't be diverted, so the free one is the next nearest.
test "over 30 days with no moves, a free crew is offered for 47 calls" {
  set_time_limit(120s)
  var seen = Set<(Int, Int)>()
  for day in 1..=30 {
    var shift = rerun.opening(day)
    while not shift.is_over() {
      for offer in offers(shift.network, shift.crews, shift.open_calls()) {
        if shift.crew(offer.crew).is_free() { seen.add((day, offer.call.number)) }
      }

      shift.step()
    }
  }

  expect seen.size == 47
}

// Medic 1 has been parked at Market Square for ten minutes, with a break due, when it's sent over
// the bridge. That closes before it has left, so Medic 2 is now nearer.
fn cut_off() -> Shift {
  call = Call { number: 1, place: :union_street, urgency: :urgent, received_at: 0 }
  first = Crew { ..Crew(1, :market), parked_for: 600, breaks: [Break { opens: 0 }] }
  var shift = Shift(1, [call], [first, Crew(2, :campus), Crew(3, :quarry)])
  shift.obey(:toggle(:market))
  shift
}

test "a crew that's stood down before it has left still has to park for five minutes" {
  var shift = cut_off()
  shift.obey(:take_over(1, 2))
  while shift.crews[0].is_free() { shift.step() }
  expect shift.crews[0].breaks[0].outcome == :taken(300)
}

test "Send does nothing unless that crew is on offer for that call" {
  var shift = cut_off()
  before = copy shift
  for (call, crew) in [(1, 1), (1, 3), (1, 9), (2, 2), (0, 0)] {
    shift.obey(:take_over(call, crew))
  }

  expect shift == before

  for _ in 0..2 { shift.obey(:take_over(1, 2)) }
  expect shift.orders.size == 2
}

// As day 42 ends, a crew is over two minutes nearer to a call.
test "nothing is offered or sent once the shift is over" {
  var shift = unmoved_until(42, 6 * 3600)
  ended = copy shift
  offer = offers(shift.network, shift.crews, shift.open_calls())[0]
  shift.obey(:take_over(offer.call.number, offer.crew))
  expect ended.offers().is_empty() and shift == ended
}

// Drives a crew to a place, and counts the seconds until it could begin to treat a patient there.
fn driven(network: Network, crew: Crew, place: Place) -> Int {
  var position = network.step(crew.position, place), seconds = 10
  while not position.is_at(place) {
    (position, seconds) = (network.step(position, place), seconds + 10)
  }

  seconds
}

// This is the README's rule, tried on one crew after another.
fn expected_offer(shift: Shift, call: Call) -> Offer? {
  driving = try shift.crews.first_where(crew => crew.duty == :responding(call))
  var best: Offer? = none, least = (0, false)
  for crew in shift.crews {
    is_diverted = match crew.duty {
      :standby => false
      :responding(own) if Int(own.urgency) < Int(call.urgency) => true
      else => continue
    }

    saving = driven(shift.network, driving, call.place) - driven(shift.network, crew, call.place)
    rank = (shift.network.seconds(crew.position, call.place), is_diverted)
    if saving > 120 and (best is none or rank < least) {
      (best, least) = (Offer { call, crew: crew.number, relieved: driving.number, saving }, rank)
    }
  }

  best
}

// Returns when a call is reached if the shift is left alone, or none if another comes in first or
// the shift ends.
fn reached_at(take shift: Shift, call: Call) -> Int? {
  count = shift.calls.size
  while not shift.reached.has(call.number) {
    if shift.is_over() or shift.calls.size > count { return none }
    shift.step()
  }

  shift.reached.get(call.number)
}

// Sends the crew that's offered, and returns which of `rare_cases` that was.
fn check_send(edit shift: Shift, offer: Offer) -> List<Text> {
  before = copy shift
  shift.obey(:take_over(offer.call.number, offer.crew))
  expect shift.crews.filter(crew => crew.duty == :responding(offer.call)).map(crew => crew.number)
    == [offer.crew]
  expect shift.calls == before.calls and shift.reached == before.reached
  for call in shift.open_calls() {
    sent = shift.crews.count(crew => crew.duty == :responding(call))
    expect sent == 1 or (sent == 0 and not shift.crews.any(crew => crew.is_free()))
  }

  for i, was in before.crews {
    expect shift.crews[i].position == was.position
    if was.number != offer.relieved and was.duty is :responding(first) {
      expect shift.crews[i].duty is :responding(call)
        and (call == first or Int(call.urgency) > Int(first.urgency))
    }
  }

  expect shift.crew_changes(offer.call)
    == before.crew_changes(offer.call)
      + [CrewChange { at: shift.now, crew: offer.crew, handoff: :took_over }]

  // The radio shows three lines, and this has to be among them.
  expect shift.journal[shift.journal.size - 3..].any(
    change => change.crew == offer.relieved and change.duty is :standby
  )

  var cases = List<Text>()
  if (reached_at(shift, offer.call), reached_at(before, offer.call)) is (some(sent), some(unsent)) {
    expect unsent - sent == offer.saving
    cases.push(if sent == shift.now + 10 { "on the spot" } else { "timed" })
  }

  delay = before.delay_from(offer)
  expect delay.map(it => (it.call, it.seconds)) == expected_delay(before, offer)
  if delay is some(left)
      and (reached_at(shift, left.call), reached_at(before, left.call))
        is (some(sent), some(unsent)) {
    expect sent - unsent == left.seconds
    cases.push(if sent > unsent { "left for later" } else { "left, and no later" })
  }

  if not before.crew(offer.crew).is_free() { cases.push("diverted") }
  if not shift.crew(offer.relieved).is_free() { cases.push("sent out again") }
  if shift.crew(offer.relieved).post != before.crew(offer.relieved).post { cases.push("new post") }
  cases
}

const rare_cases: List<Text> = [
  "timed", "on the spot", "diverted", "sent out again", "new post", "left for later",
  "left, and no later",
]

// Works a shift with random bridges, moves and busy hours, in which she often sends.
fn check_restless_shift(day: Int, seed: u8) -> List<Text> {
  var shift = rerun.opening(day), rng = random.new(seed), cases = List<Text>()
  while not shift.is_over() {
    if rng.below(40) == 0 { shift.obey(:toggle(Bridge.all[rng.below(3)])) }
    if rng.below(600) == 0 { shift.obey(:busy_hour) }
    if rng.below(40) == 0 {
      to = county.posts[rng.below(county.posts.size)]
      shift.obey(:moves([Move { crew: rng.between(1, 8), to }]))
    }

    shown = shift.offers()
    if rng.below(4) == 0 {
      expect shown
        == dispatch.in_order(shift.open_calls()).filter_map(call => expected_offer(shift, call))
      if not shown.is_empty() {
        cases.append(check_send(edit shift, shown[rng.below(shown.size)]))
      }
    }

    shift.step()
  }

  cases
}

test "through a restless shift, each offer is the README's, and saves just what it says" (
  day: u8,
  seed: u8,
) {
  set_time_limit(120s)
  _ = check_restless_shift(Int(day), seed)
}

test "between them, 20 restless days have every kind of Send" {
  set_time_limit(120s)
  cases = List.filled_by(20, day => check_restless_shift(day, u8(day))).flat_map(it => it)
  expect rare_cases.filter(rare => not cases.has(rare)) == []
}

test "a call that Send leaves without a crew can divert another, whose call gets the one stood down" {
  calls = [
    call_at(1, :union_street, :critical),
    call_at(2, :stadium, :urgent),
    call_at(3, :thistle_moor, :routine),
  ].map(call => Call { ..call, received_at: 0 })
  var shift = Shift(1, calls, [Crew(1, :market), Crew(2, :campus), Crew(3, :observatory)])
  shift.obey(:toggle(:market))
  _ = check_send(edit shift, shift.offers()[0])
  expect shift.crews.map(crew => call_of(crew)?.number) == [3, 1, 2]

  // Medic 1 was stood down, so it doesn't count as diverted.
  expect calls.map(call => shift.diversions(call).map(change => change.crew)) == [[], [2], [3]]
}

// A bridge that closes in the last five minutes brings up offers that the shift won't see through.
test "the delay to the call that's left is counted past the end of the shift" {
  set_time_limit(120s)
  var delays = List<Int>()
  for day in 1..=20 {
    var shift = rerun.opening(day)
    while shift.now < 6 * 3600 - 5 * 60 {
      shift.obey(:busy_hour)
      shift.step()
    }

    for bridge in Bridge.all {
      shift.obey(:toggle(bridge))
      for offer in shift.offers() {
        delay = shift.delay_from(offer)
        expect delay.map(it => (it.call, it.seconds)) == expected_delay(shift, offer)
        if delay is some(left) { delays.push(left.seconds) }
      }
    }
  }

  expect delays.any(seconds => seconds > 5 * 60)
}
