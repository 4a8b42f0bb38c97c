import ./calls { Urgency }
import ./county { Place }
import ./crew { Duty }
import ./network { Position }
import ./rerun

const open_roads = Network()

fn call_at(number: Int, place: Place, urgency: Urgency) -> Call {
  Call { number, place, urgency, received_at: number * 60 }
}

const stroke = call_at(1, :market, :urgent)
const fall = call_at(2, :dairy, :routine)

// The crew is on Market Bridge, this many seconds from the stroke.
fn away(number: Int, seconds: Int, duty: Duty = :standby) -> Crew {
  position = Position {
    behind: :union_street,
    ahead: :market,
    driven: 300 - seconds,
    remaining: seconds,
  }

  Crew { ..Crew(number, :campus), position, duty }
}

// Medic 1 is 290 seconds from the stroke, and driving there.
fn offered(others: [Crew]) -> Offer? {
  offer_for(open_roads, [away(1, 290, :responding(stroke))] + others, stroke)
}

test "a crew is offered only if it would save over two minutes" {
  expect offered([]) is none and offered([away(2, 170)]) is none
  expect offered([away(2, 160)]) == Offer { call: stroke, crew: 2, relieved: 1, saving: 130 }
}

test "a call with no crew on its way has no offer" {
  expect offer_for(open_roads, [away(1, 290), away(2, 10)], stroke) is none
}

test "a crew that's on the spot counts as ten seconds away" {
  expect offered([Crew(2, :market)])?.saving == 280
  expect offer_for(open_roads, [away(1, 130, :responding(stroke)), Crew(2, :market)], stroke)
    is none
}

test "the nearest is offered, then a free one, then the lowest number" {
  expect offered([away(2, 60), away(3, 50, :responding(fall))])?.crew == 3
  expect offered([away(2, 50, :responding(fall)), away(3, 50)])?.crew == 3
  expect offered([away(2, 60), away(3, 50), away(4, 50)])?.crew == 3
}

test "a crew that's with a patient, restocking or on a break is passed over" {
  duty: Duty = each(
    :treating(fall, 60),
    :transporting(fall, :st_brides),
    :handing_over(fall, 60),
    :restocking(60),
    :resting(60),
  )
  crash = call_at(1, :market, :critical)
  crews = [away(1, 290, :responding(crash)), away(2, 10, duty), away(3, 100)]
  expect offer_for(open_roads, crews, crash)?.crew == 3
}

test "a crew on its way to a call is offered only for a more urgent one" (
  first: Urgency,
  second: Urgency,
) {
  (own, call) = (call_at(1, :dairy, first), call_at(2, :market, second))
  crews = [away(1, 290, :responding(call)), away(2, 10, :responding(own)), away(3, 100)]
  expect offer_for(open_roads, crews, call)?.crew == if Int(second) > Int(first) { 2 } else { 3 }
}

test "each call has one offer, and they're in the queue's order" {
  calls = [
    call_at(1, :market, :routine), call_at(2, :guildhall, :routine), call_at(3, :market, :urgent),
  ]
  driving = calls.map(call => Crew { ..Crew(call.number, :lighthouse), duty: :responding(call) })
  found = offers(open_roads, driving + [Crew(4, :market), Crew(5, :guildhall)], calls)
  expect found.map(offer => (offer.call.number, offer.crew)) == [(3, 4), (1, 4), (2, 5)]
}

// The ticket counts 46. For one more, a crew that can't be diverted is nearer than the free one.
test "over 30 days with no moves, a free crew is offered for 47 calls" {
  set_time_limit(120s)
  var seen = Set<(Int, Int)>()
  for day in 1..=30 {
    var shift = rerun.opening(day)
    while not shift.is_over() {
      for offer in offers(shift.network, shift.crews, shift.open_calls()) {
        if shift.crew(offer.crew).is_free() { seen.add((day, offer.call.number)) }
      }

      shift.step()
    }
  }

  expect seen.size == 47
}
