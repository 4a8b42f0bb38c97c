import ./breaks { Break }
import ./county { Place }
import ./helpers { call_at, call_of, open_roads }
import ./network { Position }

fn on_duty(number: Int, place: Place, duty: Duty) -> Crew { Crew { ..Crew(number, place), duty } }

// Returns the number of the call that each crew ends up with, or 0.
fn assigned(take crews: List<Crew>, calls: [Call]) -> List<Int> {
  assign(open_roads, edit crews, calls, 0)
  crews.map(crew => call_of(crew)?.number else 0)
}

test "the nearest free crew takes the call, and only that one" {
  crews = [Crew(1, :quarry), Crew(2, :market), Crew(3, :campus)]
  expect assigned(crews, [call_at(1, :guildhall, :routine)]) == [0, 1, 0]
}

test "the last free crew goes to the most urgent call, and then to the oldest" {
  calls = [call_at(3, :dairy, :urgent), call_at(1, :market, :routine), call_at(2, :dunes, :urgent)]
  expect assigned([Crew(1, :market)], calls) == [2]
}

test "a crew is diverted only to a more urgent call" (first: Urgency, second: Urgency) {
  calls = [call_at(1, :dairy, first), call_at(2, :market, second)]
  is_diverted = Int(second) > Int(first)
  expect assigned([on_duty(1, :market, :responding(calls[0]))], calls)
    == [if is_diverted { 2 } else { 1 }]
}

test "a call that loses its crew gets the next free one at once" {
  calls = [call_at(1, :dairy, :routine), call_at(2, :market, :critical)]
  expect assigned([on_duty(1, :market, :responding(calls[0])), Crew(2, :quarry)], calls) == [2, 1]
}

test "a crew isn't diverted when a free one is nearly as close" {
  calls = [call_at(1, :dairy, :routine), call_at(2, :market, :critical)]
  expect assigned([on_duty(1, :cathedral, :responding(calls[0])), Crew(2, :guildhall)], calls)
    == [1, 2]
}

test "a crew that's with a patient isn't sent anywhere else" {
  patient = call_at(1, :market, :routine)
  duty: Duty =
    each(:treating(patient, 60), :transporting(patient, :st_brides), :handing_over(patient, 60))
  expect assigned([on_duty(1, :market, duty)], [call_at(2, :market, :critical)]) == [1]
}

test "a break is called off only for a critical call, and is then lost" (urgency: Urgency) {
  rests: List<Break> = [
    Break { opens: 0, outcome: :taken(0) },
    Break { opens: 9000, outcome: :taken(9000) },
  ]
  var crews: List<Crew> = [Crew { ..on_duty(1, :market, :resting(9900)), breaks: rests }]
  assign(open_roads, edit crews, [call_at(1, :market, urgency)], 9300)
  expect crews[0].breaks.map(rest => rest.outcome)
    == [:taken(0), if urgency == :critical { :lost(:called_off, 9300) } else { :taken(9000) }]
}

test "a break isn't called off when a free crew is nearly as close" {
  crews = [on_duty(1, :market, :resting(900)), Crew(2, :guildhall)]
  expect assigned(crews, [call_at(1, :market, :critical)]) == [0, 1]
}

// The busy crew is at the call, and the free one is on the bridge, this many seconds from it.
fn is_taken_off(duty: Duty, lead: Int) -> Bool {
  position = Position { behind: :union_street, ahead: :market, driven: 300 - lead, remaining: lead }
  crews = [on_duty(1, :market, duty), Crew { ..Crew(2, :market), position }]
  assigned(crews, [call_at(2, :market, :critical)])[0] == 2
}

test "a diversion has to save over two minutes, and calling off a break over four" {
  driving: Duty = :responding(call_at(1, :dairy, :routine))
  expect not is_taken_off(driving, 120) and is_taken_off(driving, 130)
  expect not is_taken_off(:resting(900), 240) and is_taken_off(:resting(900), 250)
}
