import ./breaks { Break }
import ./helpers { open_roads }

// Returns each time at which the first crew's duty changes during an hour and a half.
fn changes(edit crews: List<Crew>) -> List<Int> {
  var times = List<Int>()
  for now in 10..=5400 by 10 {
    before = copy crews[0].duty
    advance(open_roads, edit crews, now)
    if crews[0].duty != before { times.push(now) }
  }

  times
}

fn sent_to_guildhall(handover: Int?) -> Crew {
  call = Call { number: 1, place: :guildhall, urgency: :urgent, received_at: 0, handover }
  Crew { ..Crew(1, :market), duty: :responding(call) }
}

// Market Square is 210 seconds from Guildhall, which is 240 from St. Bride's.
test "a crew drives, treats, takes the patient in, waits, restocks and goes back to its post" {
  var crews: List<Crew> = [sent_to_guildhall(handover: 900)]
  expect changes(edit crews) == [210, 210 + 600, 810 + 240, 1050 + 900, 1950 + 360]
  expect crews[0].position.is_at(:market)
}

test "a crew is free as soon as it has treated a patient who can stay at home" {
  var crews: List<Crew> = [sent_to_guildhall(handover: none)]
  expect changes(edit crews) == [210, 810]
}

// From Guildhall it's 420 seconds to West Quay, 460 to West Circle and 470 to Mill Lane.
test "a crew whose post has been taken goes to the nearest one that's vacant" {
  var crews: List<Crew> = [sent_to_guildhall(handover: none), Crew(2, :market)]
  _ = changes(edit crews)
  expect crews[0].position.is_at(:west_quay) and crews[1].position.is_at(:market)
}

test "a crew at its post takes its break as the window opens, for a quarter of an hour" {
  var crews: List<Crew> = [Crew { ..Crew(1, :market), breaks: [Break { opens: 600 }] }]
  expect changes(edit crews) == [600, 1500]
  expect crews[0].breaks[0].outcome == :taken(600)
}

test "a crew that's on a call takes its break late, once it's back and has settled" {
  var crews: List<Crew> = [
    Crew { ..sent_to_guildhall(handover: none), breaks: [Break { opens: 0 }] },
  ]
  expect changes(edit crews) == [210, 810, 810 + 210 + 300, 1320 + 900]
}

test "a break is lost if a call outlasts its window" {
  var crews: List<Crew> = [
    Crew { ..sent_to_guildhall(handover: 1800), breaks: [Break { opens: 0 }] },
  ]
  _ = changes(edit crews)
  expect crews[0].breaks[0].outcome == :lost(:to_calls, 2700)
}

test "a break is lost to a standby move if that outlasts its window" {
  mover = Crew { ..Crew(1, :market), breaks: [Break { opens: 300 - 2700 }] }
  var crews: List<Crew> = [mover.moved_to(open_roads, :quarry, 0)]
  _ = changes(edit crews)
  expect crews[0].breaks[0].outcome == :lost(:to_move, 300)
}

// Otherwise the drive to another post after its break would be shown as a standby move.
test "a crew is no longer moving up once it has settled" {
  var crews: List<Crew> = [Crew { ..Crew(1, :market), is_moving_up: true }]
  for now in 10..=300 by 10 {
    expect crews[0].is_moving_up
    advance(open_roads, edit crews, now)
  }

  expect not crews[0].is_moving_up
}
