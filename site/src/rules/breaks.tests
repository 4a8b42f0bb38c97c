import random
import ./county { Place }
import ./crew { Crew }
import ./shift { Shift }
import ./standby { Move }

test "every crew is owed two breaks, whose windows close before the shift ends at 20:00" {
  expect shift.length == 6 * 3600
  for crew in crew.at_stations() {
    expect crew.breaks.map(rest => rest.outcome) == [:ahead, :ahead]
    expect crew.breaks.all(rest => rest.closes() + length <= shift.length)
  }
}

// Someone watches a crew from outside, and keeps the README's rules with a stopwatch. `was_moved`
// is true from a standby move until the crew has settled or got a call.
data Watch { owed: List<Break>, parked: Int = 0, was_moved: Bool = false }

fn Watch.see_step(edit self, was: Crew, crew: Crew, now: Int) {
  @parked = if was.duty is :standby and was.position.is_at(was.post) { @parked + 10 } else { 0 }
  if @parked >= 5 * 60 { @was_moved = false }
  for edit rest in @owed {
    if rest.outcome is :ahead and now >= rest.opens and @parked >= 5 * 60 {
      rest.outcome = :taken(now)
    } else if rest.outcome is :ahead and now == rest.opens + 45 * 60 {
      rest.outcome = :lost(if @was_moved { :to_move } else { :to_calls }, now)
    }

    if rest.outcome is :taken(at) and now < at + 15 * 60 {
      if crew.duty is :responding(call) and call.urgency == :critical {
        rest.outcome = :lost(:called_off, now)
      } else {
        expect crew.duty == :resting(at + 15 * 60)
      }
    }
  }

  if crew.duty is :responding(_) { @was_moved = false }
}

test "through a shift of restless moves, breaks are taken and lost just as the README says" (
  day: u8,
  seed: u8,
) {
  set_time_limit(120s)
  var today = Shift(Int(day)), rng = random.new(seed)
  var watches: List<Watch> = today.crews.map(crew => Watch { owed: crew.breaks })
  while not today.is_over() {
    if rng.below(20) == 0 {
      crew = copy today.crews[rng.below(8)]
      to = county.posts[rng.below(county.posts.size)]
      today.obey(:moves([Move { crew: crew.number, to }]))
      if crew.is_free() and to != crew.post {
        watches[crew.number - 1].parked = 0
        watches[crew.number - 1].was_moved = true
      }
    }

    before = copy today.crews
    today.step()
    for i, crew in today.crews {
      watches[i].see_step(before[i], crew, today.now)
      expect crew.breaks == watches[i].owed
    }
  }
}

test "a crew that's moved and at once moved back has to settle again" {
  var today =
    Shift(1, [], [Crew { ..Crew(1, :market), parked_for: 290, breaks: [Break { opens: 0 }] }])
  for to in [Place.campus, Place.market] { today.obey(:moves([Move { crew: 1, to }])) }
  while today.crews[0].is_free() { today.step() }
  expect today.crews[0].breaks[0].outcome == :taken(300)
}
