import random
import ./advice
import ./county { Place }
import ./crew { Crew }
import ./findings
import ./helpers { left_alone }
import ./roads { Bridge }
import ./shift { Order, Shift }
import ./standby { Move }
import ./work

test "every crew is owed two breaks, whose windows close before the shift ends at 20:00" {
  expect shift.length == 6 * 3600
  for crew in crew.at_stations() {
    expect crew.breaks.map(rest => rest.outcome) == [:ahead, :ahead]
    expect crew.breaks.all(rest => rest.closes() + length <= shift.length)
  }
}

// Someone watches a crew from outside, and keeps the README's rules with a stopwatch. For each
// break, `causes` has whatever last took it out of reach.
data Watch { owed: List<Break>, parked: Int = 0, causes: List<Loss> = [:to_calls, :to_calls] }

// `before` and `after` are when each break would start if the crew were left alone.
fn Watch.see_event(edit self, cause: Loss, before: [Int?], after: [Int?]) {
  for i, start in before {
    if start is not none and after[i] is none { @causes[i] = cause }
  }
}

fn Watch.see_step(edit self, was: Crew, crew: Crew, now: Int) {
  @parked = if was.duty is :standby and was.position.is_at(was.post) { @parked + 10 } else { 0 }
  for i, edit rest in @owed {
    if rest.outcome is :ahead and now >= rest.opens and @parked >= 5 * 60 {
      rest.outcome = :taken(now)
    } else if rest.outcome is :ahead and now == rest.opens + 45 * 60 {
      rest.outcome = :lost(@causes[i], now)
    }

    if rest.outcome is :taken(at) and now < at + 15 * 60 {
      if crew.duty is :responding(call) and call.urgency == :critical {
        rest.outcome = :lost(:called_off, now)
      } else {
        expect crew.duty == :resting(at + 15 * 60)
      }
    }
  }
}

fn starts(today: Shift) -> List<List<Int?>> {
  today.crews.map(crew => left_alone(today.network, crew, today.now))
}

fn watch_order(edit today: Shift, edit watches: [Watch], order: Order, cause: Loss) {
  before = starts(today)
  today.obey(order)
  for i, after in starts(today) { watches[i].see_event(cause, before[i], after) }
}

fn watch_step(edit today: Shift, edit watches: [Watch]) {
  before = copy today.crews
  today.step()

  // These are the crews just before any is sent to a call, as one may be the moment it comes free.
  unsent = work.advanced(today.network, before, today.now)
  for i, crew in today.crews {
    if crew.duty != unsent[i].duty {
      watches[i].see_event(:to_calls, left_alone(today.network, unsent[i], today.now), [none, none])
    }

    watches[i].see_step(before[i], crew, today.now)
    expect crew.breaks.map(rest => rest.outcome) == watches[i].owed.map(rest => rest.outcome)
  }
}

// Works a shift of random moves and bridges, and returns why each break was lost.
fn watch_restless_shift(day: Int, seed: u8) -> List<Loss> {
  var today = Shift(day), rng = random.new(seed)
  var watches: List<Watch> = today.crews.map(crew => Watch { owed: crew.breaks })

  // This has each crew that a move was said to cost a break, with the time.
  var warnings = List<(Int, Int)>()
  while not today.is_over() {
    if rng.below(20) == 0 {
      crew = copy today.crews[rng.below(8)]
      to = county.posts[rng.below(county.posts.size)]
      if advice.break_cost(today.network, crew, to, today.now) == :lost {
        warnings.push((crew.number, today.now))
      }

      watch_order(edit today, edit watches, :moves([Move { crew: crew.number, to }]), :to_move)
      if crew.is_free() and to != crew.post { watches[crew.number - 1].parked = 0 }
    }

    if rng.below(100) == 0 {
      watch_order(edit today, edit watches, :toggle(Bridge.all[rng.below(3)]), :to_bridge)
    }

    watch_step(edit today, edit watches)
  }

  // No drive takes as much as 90 minutes, so an earlier warning was about another break.
  lost = findings.lost_breaks(today)
  for it in lost.filter(it => it.loss == :to_move) {
    expect warnings.any(((crew, at)) => crew == it.crew and it.lost_at - 90 * 60 < at < it.lost_at)
  }

  lost.map(it => it.loss)
}

test "through a restless shift, breaks are taken, lost and blamed just as the README says" (
  day: u8,
  seed: u8,
) {
  set_time_limit(120s)
  _ = watch_restless_shift(Int(day), seed)
}

// A closed bridge is to blame in only about one shift in eight.
test "such shifts lose breaks for every reason" {
  set_time_limit(120s)
  reasons = List.filled_by(20, day => watch_restless_shift(day, u8(day))).flat_map(it => it)
  expect Loss.all.all(reason => reasons.has(reason))
}

test "a crew that's moved and at once moved back has to settle again" {
  var today =
    Shift(1, [], [Crew { ..Crew(1, :market), parked_for: 290, breaks: [Break { opens: 0 }] }])
  for to in [Place.campus, Place.market] { today.obey(:moves([Move { crew: 1, to }])) }
  while today.crews[0].is_free() { today.step() }
  expect today.crews[0].breaks[0].outcome == :taken(300)
}
