import random
import ./advice
import ./county { Place }
import ./coverage
import ./crew { Crew }
import ./findings
import ./helpers { left_alone, open_roads, step_until, unmoved_until }
import ./network { Network }
import ./roads { Bridge }
import ./shift { Order, Shift }
import ./standby { Move }
import ./takeover { Offer }
import ./work

test "every crew is owed two breaks, whose windows close before the shift ends at 20:00" {
  expect shift.length == 6 * 3600
  for crew in crew.at_stations() {
    expect crew.breaks.map(rest => rest.outcome) == [:ahead, :ahead]
    expect crew.breaks.all(rest => rest.closes() + length <= shift.length)
  }
}

// Someone watches a crew from outside, and keeps the README's rules with a stopwatch. For each
// break, `causes` has whatever last took it out of reach.
data Watch { owed: List<Break>, parked: Int = 0, causes: List<Loss> = [:to_calls, :to_calls] }

// `before` and `after` are when each break would start if the crew were left alone.
fn Watch.see_event(edit self, cause: Loss, before: [Int?], after: [Int?]) {
  for i, start in before {
    if start is not none and after[i] is none { @causes[i] = cause }
  }
}

fn Watch.see_step(edit self, was: Crew, crew: Crew, now: Int) {
  @parked = if was.duty is :standby and was.position.is_at(was.post) { @parked + 10 } else { 0 }
  for i, edit rest in @owed {
    is_last_moment = now == rest.opens + 45 * 60
    if rest.outcome is :ahead and now >= rest.opens and @parked >= 5 * 60 {
      if is_last_moment or not rest.is_held {
        rest.outcome = :taken(now)
      } else {
        rest.was_held_back = true
      }
    } else if rest.outcome is :ahead and is_last_moment {
      is_holds_fault = rest.was_held_back and @causes[i] == :to_calls
      rest.outcome = :lost(if is_holds_fault { :to_hold } else { @causes[i] }, now)
    }

    if rest.outcome is :taken(at) and now < at + 15 * 60 {
      if crew.duty is :responding(call) and call.urgency == :critical {
        rest.outcome = :lost(:called_off, now)
      } else {
        expect crew.duty == :resting(at + 15 * 60) and crew.position == was.position
      }
    }
  }
}

// Returns false if the order doesn't apply.
fn Watch.see_order(edit self, order: BreakOrder, was: Crew, now: Int) -> Bool {
  i = @owed.find_where(rest => rest.outcome is :ahead) else return false
  if now < @owed[i].opens - 30 * 60 { return false }
  match order {
    :start if was.duty is :standby => {
      @owed[i].outcome = :taken(now)
      @owed[i].was_started_by_hand = true
    }
    :hold if not @owed[i].is_held => @owed[i].is_held = true
    :release if @owed[i].is_held => @owed[i].is_held = false
    else => return false
  }

  true
}

fn watch_break_order(edit today: Shift, edit watch: Watch, number: Int, order: BreakOrder) {
  before = copy today
  was = before.crew(number)
  today.obey(:for_break(number, order))
  if not watch.see_order(order, was, today.now) {
    expect today == before
    return
  }

  expect today.orders == before.orders + [(today.now, Order.for_break(number, order))]
  if order != :start {
    expect starts(today)[number - 1].map(start => start is none)
      == starts(before)[number - 1].map(start => start is none)
  }

  cost = coverage.cost_of_break(before.network, before.crews, was)
  expect coverage.covered(before.network, before.crews)
      - coverage.covered(today.network, today.crews)
    == if order == :start { cost } else { 0 }
}

fn starts(today: Shift) -> List<List<Int?>> {
  today.crews.map(crew => left_alone(today.network, crew, today.now))
}

fn watch_order(edit today: Shift, edit watches: [Watch], order: Order, cause: Loss) {
  before = starts(today)
  today.obey(order)
  for i, after in starts(today) { watches[i].see_event(cause, before[i], after) }
}

// The crew that stands down counts as free for an instant, even if it's sent out again at once.
fn watch_takeover(edit today: Shift, edit watches: [Watch], offer: Offer) {
  before = copy today.crews
  today.obey(:take_over(offer.call.number, offer.crew))
  watches[offer.relieved - 1].parked = 0
  for i, crew in today.crews {
    if crew.is_free() or crew.duty == before[i].duty { continue }
    unsent = if crew.number == offer.relieved { Crew { ..crew, duty: :standby } } else { before[i] }

    watches[i].see_event(:to_calls, left_alone(today.network, unsent, today.now), [none, none])
  }
}

// A step that leaves a free crew alone starts its next break if its row gave that time, and
// otherwise leaves the row as it was.
fn check_row(network: Network, was: Crew, crew: Crew, now: Int) {
  i = was.breaks.find_where(rest => rest.outcome is :ahead) else return
  if not was.is_free() { return }
  said = was.break_start(network, was.breaks[i], now - 10)
  expect (crew.breaks[i].outcome == :taken(now)) == (said == now)
  if said != now {
    expect crew.break_start(network, crew.breaks[i], now) == said
  }
}

fn watch_step(edit today: Shift, edit watches: [Watch]) {
  before = copy today.crews
  today.step()

  // These are the crews just before any is sent to a call, as one may be the moment it comes free.
  unsent = work.advanced(today.network, before, today.now)
  for i, crew in today.crews {
    if crew.duty != unsent[i].duty {
      watches[i].see_event(:to_calls, left_alone(today.network, unsent[i], today.now), [none, none])
    }

    check_row(today.network, before[i], unsent[i], today.now)
    watches[i].see_step(before[i], crew, today.now)

    // The watch has its own account of the blame, which shows in the outcome.
    expect crew.breaks.map(rest => Break { ..rest, blame: :to_calls }) == watches[i].owed
  }
}

// Works a shift of random moves and bridges, and perhaps break orders and Sends. Returns why each
// break was lost.
fn watch_restless_shift(day: Int, seed: u8, orders_breaks: Bool) -> List<Loss> {
  var today = Shift(day), rng = random.new(seed)
  var watches: List<Watch> = today.crews.map(crew => Watch { owed: crew.breaks })

  // This has each crew that a move was said to cost a break, with the time.
  var warnings = List<(Int, Int)>()
  while not today.is_over() {
    if rng.below(20) == 0 {
      crew = copy today.crews[rng.below(8)]
      to = county.posts[rng.below(county.posts.size)]
      if advice.break_cost(today.network, crew, to, today.now) == :lost {
        warnings.push((crew.number, today.now))
      }

      watch_order(edit today, edit watches, :moves([Move { crew: crew.number, to }]), :to_move)
      if crew.is_free() and to != crew.post { watches[crew.number - 1].parked = 0 }
    }

    if rng.below(100) == 0 {
      watch_order(edit today, edit watches, :toggle(Bridge.all[rng.below(3)]), :to_bridge)
    }

    if orders_breaks and rng.below(15) == 0 {
      (i, order) = (rng.below(8), BreakOrder.all[rng.below(BreakOrder.all.size)])
      watch_break_order(edit today, edit watches[i], i + 1, order)
    }

    if orders_breaks and today.offers() is [offer, ..] {
      watch_takeover(edit today, edit watches, offer)
    }

    watch_step(edit today, edit watches)
  }

  // No drive takes as much as 90 minutes, so an earlier warning was about another break.
  lost = findings.lost_breaks(today)
  for it in lost.filter(it => it.loss == :to_move) {
    expect warnings.any(((crew, at)) => crew == it.crew and it.lost_at - 90 * 60 < at < it.lost_at)
  }

  lost.map(it => it.loss)
}

test "through a restless shift, breaks are taken, lost and blamed just as the README says" (
  day: u8,
  seed: u8,
) {
  set_time_limit(120s)
  _ = watch_restless_shift(Int(day), seed, each(false, true))
}

// A closed bridge is to blame in only about one shift in eight.
test "between them, 20 restless days lose breaks for every reason" {
  set_time_limit(120s)
  reasons = [false, true]
    .flat_map(
      orders_breaks => List.filled_by(20, day => watch_restless_shift(day, u8(day), orders_breaks))
    )
    .flat_map(it => it)
  expect Loss.all.all(reason => reasons.has(reason))
}

test "a crew that's moved and at once moved back has to settle again" {
  var today =
    Shift(1, [], [Crew { ..Crew(1, :market), parked_for: 290, breaks: [Break { opens: 0 }] }])
  for to in [Place.campus, Place.market] { today.obey(:moves([Move { crew: 1, to }])) }
  while today.crews[0].is_free() { today.step() }
  expect today.crews[0].breaks[0].outcome == :taken(300)
}

// At 16:09 on day 1 Medic 4 is on the road, returning to Barley End.
test "a crew that's told to rest on the road stays there for 15 minutes, and then drives on" {
  var today = unmoved_until(1, 129 * 60)
  spot = copy today.crew(4).position
  expect not spot.is_at(spot.ahead)
  expect coverage.left_by(today.network, today.crews, today.crew(4))
      .map(place => place.title)
      .sorted()
    == ["Tollhouse", "Weavers Court", "West Circle"]
  today.obey(:for_break(4, :start))
  while today.now < 144 * 60 {
    expect today.crew(4).duty == :resting(144 * 60)
    today.step()
  }

  expect today.crew(4).is_free() and today.crew(4).position == spot
  today.step()
  expect today.crew(4).position == today.network.step(spot, :barley_end)
}

test "a crew that rests on its way to a post comes back as any other does, if that's been taken" {
  mover = Crew { ..Crew(1, :quarry), breaks: [Break { opens: 0 }] }
  var crews: List<Crew> = [mover.moved_to(open_roads, :market, 0), Crew(2, :market)]
  crews[0].obey(:start, 0)
  for now in 10..=900 by 10 { work.advance(open_roads, edit crews, now) }
  expect crews[0].is_free() and crews[0].post == :quarry and not crews[0].is_moving_up
}

// Medic 1's first break falls due at 14:45.
test "a break can be started from 30 minutes before it's due, and only once" {
  var today = unmoved_until(1, 15 * 60 - 10)
  today.obey(:for_break(1, :start))
  today.step()
  for _ in 0..2 { today.obey(:for_break(1, :start)) }
  while not today.crew(1).is_free() { today.step() }
  today.obey(:for_break(1, :start))
  expect today.crew(1).breaks.map(rest => rest.outcome) == [:taken(15 * 60), :ahead]
  expect today.orders.size == 1
}

// The break falls due at 600, and has to start by 3,300.
test "a held break starts at the last moment, if the crew has then been parked for five minutes" {
  (parks_at, outcome, was_held_back) = each(
    (2990, Outcome.taken(3300), true),
    (3000, Outcome.taken(3300), false),
    (3010, Outcome.lost(:to_calls, 3300), false),
  )
  var crews: List<Crew> = [
    Crew {
      ..Crew(1, :market),
      duty: :restocking(parks_at),
      breaks: [Break { opens: 600 }, Break { opens: 9600 }],
    },
  ]
  crews[0].obey(:hold, 0)
  for now in 10..=3300 by 10 { work.advance(open_roads, edit crews, now) }
  expect crews[0].breaks[0].outcome == outcome and crews[0].breaks[0].was_held_back == was_held_back
  expect crews[0].next_break() == Break { opens: 9600 }
}

// On day 1 Medic 3's second break would start at 17:45.
test "a release restores the usual rule from the next step" {
  (released_at, start, was_held_back) = each(
    (225 * 60 - 10, 225 * 60, false),
    (225 * 60, 225 * 60 + 10, true),
    (230 * 60, 230 * 60 + 10, true),
  )
  var today = unmoved_until(1, 220 * 60)
  today.obey(:for_break(3, :hold))
  step_until(edit today, released_at)
  today.obey(:for_break(3, :release))
  expect today.crew(3).is_free()
  while today.crew(3).is_free() { today.step() }
  expect today.crew(3).breaks[1] == Break { opens: 225 * 60, outcome: :taken(start), was_held_back }
}

test "with no orders, 81 breaks are lost over 30 days" {
  expect List
      .filled_by(30, i => findings.lost_breaks(unmoved_until(i + 1, shift.length)).size)
      .sum()
    == 81
}
