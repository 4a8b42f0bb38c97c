import ./breaks { Break }
import ./crew { Duty }
import ./helpers { Action, left_alone, open_roads, unmoved_until, worked }
import ./network { Position }
import ./rerun
import ./roads { Bridge }
import ./shift { Shift }
import ./work

// Returns the crews at their stations, except that one has this duty.
fn all_but(number: Int, duty: Duty) -> List<Crew> {
  crew.at_stations().map(crew => if crew.number == number { Crew { ..crew, duty } } else { crew })
}

test "nothing is proposed when everyone is covered, or when no crew is free" {
  expect suggestions(open_roads, crew.at_stations(), 0).is_empty()
  expect suggestions(open_roads, [Crew { ..Crew(1, :quarry), duty: :restocking(60) }], 0).is_empty()
}

// With Medic 3 away, 17,100 people around Old Town are exposed. Medic 7 leaves 3,600 when it goes.
test "two crews make short moves to spare one a long drive" {
  relay = suggestions(open_roads, all_but(3, :restocking(3600)), 0)[1]
  expect relay.proposal.moves == [Move { crew: 5, to: :market }, Move { crew: 7, to: :campus }]
  expect relay.proposal.gain() == 17_100 - 3600
  expect relay.alone == open_roads.between(:observatory, :market)
}

test "a move is worth proposing for 1,000 residents, but not for 900" {
  (from, to, gain) =
    each((Place.fairground, Place.customs, 1000), (Place.customs, Place.west_quay, 900))
  crews = [Crew(1, from)]
  expect standby.outlook_of(open_roads, crews, [Move { crew: 1, to }], 0).gain() == gain
  expect promising(open_roads, crews, 0).any(((idea, _)) => idea.target == to) == (gain == 1000)
}

test "a second crew is disturbed only if that finishes the move three minutes sooner" {
  var savings = Set<Int>()
  for from in Place.all {
    for middle in county.posts {
      if middle == from { continue }
      crews = [Crew(1, from), Crew(2, middle)]
      saved = open_roads.between(from, :market)
        - max(open_roads.between(from, middle), open_roads.between(middle, :market))
      expect quickest_way(open_roads, crews, crews[0], :market).moves.size
        == if saved >= 180 { 2 } else { 1 }
      savings.add(saved)
    }
  }

  expect savings.has(170) and savings.has(180)
}

test "a move is worth proposing only if it takes under 40 minutes" {
  network = Network(Bridge.all)
  var drives = Set<Int>()
  for from in Place.all {
    crew = Crew(1, from)
    targets = promising(network, [crew], 0).map(((idea, _)) => idea.target)
    for to in county.posts {
      if standby.outlook_of(network, [crew], [Move { crew: 1, to }], 0).gain() < 1000 { continue }
      expect targets.has(to) == (network.between(from, to) < 40 * 60)
      drives.add(network.between(from, to))
    }
  }

  expect drives.has(2390) and drives.has(2400)
}

test "nobody is sent to cover for a crew whose break is about to end" {
  expect not suggestions(open_roads, all_but(3, :resting(900)), 0).is_empty()
  expect suggestions(open_roads, all_but(3, :resting(900)), 800).is_empty()
}

// The drive from Market Square to Guildhall takes 210 seconds, and settling takes 300 more.
test "a move's cost to a break depends on when the crew would settle" {
  crew = Crew { ..Crew(1, :market), breaks: [Break { opens: 1000 }] }
  costs = [490, 500, 3190, 3200].map(now => break_cost(open_roads, crew, :guildhall, now))
  expect costs == [none, some(:delayed), some(:delayed), some(:lost)]
}

// The break has to start by 3,700.
test "a move can only lose a break that the crew would have been just in time for" {
  (post, parked_for, last_chance) =
    each((Place.market, 0, 3400), (Place.market, 290, 3690), (Place.guildhall, 0, 3190))
  crew = Crew { ..Crew(1, :market), post, parked_for, breaks: [Break { opens: 1000 }] }
  expect break_cost(open_roads, crew, :quarry, last_chance) == :lost
  expect break_cost(open_roads, crew, :quarry, last_chance + 10) is none
}

// Runs the crew on with the move and without, and compares when each break starts.
fn cost_by_trial(shift: Shift, crew: Crew, post: Place) -> BreakCost? {
  moved = crew.moved_to(shift.network, post, shift.now)
  with_move = left_alone(shift.network, moved, shift.now)
  for i, start in left_alone(shift.network, crew, shift.now) {
    without = start else continue
    later = with_move[i] else return :lost
    if later > without { return :delayed }
  }

  none
}

test "a move warns of a lost or a late break exactly when it would be the cause" (
  day: u8,
  actions: [(Action, u8); 12],
) {
  set_time_limit(120s)
  for count in 3..=12 by 3 {
    shift = worked(Int(day), actions[..count])
    for crew in shift.crews.filter(crew => crew.is_free()) {
      for post in county.posts.filter(post => post != crew.post) {
        expect break_cost(shift.network, crew, post, shift.now) == cost_by_trial(shift, crew, post)
      }
    }
  }
}

data Sample { from: Place, post: u8, is_free: Bool }

test "driving a proposal out takes the time and brings the coverage that it promised" (
  samples: [Sample; 6],
  closed: List<Bridge>,
) {
  network = Network(closed)
  crews = List.filled_by(6, i => Crew {
    number: i + 1,
    post: county.posts[Int(samples[i].post) % county.posts.size],
    position: network.step(Position.at(samples[i].from), :market),
    duty: if samples[i].is_free { :standby } else { :restocking(100_000) },
  })

  for suggestion in suggestions(network, crews, 0) {
    moves = suggestion.proposal.moves
    longest = moves.map(move => network.seconds(crews[move.crew - 1].position, move.to)).max()
      else panic("it has a move")
    var driving = standby.ordered(network, crews, moves, 0)
    for now in 10..=3600 by 10 {
      work.advance(network, edit driving, now)
      is_complete = moves.all(move => driving[move.crew - 1].position.is_at(move.to))
      expect is_complete == (now >= longest)
      if now == longest {
        expect covered(network, driving) == suggestion.proposal.outlook.with_moves
        expect covered(network, driving) > covered(network, crews)
      }
    }

    expect suggestion.proposal.outlook.done_at == longest
  }
}

fn covered_in(shift: Shift) -> Int { coverage.covered(shift.network, shift.crews) }

// This is the most that happened during a drive, with the move or without. A crew may have come
// free, or begun a break. A new call is the only thing that a proposal can't allow for.
type Upset = nothing | crew_came_free | break_began | new_call

// These are the residents covered when some moves were ordered, when their last crew arrived, and
// at that same time in a shift without them.
data Trial { at_first: Int, on_arrival: Int, without: Int, upset: Upset }

// Runs two copies of the shift on, with and without the moves, until the last crew is there.
// Returns none if it never is, because one is called away or the shift ends.
fn drive_out(shift: Shift, moves: [Move]) -> (Shift, Shift)? {
  var moved = copy shift, unmoved = copy shift
  moved.obey(:moves(copy moves))
  while not moves.all(move => moved.crew(move.crew).position.is_at(move.to)) {
    moved.step()
    unmoved.step()
    if moved.is_over() or moves.any(move => moved.crew(move.crew).duty is :responding(_)) {
      return none
    }
  }

  (moved, unmoved)
}

fn try_out(shift: Shift, moves: [Move]) -> Trial? {
  (moved, unmoved) = try drive_out(shift, moves)
  changes = moved.journal[shift.journal.size..] + unmoved.journal[shift.journal.size..]
  upset: Upset = if moved.calls != shift.calls {
    :new_call
  } else if changes.any(change => change.duty is :resting(_)) {
    :break_began
  } else if changes.any(change => change.duty is :standby) {
    :crew_came_free
  } else {
    :nothing
  }

  Trial {
    at_first: covered_in(shift),
    on_arrival: covered_in(moved),
    without: covered_in(unmoved),
    upset,
  }
}

// Checks the order of the cards that are on show, tries each out, and returns what upset each.
fn check_cards(shift: Shift) -> List<Upset> {
  cards = suggestions(shift.network, shift.crews, shift.now)
  expect cards.size <= 3 and Set.of(cards.map(card => card.target)).size == cards.size
  worths =
    cards.map(card => card.proposal.gain() * (shift.now + 40 * 60 - card.proposal.outlook.done_at))
  expect worths == worths.sorted().reversed()

  var upsets = List<Upset>()
  for card in cards {
    trial = try_out(shift, card.proposal.moves) else continue
    if trial.upset != :new_call {
      expect trial.on_arrival > trial.at_first and trial.on_arrival >= trial.without + 1000
      said = card.proposal.outlook
      expect (said.without, said.with_moves) == (trial.without, trial.on_arrival)
    }

    upsets.push(trial.upset)
  }

  upsets
}

test "all through a shift, each card gains what it says, unless a call comes in" {
  set_time_limit(120s)
  var shift = rerun.opening(each(1..=4)), upsets = List<Upset>()
  takes_advice = each(false, true)
  while not shift.is_over() {
    if shift.now % 60 == 0 {
      upsets.append(check_cards(shift))
      if takes_advice and suggestions(shift.network, shift.crews, shift.now).first() is some(best) {
        expect shift.accept(best.proposal.moves)
      }
    }

    shift.step()
  }

  expect upsets.count(upset => upset == :nothing) >= 10
  expect upsets.count(upset => upset is :crew_came_free | :break_began) >= 10
}

test "after any orders, each card gains what it says, unless a call comes in" (
  day: u8,
  actions: [(Action, u8); 8],
) {
  set_time_limit(120s)
  for count in 1..=8 { _ = check_cards(worked(Int(day), actions[..count])) }
}

test "a move of her own gains and loses just what it shows, unless a call comes in" (
  day: u8,
  actions: [(Action, u8); 4],
) {
  set_time_limit(120s)
  shift = worked(Int(day), actions)
  for crew in shift.crews.filter(crew => crew.is_free()) {
    for post in county.posts.filter(post => post != crew.post) {
      moves = [Move { crew: crew.number, to: post }]
      (moved, unmoved) = drive_out(shift, moves) else continue
      if moved.calls != shift.calls { continue }
      said = standby.outlook_of(shift.network, shift.crews, moves, shift.now)
      expect said.done_at == moved.now and said.gain() == covered_in(moved) - covered_in(unmoved)

      gaps_with = coverage.gaps(moved.network, moved.crews)
      gaps_without = coverage.gaps(unmoved.network, unmoved.crews)
      expect said.effect.gained == gaps_without.filter(place => not gaps_with.has(place))
      expect said.effect.lost == gaps_with.filter(place => not gaps_without.has(place))
    }
  }
}

// Medic 2 would be at Mill Lane five minutes before Medic 5 gets to Market Square.
test "a move isn't proposed if it only gets ahead of a crew that's already on its way" {
  var shift = rerun.opening(1)
  expect shift.accept([Move { crew: 5, to: :market }, Move { crew: 7, to: :campus }])
  moves = [Move { crew: 2, to: :mill_lane }]
  expect standby.outlook_of(shift.network, shift.crews, moves, 0).gain() > 1000
  expect not shift.accept(moves)
}

// At 17:33 on day 3 the move would pay once every crew is at its post, but not as Medic 8 gets
// there.
test "a move isn't proposed if another crew's drive leaves fewer covered as it's completed" {
  var shift = unmoved_until(3, 3 * 3600 + 33 * 60)
  moves: List<Move> = [Move { crew: 8, to: :east_mall }]
  expect try_out(shift, moves)
    == Trial { at_first: 60_400, on_arrival: 55_300, without: 59_500, upset: :nothing }
  expect suggestions(shift.network, shift.crews, shift.now).all(it => it.proposal.moves != moves)
  expect not shift.accept(moves)
}

// At 14:35 on day 1 Medic 3 is about to finish restocking, and at 15:57 on day 9 a break is about
// to start. No call comes in during either drive.
test "a move isn't proposed if a crew that's due to come free or to rest would undo its gain" {
  (day, minute, to, trial) = each(
    (
      1,
      35,
      Place.mill_lane,
      Trial { at_first: 42_800, on_arrival: 87_500, without: 88_900, upset: :crew_came_free },
    ),
    (
      9,
      117,
      Place.fairground,
      Trial { at_first: 74_400, on_arrival: 23_800, without: 8900, upset: :break_began },
    ),
  )
  var shift = unmoved_until(day, minute * 60)
  moves: List<Move> = [Move { crew: 2, to }]
  expect try_out(shift, moves) == trial
  expect suggestions(shift.network, shift.crews, shift.now).all(it => it.proposal.moves != moves)
  expect not shift.accept(moves)
}
