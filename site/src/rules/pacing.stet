// When the clock runs, and when it stops by itself for a big move or a new notice.
import ./advice { Suggestion }
import ./roads { Bridge }
import ./shift { Shift }

// The clock stops for a move that would cover this many more residents.
const big_gain = 8000

pub fn is_big(suggestion: Suggestion) -> Bool { suggestion.proposal.gain() >= big_gain }

// A clock that's waiting has stopped by itself, and starts again once the dispatcher has decided.
pub type Pace = paused | running | waiting

// These are all the ways in which events differ. A decision can end a wait. After a move, a running
// clock only looks for a big one on its next step. A busy hour changes no card and no notice, so it
// isn't an event.
pub table Event | is_decision: Bool | looks_for_big_move: Bool {
  move          | true              | false
  break_order   | true              | true
  take_over     | true              | true
  bridge        | false             | true
  step          | false             | true
}

// A notice is about a break, or about a call that a nearer crew could take.
pub type Subject = rest(crew: Int, due_at: Int) | call(number: Int)

// This changes when a crew comes or goes, or a bridge closes or reopens.
data Situation { are_free: List<Bool>, closed: List<Bridge> }

fn situation_of(shift: Shift) -> Situation {
  Situation { are_free: shift.crews.map(crew => crew.is_free()), closed: shift.network.closed }
}

pub type Pacing {
  pub readonly pace: Pace = :waiting,
  pub readonly stops_for_big_ones: Bool,
  // She has run the clock past a big move, and isn't asked again for as long as this lasts.
  turned_down_in: Situation? = none,
  // These are the breaks and the calls that have had a notice.
  noticed: Set<Subject> = Set(),
}

// A day begins with the clock waiting, even if the stops are off.
pub fn Pacing.new(stops_for_big_ones: Bool) -> Pacing { Pacing { stops_for_big_ones } }

pub fn Pacing.run(edit self, shift: Shift, has_big_move: Bool) {
  @pace = :running
  @turned_down_in = if has_big_move { situation_of(shift) } else { none }
}

pub fn Pacing.pause(edit self) {
  if @pace == :running { @pace = :paused }
}

pub fn Pacing.set_stops(edit self, is_on: Bool, shift: Shift, has_big_move: Bool) {
  @stops_for_big_ones = is_on
  if @pace == :waiting and not is_on { @run(shift, has_big_move) }
}

// Takes the shift and its notices as they are after the event. The search for moves is slow, so
// `has_big_move` is only called when its answer matters.
pub fn Pacing.follow(
  edit self,
  event: Event,
  shift: Shift,
  subjects: [Subject],
  has_big_move: fn() -> Bool,
) {
  if @turned_down_in is some(situation) and situation != situation_of(shift) {
    @turned_down_in = none
  }

  if event.is_decision and @pace == :waiting and not (@stops_for_big_ones and has_big_move()) {
    @run(shift, has_big_move())
  }

  // A notice is only new once, even if it first appears while the clock isn't to be stopped.
  has_new_notice = subjects.any(subject => not @noticed.has(subject))
  for subject in subjects { @noticed.add(subject) }

  if @pace != :running or not @stops_for_big_ones { return }
  if has_new_notice or (event.looks_for_big_move and @turned_down_in is none and has_big_move()) {
    @pace = :waiting
  }
}
