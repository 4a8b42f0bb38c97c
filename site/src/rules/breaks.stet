// Each crew is owed two breaks in a shift, and each break has a window in which it has to start.
import ./roads { step_seconds }

pub const length = 15 * 60
pub const window = 45 * 60

// A crew only starts a break once it has been parked at its post for this long. So one that has
// just moved up gives some cover first.
pub const settling = 5 * 60

// The dispatcher can give orders for a break from this long before it falls due.
const lead = 30 * 60

// These are the orders that she can give for a crew's next break.
pub table BreakOrder | title: Str {
  start              | "Start now"
  hold               | "Hold"
  release            | "Release"
}

pub table Loss | reason: Str {
  to_calls     | "Out on a call"
  to_hold      | "Held, then out on a call"
  to_move      | "On a standby move"
  to_bridge    | "Held up by a closed bridge"
  called_off   | "Called off for a critical call"
}

pub type Outcome = ahead | taken(at: Int) | lost(Loss, at: Int)

// `blame` is whatever last took the break out of reach, and gives the reason if it's lost.
pub data Break {
  opens: Int,
  outcome: Outcome = :ahead,
  blame: Loss = :to_calls,
  is_held: Bool = false,
  // This is true once a hold has kept the break from starting by itself, even if it's then
  // released.
  was_held_back: Bool = false,
  was_started_by_hand: Bool = false,
}

pub fn Break.closes(self) -> Int { @opens + window }

// A break starts by itself from this time on, once its crew has settled.
pub fn Break.earliest(self) -> Int {
  if @is_held { @closes() } else { @opens }
}

pub fn Break.reason_if_lost(self) -> Loss {
  if @blame == :to_calls and @was_held_back { :to_hold } else { @blame }
}

pub fn Break.is_due(self, now: Int) -> Bool { @outcome is :ahead and now >= @opens }

pub fn Break.takes_orders(self, now: Int) -> Bool { now >= @opens - lead }

pub fn Break.is_lost(self) -> Bool { @outcome is :lost(_, _) }

pub spec fn blames_move(rest: Break) -> Bool {
  rest.blame == :to_move or rest.outcome is :lost(:to_move, _)
}

// A move is blamed for none of these breaks that it wasn't blamed for before.
pub spec fn spares_moves(before: [Break], after: [Break]) -> Bool {
  after.size == before.size
    and every i, rest in after { not blames_move(rest) or blames_move(before[i]) }
}

// The breaks are in order and fall due on the clock's steps, and none is left undecided once its
// window has closed.
pub fn are_timely(owed: [Break], now: Int) -> Bool {
  every i, rest in owed {
    rest.opens % step_seconds == 0
      and (rest.outcome is not :ahead or now - window < rest.opens)
      and owed[..i].all(earlier => earlier.opens < rest.opens)
  }
}

// No break is added, dropped or moved, and one that has been taken or lost never starts again. One
// starts only while its crew is free, and from 30 minutes before it's due until 45 after.
pub spec fn start_fairly(before: [Break], after: [Break], is_free: Bool, now: Int) -> Bool {
  after.size == before.size and every i, rest in after {
    rest.opens == before[i].opens
      and (rest.outcome == before[i].outcome or match rest.outcome {
        :ahead => false
        :taken(at) => before[i].outcome is :ahead
          and is_free
          and at == now
          and -30 * 60 <= now - rest.opens <= 45 * 60
        :lost(_, _) => not before[i].is_lost()
      })
  }
}

// The windows are staggered, so that on a quiet day only one crew rests at a time.
pub fn roster(crew_number: Int) -> List<Break> {
  first = 45 * 60 + (crew_number - 1) * length
  [Break { opens: first }, Break { opens: first + 150 * 60 }]
}
