// What a review finds in a shift. The lowest coverage is of every step, and the gaps and the
// average go by the start of each minute. Every finding's times are in seconds, and count from the
// start of the shift.
import ./breaks { Break, Loss }
import ./calls { Call }
import ./county { Neighborhood }
import ./coverage
import ./rerun { Frame, Policy, Run }
import ./roads { step_seconds }
import ./shift { Shift }

// These are the minutes from `from` up to `to`, through which something had one value.
pub data Spell<T> { from: Int, to: Int, value: T }

// Takes a value for each minute, and joins those in a row that are equal.
pub fn spells<T: Equal + Copy>(values: [T]) -> List<Spell<T>> {
  var found = List<Spell<T>>()
  for minute, value in values {
    if minute == 0 or value != values[minute - 1] {
      found.push(Spell { from: minute, to: minute, value })
    }

    found[found.size - 1].to += 1
  }

  found
}

// Returns how many of a neighborhood's residents were beyond a timely response in each minute.
pub fn exposure(frames: [Frame], neighborhood: Neighborhood) -> List<Int> {
  frames.map(frame => coverage.exposed_in(neighborhood, frame.gaps))
}

// A gap lasts for as long as any of a neighborhood's residents are exposed.
pub data Gap {
  neighborhood: Neighborhood,
  opened_at: Int,
  worst_at: Int,
  minutes: Int,
  most_exposed: Int,
  resident_minutes: Int,
}

pub fn gaps(frames: [Frame]) -> List<Gap> {
  Neighborhood.all.flat_map(neighborhood => gaps_in(neighborhood, exposure(frames, neighborhood)))
}

fn gaps_in(neighborhood: Neighborhood, exposed: [Int]) -> List<Gap> {
  var found = List<Gap>()
  for spell in spells(exposed.map(residents => residents > 0)) {
    if not spell.value { continue }
    during = exposed[spell.from..spell.to]
    most_exposed = during.max() else panic("a spell isn't empty")
    worst_minute = spell.from + (during.find(most_exposed) else panic("the largest is there"))
    found.push(Gap {
      neighborhood,
      opened_at: spell.from * 60,
      worst_at: worst_minute * 60,
      minutes: during.size,
      most_exposed,
      resident_minutes: during.sum(),
    })
  }

  found
}

pub data LostBreak { crew: Int, due_at: Int, lost_at: Int, loss: Loss }

pub fn lost_breaks(shift: Shift) -> List<LostBreak> {
  var found = List<LostBreak>()
  for crew in shift.crews {
    for rest in crew.breaks {
      if rest.outcome is :lost(loss, lost_at) {
        found.push(LostBreak { crew: crew.number, due_at: rest.opens, lost_at, loss })
      }
    }
  }

  found
}

// This is what decided when a break started. Starting it by hand outranks an earlier hold.
pub table Timing | note: Str {
  usual          | ""
  by_hand        | "Started by you"
  held           | "Held"
}

pub data TakenBreak { crew: Int, due_at: Int, started_at: Int, timing: Timing }

// Returns each break that was begun and not cut short, even if it's still under way.
pub fn taken_breaks(shift: Shift) -> List<TakenBreak> {
  var found = List<TakenBreak>()
  for crew in shift.crews {
    for rest in crew.breaks {
      if rest.outcome is :taken(started_at) {
        found.push(TakenBreak {
          crew: crew.number,
          due_at: rest.opens,
          started_at,
          timing: timing_of(rest),
        })
      }
    }
  }

  found
}

fn timing_of(rest: Break) -> Timing {
  if rest.was_started_by_hand { return :by_hand }
  if rest.was_held_back { :held } else { :usual }
}

// `average` and `lowest` are residents covered. A call is `judged` once it has been reached or has
// waited too long, and `moves` counts each crew of a relay.
pub data Score {
  policy: Policy,
  average: Int,
  lowest: Int,
  timely: Int,
  judged: Int,
  moves: Int,
  breaks_lost: Int,
}

pub fn score(run: Run) -> Score {
  require not run.frames.is_empty()

  covered_by_minute = run.frames.map(frame => frame.covered)
  timely = run.shift.calls.count(call => is_timely(run.shift, call) == true)
  Score {
    policy: run.policy,
    average: covered_by_minute.sum() / covered_by_minute.size,
    lowest: lowest(run),
    timely,
    judged: run.shift.calls.count(call => is_timely(run.shift, call) is not none),
    moves: run.shift.orders.sum(((_, order)) => if order is :moves(moves) {
      moves.size
    } else {
      0
    }),
    breaks_lost: lost_breaks(run.shift).size,
  }
}

fn lowest(run: Run) -> Int {
  run.covered_by_step.min() else panic("a run has at least one step")
}

// Returns the time of the first step that had the lowest coverage.
pub fn lowest_at(run: Run) -> Int {
  (run.covered_by_step.find(lowest(run)) else panic("the lowest is there")) * step_seconds
}

// Says whether help came within eight minutes of a call, or none if it's too soon to tell.
pub fn is_timely(shift: Shift, call: Call) -> Bool? {
  if shift.waited(call) > coverage.timely_seconds { return false }
  if shift.reached.has(call.number) { true } else { none }
}
