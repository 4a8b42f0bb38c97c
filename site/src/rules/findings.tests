import ./county { Place }
import ./crew { Crew }
import ./helpers { step_until, unmoved_until }
import ./standby { Move }

fn frame(gaps: [Place]) -> Frame {
  covered = county.population - gaps.sum(place => place.residents)
  Frame { crews: [], calls: [], closed: [], is_busy: false, gaps: copy gaps, covered }
}

const frames: List<Frame> = [
  frame([:dairy]),
  frame([:dairy, :oxley_cross, :dunes]),
  frame([:oxley_cross]),
  frame([]),
  frame([:fairground]),
]

test "spells put back together are the values that they came from" (values: List<Bool>) {
  found = spells(values)
  expect found.flat_map(spell => List.filled(spell.to - spell.from, spell.value)) == values
  for i in 1..found.size {
    expect found[i].value != found[i - 1].value and found[i].from == found[i - 1].to
  }
}

test "a gap runs while anyone in its neighborhood is exposed, even to the end" {
  expect gaps(frames) == [
    Gap {
      neighborhood: :oxley,
      opened_at: 0,
      worst_at: 60,
      minutes: 3,
      most_exposed: 2200,
      resident_minutes: 4400,
    },
    Gap {
      neighborhood: :oxley,
      opened_at: 240,
      worst_at: 240,
      minutes: 1,
      most_exposed: 1300,
      resident_minutes: 1300,
    },
    Gap {
      neighborhood: :gull_point,
      opened_at: 60,
      worst_at: 60,
      minutes: 1,
      most_exposed: 1000,
      resident_minutes: 1000,
    },
  ]
  expect gaps([]).is_empty()
}

test "the gaps of a real shift add up to all who weren't covered, once each" {
  run = rerun.rerun(unmoved_until(1, shift.length), :as_worked)
  expect gaps(run.frames).sum(gap => gap.resident_minutes)
    == run.frames.sum(frame => county.population - frame.covered)
}

// One crew is 210 seconds from its call. The other has to cross the county, and misses its break.
test "a score counts timely calls, moves and lost breaks" {
  near = Call { number: 1, place: :guildhall, urgency: :critical, received_at: 0 }
  far = Call { number: 2, place: :lighthouse, urgency: :critical, received_at: 0 }
  owed = Crew { ..Crew(2, :quarry), breaks: [Break { opens: -2400 }] }
  var shift = Shift(1, [near, far], [Crew(1, :market), owed])
  shift.obey(:moves([Move { crew: 1, to: :campus }, Move { crew: 2, to: :market }]))
  step_until(edit shift, 480)
  expect is_timely(shift, near) == true and is_timely(shift, far) is none

  shift.step()
  expect lost_breaks(shift) == [LostBreak { crew: 2, due_at: -2400, lost_at: 300, loss: :to_calls }]
  covered_by_step = frames.map(frame => frame.covered)
  expect score(Run { policy: :as_worked, shift, frames, covered_by_step }) == Score {
    policy: :as_worked,
    average: 103_400 - 6700 / 5,
    lowest: 103_400 - 3200,
    timely: 1,
    judged: 2,
    moves: 2,
    breaks_lost: 1,
  }
}
