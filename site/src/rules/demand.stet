// When and where people call for an ambulance.
import random
import ./calls { Call, Urgency }
import ./county { Place }
import ./roads { step_seconds }

const calls_an_hour = 3.6
const busy_calls_an_hour = 7.2

// In a busy hour the hospitals are full too, and keep each crew this many seconds longer.
const busy_delay = 600

// This was chosen so that the first day is lively without being overwhelming.
const seed_offset = 16

table Complaint  | title: Str         | urgency: Urgency | weight: F64 | needs_hospital: F64 {
  cardiac_arrest | "Cardiac arrest"   | :critical        | 2.0         | 0.9
  choking        | "Choking"          | :critical        | 1.0         | 0.6
  road_crash     | "Road crash"       | :critical        | 2.0         | 1.0
  chest_pain     | "Chest pain"       | :urgent          | 3.0         | 0.9
  stroke         | "Suspected stroke" | :urgent          | 2.0         | 1.0
  breathless     | "Short of breath"  | :urgent          | 2.0         | 0.7
  fall           | "Fall"             | :routine         | 4.0         | 0.4
  fever          | "High fever"       | :routine         | 2.0         | 0.3
  back_pain      | "Back pain"        | :routine         | 2.0         | 0.3
}

const complaint_weights: List<F64> = Complaint.all.map(complaint => complaint.weight)
const place_weights: List<F64> = Place.all.map(place => F64(place.residents))

// Every shift begins with this call, so that there's a gap to think about from the start.
pub const opening_call = Call {
  number: 1,
  place: :guildhall,
  urgency: :urgent,
  received_at: 0,
  complaint: "Chest pain",
  treatment: 720,
  handover: 900,
}

// Returns the call that comes in at this step of this day, if any. It doesn't depend on what the
// crews are doing, and a busy hour only adds calls to those that would have come anyway.
pub fn call_at(day: Int, now: Int, is_busy: Bool, number: Int) -> Call? {
  claim if result is some(call) { call.number == number and call.received_at == now }

  var rng = random.stream(day + seed_offset, now)
  rate = if is_busy { busy_calls_an_hour } else { calls_an_hour }
  if rng.float() >= rate * F64(step_seconds) / 3600.0 { return none }

  complaint = Complaint.all[try rng.weighted(complaint_weights)]
  place = Place.all[try rng.weighted(place_weights)]
  treatment = rng.between(9, 18) * 60
  wait = rng.between(10, 28) * 60 + if is_busy { busy_delay } else { 0 }
  Call {
    number,
    place,
    urgency: complaint.urgency,
    received_at: now,
    complaint: complaint.title,
    treatment,
    handover: if rng.chance(complaint.needs_hospital) { wait } else { none },
  }
}

test "a busy hour adds ten minutes at the hospital for each patient who's taken there" {
  var taken_in = 0
  for now in 0..20 * 3600 by step_seconds {
    usual = call_at(1, now, false, 1) else continue
    if usual.handover is not none { taken_in += 1 }
    expect call_at(1, now, true, 1)
      == Call { ..usual, handover: usual.handover.map(wait => wait + 10 * 60) }
  }

  expect taken_in > 20
}

test "a busy hour keeps the usual calls, and brings twice as many" {
  var usual = 0, busy = 0
  for now in 0..200 * 3600 by step_seconds {
    (quiet_call, busy_call) = (call_at(1, now, false, 1), call_at(1, now, true, 1))
    if busy_call is not none { busy += 1 }
    if quiet_call is some(call) {
      usual += 1
      expect busy_call?.place == call.place
    }
  }

  expect 650 < usual < 790 and 1340 < busy < 1540
}
