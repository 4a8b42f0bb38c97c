// Emergency calls. Every time here is in seconds, and counts from the start of the shift.
import ./county { Place }

pub table Urgency | title: Str | rank: Int {
  routine         | "Routine"  | 1
  urgent          | "Urgent"   | 2
  critical        | "Critical" | 3
}

// The dispatcher doesn't know how long a call will take, but it's settled when the call comes in.
// That way the same day can be run again with other standby moves.
pub data Call {
  key number: Int,
  place: Place,
  urgency: Urgency,
  received_at: Int,
  complaint: Text = "Fall",
  treatment: Int = 600,
  // This is the wait at the hospital, and is none if the patient can stay at home.
  handover: Int? = none,
}

pub fn Call.outranks(self, other: Call) -> Bool { @urgency.rank > other.urgency.rank }

// Crews and arrivals are matched to calls by number, so no two may share one.
pub fn are_numbered(calls: [Call]) -> Bool {
  every i, call in calls { call.number == i + 1 }
}
