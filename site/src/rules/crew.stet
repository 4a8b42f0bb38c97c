// An ambulance and its crew. Every time here is in seconds, and counts from the start of the shift.
import ./calls { Call }
import ./county { Place }
import ./network { Position }

// A crew on standby is either at its post or on its way there.
pub type Duty =
  | standby
  | responding(Call)
  | treating(Call, until: Int)
  | transporting(Call, hospital: Place)
  | handing_over(Call, until: Int)
  | restocking(until: Int)
  | resting(until: Int)

pub data Crew { key number: Int, post: Place, position: Position, duty: Duty = :standby }

pub fn Crew.new(number: Int, post: Place) -> Crew {
  Crew { number, post, position: Position.at(post) }
}

pub fn at_stations() -> List<Crew> {
  List.filled_by(county.stations.size, i => Crew(i + 1, county.stations[i]))
}

pub fn Crew.is_free(self) -> Bool { @duty is :standby }

// Returns the call that the crew is driving to or looking after.
pub fn Duty.call(self) -> Call? {
  match self {
    :responding(call) | :treating(call, _) | :transporting(call, _) | :handing_over(call, _) => call
    :standby | :restocking(_) | :resting(_) => none
  }
}

pub fn Crew.is_responding_to(self, call: Call) -> Bool {
  @duty is :responding(own) and own.number == call.number
}
