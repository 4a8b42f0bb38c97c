// The record of what the crews did, from which the radio and a call's notes are read.
import ./calls { Call }
import ./crew { Crew, Duty }

// The journal has one of these for each time that a crew's duty changed. If the crew was stood
// down, `relieved_by` is the one that took over its call.
pub data Change { at: Int, crew: Int, was: Duty, duty: Duty, relieved_by: Int? = none }

pub fn changes(before: [Crew], after: [Crew], at: Int) -> List<Change> {
  claim every change in result {
    change.at == at and any i, crew in after {
      change == Change { at, crew: crew.number, was: before[i].duty, duty: crew.duty }
        and change.was != change.duty
    }
  }

  var found = List<Change>()
  for i, crew in after {
    if crew.duty != before[i].duty {
      found.push(Change { at, crew: crew.number, was: before[i].duty, duty: crew.duty })
    }
  }

  found
}

// A call changes hands when its crew is diverted from it, or a nearer one takes over.
pub table Handoff | note: Str {
  diverted        | "diverted"
  took_over       | "took over"
}

pub data CrewChange { at: Int, crew: Int, handoff: Handoff }

// Says how the call changed hands in this entry, if it did.
pub fn Change.crew_change(self, call: Call) -> CrewChange? {
  if @was != :responding(call) { return none }
  if @duty is :responding(_) {
    return CrewChange { at: @at, crew: @crew, handoff: :diverted }
  }

  CrewChange { at: @at, crew: try @relieved_by, handoff: :took_over }
}
