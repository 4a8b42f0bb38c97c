// The latest few things that the crews have reported.
import ../rules/journal { Change }
import ../words
import ../state

const lines_shown = 3

pub view Radio() {
  live journal = state.today.journal

  <ol class="radio rows" aria-label="Radio">
    for i in reverse max(@journal.size - lines_shown, 0)..@journal.size {
      <li>
        <time>{words.clock(@journal[i].at)}</time>
        " {words.medic(@journal[i].crew)} {report(@journal[i])}."
      </li>
    }
    if state.today.now == 0 {
      <li class="briefing">
        "You're the dispatcher, and the red area has just lost its nearest help. Accept a proposed move, or click a free crew to move it yourself."
      </li>
    }
  </ol>
}

fn report(change: Change) -> Text {
  match change.duty {
    :responding(call) => {
      errand = "{call.place.title} ({call.urgency.name})"
      match change.was {
        :responding(first) =>
          "is diverted from {first.place.title} ({first.urgency.name}) to {errand}"
        :resting(_) => "is called off its break to {errand}"
        else => "takes a call at {errand}"
      }
    }
    :treating(call, _) =>
      "reaches {call.place.title}, {words.stopwatch(change.at - call.received_at)} after the call"
    :transporting(_, hospital) => "is taking its patient to {hospital.title}"
    :handing_over(_, _) => "is waiting to hand over at the hospital"
    :restocking(_) => "has handed over, and is restocking"
    :resting(until) => "is on a break until {words.clock(until)}"
    :standby => if change.was is :responding(_) { "is stood down" } else { "is free again" }
  }
}
