// The calls that nobody has reached yet, in the order in which they get crews.
import ../rules/calls { Call }
import ../rules/dispatch
import ../rules/shift { Shift }
import ../words
import ../state

pub view CallsPanel() {
  live open = dispatch.in_order(state.today.open_calls())

  <section class="panel" aria-label="Calls">
    <h2>"Waiting for help " <small>"min:sec"</small></h2>
    if @open.is_empty() { <p class="muted">"Nobody is waiting."</p> }
    <ul class="rows">
      for call in @open {
        <li class="open-call {call.urgency.name}">
          <span class="lines">
            <b>"{call.urgency.title}: {call.complaint}"</b>
            <small>"{call.place.title}, {help_for(state.today, call)}"</small>
            if state.today.diversions(call).last() is some(change) {
              <small class="diverted">
                "{words.medic(change.crew)} was diverted at {words.clock(change.at)}"
              </small>
            }
          </span>
          <time>{words.stopwatch(state.today.waited(call))}</time>
        </li>
      }
    </ul>
  </section>
}

fn help_for(shift: Shift, call: Call) -> Text {
  crew = shift.crews.first_where(crew => crew.is_responding_to(call)) else return "no crew yet"
  "{words.medic(crew.number)} in {words.minutes(shift.network.seconds(crew.position, call.place))}"
}
