// What each crew is doing. A free one can be picked for a standby move.
import ../rules/breaks { Break }
import ../rules/crew { Crew }
import ../rules/network { Network }
import ../rules/work
import ../words
import ../state

pub view CrewsPanel() {
  live crews = state.today.crews

  <section class="panel" aria-label="Crews">
    <h2>"Crews " <small>"{@crews.count(crew => crew.is_free())} of {@crews.size} free"</small></h2>
    <ul class="rows">
      for crew in @crews {
        <li><CrewRow crew={crew} network={state.today.network} now={state.today.now}/></li>
      }
    </ul>
  </section>
}

view CrewRow(crew: Crew, network: Network, now: Int) {
  live status = words.status_of(crew)

  <button
    class="plain crew {@status.name}"
    data-row={crew.number}
    aria-pressed={state.picked == crew.number}
    disabled={not state.can_pick(crew.number)}
    on.click={state.pick(crew.number)}
  >
    <span class="disc" class.free={crew.is_free()}>"{crew.number}"</span>
    <span class="lines">
      <b>{@status.title}</b>
      <small>{whereabouts(crew, network)}</small>
    </span>
    if crew.next_break() is some(rest) {
      <span class="due">{break_time(crew, rest, network, now)}</span>
    }
  </button>
}

fn break_time(crew: Crew, rest: Break, network: Network, now: Int) -> Text {
  start = crew.break_start(network, rest, now) else return "Break by {words.clock(rest.closes())}"
  "Break at {words.clock(start)}"
}

fn whereabouts(crew: Crew, network: Network) -> Text {
  here = crew.position.ahead.title
  if crew.duty is :resting(until) | :restocking(until) {
    return "{here}, until {words.clock(until)}"
  }

  goal = work.destination(crew) else return here
  if crew.position.is_at(goal) { return here }
  "To {goal.title}, {words.minutes(network.seconds(crew.position, goal))}"
}
