// What each crew is doing. A free one can be picked for a standby move, and any can be given orders
// for its next break.
import icons { Icon }
import widgets/floating
import widgets/menus
import ../rules/breaks { Break, BreakOrder }
import ../rules/coverage
import ../rules/crew { Crew }
import ../rules/network { Network }
import ../rules/work
import ../words
import ../state
import ./preview { Previewed }

pub view CrewsPanel() {
  live crews = state.today.crews

  <section class="panel" aria-label="Crews" tabindex="-1">
    <h2>"Crews " <small>"{@crews.count(crew => crew.is_free())} of {@crews.size} free"</small></h2>
    <ul class="rows">
      for crew in @crews {
        <li>
          <CrewRow crew={crew} network={state.today.network} now={state.today.now}/>
          <BreakMenu crew={crew}/>
        </li>
      }
    </ul>
  </section>
}

view CrewRow(crew: Crew, network: Network, now: Int) {
  live status = words.status_of(crew)

  <button
    class="plain crew {@status.name}"
    data-row={crew.number}
    aria-pressed={state.picked == crew.number}
    disabled={not state.can_pick(crew.number)}
    on.click={state.pick(crew.number)}
  >
    <span class="disc" class.free={crew.is_free()}>"{crew.number}"</span>
    <span class="lines">
      <b>{@status.title}</b>
      <small>{whereabouts(crew, network)}</small>
    </span>
    if crew.next_break() is some(rest) {
      <span class="due">
        {break_time(crew, rest, network, now)}
        if rest.is_held { ", " <em>"held"</em> }
      </span>
    }
  </button>
}

view BreakMenu(crew: Crew) {
  live orders = BreakOrder.all.filter(order => crew.can_obey(order, state.today.now))

  if not @orders.is_empty() {
    <menus.Menu
      class="ghost icon small"
      aria-label="Orders for {words.medic(crew.number)}'s break"
      placement={floating.Placement { align: :end }}
    >
      view label() { <Icon name={icons.coffee}/> }
      for order in @orders {
        if order == :start {
          <StartItem crew={crew}/>
        } else {
          <menus.MenuItem on.click={state.order_break(crew.number, order)}>
            {order.title}
          </menus.MenuItem>
        }
      }
    </menus.Menu>
  }
}

view StartItem(crew: Crew) {
  live cost = coverage.cost_of_break(state.today.network, state.today.crews, crew)

  <Previewed control={:menu_item(crew.number)}>
    <menus.MenuItem on.click={state.order_break(crew.number, :start)}>
      "{BreakOrder.start.title} "
      <small class="cost">"costs {@cost.with_commas()} residents"</small>
    </menus.MenuItem>
  </Previewed>
}

fn break_time(crew: Crew, rest: Break, network: Network, now: Int) -> Text {
  start = crew.break_start(network, rest, now) else return "Break by {words.clock(rest.closes())}"
  "Break at {words.clock(start)}"
}

fn whereabouts(crew: Crew, network: Network) -> Text {
  here = crew.position.ahead.title
  if crew.duty is :resting(until) | :restocking(until) {
    near = if crew.position.is_at(crew.position.ahead) { "" } else { "Near " }
    return "{near}{here}, until {words.clock(until)}"
  }

  goal = work.destination(crew) else return here
  if crew.position.is_at(goal) { return here }
  "To {goal.title}, {words.minutes(network.seconds(crew.position, goal))}"
}
