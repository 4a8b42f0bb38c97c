// The standby moves that the page proposes, under any notices of nearer crews and of breaks.
import ../rules/advice { Suggestion }
import ../rules/county { Place }
import ../rules/coverage
import ../rules/crew { Crew }
import ../rules/network { Network }
import ../rules/standby { Move }
import ../words
import ../state
import ./break_notice { BreakNotice }
import ./order_button { OrderButton }
import ./preview { Previewed }
import ./send_notice { SendNotice }

pub view MovesPanel() {
  <section class="panel" aria-label="Proposed moves" tabindex="-1">
    <h2>
      "Proposed moves"
      <label>
        "Stop for big ones"
        <input
          type="checkbox"
          role="switch"
          checked={state.stops_for_big_ones}
          on.change={state.set_stops_for_big_ones(checked)}
        />
      </label>
    </h2>
    <div class="prompt" class.asking={state.pace == :waiting}>
      <p role="status">{prompt()}</p>
      if state.pace == :waiting {
        <button class="small" on.click={state.toggle_clock()}>"Not now"</button>
      }
    </div>
    for offer in state.offers key offer.call.number { <SendNotice offer={offer}/> }
    for notice in state.break_notices { <BreakNotice notice={notice}/> }
    for suggestion in state.suggestions { <MoveCard suggestion={suggestion}/> }
  </section>
}

fn prompt() -> Text {
  if state.today.is_over() { return "The shift is over." }
  if state.pace == :waiting { return "The clock is waiting for you." }
  if not state.suggestions.is_empty() { return "Pick one. Point at it to see it on the map." }
  if state.today.crews.any(crew => crew.is_free()) {
    "No move is worth proposing just now."
  } else {
    "No crew is free to move."
  }
}

view MoveCard(suggestion: Suggestion) {
  live proposal = suggestion.proposal
  live outlook = @proposal.outlook
  live effect = @outlook.effect

  <Previewed control={:card(suggestion.target)}>
    <article class="move" class.shown={preview.effect.moves == @proposal.moves}>
      <header>
        <b class="gain">"{words.signed(@proposal.gain())} residents"</b>
        <OrderButton
          class="small"
          aria-label="Accept the move to {suggestion.target.title}"
          on.order={state.accept(@proposal.moves)}
        >
          "Accept"
        </OrderButton>
      </header>
      <p class="outcome">
        "At {words.clock(@outlook.done_at)}: {words.percent(@outlook.without)} without this move, {words.percent(@outlook.with_moves)} with it"
      </p>
      for move in @proposal.moves key move.crew { <Leg move={move}/> }
      <p class="effect">
        <span class="gains">"Gains in {neighborhoods(@effect.gained)}."</span>
        if not @effect.lost.is_empty() {
          " " <span class="losses">"Losses in {neighborhoods(@effect.lost)}."</span>
        }
      </p>
      if suggestion.alone is some(alone) {
        <p class="relay">
          "Two crews spare {words.medic(@proposal.moves[1].crew)} a {words.minutes(alone)} drive."
        </p>
      }
    </article>
  </Previewed>
}

view Leg(move: Move) {
  live crew = state.today.crew(move.crew)
  live network = state.today.network

  <p class="leg ready">
    <span class="disc free">"{move.crew}"</span>
    <span class="way">"{start(@network, @crew)} → " <b>{move.to.title}</b></span>
    <time>{words.minutes(@network.seconds(@crew.position, move.to))}</time>
  </p>
  match advice.break_cost(@network, @crew, move.to, state.today.now) {
    some(:lost) => <p class="cost">"{words.medic(move.crew)} would lose its break."</p>
    some(:delayed) => <p class="cost">"{words.medic(move.crew)} would get its break late."</p>
    none => {}
  }
}

fn start(network: Network, crew: Crew) -> Text {
  if crew.position.is_at(crew.post) { return crew.post.title }
  "Near {network.next_junction(crew.position, crew.post).title}"
}

// Names the two neighborhoods that have the most residents in these places.
fn neighborhoods(places: [Place]) -> Text {
  names = coverage.exposures(places).map(exposure => exposure.neighborhood.title)
  if names.size <= 2 { return names.join(" and ") }
  "{names[0]}, {names[1]} and {names.size - 2} more"
}
