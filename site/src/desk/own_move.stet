// A standby move of the dispatcher's own. She picks a free crew, and then a post on the map.
import ../map/land
import ../rules/advice
import ../rules/county { Place }
import ../rules/crew { Crew }
import ../words
import ../state
import ./preview { Previewed }

pub view Instructions(crew: Crew) {
  <div class="instructions">
    <p role="status">
      "Pick a post for {words.medic(crew.number)}. Each shows the residents gained or lost on arrival."
    </p>
    <button class="small" autofocus on.click={state.pick(none)}>"Cancel"</button>
  </div>
}

pub view PostChoices(crew: Crew) {
  <circle
    class="picked"
    cx={land.road_ahead(crew.position).start.x}
    cy={land.road_ahead(crew.position).start.y}
    r="20"
  />
  for post in county.posts {
    if post != crew.post { <PostChoice crew={crew} post={post}/> }
  }
}

view PostChoice(crew: Crew, post: Place) {
  live gain = state.outlook_of(crew.number, post).gain()
  live drive = words.minutes(state.today.network.seconds(crew.position, post))
  live loses_break = advice.break_cost(state.today.network, crew, post, state.today.now) == :lost

  <Previewed control={:post(post)}>
    <g
      class="choice"
      class.better={@gain > 0}
      transform="translate({post.x} {post.y})"
      role="button"
      tabindex="0"
      aria-label="Send to {post.title}: {words.signed(@gain)} residents, {@drive}{if @loses_break { ", loses its break" } else { "" }}"
      on.click={state.move_picked(post)}
      on.keydown.enter={state.move_picked(post)}
      on.keydown.space.prevent={state.move_picked(post)}
    >
      <circle r="15"/>
      <rect x="-34" y="-52" width="68" height="35" rx="6"/>
      <text class="change" y="-36">{words.signed(@gain)}</text>
      <text y="-22">{@drive}</text>
      if @loses_break { <text class="cost" y="-57">"loses its break"</text> }
    </g>
  </Previewed>
}
