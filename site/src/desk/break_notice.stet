// The notice of a costly break that's about to start.
import icons { Icon }
import ../rules/breaks { BreakOrder }
import ../rules/coverage
import ../rules/notices { Notice }
import ../words
import ../state
import ./preview { Previewed }

pub view BreakNotice(notice: Notice) {
  live medic = words.medic(notice.crew)
  live names = coverage.exposures(notice.places).map(exposure => exposure.neighborhood.title)

  // Another notice may take this one's place at once, and a double click mustn't answer that too.
  fn give(click: PointerEvent, order: BreakOrder) {
    if click.click_count < 2 { state.order_break(notice.crew, order) }
  }

  <article class="notice">
    <b><Icon name={icons.coffee}/>"{@medic} starts its break at {words.clock(notice.starts_at)}"</b>
    <p>"It costs {notice.cost.with_commas()} residents, in {words.listing(@names)}."</p>
    <footer>
      <Previewed control={:notice(notice.crew)}>
        <button
          class="small"
          aria-label="Start now: {@medic}'s break"
          on.click={give(event, :start)}
        >
          {BreakOrder.start.title}
        </button>
      </Previewed>
      <button class="small" aria-label="Hold {@medic}'s break" on.click={give(event, :hold)}>
        {BreakOrder.hold.title}
      </button>
    </footer>
  </article>
}
