// The notice of a costly break that's about to start.
import icons { Icon }
import ../rules/breaks { BreakOrder }
import ../rules/coverage
import ../rules/notices { Notice }
import ../words
import ../state

pub view BreakNotice(notice: Notice) {
  live medic = words.medic(notice.crew)
  live names = coverage.exposures(notice.places).map(exposure => exposure.neighborhood.title)

  task end_preview { await state.end_preview_on_exit(:notice(notice.crew)) }

  // Another notice may take this one's place at once, and a double click mustn't answer that too.
  fn give(click: PointerEvent, order: BreakOrder) {
    if click.click_count < 2 { state.order_break(notice.crew, order) }
  }

  <article class="notice">
    <b><Icon name={icons.coffee}/>"{@medic} starts its break at {words.clock(notice.starts_at)}"</b>
    <p>"It costs {notice.cost.with_commas()} residents, in {words.listing(@names)}."</p>
    <footer>
      <button
        class="small"
        aria-label="Start now: {@medic}'s break"
        on.click={give(event, :start)}
        on.pointerenter={state.point_at(:pointer, :notice(notice.crew))}
        on.pointerleave={state.point_at(:pointer, none)}
        on.focusin={state.point_at(:focus, :notice(notice.crew))}
        on.focusout={state.point_at(:focus, none)}
      >
        {BreakOrder.start.title}
      </button>
      <button class="small" aria-label="Hold {@medic}'s break" on.click={give(event, :hold)}>
        {BreakOrder.hold.title}
      </button>
    </footer>
  </article>
}
