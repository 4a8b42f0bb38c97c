// The notice of a costly break that's about to start.
import icons { Icon }
import ../rules/breaks { BreakOrder }
import ../rules/coverage
import ../rules/notices { Notice }
import ../words
import ../state
import ./order_button { OrderButton }
import ./preview { Previewed }

pub view BreakNotice(notice: Notice) {
  live medic = words.medic(notice.crew)
  live names = coverage.exposures(notice.places).map(exposure => exposure.neighborhood.title)

  <article class="notice">
    <b><Icon name={icons.coffee}/>"{@medic} starts its break at {words.clock(notice.starts_at)}"</b>
    <p>"It costs {notice.cost.with_commas()} residents, in {words.listing(@names)}."</p>
    <footer>
      <Previewed control={:notice(notice.crew)}>
        <OrderButton
          class="small"
          aria-label="Start now: {@medic}'s break"
          on.order={state.order_break(notice.crew, :start)}
        >
          {BreakOrder.start.title}
        </OrderButton>
      </Previewed>
      <OrderButton
        class="small"
        aria-label="Hold {@medic}'s break"
        on.order={state.order_break(notice.crew, :hold)}
      >
        {BreakOrder.hold.title}
      </OrderButton>
    </footer>
  </article>
}
