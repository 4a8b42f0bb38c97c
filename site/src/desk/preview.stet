// What the map previews, which follows the pointer and the focus from one control to another.
import ../rules/county { Place }
import ../rules/coverage
import ../rules/standby { Effect }
import ../state

// Each of these has a preview on the map. A crew's "Start now" is in its notice and in its menu.
pub type Control = card(target: Place) | post(Place) | notice(crew: Int) | menu_item(crew: Int)
type Means = pointer | focus

// These are what has the pointer and what has the focus, with the latest first.
var pointed: List<(Means, Control)> = []

// The map shows what she pointed at last, but a post comes before any card. While the clock waits
// it falls back on the best card, but draws only its arrows, which leave the gap in plain view.
pub live effect = choose_effect()

fn choose_effect() -> Effect {
  has_post = @pointed.any(((_, control)) => control is :post(_))
  for (_, control) in @pointed {
    match control {
      :notice(crew) | :menu_item(crew) => return Effect {
        lost: coverage.left_by(state.today.network, state.today.crews, state.today.crew(crew)),
      }
      :post(post) if state.picked is some(crew) => return state.outlook_of(crew, post).effect
      :card(target)
        if not has_post
          and state.suggestions.first_where(it => it.target == target) is some(shown) =>
            return shown.proposal.outlook.effect
      else => {}
    }
  }

  if state.picked is none and state.pace == :waiting and state.suggestions.first() is some(best) {
    return Effect { moves: best.proposal.moves }
  }

  Effect {}
}

fn point_at(means: Means, control: Control?) {
  @pointed.retain(((other, _)) => other != means)
  if control is some(entered) { @pointed.insert(0, (means, entered)) }
}

// Put this around a control, and the map previews it while it has the pointer or the focus.
pub view Previewed(control: Control, children: view()) {
  // A control that's withdrawn never hears the pointer or the focus leave.
  task end_on_exit {
    on_exit(() => @pointed.retain(((_, other)) => other != control))
    await sleep(forever)
  }

  // A post is on the map, and SVG can't hold a div.
  if control is :post(_) {
    <g
      on.pointerenter={point_at(:pointer, control)}
      on.pointerleave={point_at(:pointer, none)}
      on.focusin={point_at(:focus, control)}
      on.focusout={point_at(:focus, none)}
    >
      children()
    </g>
  } else {
    <div
      style.display="contents"
      on.pointerenter={point_at(:pointer, control)}
      on.pointerleave={point_at(:pointer, none)}
      on.focusin={point_at(:focus, control)}
      on.focusout={point_at(:focus, none)}
    >
      children()
    </div>
  }
}
