// The bar along the top, with the clock and its controls.
import icons { Icon }
import widgets/tabs
import ../help
import ../rules/shift
import ../words
import ../state { Screen, Speed }

pub view TopBar() {
  <header class="top">
    <div class="brand">
      <Icon name={icons.ambulance}/>
      <hgroup>
        <h1>"Ambulance Coverage Gaps"</h1><p>"Wendle County, day {state.today.day}"</p>
      </hgroup>
    </div>
    <tabs.Tabs
      id="screens"
      aria-label="Screens"
      items={Screen.all}
      selected={state.screen}
      on.select={state.show(value)}
    >
      view label(screen) { {screen.title} }
    </tabs.Tabs>
    <ClockControls/>
    <button class="ghost icon" aria-label="Help" data-tip="How it works" on.click={help.open()}>
      <Icon name={icons.circle_help}/>
    </button>
    <div class="elapsed" style.width="{F64(state.today.now) * 100.0 / F64(shift.length)}%"></div>
  </header>
}

view ClockControls() {
  <div class="row clock-controls">
    <time class="clock">{words.clock(state.today.now)}</time>
    <button
      class="run"
      class.primary={state.pace != :running}
      disabled={state.today.is_over()}
      on.click={state.toggle_clock()}
    >
      if state.pace == :running {
        <Icon name={icons.pause}/><span>"Pause"</span>
      } else {
        <Icon name={icons.play}/><span>"Run"</span>
      }
    </button>
    <div class="segmented" role="group" aria-label="Speed">
      for speed in Speed.all {
        <button aria-pressed={speed == state.speed} on.click={state.set_speed(speed)}>
          {speed.title}
        </button>
      }
    </div>
  </div>
}
