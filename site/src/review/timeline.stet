// The shift on one time axis: coverage, each neighborhood's gaps, and what each crew was doing.
import ../rules/county { Neighborhood }
import ../rules/findings
import ../rules/rerun { Frame, Run }
import ../rules/roads
import ../words
import ./crew_lanes { CrewLanes }
import ./lane { Axis, Lane }

// `runs` has the dispatcher's own first.
pub view Timeline(runs: [Run], minute: Int, on.slide: Int) {
  live frames = runs[0].frames
  live axis = Axis(@frames.size)
  var is_dragging = false

  fn seek(event: PointerEvent) {
    on.slide((event.x / event.width * F64(@axis.span)).to_int_clamped(0, @frames.size - 1))
  }

  <section class="timeline" aria-label="Timeline">
    <CoverageLane runs={runs} axis={@axis}/>
    <TroubleLanes frames={@frames} axis={@axis}/>
    <header>
      <h3>"Gaps"</h3><p>"The brighter it is, the more of the neighborhood was exposed."</p>
    </header>
    for neighborhood in Neighborhood.all {
      <GapLane frames={@frames} neighborhood={neighborhood} axis={@axis}/>
    }
    <CrewLanes run={runs[0]} axis={@axis}/>
    // The replay's slider does the same for someone who has no pointer.
    <div
      class="scrubber"
      role="presentation"
      on.pointerdown={
        @is_dragging = true
        seek(event)
      }
      on.pointermove={if @is_dragging { seek(event) }}
      on.pointerup={@is_dragging = false}
      on.pointercancel={@is_dragging = false}
    >
      <div class="cursor" style.left="{@axis.percent(minute)}%"></div>
    </div>
  </section>
}

view CoverageLane(runs: [Run], axis: Axis) {
  <header>
    <h3>"Coverage"</h3>
    <p>
      for run in runs key run.policy {
        <span class="key {run.policy.name}">{run.policy.title}</span>
      }
    </p>
  </header>
  <div class="chart">
    <div class="scale"><span>"100%"</span><span>"50%"</span><span>"0%"</span></div>
    <svg
      viewBox="0 0 {axis.span} 100"
      preserveAspectRatio="none"
      role="img"
      aria-label="Coverage through the shift"
    >
      <path class="rule" d="M0 0H{axis.span}M0 50H{axis.span}M0 100H{axis.span}"/>
      <path class="area" d="{steps(runs[0].frames)}V100H0Z"/>
      for run in runs.reversed() key run.policy {
        <path class="curve {run.policy.name}" d={steps(run.frames)}/>
      }
    </svg>
    <div class="ticks">
      for tick in axis.ticks() {
        <span style.left="{axis.percent(tick)}%">{words.clock(tick * 60)}</span>
      }
    </div>
  </div>
}

// Returns a path that's level through each minute, at the percentage who weren't covered.
fn steps(frames: [Frame]) -> Text {
  var path = ""
  for spell in findings.spells(frames.map(frame => frame.covered)) {
    drop = (F64(county.population - spell.value) * 100.0 / F64(county.population)).to_fixed(1)
    path.add(if spell.from == 0 { "M0 {drop}H{spell.to}" } else { "V{drop}H{spell.to}" })
  }

  path
}

view TroubleLanes(frames: [Frame], axis: Axis) {
  <TroubleLane label="Busy hour" minutes={frames.map(frame => frame.is_busy)} axis={axis}/>
  for bridge in roads.Bridge.all {
    <TroubleLane
      label="{bridge.title} shut"
      minutes={frames.map(frame => frame.closed.has(bridge))}
      axis={axis}
    />
  }
}

view TroubleLane(label: Str, minutes: [Bool], axis: Axis) {
  if minutes.has(true) {
    <Lane label={label} figure={words.minutes(minutes.count(is_on => is_on) * 60)} axis={axis}>
      for spell in findings.spells(minutes) key spell.from {
        if spell.value {
          <rect class="trouble" x={spell.from} width={spell.to - spell.from} height="1"/>
        }
      }
    </Lane>
  }
}

view GapLane(frames: [Frame], neighborhood: Neighborhood, axis: Axis) {
  live exposed = findings.exposure(frames, neighborhood)

  <Lane
    label={neighborhood.title}
    figure={words.minutes(@exposed.count(residents => residents > 0) * 60)}
    axis={axis}
  >
    for spell in findings.spells(@exposed) key spell.from {
      if spell.value == 0 { continue }
      share = F64(spell.value) / F64(neighborhood.residents())
      <rect
        class="exposed"
        x={spell.from}
        width={spell.to - spell.from}
        height="1"
        opacity={(0.2 + 0.8 * share).round_to(2)}
      />
    }
  </Lane>
}
