// The part of the timeline that shows what each crew was doing, and which breaks it lost.
import ../rules/crew { Crew }
import ../rules/findings
import ../rules/rerun { Run }
import ../words { Status }
import ./lane { Axis, Lane }

const keys: List<(Status, Text)> = [
  (:moving, "Driving to a post"),
  (:responding, "On a call"),
  (:waiting, "Hospital and restocking"),
  (:resting, "Break"),
]

pub view CrewLanes(run: Run, axis: Axis) {
  <header>
    <h3>"Crews"</h3>
    <p>
      for (status, label) in keys key status { <span class="key {status.name}">{label}</span> }
      <span class="key missed">"Lost break"</span>
    </p>
  </header>
  for i, crew in run.shift.crews {
    <CrewLane
      crew={crew}
      statuses={run.frames.map(frame => words.status_of(frame.crews[i]))}
      axis={axis}
    />
  }
}

view CrewLane(crew: Crew, statuses: [Status], axis: Axis) {
  live lost = crew.breaks.count(rest => rest.is_lost())

  <Lane
    class="tall"
    label={words.medic(crew.number)}
    figure={if @lost == 0 { "" } else { "{@lost} lost" }}
    axis={axis}
  >
    for spell in findings.spells(statuses) key spell.from {
      if spell.value == :ready { continue }
      <rect
        class="duty {spell.value.name}"
        x={spell.from}
        y="0.25"
        width={spell.to - spell.from}
        height="0.5"
      />
    }
    // A lost break is outlined from when it fell due until it was lost. One that was started early
    // can be cut short before it's due, and is marked then.
    for rest in crew.breaks key rest.opens {
      if rest.outcome is :lost(_, at) {
        <rect
          class="missed"
          x={min(rest.opens, at) / 60}
          y="0.05"
          width={max((at - rest.opens) / 60, 1)}
          height="0.9"
        />
      }
    }
  </Lane>
}
