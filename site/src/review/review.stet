// The screen on which a shift is reviewed, whether or not it's over.
import ../state
import ../rules/findings
import ../rules/rerun { Policy, Run }
import ../rules/shift { Shift }
import ../words
import ./replay { Replay }
import ./scores { Scores }
import ./timeline { Timeline }

pub view Review() {
  if state.today.now == 0 {
    <div class="empty">
      <p>
        "There's nothing to review yet. Run the clock, and the gaps and lost breaks will show here."
      </p>
    </div>
  } else {
    <Report shift={state.today}/>
  }
}

view Report(shift: Shift) {
  // The dispatcher's own run comes first.
  live runs = Policy.all.map(policy => rerun.rerun(shift, policy))
  var minute = worst_minute(@runs[0])

  <div class="review">
    <div class="report">
      <header>
        <h2>
          if shift.is_over() {
            "The shift is over"
          } else {
            "The shift up to {words.clock(shift.now)}"
          }
        </h2>
      </header>
      <Scores scores={@runs.map(findings.score)}/>
      <Timeline runs={@runs} minute={edit @minute}/>
    </div>
    <Replay frames={@runs[0].frames} minute={edit @minute}/>
  </div>
}

fn worst_minute(run: Run) -> Int {
  lowest = findings.score(run).lowest
  run.frames.find_where(frame => frame.covered == lowest) else panic("some minute was the worst")
}
