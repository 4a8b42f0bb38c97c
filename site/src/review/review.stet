// The screen on which a shift is reviewed, whether or not it's over.
import widgets/tabs
import ../state
import ../rules/findings
import ../rules/rerun { Policy }
import ../rules/shift { Shift }
import ../words
import ./lists { CallList, GapList, LostBreakList, TakenBreakList }
import ./replay { Replay }
import ./scores { Scores }
import ./timeline { Timeline }

table Part | title: Str {
  timeline | "Timeline"
  gaps     | "Gaps"
  lost     | "Lost breaks"
  taken    | "Breaks taken"
  calls    | "Calls"
}

pub view Review() {
  if state.today.now == 0 {
    <div class="empty">
      <p>
        "There's nothing to review yet. Run the clock, and the gaps and lost breaks will show here."
      </p>
    </div>
  } else {
    <Report shift={state.today}/>
  }
}

view Report(shift: Shift) {
  // The dispatcher's own run comes first.
  live runs = Policy.all.map(policy => rerun.rerun(shift, policy))
  var time = findings.lowest_at(@runs[0])

  // If the present is on the minute, that minute has no frame yet.
  live minute = min(@time / 60, @runs[0].frames.size - 1)
  var part = Part.timeline

  // On a phone the replay is further down the page, and the focus brings it into view.
  fn seek(to: Int) {
    @time = to
    Window.focus("replay")
  }

  <div class="review">
    <div class="report">
      <header>
        <h2>
          if shift.is_over() {
            "The shift is over"
          } else {
            "The shift up to {words.clock(shift.now)}"
          }
        </h2>
        <button on.click={state.start_day(shift.day)}>"Try this day again"</button>
        <button class.primary={shift.is_over()} on.click={state.start_day(shift.day + 1)}>
          "Start day {shift.day + 1}"
        </button>
      </header>
      <Scores scores={@runs.map(findings.score)}/>
      <section>
        <tabs.Tabs
          id="parts"
          aria-label="Parts of the review"
          items={Part.all}
          selected={@part}
          on.select={@part = value}
        >
          view label(item) { {item.title} }
        </tabs.Tabs>
        <tabs.Panel id="parts" class="part">
          match @part {
            :timeline => <Timeline runs={@runs} minute={@minute} on.slide={@time = value * 60}/>
            :gaps => <GapList run={@runs[0]} on.seek={seek(value)}/>
            :lost => <LostBreakList run={@runs[0]} on.seek={seek(value)}/>
            :taken => <TakenBreakList run={@runs[0]} on.seek={seek(value)}/>
            :calls => <CallList run={@runs[0]} on.seek={seek(value)}/>
          }
        </tabs.Panel>
      </section>
    </div>
    <Replay run={@runs[0]} time={@time} minute={@minute} on.slide={@time = value * 60}/>
  </div>
}
