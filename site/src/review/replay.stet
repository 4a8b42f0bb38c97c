// The map as it was at any step of the shift.
import ../desk/coverage_panel { CoveragePanel }
import ../map/picture { CountyMap }
import ../rules/network { Network }
import ../rules/rerun { Run }
import ../words

// `time` is in seconds. The slider goes by minutes, and stands at `minute`.
pub view Replay(run: Run, time: Int, minute: Int, on.slide: Int) {
  live frame = run.frame_at(time)

  // A network is slow to build. With `closed` as a live value of its own, that's only done when the
  // bridges change, and not for every frame.
  live closed = @frame.closed
  live network = Network(@closed)

  <aside class="replay">
    <label>
      <span>"Replay " <time>{words.exact_clock(time)}</time></span>
      <input
        type="range"
        id="replay"
        aria-label="Replay"
        aria-valuetext={words.exact_clock(time)}
        min="0"
        max={run.frames.size - 1}
        value={minute}
        on.input={on.slide(value)}
      />
    </label>
    <CountyMap network={@network} crews={@frame.crews} calls={@frame.calls}/>
    <CoveragePanel network={@network} crews={@frame.crews}/>
  </aside>
}
