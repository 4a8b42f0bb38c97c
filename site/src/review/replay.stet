// The map as it was at any minute of the shift.
import ../desk/coverage_panel { CoveragePanel }
import ../map/picture { CountyMap }
import ../rules/network { Network }
import ../rules/rerun { Frame }
import ../words

pub view Replay(frames: [Frame], edit minute: Int) {
  live frame = frames[@minute]
  live closed = @frame.closed
  live network = Network(@closed)

  <aside class="replay">
    <label>
      <span>"Replay " <time>{words.clock(@minute * 60)}</time></span>
      <input
        type="range"
        id="replay"
        aria-label="Replay"
        aria-valuetext={words.clock(@minute * 60)}
        min="0"
        max={frames.size - 1}
        value={edit @minute}
      />
    </label>
    <CountyMap network={@network} crews={@frame.crews} calls={@frame.calls}/>
    <CoveragePanel network={@network} crews={@frame.crews}/>
  </aside>
}
