// How to play, and the keyboard's shortcuts.
import widgets/dialog
import widgets/shortcuts { Command }
import ./state

type Shortcut = toggle_clock | accept_best | cancel | switch_screen | help

const commands: List<Command<Shortcut>> = [
  Command { id: :toggle_clock, label: "Run or pause the clock", keys: "p" },
  Command { id: :accept_best, label: "Accept the top proposal", keys: "a" },
  Command { id: :cancel, label: "Cancel a move of your own", keys: "escape" },
  Command { id: :switch_screen, label: "Open or leave the review", keys: "r" },
  Command { id: :help, label: "Show this help", keys: "?" },
]

var listener = shortcuts.Listener()
var is_open = false

pub fn open() {
  state.pause()
  @is_open = true
}

pub fn press(key: KeyEvent) {
  if key.repeat { return }
  shortcut = @listener.press(key, commands) else return
  match shortcut {
    :toggle_clock => state.toggle_clock()
    :accept_best => state.accept_best()
    :cancel => state.pick(none)
    :switch_screen => state.show(if state.screen == :desk { :review } else { :desk })
    :help => open()
  }
}

pub view Help() {
  if @is_open {
    <dialog.Dialog class="help" aria-label="How it works" on.close={@is_open = false}>
      // The focus would otherwise go to Close, and scroll past the start.
      <h2 tabindex="-1" autofocus>"How it works"</h2>
      <p>
        "You're the dispatcher for eight ambulances, from 14:00 to 20:00. Calls get crews by themselves. "
        "Your job is to move the free crews so that people stay within eight minutes of help."
      </p>
      <ul>
        <li>
          <b>"Accept a proposed move."</b>
          " Each one covers more people once it's done. For a move of your own, click a free crew and then a post."
        </li>
        <li>
          <b>"Only free crews count."</b>
          " One that's on a call, at a hospital, restocking or on a break covers nobody."
        </li>
        <li>
          <b>"Urgency comes first."</b>
          " A crew on its way to a call is diverted only to a more urgent one, and the first call's clock keeps running."
        </li>
        <li>
          <b>"Send a nearer crew."</b>
          " A notice offers one that would reach a call over two minutes sooner, and stops the clock once for that call. "
          "It's free, or on its way to a less urgent call, which then takes its turn in the queue. "
          "The notice says how much later or sooner that call would be reached. "
          "Send gives it the call, and the crew that it relieves stands down, free where it is."
        </li>
        <li>
          <b>"Moves can cost breaks."</b>
          " Each crew is owed two. It has to be parked for five minutes to start one, and loses it if it can't start within 45. "
          "Its row says when the next would start, or by when it has to."
        </li>
        <li>
          <b>"Start a break, or hold it."</b>
          " From 30 minutes before one is due, the cup beside its crew has the orders. "
          "Start now rests a free crew where it is for 15 minutes, and costs the residents whom only it covers. "
          "Hold keeps the break back until the last moment, when it's lost unless the crew has been parked for five. "
          "Release undoes that."
        </li>
        <li>
          <b>"Costly breaks get a notice."</b>
          " It comes five minutes ahead if the cost is 8,000 or more, and stops the clock once, as a big move does."
        </li>
        <li>
          <b>"Then review."</b>
          " See the gaps and the breaks lost and taken, and how the same day would have gone with other moves."
        </li>
      </ul>
      <p>
        "To read about a place, point at it. Or Tab to the ring on the map, and move it with the arrow keys."
      </p>
      <shortcuts.Sheet commands={commands}/>
      <footer><button class="primary" on.click={@is_open = false}>"Close"</button></footer>
    </dialog.Dialog>
  }
}
