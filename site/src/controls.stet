// The keyboard's shortcuts, the buttons over the storm, and the help.
import icons { Icon }
import shading { vec2 }
import widgets/dialog
import widgets/shortcuts { Command }
import widgets/tooltips
import ./session

type Action =
  | up
  | down
  | west
  | east
  | follow
  | fetch
  | fetch_west
  | fetch_east
  | inner_ring
  | outer_ring
  | replay
  | pause
  | help

const commands: List<Command<Action>> = [
  Command { id: :up, label: "Raise the core", keys: "up" },
  Command { id: :down, label: "Lower the core", keys: "down" },
  Command { id: :west, label: "Move the core left", keys: "left" },
  Command { id: :east, label: "Move the core right", keys: "right" },
  Command { id: :follow, label: "Follow the stone nearest the core, or stop", keys: "f" },
  Command { id: :fetch, label: "Cut the largest stone on the ground", keys: "c" },
  Command { id: :fetch_west, label: "Send her to the next stone on the left", keys: "," },
  Command { id: :fetch_east, label: "Send her to the next stone on the right", keys: "." },
  Command { id: :inner_ring, label: "Read the next ring inward", keys: "[" },
  Command { id: :outer_ring, label: "Read the next ring outward", keys: "]" },
  Command { id: :replay, label: "Let go of the ring", keys: "escape" },
  Command { id: :pause, label: "Pause or resume the storm", keys: "p" },
  Command { id: :help, label: "Show this help", keys: "?" },
]

var listener = shortcuts.Listener()
var shows_help = false

pub fn press_key(event: KeyEvent) {
  chosen = @listener.press(event, commands) else return
  match chosen {
    :up => session.send(:nudge(vec2(0, 1)))
    :down => session.send(:nudge(vec2(0, -1)))
    :west => session.send(:nudge(vec2(-1, 0)))
    :east => session.send(:nudge(vec2(1, 0)))
    :follow => session.send(:toggle_follow)
    :fetch => session.send(:fetch_largest)
    :fetch_west => session.send(:fetch_next(:west))
    :fetch_east => session.send(:fetch_next(:east))
    :inner_ring => read_ring(-1)
    :outer_ring => read_ring(1)
    :replay => session.send(:point_away)
    :pause => session.send(:toggle_pause)
    :help => @shows_help = true
  }
}

// A key can't rest on a ring as a pointer can, so it holds the ring until it's told to let go.
fn read_ring(turns: Int) {
  session.send(:turn_rings(turns))
  session.send(:hold_ring)
}

pub view Controls(is_paused: Bool, is_following: Bool) {
  live pause_label = if is_paused { "Resume" } else { "Pause" }

  <div id="controls">
    <button
      class="ghost icon"
      aria-label="Follow"
      aria-pressed={is_following}
      data-tip={if is_following { "Stop following" } else { "Follow a stone" }}
      data-tip-keys="F"
      on.click={session.send(:toggle_follow)}
    >
      <Icon name={icons.focus}/>
    </button>
    <button
      class="ghost icon"
      aria-label={@pause_label}
      data-tip={@pause_label}
      data-tip-keys="P"
      on.click={session.send(:toggle_pause)}
    >
      <Icon name={if is_paused { icons.play } else { icons.pause }}/>
    </button>
    <button
      class="ghost icon"
      aria-label="Help"
      data-tip="Help"
      data-tip-keys="?"
      on.click={@shows_help = true}
    >
      <Icon name={icons.circle_question_mark}/>
    </button>
    if @shows_help { <Help on.close={@shows_help = false}/> }
    <tooltips.Tooltips/>
  </div>
}

view Help(on.close) {
  <dialog.Dialog aria-label="How to grow hail" on.close={on.close()}>
    <h2 tabindex="-1" autofocus>"How to grow hail"</h2>
    <ul>
      <li>
        "Hold the core to make it blow harder. A stronger updraft keeps heavier stones aloft."
      </li>
      <li>"Move it gently. Slide it under a falling stone to send that one round again."</li>
      <li>
        "A high core makes white ice, and a low one clear ice. For rings, hold it at the white-ice "
        "line."
      </li>
      <li>
        "Follow picks the stone nearest the core, or you can pause and press any flying stone. Keep "
        "the core with it, and watch it grow on the bench. When it lands, she cuts it open and marks "
        "it on the tray."
      </li>
      <li>"Let go, and the big ones fall. Press a stone on the ground to have it cut open."</li>
      <li>"Point at a ring, or drag along the chart, to see where that ice formed."</li>
      <li>"This browser keeps the tray, so its stones will be there when you come back."</li>
    </ul>
    <shortcuts.Sheet commands={commands}/>
    <footer><button class="primary" on.click={on.close()}>"Back to the storm"</button></footer>
  </dialog.Dialog>
}
