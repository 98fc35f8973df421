import icons { Icon }
import widgets/dialog
import widgets/shortcuts { Command }
import widgets/toasts
import ./dragging
import ./game
import ./help { Help }
import ./navigation { CastlePicker }
import ./panel { Panel }
import ./stage { Stage }
import ./threading

type Shortcut = drop_what_is_held | undo | redo

const commands = [
  Command { id: Shortcut.drop_what_is_held, label: "Let go of a cord", keys: "escape" },
  Command { id: Shortcut.undo, label: "Undo on the pegboard", keys: "mod+z" },
  Command { id: Shortcut.redo, label: "Redo on the pegboard", keys: "mod+shift+z" },
]

fn run(shortcut: Shortcut) {
  match shortcut {
    :drop_what_is_held => {
      threading.put_down()
      dragging.cancel()
    }
    :undo => if game.step == :rebuild { threading.undo() }
    :redo => if game.step == :rebuild { threading.redo() }
  }
}

view Page() {
  var keys = shortcuts.Listener()
  var shows_help = false

  <div
    class="page"
    on.keydown={if @keys.press(event, commands) is some(shortcut) { run(shortcut) }}
  >
    <header>
      <h1>"The Fridge Door Drawbridge"</h1>
      <div class="tools">
        <button class="ghost" aria-label="How to play" on.click={@shows_help = true}>
          <Icon name={icons.circle_question_mark}/><span class="wide-only">"How to play"</span>
        </button>
      </div>
      <CastlePicker/>
    </header>
    <main>
      <div class="frame"><Stage/></div>
      <Panel key={game.open_id}/>
    </main>
    if @shows_help {
      <Help commands={commands} on.close={@shows_help = false}/>
    }
    <dialog.ConfirmDialog/>
    <toasts.ToastList/>
  </div>
}
