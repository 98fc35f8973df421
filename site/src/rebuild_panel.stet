// What's beside the picture while the player works on the pegboard.
import icons { Icon }
import ./game
import ./navigation
import ./rules/wording
import ./threading

live advice: Text = if threading.refusal is some(reason) {
  wording.refusal(reason)
} else if threading.verdict is some(verdict) {
  wording.verdict(verdict)
} else if threading.in_hand is some(loose) {
  "Tied to {wording.knot(loose.from)}. Pass it under any wheels, then tie it off at an eyelet, a hook or the beam."
} else {
  "Build a rigging that behaves like the castle's. To start a cord, click an eyelet, a hook or the beam."
}

live is_refused = threading.refusal is not none
  or threading.verdict is some(:contradicts_notebook | :shown_wrong(_, _))

fn go_on() {
  if threading.verdict == :accepted { navigation.go_to_step(:deliver) } else { threading.submit() }
}

pub view RebuildPanel() {
  <p
    class="advice"
    class.refused={@is_refused}
    class.accepted={threading.verdict == :accepted}
    role="status"
  >
    {@advice}
  </p>
  <ul aria-label="Your cords" tabindex="-1">
    for index, cord in game.cords key index {
      <li class="cord-{index + 1}">
        <span>{wording.cord(cord)}</span>
        <button
          class="ghost icon small"
          aria-label="Cut cord {index + 1}"
          title="Cut this cord"
          on.click={threading.cut(index)}
        >
          <Icon name={icons.scissors}/>
        </button>
      </li>
    }
  </ul>
  <div class="row">
    <button
      class="ghost icon"
      aria-label="Undo"
      title="Undo"
      disabled={not threading.history.can_undo()}
      on.click={threading.undo()}
    >
      <Icon name={icons.undo_2}/>
    </button>
    <button
      class="ghost icon"
      aria-label="Redo"
      title="Redo"
      disabled={not threading.history.can_redo()}
      on.click={threading.redo()}
    >
      <Icon name={icons.redo_2}/>
    </button>
    if threading.in_hand is none {
      <button class="ghost" disabled={game.cords.is_empty()} on.click={threading.clear()}>
        "Cut all"
      </button>
    } else {
      <button on.click={threading.put_down()}>"Drop this cord"</button>
    }
    <button
      class="primary end"
      aria-describedby={if game.progress.is_cheese_at_stake() { "price" } else { none }}
      disabled={game.cords.is_empty()}
      on.click={go_on()}
    >
      if threading.verdict == :accepted { "Open the box" } else { "Check my rigging" }
    </button>
  </div>
  if game.progress.is_cheese_at_stake() {
    <p id="price" class="price">
      "If your rigging is wrong and your notebook doesn't show it, the mice add a pull. That costs a cheese."
    </p>
  }
}
