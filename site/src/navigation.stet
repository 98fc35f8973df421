// Moving between castles and steps. Whatever was in hand is put down on the way.
import widgets/dialog
import ./address
import ./animation
import ./dragging
import ./game { Step }
import ./mystery_list { MysteryList }
import ./pulling
import ./rules/castle_id { CastleId }
import ./rules/castles
import ./threading
import ./tower { Tower }

pub fn go_to_castle(id: CastleId) {
  game.open_castle(id)
  address.follow_the_castle()
  threading.reset()
  pulling.reset()
  go_to_step(:measure)
}

// The clamps stay on, so that the same pull can be tried on the castle and on the pegboard.
pub fn go_to_step(step: Step) {
  game.open_step(step)
  threading.put_down()
  dragging.cancel()
  pulling.forget_last_pull()
  animation.rewind()
}

// Another tab may have started this castle afresh.
task leave_a_locked_step {
  run while game.step == :deliver and not game.progress.is_accepted

  go_to_castle(game.open_id)
}

pub action ask_to_replay() {
  skip if running

  if await dialog.confirm(
    "Play this castle again?",
    detail: "Its notebook and pegboard will be cleared. You keep your cheese.",
    accept: "Start afresh",
  ) {
    game.start_afresh()
    go_to_castle(game.open_id)
  }
}

pub fn choose(id: CastleId) {
  if id != game.open_id { go_to_castle(id) }
}

pub view CastlePicker() {
  var shows_mysteries = false

  <nav aria-label="Castles">
    for index, castle in castles.all key index {
      <Tower
        castle={:named(index)}
        number={index + 1}
        name={castle.name}
        aria-label="Castle {index + 1}: {castle.name}"
        on.click={choose(:named(index))}
      />
    }
    <button
      class="mystery"
      class.primary={game.open_id is :mystery(_)}
      aria-haspopup="dialog"
      on.click={@shows_mysteries = true}
    >
      "Mystery"
    </button>
  </nav>
  if @shows_mysteries {
    <MysteryList
      on.pick={
        @shows_mysteries = false
        choose(:mystery(value))
      }
      on.close={@shows_mysteries = false}
    />
  }
}
