// Moving between castles and steps. Whatever was in hand is put down on the way.
import ./animation
import ./dragging
import ./game { Step }
import ./pulling
import ./rules/castles { CastleIndex }
import ./threading

pub fn go_to_castle(index: CastleIndex) {
  game.open_castle(index)
  threading.reset()
  pulling.reset()
  go_to_step(:measure)
}

// The clamps stay on, so that the same pull can be tried on the castle and on the pegboard.
pub fn go_to_step(step: Step) {
  game.open_step(step)
  threading.put_down()
  dragging.cancel()
  pulling.let_go()
  animation.rewind()
}

pub view CastlePicker() {
  <nav aria-label="Castles">
    for index, castle in castles.all key index {
      <button
        class="plain"
        aria-label="Castle {index + 1}: {castle.name}"
        aria-current={index == game.castle_index}
        on.click={go_to_castle(index)}
      >
        "{index + 1}"
      </button>
    }
  </nav>
}
