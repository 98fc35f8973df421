// Moving between castles. Whatever was in hand is put down on the way.
import ./animation
import ./dragging
import ./game
import ./pulling
import ./rules/castles { CastleIndex }

pub fn go_to_castle(index: CastleIndex) {
  game.open_castle(index)
  dragging.cancel()
  pulling.reset()
  animation.rewind()
}

pub view CastlePicker() {
  <nav aria-label="Castles">
    for index, castle in castles.all key index {
      <button
        class="plain"
        aria-label="Castle {index + 1}: {castle.name}"
        aria-current={index == game.castle_index}
        on.click={go_to_castle(index)}
      >
        "{index + 1}"
      </button>
    }
  </nav>
}
