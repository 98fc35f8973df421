// A castle's button, which shows its number and its cheeses.
import ./game
import ./rules/castle_id { CastleId }

pub view Tower(castle: CastleId, number: Int, name: Str, ...button) {
  live cheeses = game.campaign.progress(castle).cheeses

  <button
    class="plain tower"
    title="{name}, with {@cheeses} of 3 cheeses"
    aria-current={castle == game.open_id}
    ...
  >
    "{number}"
    <span class="windows">
      for window in 1..=3 { <i class.lit={window <= @cheeses}></i> }
    </span>
  </button>
}
