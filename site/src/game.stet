// Which castle is being played, and the progress that's saved.
import storage
import ./rules/castles { CastleIndex }
import ./rules/delivery { Delivery }
import ./rules/pegboard { Pegboard }
import ./rules/progress { Campaign, Verdict }
import ./rules/tackle { Pull }

pub table Step | label: Str {
  measure      | "1. Measure"
  rebuild      | "2. Rebuild"
  deliver      | "3. Lower the door"
}

live saved = storage.slot("drawbridge", Campaign {}, from_text: Campaign.read)
pub live campaign = @saved.value

// This is read from storage just once, so that two tabs can be in different castles.
pub var castle_index: CastleIndex = @campaign.last_played
pub var step = Step.measure

pub live castle = castles.all[@castle_index]
pub live parts = @castle.parts()
pub live progress = @campaign.progress(@castle_index)

// The mice can only show what's wrong with cords on the castle's own parts.
tested claim @progress.uses_only(@parts)

// The cords that are in the picture, or behind the box.
pub live cords = if @step == :rebuild { @progress.board.cords } else { @castle.cords }

pub fn open_step(next: Step) { @step = next }

pub fn open_castle(index: CastleIndex) {
  @castle_index = index
  @saved.change(it => it.last_played = index)
}

pub fn note(pull: Pull) {
  index = @castle_index
  @saved.change(it => it.in_castle(index).note(pull))
}

// Returns false if another tab has changed the pegboard unseen. Its cords are then shown instead.
pub fn set_board(board: Pegboard) -> Bool {
  (index, seen) = (@castle_index, copy @progress.board)
  @saved.change(it => it.in_castle(index).rebuild(seen, board))
}

// Returns none in the same case, since a wrong check can cost a cheese.
pub fn submit() -> Verdict? {
  (index, seen) = (@castle_index, copy @progress.board)
  @saved.change(it => {
    if it.progress(index).board != seen { return none }
    some(it.in_castle(index).submit(castles.all[index]))
  })
}

pub fn peek() {
  index = @castle_index
  @saved.change(it => it.in_castle(index).peek())
}

pub fn record(delivery: Delivery) {
  index = @castle_index
  @saved.change(it => it.in_castle(index).record(delivery))
}

pub fn start_afresh() {
  index = @castle_index
  @saved.change(it => it.in_castle(index).start_afresh())
}
