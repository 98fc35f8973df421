// Which castle is being played, and the progress that's saved.
import storage
import ./rules/campaign { Campaign }
import ./rules/castle_id { CastleId }
import ./rules/delivery { Delivery }
import ./rules/pegboard { Pegboard }
import ./rules/progress { Progress, Verdict }
import ./rules/tackle { Pull }

pub table Step | label: Str {
  measure      | "1. Measure"
  rebuild      | "2. Rebuild"
  deliver      | "3. Lower the door"
}

live saved = storage.slot("drawbridge", Campaign {}, from_text: Campaign.read)
pub live campaign = @saved.value

// This is read from storage just once, so that two tabs can be in different castles.
pub var open_id = @campaign.last_opened()
pub var step = Step.measure

pub live castle = @open_id.castle()
pub live parts = @castle.parts()
pub live progress = @campaign.progress(@open_id)

// The mice can only show what's wrong with cords on the castle's own parts.
tested claim @progress.uses_only(@parts)

// The cords that are in the picture, or behind the box.
pub live cords = if @step == :rebuild { @progress.board.cords } else { @castle.cords }

pub fn open_step(next: Step) { @step = next }

pub fn open_castle(id: CastleId) {
  @open_id = id
  @saved.change(it => it.open(id))
}

// Changes the open castle's progress in the newest save. The change runs again if another tab saves
// meanwhile, so it can't read a var, and whatever it needs from one goes in a local first.
fn play<R: Owned>(act: pure fn(edit Progress) -> R) -> R {
  id = @open_id
  @saved.change(it => it.play(id, act))
}

pub fn note(pull: Pull) { play(here => here.note(pull)) }
pub fn peek() { play(here => here.peek()) }
pub fn record(delivery: Delivery) { play(here => here.record(delivery)) }
pub fn start_afresh() { play(here => here.start_afresh()) }

// Returns false if another tab has changed the pegboard unseen. Its cords are then shown instead.
pub fn set_board(board: Pegboard) -> Bool {
  seen = copy @progress.board
  play(here => here.rebuild(seen, board))
}

// Returns none in the same case.
pub fn submit() -> Verdict? {
  (seen, open) = (copy @progress.board, copy @castle)
  play(here => here.submit(seen, open))
}
