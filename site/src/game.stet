// Which castle is being played, and the progress that's saved.
import storage
import ./rules/castles { CastleIndex }
import ./rules/progress { Campaign }
import ./rules/tackle { Pull }

live saved = storage.slot("drawbridge", Campaign {})
pub live campaign = @saved.value

// This is read from storage just once, so that two tabs can be in different castles.
pub var castle_index: CastleIndex = @campaign.last_played

pub live castle = castles.all[@castle_index]
pub live parts = @castle.parts()
pub live progress = @campaign.progress(@castle_index)

pub fn open_castle(index: CastleIndex) {
  @castle_index = index
  @saved.change(it => it.last_played = index)
}

pub fn note(pull: Pull) {
  index = @castle_index
  @saved.change(it => it.in_castle(index).note(pull))
}
