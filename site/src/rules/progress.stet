// What the player has done so far, which is kept between visits.
import json { Json }
import ./castles { CastleIndex }
import ./pegboard { Pegboard }
import ./tackle { Pull }

// The progress in one castle.
pub type Progress {
  // The newest pull is first. Its results aren't kept, since they follow from the castle.
  pub readonly notebook: List<Pull> = [],
  pub board: Pegboard = Pegboard(),
}

pub Progress is Json

pub fn Progress.new() -> Progress { Progress {} }

// Pulls that differ only in distance teach the same thing.
pub fn is_same_experiment(one: Pull, other: Pull) -> Bool {
  one.handle == other.handle and one.clamps == other.clamps
}

pub fn Progress.note(edit self, pull: Pull) {
  claim @notebook.first() == pull
  claim every earlier in old @notebook { @notebook.any(kept => is_same_experiment(kept, earlier)) }

  @notebook.retain(earlier => not is_same_experiment(earlier, pull))
  @notebook.insert(0, pull)
}

pub data Campaign { last_played: CastleIndex = 0, castles: Map<CastleIndex, Progress> = Map() }
pub Campaign is Json

pub fn Campaign.progress(self, index: CastleIndex) -> Progress {
  @castles.get(index) else Progress()
}

pub fn Campaign.in_castle(edit self, index: CastleIndex) -> edit Progress {
  @castles.get_or_insert(index, Progress())
}
