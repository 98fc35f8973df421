// What the player has done so far, which is kept between visits.
import json { Json }
import ./castles { Castle, CastleIndex, castle_count }
import ./delivery { Delivery }
import ./matching { have_same_relationships }
import ./pegboard { Pegboard }
import ./tackle { Pull, Tackle }

pub table Cheese | label: Str {
  delivered      | "Milk delivered"
  unaided        | "Solved unaided"
  dry            | "Not a drop spilled"
}

pub type CheeseCount = Int where 0 <= it <= 3

// The progress in one castle.
pub type Progress {
  // The newest pull is first. Its results aren't kept, since they follow from the castle.
  pub readonly notebook: List<Pull> = [],
  pub board: Pegboard = Pegboard(),
  pub readonly is_accepted: Bool = false,
  pub readonly has_peeked: Bool = false,
  // Whether the mice have had to find a pull that shows a mistake.
  pub readonly was_corrected: Bool = false,
  pub readonly has_spilled: Bool = false,
  // The most cheeses that any visit has won here.
  pub readonly cheeses: CheeseCount = 0,
}

pub Progress is Json

pub fn Progress.new() -> Progress { Progress {} }

// Pulls that differ only in distance teach the same thing.
pub fn is_same_experiment(one: Pull, other: Pull) -> Bool {
  one.handle == other.handle and one.clamps == other.clamps
}

pub fn Progress.note(edit self, pull: Pull) {
  claim identical(self, Progress { ..old self, notebook: @notebook })
  claim @notebook.first() == pull
  claim every earlier in old @notebook { @notebook.any(kept => is_same_experiment(kept, earlier)) }

  @notebook.retain(earlier => not is_same_experiment(earlier, pull))
  @notebook.insert(0, pull)
}

// Counts the notebook's pulls that have a different result on the pegboard.
pub fn Progress.disagreements(self, castle: Castle) -> Int {
  // A pegboard that's right is never marked wrong.
  claim if have_same_relationships(castle.cords, @board.cords) { result == 0 }

  @notebook.count(pull => not matching.agree_on(pull, castle.cords, @board.cords))
}

pub type Verdict = accepted | contradicts_notebook | shown_wrong(Pull)

// Judges the pegboard. If it's wrong and the notebook doesn't show that yet, the mice add a pull
// that does.
pub fn Progress.submit(edit self, castle: Castle) -> Verdict {
  claim (result == :accepted) == have_same_relationships(castle.cords, old @board.cords)
  claim @is_accepted == (old @is_accepted or result == :accepted)
  claim identical(@board, old @board)

  if matching.is_match(castle.cords, @board.cords) {
    @is_accepted = true
    return :accepted
  }

  if @disagreements(castle) > 0 { return :contradicts_notebook }
  telling = matching.telling_pull(castle.parts(), castle.cords, @board.cords)
    else panic("a castle's pulls settle all of its relationships")
  pull = Tackle(castle.cords).shortened(Pull { ..telling, notches: 4 })
  @note(pull)
  if not @is_accepted { @was_corrected = true }
  :shown_wrong(pull)
}

pub fn Progress.peek(edit self) {
  if not @is_accepted { @has_peeked = true }
}

pub fn Progress.is_box_open(self) -> Bool { @is_accepted or @has_peeked }

// Whether a delivery that's finished now wins this cheese.
pub fn Progress.has_earned(self, cheese: Cheese) -> Bool {
  match cheese {
    :delivered => true
    :unaided => not @has_peeked and not @was_corrected
    :dry => not @has_spilled
  }
}

pub fn Progress.record(edit self, delivery: Delivery) {
  claim @cheeses >= old @cheeses
  claim if @cheeses != old @cheeses { @is_accepted and delivery.is_done() }

  if delivery.is_spilled { @has_spilled = true }
  if @is_accepted and delivery.is_done() {
    @cheeses = max(@cheeses, Cheese.all.count(cheese => @has_earned(cheese)))
  }
}

// Closes the box and clears the notebook and the pegboard. Cheese that's been won is kept.
pub fn Progress.start_afresh(edit self) { self = Progress { cheeses: @cheeses } }

pub data Campaign { last_played: CastleIndex = 0, castles: Map<CastleIndex, Progress> = Map() }
pub Campaign is Json

pub fn Campaign.progress(self, index: CastleIndex) -> Progress {
  @castles.get(index) else Progress()
}

pub fn Campaign.in_castle(edit self, index: CastleIndex) -> edit Progress {
  @castles.get_or_insert(index, Progress())
}

pub fn Campaign.cheese_count(self) -> Int { @castles.values().sum(progress => progress.cheeses) }

pub fn Campaign.is_complete(self) -> Bool {
  @castles.count((_, progress) => progress.cheeses > 0) == castle_count
}
