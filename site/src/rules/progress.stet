// What the player has done so far in one castle, which is kept between visits.
import json { Json }
import ./castles { Castle }
import ./delivery { Delivery }
import ./matching { have_same_relationships }
import ./pegboard { Pegboard }
import ./rigging { Part }
import ./tackle { Pull, Tackle }

pub table Cheese | label: Str {
  delivered      | "Milk delivered"
  unaided        | "Solved unaided"
  dry            | "Not a drop spilled"
}

pub type CheeseCount = Int where 0 <= it <= 3

pub type Progress {
  // The newest pull is first. Its results aren't kept, since they follow from the castle.
  pub readonly notebook: List<Pull> = [],
  pub readonly board: Pegboard = Pegboard(),
  pub readonly is_accepted: Bool = false,
  pub readonly has_peeked: Bool = false,
  // Whether the mice have had to find a pull that shows a mistake.
  pub readonly was_corrected: Bool = false,
  pub readonly has_spilled: Bool = false,
  // The most cheeses that any visit has won here.
  pub readonly cheeses: CheeseCount = 0,
}
  // Cheese is only won by finishing a delivery, and is never taken away.
  claim every method except [record] { @cheeses == old @cheeses }
  claim every method { @cheeses >= old @cheeses }

  // Only starting afresh forgives a peek, a pull from the mice or a spill, or locks the last step.
  claim every method except [start_afresh] {
    (@has_peeked or not old @has_peeked)
      and (@was_corrected or not old @was_corrected)
      and (@has_spilled or not old @has_spilled)
      and (@is_accepted or not old @is_accepted)
  }

  // Nothing else touches the player's cords.
  claim every method except [rebuild, start_afresh] { @board == old @board }

  // A line only leaves the notebook for one with the same handle and clamps.
  claim every method except [start_afresh] {
    every earlier in old @notebook {
      @notebook.any(kept => kept.handle == earlier.handle and kept.clamps == earlier.clamps)
    }
  }

  // Only the mice's check can accept a rigging.
  claim every method except [submit] { old @is_accepted or not @is_accepted }

pub Progress is Json

pub fn Progress.new() -> Progress {
  claim result.is_fresh() and result.cheeses == 0

  Progress {}
}

spec fn Progress.is_fresh(self) -> Bool {
  @notebook.is_empty()
    and @board.cords.is_empty()
    and not (@is_accepted or @has_peeked or @was_corrected or @has_spilled)
}

// Pulls that differ only in distance teach the same thing.
pub fn is_same_experiment(one: Pull, other: Pull) -> Bool {
  one.handle == other.handle and one.clamps == other.clamps
}

pub fn Progress.note(edit self, pull: Pull) {
  claim identical(self, Progress { ..old self, notebook: @notebook })
  claim @notebook.first() == pull

  // No line is made up, and the one that this pull replaces is gone.
  claim every line in @notebook[1..] {
    (old @notebook).has(line) and (line.handle != pull.handle or line.clamps != pull.clamps)
  }

  @notebook.retain(earlier => not is_same_experiment(earlier, pull))
  @notebook.insert(0, pull)
}

// Counts the notebook's pulls that have a different result on the pegboard.
pub fn Progress.disagreements(self, castle: Castle) -> Int {
  claim result == @notebook.count(pull => not matching.agree_on(pull, castle.cords, @board.cords))

  // A pegboard that's right is never marked wrong.
  claim if have_same_relationships(castle.cords, @board.cords) { result == 0 }

  @notebook.count(pull => not matching.agree_on(pull, castle.cords, @board.cords))
}

// Whether another tab has changed the pegboard since the player saw it. A change could then erase
// that tab's cords, and a check could cost a cheese, so both are refused.
fn Progress.has_changed_since(self, seen: Pegboard) -> Bool { @board != seen }

// Replaces the pegboard, unless it's no longer the one that the player saw.
pub fn Progress.rebuild(edit self, seen: Pegboard, next: Pegboard) -> Bool {
  claim result == (old @board == seen)
  claim identical(self, Progress { ..old self, board: if result { next } else { old @board } })

  if @has_changed_since(seen) { return false }
  @board = next
  true
}

pub type Verdict = accepted | contradicts_notebook | shown_wrong(pull: Pull, costs_cheese: Bool)

// Judges the pegboard, unless it's no longer the one that the player saw. If it's wrong and the
// notebook doesn't show that yet, the mice add a pull that does.
pub fn Progress.submit(edit self, seen: Pegboard, castle: Castle) -> Verdict? {
  claim (result is none) == (old @board != seen)
  claim if result is none { identical(self, old self) }
  claim if result is some(verdict) {
    (verdict == :accepted) == have_same_relationships(castle.cords, old @board.cords)
  }

  claim @is_accepted == (old @is_accepted or result == :accepted)
  claim identical(@board, old @board)
  claim @has_peeked == old @has_peeked and @has_spilled == old @has_spilled

  // The mice only add a pull when the notebook didn't show the mistake, and only that counts as
  // help.
  claim if result is some(verdict) {
    (verdict == :contradicts_notebook) == (old @disagreements(castle) > 0)
  }

  claim if result is some(:shown_wrong(pull, _)) {
    @notebook.first() == pull
  } else {
    @notebook == old @notebook
  }

  claim @was_corrected
    == (old @was_corrected or (result is some(:shown_wrong(_, _)) and not old @is_accepted))

  // The verdict names a cost just when this check lost the cheese. A pull from the mice does that
  // just when the cheese was said to be at stake.
  claim (result is some(:shown_wrong(_, true)))
    == (old @has_earned(:unaided) and not @has_earned(:unaided))
  claim if result is some(:shown_wrong(_, costs_cheese)) {
    costs_cheese == old @is_cheese_at_stake()
  }

  if @has_changed_since(seen) { return none }
  if matching.is_match(castle.cords, @board.cords) {
    @is_accepted = true
    return :accepted
  }

  if @disagreements(castle) > 0 { return :contradicts_notebook }
  telling = matching.telling_pull(castle.parts(), castle.cords, @board.cords)
    else panic("a castle's pulls settle all of its relationships")
  pull = Tackle(castle.cords).shortened(Pull { ..telling, notches: 4 })
  @note(pull)
  costs_cheese = @is_cheese_at_stake()
  if not @is_accepted { @was_corrected = true }
  :shown_wrong(pull, costs_cheese)
}

// Whether the cheese for solving it unaided can still be lost on this visit.
pub fn Progress.is_cheese_at_stake(self) -> Bool { not @is_accepted and @has_earned(:unaided) }

pub fn Progress.peek(edit self) {
  claim identical(self, Progress {
    ..old self,
    has_peeked: old @has_peeked or not old @is_accepted,
  })

  if not @is_accepted { @has_peeked = true }
}

pub fn Progress.is_box_open(self) -> Bool {
  claim result == (@is_accepted or @has_peeked)

  // Nobody sees the answer before they've found it, and still counts as unaided.
  claim if result and not @is_accepted { not @has_earned(:unaided) }

  @is_accepted or @has_peeked
}

// Whether a delivery that's finished now wins this cheese.
pub fn Progress.has_earned(self, cheese: Cheese) -> Bool {
  claim result
    == not ((cheese == :unaided and (@has_peeked or @was_corrected))
      or (cheese == :dry and @has_spilled))

  match cheese {
    :delivered => true
    :unaided => not @has_peeked and not @was_corrected
    :dry => not @has_spilled
  }
}

pub fn Progress.record(edit self, delivery: Delivery) {
  claim if @cheeses != old @cheeses { @is_accepted and delivery.is_done() }
  claim identical(self, Progress { ..old self, has_spilled: @has_spilled, cheeses: @cheeses })
  claim @has_spilled == (old @has_spilled or delivery.is_spilled)

  // Finishing wins three, less one for any help and one for any spill. The best visit counts.
  claim if @is_accepted and delivery.is_done() {
    for_help = if @has_peeked or @was_corrected { 1 } else { 0 }
    for_spills = if @has_spilled { 1 } else { 0 }
    @cheeses == max(old @cheeses, 3 - for_help - for_spills)
  }

  if delivery.is_spilled { @has_spilled = true }
  if @is_accepted and delivery.is_done() {
    @cheeses = max(@cheeses, Cheese.all.count(cheese => @has_earned(cheese)))
  }
}

// Closes the box and clears the notebook and the pegboard. Cheese that's been won is kept.
pub fn Progress.start_afresh(edit self) {
  claim @is_fresh() and @cheeses == old @cheeses

  self = Progress { cheeses: @cheeses }
}

// Whether every cord is tied to these parts, and every pull is one that could be made with them.
pub fn Progress.uses_only(self, parts: [Part]) -> Bool {
  @board.cords.all(cord => cord.uses_only(parts)) and @notebook.all(pull => pull.uses_only(parts))
}

pub fn Progress.limited_to(self, parts: [Part]) -> Progress {
  claim result.uses_only(parts)
  claim identical(result, Progress { ..self, notebook: result.notebook, board: result.board })
  claim every pull in @notebook { result.notebook.has(pull) == pull.uses_only(parts) }
  claim every cord in @board.cords { result.board.cords.has(cord) == cord.uses_only(parts) }

  Progress {
    ..self,
    notebook: @notebook.filter(pull => pull.uses_only(parts)),
    board: Pegboard.of(@board.cords.filter(cord => cord.uses_only(parts)))
      else panic("fewer cords always fit"),
  }
}
