// Building on the pegboard: the cord in hand, and the changes that can be undone.
import extra/undo
import ./animation
import ./game
import ./pulling
import ./rules/pegboard { LooseCord, Pegboard, Refusal, Spot }
import ./rules/progress { Verdict }
import ./strokes

pub var in_hand: LooseCord? = none
pub var refusal: Refusal? = none
pub var verdict: Verdict? = none
pub var history = undo.History<Pegboard>.new()

// The pegboard that the history and the verdict are about.
var known_board = game.progress.board

// A cord is only held on the pegboard, and only by a part that the open castle has.
tested claim if @in_hand is some(loose) {
  game.step == :rebuild and if loose.from is :part(part) { game.parts.has(part) }
}

// When another tab builds, an undo would erase its work, and a pull would be of the old cords.
task follow_other_tabs {
  run while game.progress.board != @known_board

  @known_board = game.progress.board
  @history.clear()
  if game.step == :rebuild { settle() }
}

// Starts a cord at this spot, or takes the one in hand there.
pub fn take_cord_to(spot: Spot) {
  settle()
  match game.progress.board.thread(@in_hand, spot) {
    :holding(loose) => @in_hand = loose
    :dropped => put_down()
    :tied(board) => change(board)
    :refused(reason) => @refusal = reason
  }
}

pub fn put_down() {
  @in_hand = none
  strokes.end()
  @refusal = none
  @verdict = none
}

pub fn submit() {
  put_down()
  @verdict = game.submit()
}

pub fn cut(cord_index: Int) { change(game.progress.board.without(cord_index)) }
pub fn clear() { change(Pegboard()) }

pub fn undo() {
  var board = copy game.progress.board
  if @history.undo(edit board) { save(board) }
}

pub fn redo() {
  var board = copy game.progress.board
  if @history.redo(edit board) { save(board) }
}

pub fn reset() {
  put_down()
  @history.clear()
}

fn change(board: Pegboard) {
  @history.record(game.progress.board)
  save(board)
}

fn save(board: Pegboard) {
  if not game.set_board(board) { return }
  @known_board = board
  put_down()
  settle()
}

// Cords are tied with everything at rest.
fn settle() {
  @verdict = none
  @refusal = none
  pulling.forget_last_pull()
  animation.rewind()
}
