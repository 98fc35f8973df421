import ./helpers { every_castle }
import ./notation { rig }
import ./rigging { Cord, Knot, Pulley }

// Other files can't write a Progress's fields, so their tests make one here.
pub fn progress_with(
  notebook: [Pull] = [],
  cords: [Cord] = [],
  cheeses: CheeseCount = 0,
) -> Progress {
  Progress { notebook, board: Pegboard.of(cords) else panic("that doesn't fit"), cheeses }
}

fn build(edit progress: Progress, cords: Str) {
  progress.board = Pegboard.of(rig(cords)) else panic("that doesn't fit")
}

// Submits the pegboard as a player who's up to date would.
pub fn check(edit progress: Progress, castle: Castle) -> Verdict {
  seen = copy progress.board
  progress.submit(seen, castle) else panic("that's the pegboard that was seen")
}

fn finished_delivery() -> Delivery {
  var delivery = Delivery(castles.all[0].cords, castles.all[0].shelf)
  _ = delivery.pull(Pull { handle: :a, notches: -6 })
  _ = delivery.pull(Pull { handle: :b, notches: 4 })
  delivery
}

// Plays the first castle, with one wrong check on the way.
fn cheeses_after_a_wrong_check(notebook: [Pull]) -> Int {
  var progress = Progress()
  for pull in notebook { progress.note(pull) }
  build(edit progress, "a door")
  _ = check(edit progress, castles.all[0])
  build(edit progress, "a door, b teaspoon, b ladle")
  _ = check(edit progress, castles.all[0])
  progress.record(finished_delivery())
  progress.cheeses
}

test "a wrong check costs a cheese only if the mice had to find the pull that shows it" {
  expect cheeses_after_a_wrong_check([Pull { handle: :a, notches: 2 }]) == 2
  expect cheeses_after_a_wrong_check([Pull { handle: :b, notches: 2 }]) == 3
}

test "tinkering after a rigging is accepted costs nothing" {
  var progress = Progress()
  build(edit progress, "a door, b teaspoon, b ladle")
  expect check(edit progress, castles.all[0]) == :accepted
  build(edit progress, "a ladle")
  expect check(edit progress, castles.all[0]) is :shown_wrong(_, false)
  progress.peek()
  progress.record(finished_delivery())
  expect progress.cheeses == 3
}

type Move = check_answer | check_guess | measure | peek | spill | finish | start_afresh

fn spilled_delivery() -> Delivery {
  var delivery = Delivery(rig("a teaspoon"), 0)
  _ = delivery.pull(Pull { handle: :a, notches: 1 })
  delivery
}

// The model looks back over the moves of the current visit, and keeps no flags.
fn cheeses_for(visit: [Move]) -> Int {
  solving = visit[..visit.find(:check_answer) else return 0]
  guessing = solving[..solving.find(:measure) else solving.size]
  had_help = solving.has(:peek) or guessing.has(:check_guess)
  [true, not had_help, not visit.has(:spill)].count(is_won => is_won)
}

test "any four moves, and then a delivery, win the cheese that the rules say" {
  (spilled, finished) = (spilled_delivery(), finished_delivery())
  for number in 0..Move.all.size.pow(4) {
    var progress = Progress(), visit = List<Move>(), best = 0
    moves = List.filled_by(4, turn => Move.all[number / Move.all.size.pow(turn) % Move.all.size])
    for move in moves + [Move.finish] {
      visit.push(move)
      match move {
        :check_answer => {
          build(edit progress, "a door, b teaspoon, b ladle")
          expect check(edit progress, castles.all[0]) == :accepted
        }
        :check_guess => {
          build(edit progress, "a door")
          expect check(edit progress, castles.all[0]) != :accepted
        }
        :measure => progress.note(Pull { handle: :b, notches: 2 })
        :peek => progress.peek()
        :spill => progress.record(spilled)
        :finish => {
          progress.record(finished)
          best = max(best, cheeses_for(visit))
        }
        :start_afresh => {
          progress.start_afresh()
          visit.clear()
        }
      }

      expect progress.cheeses == best
    }
  }
}

// Lists the castle's rigging with each cord in turn cut, or with one of its ends tied somewhere
// else.
fn near_misses(castle: Castle) -> List<List<Cord>> {
  knots = castle.parts().map(part => Knot.part(part))
    + Pulley.all.map(pulley => Knot.hook(pulley))
    + [Knot.nail]
  var misses = List<List<Cord>>()
  for i, cord in castle.cords {
    others = castle.cords[..i] + castle.cords[i + 1..]
    misses.push(others)
    for knot in knots {
      misses.push(others + [Cord { ..cord, from: knot }])
      misses.push(others + [Cord { ..cord, to: knot }])
    }
  }

  misses
}

test "the pull that the mice add shows up in red, for every near miss of every castle" {
  castle = every_castle()[each(0..every_castle().size)].castle()
  for cords in near_misses(castle) {
    var progress = progress_with(cords: cords)
    if check(edit progress, castle) == :accepted {
      expect matching.telling_pull(castle.parts(), castle.cords, cords) is none
    } else {
      expect progress.disagreements(castle) == 1
      expect check(edit progress, castle) == :contradicts_notebook
    }
  }
}
