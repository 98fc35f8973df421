import ./helpers { Sketch, Tug }
import ./notation { rig }
import ./rigging { Cord, Knot, Pulley }

fn build(edit progress: Progress, cords: Str) {
  progress.board = Pegboard.of(rig(cords)) else panic("that doesn't fit")
}

fn finished_delivery() -> Delivery {
  var delivery = Delivery(castles.all[0].cords, castles.all[0].shelf)
  _ = delivery.pull(Pull { handle: :a, notches: -6 })
  _ = delivery.pull(Pull { handle: :b, notches: 4 })
  delivery
}

// Plays the first castle, with one wrong check on the way.
fn cheeses_after_a_wrong_check(notebook: [Pull]) -> Int {
  var progress = Progress()
  for pull in notebook { progress.note(pull) }
  build(edit progress, "a door")
  _ = progress.submit(castles.all[0])
  build(edit progress, "a door, b teaspoon, b ladle")
  _ = progress.submit(castles.all[0])
  progress.record(finished_delivery())
  progress.cheeses
}

test "a wrong check costs a cheese only if the mice had to find the pull that shows it" {
  expect cheeses_after_a_wrong_check([Pull { handle: :a, notches: 2 }]) == 2
  expect cheeses_after_a_wrong_check([Pull { handle: :b, notches: 2 }]) == 3
}

test "tinkering after a rigging is accepted costs nothing" {
  var progress = Progress()
  build(edit progress, "a door, b teaspoon, b ladle")
  expect progress.submit(castles.all[0]) == :accepted
  build(edit progress, "a ladle")
  expect progress.submit(castles.all[0]) is :shown_wrong(_, false)
  progress.peek()
  progress.record(finished_delivery())
  expect progress.cheeses == 3
}

test "a campaign is complete when every castle has given up some cheese" {
  var campaign = Campaign {}
  for index in 0..castle_count { campaign.castles[index] = Progress() }
  for index in 0..castle_count {
    expect not campaign.is_complete()
    campaign.castles[index] = Progress { cheeses: if index == 4 { 1 } else { 3 } }
  }

  expect campaign.is_complete() and campaign.cheese_count() == 28
}

test "the ten and the mysteries are counted apart" {
  var campaign = Campaign {}
  for number in mysteries.numbers { campaign.in_castle(:mystery(number)).cheeses = 3 }
  for index in 0..9 { campaign.in_castle(:named(index)).cheeses = 2 }
  expect campaign.mystery_cheese_count() == 300 and campaign.cheese_count() == 18
  expect not campaign.is_complete()
}

test "whatever a save leaves out is read as a fresh game's" {
  expect Campaign.read("\{}") == Campaign {}
  sparse =
    `{"mysteries":[[7,{"board":{"cords":[{"from":"nail","to":{"part":"a"}}]}}],[9,{"cheeses":1}]]}`
  var campaign = Campaign {}
  build(edit campaign.in_castle(:mystery(7)), "nail a")
  campaign.in_castle(:mystery(9)).cheeses = 1
  expect Campaign.read(sparse) == campaign
}

type Move = check_answer | check_guess | measure | peek | spill | finish | start_afresh

fn spilled_delivery() -> Delivery {
  var delivery = Delivery(rig("a teaspoon"), 0)
  _ = delivery.pull(Pull { handle: :a, notches: 1 })
  delivery
}

// The model looks back over the moves of the current visit, and keeps no flags.
fn cheeses_for(visit: [Move]) -> Int {
  solving = visit[..visit.find(:check_answer) else return 0]
  guessing = solving[..solving.find(:measure) else solving.size]
  had_help = solving.has(:peek) or guessing.has(:check_guess)
  [true, not had_help, not visit.has(:spill)].count(is_won => is_won)
}

test "any four moves, and then a delivery, win the cheese that the rules say" {
  (spilled, finished) = (spilled_delivery(), finished_delivery())
  for number in 0..Move.all.size.pow(4) {
    var progress = Progress(), visit = List<Move>(), best = 0
    moves = List.filled_by(4, turn => Move.all[number / Move.all.size.pow(turn) % Move.all.size])
    for move in moves + [Move.finish] {
      visit.push(move)
      match move {
        :check_answer => {
          build(edit progress, "a door, b teaspoon, b ladle")
          expect progress.submit(castles.all[0]) == :accepted
        }
        :check_guess => {
          build(edit progress, "a door")
          expect progress.submit(castles.all[0]) != :accepted
        }
        :measure => progress.note(Pull { handle: :b, notches: 2 })
        :peek => progress.peek()
        :spill => progress.record(spilled)
        :finish => {
          progress.record(finished)
          best = max(best, cheeses_for(visit))
        }
        :start_afresh => {
          progress.start_afresh()
          visit.clear()
        }
      }

      expect progress.cheeses == best
    }
  }
}

// Lists the castle's rigging with each cord in turn cut, or with one of its ends tied somewhere
// else.
fn near_misses(castle: Castle) -> List<List<Cord>> {
  knots = castle.parts().map(part => Knot.part(part))
    + Pulley.all.map(pulley => Knot.hook(pulley))
    + [Knot.nail]
  var misses = List<List<Cord>>()
  for i, cord in castle.cords {
    others = castle.cords[..i] + castle.cords[i + 1..]
    misses.push(others)
    for knot in knots {
      misses.push(others + [Cord { ..cord, from: knot }])
      misses.push(others + [Cord { ..cord, to: knot }])
    }
  }

  misses
}

test "the pull that the mice add shows up in red, for every near miss of every castle" {
  expect_near_misses_shown(castles.all[each(0..castle_count)])
}

test "the pull that the mice add shows up in red, for every near miss of every mystery" {
  expect_near_misses_shown(mysteries.castle(each(1..=mysteries.mystery_count)))
}

fn expect_near_misses_shown(castle: Castle) {
  for cords in near_misses(castle) {
    var progress = Progress { board: Pegboard.of(cords) else panic("that doesn't fit") }
    if progress.submit(castle) == :accepted {
      expect matching.telling_pull(castle.parts(), castle.cords, cords) is none
    } else {
      expect progress.disagreements(castle) == 1
      expect progress.submit(castle) == :contradicts_notebook
    }
  }
}

test "whatever pegboard and notebook were saved, a wrong rigging is shown to be wrong" (
  id: CastleId,
  sketch: Sketch,
  tugs: [Tug; 2],
  adds_to_answer: Bool,
) {
  castle = id.castle()
  cords = if adds_to_answer {
    // If the answer uses every cord, the extra one takes the place of its last.
    castle.cords[..min(castle.cords.size, pegboard.max_cords - 1)]
      + [Cord { ..sketch.cords()[0], wheels: [] }]
  } else {
    sketch.cords()
  }

  var campaign = Campaign {}
  campaign.in_castle(id) = Progress {
    notebook: tugs.map(tug => tug.pull()),
    board: Pegboard.of(cords) else panic("that doesn't fit"),
  }

  loaded = Campaign.read(json.encode(campaign)) else panic("what was saved can be read")
  var progress = loaded.progress(id)
  verdict = progress.submit(castle)
  expect (verdict == :accepted) == (progress.disagreements(castle) == 0)
}
