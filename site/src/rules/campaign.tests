import ./helpers { Sketch, Tug }
import ./notation { rig }
import ./pegboard
import ./progress { check, progress_with }
import ./rigging { Cord }

test "the ten are finished when each of them has given up some cheese" {
  var campaign = Campaign {}
  for index in 0..castle_count { campaign.castles[index] = Progress() }
  for index in 0..castle_count {
    expect not campaign.has_finished_the_ten()
    campaign.castles[index] = progress_with(cheeses: if index == 4 { 1 } else { 3 })
  }

  expect campaign.has_finished_the_ten() and campaign.cheeses_in_the_ten() == 28
}

test "the ten and the mysteries are counted apart" {
  var campaign = Campaign {}
  for number in mysteries.numbers {
    campaign.in_castle(:mystery(number)) = progress_with(cheeses: 3)
  }

  for index in 0..9 {
    campaign.in_castle(:named(index)) = progress_with(cheeses: 2)
  }

  expect campaign.cheeses_in_the_mysteries() == 300 and campaign.cheeses_in_the_ten() == 18
  expect not campaign.has_finished_the_ten()
}

test "whatever a save leaves out is read as a fresh game's" {
  expect Campaign.read("\{}") == Campaign {}
  sparse =
    `{"mysteries":[[7,{"board":{"cords":[{"from":"nail","to":{"part":"a"}}]}}],[9,{"cheeses":1}]]}`
  var campaign = Campaign {}
  campaign.in_castle(:mystery(7)) = progress_with(cords: rig("nail a"))
  campaign.in_castle(:mystery(9)) = progress_with(cheeses: 1)
  expect Campaign.read(sparse) == campaign
}

test "whatever pegboard and notebook were saved, a wrong rigging is shown to be wrong" (
  id: CastleId,
  sketch: Sketch,
  tugs: [Tug; 2],
  adds_to_answer: Bool,
) {
  castle = id.castle()
  cords = if adds_to_answer {
    // If the answer uses every cord, the extra one takes the place of its last.
    castle.cords[..min(castle.cords.size, pegboard.max_cords - 1)]
      + [Cord { ..sketch.cords()[0], wheels: [] }]
  } else {
    sketch.cords()
  }

  var campaign = Campaign {}
  campaign.in_castle(id) = progress_with(notebook: tugs.map(tug => tug.pull()), cords: cords)
  loaded = Campaign.read(json.encode(campaign)) else panic("what was saved can be read")
  var progress = loaded.progress(id)
  verdict = check(edit progress, castle)
  expect (verdict == :accepted) == (progress.disagreements(castle) == 0)
}
