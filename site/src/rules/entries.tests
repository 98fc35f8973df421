import ./notation { rig }

// Writes a line for A, B, the door, the teaspoon and the ladle, with red figures in brackets.
fn line(pull: Pull, castle: Str, board: Str, numerals: Numerals) -> Text {
  entries = for_pull(pull, rig(castle), rig(board), numerals)
  [Part.a, :b, :door, :teaspoon, :ladle]
    .map(part => {
      entry = entries[part.index()]
      if entry.board is some(red) { "{entry.castle} [{red}]" } else { entry.castle }
    })
    .join(" ")
}

test "the pegboard has a figure wherever it differs, though the two round alike" {
  castle = "a door, a wheel1 nail, hook1 teaspoon, a wheel2 b, hook2 ladle"
  board = "a wheel2 door, a wheel1 b, teaspoon wheel3 ladle, ladle hook1, hook2 hook3"
  pull = Pull { handle: :b, notches: 1 }
  expect line(pull, castle, board, :fractions).ends_with(" ↑9/20 [↑5/11]")
  expect line(pull, castle, board, :decimals).ends_with(" ↑0.45 [↑0.45]")
}

test "a jam differs from any movement, and not from another jam" {
  numerals = each(Numerals.fractions, Numerals.decimals)
  pull = Pull { handle: :a, clamps: [:door], notches: 3 }
  expect line(pull, "a door", "a ladle", numerals) == "jam [↓3] 0 0 0 0 [↑3]"
  expect line(pull, "a ladle", "a door", numerals) == "↓3 [jam] 0 0 0 ↑3 [0]"
  expect line(pull, "a door", "a nail", numerals) == "jam 0 0 0 0"
}
