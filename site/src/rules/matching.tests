import ./helpers { Sketch }
import ./notation { rig }

test "it doesn't matter which pulley is used, or which way a cord is threaded" {
  expect is_match(rig("a wheel1 nail, hook1 door"), rig("door hook3, nail wheel3 a"))
}

test "different cords can make the same relationships" {
  expect is_match(rig("a door, b door, b ladle"), rig("a door, a ladle, b ladle"))

  // One pulley doubles what the other has halved.
  expect is_match(rig("a door"), rig("a wheel1 nail, hook1 hook2, door wheel2 nail"))
}

test "a rigging that's looser or tighter isn't accepted" {
  expect not is_match(rig("a door, b ladle"), rig("a door"))
  expect not is_match(rig("a door"), rig("a door, b ladle"))
  expect not is_match(rig("a door"), [])
}

test "a halving isn't mistaken for a doubling" {
  expect not is_match(rig("a wheel1 nail, hook1 door"), rig("door wheel1 nail, hook1 a"))
}

test "it takes a clamp to tell a shared pull from two plain cords" {
  (shared, plain) = (rig("teaspoon wheel1 ladle, hook1 a"), rig("a teaspoon, a ladle"))
  expect not is_match(shared, plain)
  expect telling_pull([:a, :teaspoon, :ladle], shared, plain)
    == Pull { handle: :a, clamps: [:teaspoon], notches: 1 }
}

test "every handle is tried with every choice of clamps" {
  pulls = every_pull([:a, :b, :door, :ladle])
  expect pulls.size == 16 and Set.of(pulls).size == 16
}

test "riggings that match can't be told apart" (sketch: Sketch, extra: Sketch, clamps: [Part; 2]) {
  cords = sketch.cords()
  other = cords.reversed() + extra.cords()[..1]
  if is_match(cords, other) {
    expect agree_on(Pull { handle: :a, clamps, notches: 2 }, cords, other)
  }
}
