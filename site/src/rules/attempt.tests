import ./helpers { Sketch, moves }
import ./notation { rig }
import ./tackle { Notches }

// The proofs only cover calls that return, so this is mostly a search for a panic.
test "any pull on any pegboard has an answer within six notches" (
  sketch: Sketch,
  notches: Notches,
  is_clamped: [Bool; 7],
) {
  for handle in Part.all.filter(part => part.has_handle()) {
    for count in 0..=Part.all.size {
      clamps = Part.all[..count].filter(part => is_clamped[part.index()])
      attempt = Attempt(Tackle(sketch.cords()), Pull { handle, clamps, notches })
      drops = Part.all.map(part => attempt.after.drop_of(part))
      expect drops.all(drop => drop.top.abs() <= 6 * drop.bottom)
    }
  }
}

// A separate search for the pegboard that needs the largest numbers got no further than this one,
// whose equations reach 41,496. Wheel 3 carries nothing, so it lets wheel 2 take up the whole pull.
test "the hardest pegboard that's known doesn't overflow" {
  cords = "b teaspoon, teaspoon wheel2 a, wooden_spoon wheel3 hook2, door wheel1 wooden_spoon, door hook1, wooden_spoon c"
  expect moves(Attempt(Tackle(rig(cords)), Pull { handle: :a, notches: 6 }).after) == "a ↓6"
}
