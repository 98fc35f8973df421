import ./helpers { Sketch, moves }
import ./notation { rig }
import ./tackle { Notches }

fn summary_of(cords: Str, pull: Pull) -> Text { Attempt(Tackle(rig(cords)), pull).summary() }

test "a pull that's cut short names the part that ran out of ruler first" {
  cords = "a wheel1 nail, hook1 hook2, door wheel2 nail, hook3 a, ladle wheel3 nail"
  expect summary_of(cords, Pull { handle: :a, notches: -3 }) == "A went up 3 notches."
  expect summary_of(cords, Pull { handle: :a, notches: 5 })
    == "A went down 3 notches. Any further would run the ladle off its ruler."
}

test "a rigging that multiplies by eight has no room for even one notch" {
  cords = "hook1 a, hook2 wheel1 nail, hook3 wheel2 nail, door wheel3 nail"
  expect summary_of(cords, Pull { handle: :a, notches: 1 })
    == "A didn't move. Any further would run the door off its ruler."
}

test "a jam says so if the handle's own clamp is to blame" {
  expect summary_of("a door", Pull { handle: :a, clamps: [:door], notches: 1 })
    == "Jammed! A can't budge, so nothing moved."
  expect summary_of("a door", Pull { handle: :a, clamps: [:a], notches: 1 })
    == "Jammed! A is clamped itself, so nothing moved."
}

// The proofs only cover calls that return, so this is mostly a search for a panic.
test "any pull on any pegboard has an answer within six notches" (
  sketch: Sketch,
  notches: Notches,
  is_clamped: [Bool; 7],
) {
  for handle in Part.all.filter(part => part.has_handle()) {
    for count in 0..=Part.all.size {
      clamps = Part.all[..count].filter(part => is_clamped[part.index()])
      attempt = Attempt(Tackle(sketch.cords()), Pull { handle, clamps, notches })
      expect attempt.after.readings().all(drop => drop.top.abs() <= 6 * drop.bottom)
    }
  }
}

// A separate search for the pegboard that needs the largest numbers got no further than this one,
// whose equations reach 41,496. Wheel 3 carries nothing, so it lets wheel 2 take up the whole pull.
test "the hardest pegboard that's known doesn't overflow" {
  cords = "b teaspoon, teaspoon wheel2 a, wooden_spoon wheel3 hook2, door wheel1 wooden_spoon, door hook1, wooden_spoon c"
  expect moves(Attempt(Tackle(rig(cords)), Pull { handle: :a, notches: 6 }).after) == "a ↓6"
}
