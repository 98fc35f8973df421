import ./notation { rig }
import ./tackle { Tackle }

fn summary_of(cords: Str, asked: Pull) -> Text { attempt(Attempt(Tackle(rig(cords)), asked)) }

test "a pull that's cut short names the part that ran out of ruler first" {
  cords = "a wheel1 nail, hook1 hook2, door wheel2 nail, hook3 a, ladle wheel3 nail"
  expect summary_of(cords, Pull { handle: :a, notches: -3 }) == "A went up 3 notches."
  expect summary_of(cords, Pull { handle: :a, notches: 5 })
    == "A went down 3 notches. Any further would run the ladle off its ruler."
}

test "a rigging that multiplies by eight has no room for even one notch" {
  cords = "hook1 a, hook2 wheel1 nail, hook3 wheel2 nail, door wheel3 nail"
  expect summary_of(cords, Pull { handle: :a, notches: 1 })
    == "A didn't move. Any further would run the door off its ruler."
}

test "a jam says so if the handle's own clamp is to blame" {
  expect summary_of("a door", Pull { handle: :a, clamps: [:door], notches: 1 })
    == "Jammed! A can't budge, so nothing moved."
  expect summary_of("a door", Pull { handle: :a, clamps: [:a], notches: 1 })
    == "Jammed! A is clamped itself, so nothing moved."
}
