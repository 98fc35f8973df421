import ./helpers { Sketch, moves }
import ./notation { rig }

fn pulled(cords: Str, handle: Part, notches: Notches, clamps: List<Part> = []) -> Text {
  moves(Tackle(rig(cords)).after(Pull { handle, clamps, notches }))
}

test "a plain cord lifts one end as far as the other drops" {
  expect pulled("a door", :a, 4) == "a ↓4, door ↑4"
  expect pulled("a door", :a, -5) == "a ↑5, door ↓5"
}

test "a movable pulley halves a distance, or doubles it when it's pulled by its hook" {
  expect pulled("a wheel1 nail, hook1 door", :a, 3) == "a ↓3, door ↑3/2"
  expect pulled("door wheel1 nail, hook1 a", :a, 3) == "a ↓3, door ↑6"
}

test "pulleys make thirds and quarters" {
  expect pulled("a wheel1 door, hook1 door", :a, 4) == "a ↓4, door ↑4/3"
  expect pulled("a wheel1 nail, hook1 wheel2 nail, hook2 door", :a, 1) == "a ↓1, door ↑1/4"
}

test "two loads share a pull until one is clamped, and jam it when both are" {
  cords = "teaspoon wheel1 ladle, hook1 a"
  expect pulled(cords, :a, 2) == "a ↓2, teaspoon ↑2, ladle ↑2"
  expect pulled(cords, :a, 2, clamps: [:ladle]) == "a ↓2, teaspoon ↑4"
  expect pulled(cords, :a, 2, clamps: [:ladle, :teaspoon]) == "jammed"
}

// The least b² + door² with 5 + b + 2 × door = 0 is at b = -1 and door = -2.
test "loads with different leverage share a pull by least squares" {
  expect pulled("a wheel1 b, hook1 door", :a, 5) == "a ↓5, b ↑1, door ↑2"
}

test "a pulley that carries nothing takes up the whole pull" {
  expect pulled("a wheel1 door", :a, 4) == "a ↓4"
}

test "a handle that's clamped, nailed or tied against itself is jammed" {
  expect pulled("a door", :a, 1, clamps: [:a]) == "jammed"
  expect pulled("a nail", :a, 1) == "jammed"
  expect pulled("a b, b door, door a", :a, 1) == "jammed"
}

test "pulls add up exactly" {
  var tackle = Tackle(rig("a wheel1 door, hook1 door"))
  for _ in 0..3 {
    expect tackle.pull(Pull { handle: :a, notches: 1 }) == :moved
  }

  expect moves(tackle) == "a ↓3, door ↑1"
  expect tackle.per_notch == 1
}

test "a pull is cut short at the last notch that fits on every ruler" {
  var tackle = Tackle(rig("door wheel1 nail, hook1 a"))
  expect tackle.shortened(Pull { handle: :a, notches: 5 }).notches == 3
  expect tackle.shortened(Pull { handle: :a, notches: -2 }).notches == -2
  _ = tackle.pull(Pull { handle: :a, notches: 3 })
  expect tackle.shortened(Pull { handle: :a, notches: 1 }).notches == 0
  expect tackle.shortened(Pull { handle: :a, notches: -6 }).notches == -6
}

test "no other way of making a pull moves the visible parts less" (
  sketch: Sketch,
  clamps: [Part; 2],
) {
  cords = sketch.cords()
  free = Tackle(cords).after(Pull { handle: :a, notches: 1 })
  held = Tackle(cords).after(Pull { handle: :a, clamps, notches: 1 }) else return
  expect free is some(least)
    and effort(least) * held.per_notch.pow(2) <= effort(held) * least.per_notch.pow(2)
}

fn effort(tackle: Tackle) -> Int { Part.all.sum(part => tackle.drops[part.index()].pow(2)) }
