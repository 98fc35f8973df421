import ./notation { rig }
import ./tackle { Pull }

// These cords move a load in steps as small as 1/204. They leave out the rulers.
fn load_after(loads: Str, first: Notches, second: Notches, third: Notches) -> Tackle {
  var tackle = Tackle(rig("a wooden_spoon, a wheel1 b, hook1 wheel2 nail, {loads}"))
  _ = tackle.pull(Pull { handle: :a, notches: first })
  _ = tackle.pull(Pull { handle: :a, clamps: [:b], notches: second })
  _ = tackle.pull(Pull { handle: :b, notches: third })
  tackle
}

// No castle is known whose door can come this near, so this hangs one on a rigging of its own.
test "the door or the spoons are nearly there just when decimals hide a gap of under 0.005" {
  (loads, part, goal) =
    each(("hook2 door, hook2 c", Part.door, 6), ("hook2 teaspoon, hook2 ladle", Part.teaspoon, 2))
  var near = 0, exact = 0
  for first in -6..=6 {
    for third in -6..=6 {
      var tackle = load_after(loads, first, 3, third)

      // This sweeps the load down past its goal, a quarter of a notch at a time.
      for _ in 0..40 {
        drop = tackle.drop_of(part)
        gap = (drop.top - goal * drop.bottom).abs()
        is_near = gap > 0 and 200 * gap < drop.bottom
        expect is_nearly_met(tackle, 2, :decimals) == is_near
        expect not is_nearly_met(tackle, 2, :fractions)
        if is_near { near += 1 }
        if gap == 0 { exact += 1 }
        _ = tackle.pull(Pull { handle: :b, clamps: [:a], notches: -1 })
      }
    }
  }

  expect near > 0 and exact > 0
}

test "one spoon that's nearly at the shelf isn't enough" {
  tackle = load_after("hook2 teaspoon, hook2 c", -6, 3, -6)
  expect tackle.drop_of(:teaspoon) == Fraction(407, 204) and not is_nearly_met(tackle, 2, :decimals)
}
