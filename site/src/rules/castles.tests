import ./deliveries
import ./helpers { Sketch, every_castle }
import ./matching
import ./soundness
import ./tackle { Tackle }

test "every castle fits on the pegboard, moves each of its parts, and can be finished" {
  set_time_limit(120s)
  for id in every_castle() {
    expect (id, soundness.faults(id.castle(), deliveries.known(id))) == (id, [])
  }
}

test "some pull shows up any wrong pegboard, in every castle" {
  set_time_limit(120s)
  expect every_castle().filter(id => not soundness.is_settled_by_its_pulls(id.castle())) == []
}

test "every pull of a castle has room for at least one notch" {
  set_time_limit(120s)
  for id in every_castle() {
    castle = id.castle()
    expect matching.every_pull(castle.parts())
      .all(pull => Tackle(castle.cords).shortened(pull) == pull)
  }
}

// A delivery adds up pulls, so its denominator divides the least common multiple of theirs. Its
// numerators are kept small by the rulers.
test "no delivery is long enough to need large fractions" {
  set_time_limit(120s)
  for id in every_castle() {
    castle = id.castle()
    var multiple = 1
    for pull in matching.every_pull(castle.parts()) {
      after = Tackle(castle.cords).after(pull) else continue
      multiple = multiple / multiple.gcd(after.per_notch) * after.per_notch
    }

    expect multiple < 1_000_000
  }
}

// The bucket is level before the pull that spills it, so its tilt is that one pull's. Distances
// that are a hundredth or more apart never round alike.
test "no spill is too small for decimals to show" {
  set_time_limit(120s)
  for id in every_castle() {
    castle = id.castle()
    for pull in matching.every_pull(castle.parts()) {
      after = Tackle(castle.cords).after(pull) else continue
      tilt = (after.drops[Part.teaspoon.index()] - after.drops[Part.ladle.index()]).abs()
      expect tilt == 0 or 100 * tilt >= after.per_notch
    }
  }
}

test "no two castles have the same relationships, however their parts are renamed" {
  set_time_limit(120s)
  var earlier = List<List<Cord>>()
  for id in every_castle() {
    cords = id.castle().cords
    for renamed in soundness.renamings(cords) {
      expect earlier.find_where(other => matching.is_match(other, renamed)) is none
    }

    earlier.push(cords)
  }
}

// A near miss is the castle's own rigging with one cord replaced.
test "a rigging is refused only if some pull shows why" (
  index: CastleIndex,
  sketch: Sketch,
  is_near_miss: Bool,
  replaced: u8,
) {
  castle = all[index]
  fitting = sketch.cords().filter(cord => cord.uses_only(castle.parts()))
  var guess = copy fitting
  if is_near_miss {
    guess = castle.cords
    guess[Int(replaced) % guess.size] = fitting.first() else return
  }

  telling = matching.telling_pull(castle.parts(), castle.cords, guess)
  expect (telling is none) == matching.is_match(castle.cords, guess)
}
