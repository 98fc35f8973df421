import ./deliveries
import ./delivery { Delivery }
import ./helpers { Sketch }
import ./matching
import ./mysteries
import ./tackle { Pull, Tackle }

test "every castle's milk can be delivered without leaving the rulers" {
  for index, castle in all {
    var delivery = Delivery(castle.cords, castle.shelf)
    for pull in deliveries.known(:named(index)) {
      expect not delivery.is_done()
      attempt = delivery.pull(pull)
      expect attempt.outcome == :moved and attempt.pull.notches == pull.notches
      expect delivery.tackle.off_its_ruler() is none
    }

    expect delivery.is_done()
  }
}

test "some pull moves each part of every castle" {
  for castle in all {
    results =
      matching.every_pull(castle.parts()).filter_map(pull => Tackle(castle.cords).after(pull))
    expect castle.parts().all(part => results.any(tackle => tackle.drop_of(part).top != 0))
  }
}

fn with_the_mysteries() -> List<Castle> { all + mysteries.numbers.map(mysteries.castle) }

test "every pull of a castle has room for at least one notch" {
  set_time_limit(120s)
  for castle in with_the_mysteries() {
    expect matching.every_pull(castle.parts())
      .all(pull => Tackle(castle.cords).shortened(pull) == pull)
  }
}

// A delivery adds up pulls, so its denominator divides the least common multiple of theirs. Its
// numerators are kept small by the rulers.
test "no delivery is long enough to need large fractions" {
  set_time_limit(120s)
  for castle in with_the_mysteries() {
    var multiple = 1
    for pull in matching.every_pull(castle.parts()) {
      after = Tackle(castle.cords).after(pull) else continue
      multiple = multiple / multiple.gcd(after.per_notch) * after.per_notch
    }

    expect multiple < 1_000_000
  }
}

// The bucket is level before the pull that spills it, so its tilt is that one pull's. Distances
// that are a hundredth or more apart never round alike.
test "no spill is too small for decimals to show" {
  set_time_limit(120s)
  for castle in with_the_mysteries() {
    for pull in matching.every_pull(castle.parts()) {
      after = Tackle(castle.cords).after(pull) else continue
      tilt = (after.drops[Part.teaspoon.index()] - after.drops[Part.ladle.index()]).abs()
      expect tilt == 0 or 100 * tilt >= after.per_notch
    }
  }
}

test "no two castles have the same answer" {
  for later in 0..castle_count {
    for earlier in 0..later {
      expect not matching.is_match(all[earlier].cords, all[later].cords)
    }
  }
}

// A near miss is the castle's own rigging with one cord replaced.
test "a rigging is refused only if some pull shows why" (
  index: CastleIndex,
  sketch: Sketch,
  is_near_miss: Bool,
  replaced: u8,
) {
  castle = all[index]
  fitting = sketch.cords().filter(cord => cord.uses_only(castle.parts()))
  var guess = copy fitting
  if is_near_miss {
    guess = castle.cords
    guess[Int(replaced) % guess.size] = fitting.first() else return
  }

  telling = matching.telling_pull(castle.parts(), castle.cords, guess)
  expect (telling is none) == matching.is_match(castle.cords, guess)
}
