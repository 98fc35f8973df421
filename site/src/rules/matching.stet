// Decides whether two riggings are the same, as far as anyone outside the box could tell.
import ./linear { AnyVector, Vector, is_mix_of, product, solves, width }
import ./rigging { Cord, Part, Pulley, keeps_lengths, part_count }
import ./tackle { Pull, Tackle }

// A relationship is an equation such as "A + 2 × door = 0", which mentions no hidden pulley.
spec fn is_about_visible_parts(rule: [Int]) -> Bool {
  require rule.size == width

  every i in part_count..width { rule[i] == 0 }
}

spec fn always_holds(rule: [Int], cords: [Cord]) -> Bool {
  require rule.size == width

  every x: AnyVector {
    if keeps_lengths(cords, x.items) { product(rule, x.items) == 0 }
  }
}

pub spec fn have_same_relationships(one: [Cord], other: [Cord]) -> Bool {
  every rule: AnyVector {
    if is_about_visible_parts(rule.items) {
      always_holds(rule.items, one) == always_holds(rule.items, other)
    }
  }
}

pub fn is_match(one: [Cord], other: [Cord]) -> Bool {
  claim result == have_same_relationships(one, other)

  keeps_relationships_of(one, other) and keeps_relationships_of(other, one)
}

// Whether every relationship of the original also holds in the imitation.
fn keeps_relationships_of(original: [Cord], imitation: [Cord]) -> Bool {
  claim result == every rule: AnyVector {
    if is_about_visible_parts(rule.items) and always_holds(rule.items, original) {
      always_holds(rule.items, imitation)
    }
  }

  rules = relationships(original)
  samples = movements(imitation)
  for done, rule in rules {
    invariant every earlier in rules[..done] { solves(samples, earlier) }

    if not samples.all(sample => linear.dot(sample, rule) == 0) { return false }
  }

  true
}

// Returns a few movements that stand for all of those that the cords allow.
fn movements(cords: [Cord]) -> List<Vector> {
  claim every rule: AnyVector {
    solves(result, rule.items) == always_holds(rule.items, cords)
  }

  linear.solutions(rigging.equations(cords))
}

// Returns a few relationships from which all the others follow.
fn relationships(cords: [Cord]) -> List<Vector> {
  claim every rule in result { is_about_visible_parts(rule) and always_holds(rule, cords) }
  claim every rule: AnyVector {
    if is_about_visible_parts(rule.items) and always_holds(rule.items, cords) {
      is_mix_of(result, rule.items)
    }
  }

  linear.solutions(movements(cords) + no_hidden_weights())
}

fn no_hidden_weights() -> List<Vector> {
  claim every rule: AnyVector {
    solves(result, rule.items) == is_about_visible_parts(rule.items)
  }

  List.filled_by(width - part_count, i => linear.unit(part_count + i))
}

// Whether the pull jams both riggings, or else moves each visible part as far in one as in the
// other.
pub fn agree_on(pull: Pull, one: [Cord], other: [Cord]) -> Bool {
  Tackle(one).after(pull)?.readings() == Tackle(other).after(pull)?.readings()
}

// Returns a pull that tells the riggings apart, with as few clamps as there can be.
pub fn telling_pull(parts: [Part], one: [Cord], other: [Cord]) -> Pull? {
  every_pull(parts).first_where(pull => not agree_on(pull, one, other))
}

// Lists a pull of one notch for each handle and each choice of clamps, with the simplest first.
pub fn every_pull(parts: [Part]) -> List<Pull> {
  var pulls = parts.filter(part => part.has_handle()).map(handle => Pull { handle, notches: 1 })
  for part in parts {
    pulls += pulls
      .filter(pull => pull.handle != part)
      .map(pull => Pull { ..pull, clamps: pull.clamps + [part] })
  }

  pulls.sorted_by(pull => pull.clamps.size)
}
