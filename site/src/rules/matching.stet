// Decides whether two riggings are the same, as far as anyone outside the box could tell.
part proofs/matching

import ./attempt { Attempt }
import ./linear { AnyVector, Vector, is_mix_of, product, solves, width }
import ./motion { is_allowed, is_least, is_stuck }
import ./rigging { Cord, Part, Pulley, keeps_lengths, part_count }
import ./tackle { Pull, Tackle, leads_to, look_alike, movement }

// A relationship is an equation such as "A + 2 × door = 0", which mentions no hidden pulley.
spec fn is_about_visible_parts(rule: [Int]) -> Bool {
  require rule.size == width

  every i in part_count..width { rule[i] == 0 }
}

spec fn always_holds(rule: [Int], cords: [Cord]) -> Bool {
  require rule.size == width

  every x: AnyVector {
    if keeps_lengths(cords, x.items) { product(rule, x.items) == 0 }
  }
}

pub spec fn have_same_relationships(one: [Cord], other: [Cord]) -> Bool {
  every rule: AnyVector {
    if is_about_visible_parts(rule.items) {
      always_holds(rule.items, one) == always_holds(rule.items, other)
    }
  }
}

pub fn is_match(one: [Cord], other: [Cord]) -> Bool {
  claim result == have_same_relationships(one, other)

  keeps_relationships_of(one, other) and keeps_relationships_of(other, one)
}

// Riggings that match can't be told apart. If they look alike, then any pull jams both or neither,
// stops at the same notch, and leaves them looking alike. So the same goes for a series of pulls.
pub proof fn cannot_be_told_apart(
  one: Tackle,
  other: Tackle,
  asked: Pull,
  on_one: Attempt,
  on_other: Attempt,
) {
  require have_same_relationships(one.cords, other.cords), look_alike(one, other)
  require on_one.comes_of(one, asked), on_other.comes_of(other, asked)
  claim on_one.outcome == on_other.outcome and on_one.pull == on_other.pull
  claim look_alike(on_one.after, on_other.after)

  has_room_too(on_one.pull, one, on_one.after, other)
  has_room_too(on_other.pull, other, on_other.after, one)

  // Neither can stop sooner, since each has room for the other's pull.
  prove on_one.pull.notches == on_other.pull.notches
  move_alike(on_one.pull, one, on_one.after, other, on_other.after)
}

// Whether every relationship of the original also holds in the imitation.
fn keeps_relationships_of(original: [Cord], imitation: [Cord]) -> Bool {
  claim result == every rule: AnyVector {
    if is_about_visible_parts(rule.items) and always_holds(rule.items, original) {
      always_holds(rule.items, imitation)
    }
  }

  rules = relationships(original)
  samples = movements(imitation)
  for done, rule in rules {
    invariant every earlier in rules[..done] { solves(samples, earlier) }

    if not samples.all(sample => linear.dot(sample, rule) == 0) { return false }
  }

  true
}

// Returns a few movements that stand for all of those that the cords allow.
fn movements(cords: [Cord]) -> List<Vector> {
  claim every rule: AnyVector {
    solves(result, rule.items) == always_holds(rule.items, cords)
  }

  linear.solutions(rigging.equations(cords))
}

// Returns a few relationships from which all the others follow.
fn relationships(cords: [Cord]) -> List<Vector> {
  claim every rule in result { is_about_visible_parts(rule) and always_holds(rule, cords) }
  claim every rule: AnyVector {
    if is_about_visible_parts(rule.items) and always_holds(rule.items, cords) {
      is_mix_of(result, rule.items)
    }
  }

  linear.solutions(movements(cords) + no_hidden_weights())
}

// Picks a relationship for a hint. One with large weights comes of the pulleys, where a plain
// cord's would tell the player little.
pub fn hinted_relationship(cords: [Cord]) -> Vector? {
  claim if result is some(rule) { is_about_visible_parts(rule) and always_holds(rule, cords) }

  relationships(cords).max_by(rule => rule.sum(weight => weight.abs()))
}

fn no_hidden_weights() -> List<Vector> {
  claim every rule: AnyVector {
    solves(result, rule.items) == is_about_visible_parts(rule.items)
  }

  List.filled_by(width - part_count, i => linear.unit(part_count + i))
}

// Whether the pull jams both riggings, or else moves each visible part as far in one as in the
// other.
pub fn agree_on(pull: Pull, one: [Cord], other: [Cord]) -> Bool {
  claim result == match (Tackle(one).after(pull), Tackle(other).after(pull)) {
    (some(one_after), some(other_after)) => look_alike(one_after, other_after)
    (none, none) => true
    else => false
  }

  claim if have_same_relationships(one, other) { result }

  (one_after, other_after) = (Tackle(one).after(pull), Tackle(other).after(pull))
  prove if have_same_relationships(one, other) {
    is_stuck(one, pull.clamps, pull.handle) == is_stuck(other, pull.clamps, pull.handle)
  } by {
    // A jam in either one is a jam in the other.
    if is_stuck(one, pull.clamps, pull.handle) { jam_alike(other, one, pull.clamps, pull.handle) }
    if is_stuck(other, pull.clamps, pull.handle) { jam_alike(one, other, pull.clamps, pull.handle) }
  }

  (some(ours), some(theirs)) =
    (one_after, other_after) else return one_after is none and other_after is none
  prove if have_same_relationships(one, other) { look_alike(ours, theirs) } by {
    move_alike(pull, Tackle(one), ours, Tackle(other), theirs)
  }

  ours.has_readings_of(theirs)
}

// Returns a pull that tells the riggings apart, with as few clamps as there can be.
pub fn telling_pull(parts: [Part], one: [Cord], other: [Cord]) -> Pull? {
  every_pull(parts).first_where(pull => not agree_on(pull, one, other))
}

// Lists a pull of one notch for each handle and each choice of clamps, with the simplest first.
pub fn every_pull(parts: [Part]) -> List<Pull> {
  var pulls = parts.filter(part => part.has_handle()).map(handle => Pull { handle, notches: 1 })
  for part in parts {
    pulls += pulls
      .filter(pull => pull.handle != part)
      .map(pull => Pull { ..pull, clamps: pull.clamps + [part] })
  }

  pulls.sorted_by(pull => pull.clamps.size)
}
