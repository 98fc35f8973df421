part of matching

// Whether the rule gives no weight to anything from this index on.
spec fn is_about_first(count: Int, rule: [Int]) -> Bool {
  require 0 <= count <= width, rule.size == width

  every i in count..width { rule[i] == 0 }
}

// Whether x obeys every rule of the cords that's only about the first few things.
spec fn obeys_rules_about(count: Int, cords: [Cord], x: [Int]) -> Bool {
  require 0 <= count <= width, x.size == width

  every rule: AnyVector {
    if is_about_first(count, rule.items) and always_holds(rule.items, cords) {
      product(rule.items, x) == 0
    }
  }
}

// A movement that the cords allow, in which the first few things go `times` as far as in x.
spec data Completion { drops: [Int], times: Int } where drops.size == width and times != 0

spec fn Completion.completes(self, count: Int, cords: [Cord], x: [Int]) -> Bool {
  require 0 <= count <= width, x.size == width

  keeps_lengths(cords, @drops) and every i in 0..count { @drops[i] == x[i] * @times }
}

spec fn has_completion(count: Int, cords: [Cord], x: [Int]) -> Bool {
  require 0 <= count <= width, x.size == width

  any completion: Completion { completion.completes(count, cords, x) }
}

// If the first few things obey all the rules about them, the rest have somewhere to go. This places
// them one at a time, as Gaussian elimination does.
proof fn can_be_completed(count: Int, cords: [Cord], x: [Int]) {
  require 0 <= count <= width, x.size == width, obeys_rules_about(count, cords, x)
  decreases width - count
  claim has_completion(count, cords, x)

  if count == width {
    prove every cord in cords { rigging.stretch(cord, x) == 0 } by {
      rule = AnyVector { items: rigging.weights(cord) }
      prove always_holds(rule.items, cords)
    }

    prove Completion { drops: x, times: 1 }.completes(count, cords, x)
  } else if obeys_rules_about(count + 1, cords, x) {
    can_be_completed(count + 1, cords, x)
  } else {
    prove every rule: AnyVector {
      if is_about_first(count + 1, rule.items)
          and always_holds(rule.items, cords)
          and rule.items[count] != 0 {
        has_completion(count, cords, x)
      }
    } by {
      placed = placed_by(rule.items, count, x)
      one_rule_places_it(count, cords, rule.items, x)
      can_be_completed(count + 1, cords, placed)
      prove every whole: Completion {
        if whole.completes(count + 1, cords, placed) { has_completion(count, cords, x) }
      } by {
        prove Completion { drops: whole.drops, times: whole.times * rule.items[count] }.completes(
          count, cords, x,
        )
      }
    }
  }
}

// Scales x, and moves the thing at this index to where the rule wants it.
spec fn placed_by(rule: [Int], index: Int, x: [Int]) -> [Int] {
  require 0 <= index < width, rule.size == width, x.size == width

  linear.mixed(x, rule[index], linear.only(index), product(rule, x))
}

// Any other rule about the next thing is a mix of this one and a rule about the earlier things.
proof fn one_rule_places_it(count: Int, cords: [Cord], rule: [Int], x: [Int]) {
  require 0 <= count < width, rule.size == width, x.size == width
  require obeys_rules_about(count, cords, x)
  require is_about_first(count + 1, rule), always_holds(rule, cords)
  claim obeys_rules_about(count + 1, cords, placed_by(rule, count, x))

  placed = placed_by(rule, count, x)
  prove every other: AnyVector {
    if is_about_first(count + 1, other.items) and always_holds(other.items, cords) {
      product(other.items, placed) == 0
    }
  } by {
    earlier = AnyVector { items: linear.mixed(other.items, rule[count], rule, other.items[count]) }
    prove every y: AnyVector {
      if keeps_lengths(cords, y.items) { product(earlier.items, y.items) == 0 }
    } by {
      linear.product_is_linear(
        y.items,
        earlier.items,
        1,
        other.items,
        rule[count],
        rule,
        other.items[count],
      )
    }

    prove is_about_first(count, earlier.items) and always_holds(earlier.items, cords)
    linear.product_is_linear(
      x,
      earlier.items,
      1,
      other.items,
      rule[count],
      rule,
      other.items[count],
    )
    linear.product_is_linear(
      other.items,
      placed,
      1,
      x,
      rule[count],
      linear.only(count),
      product(rule, x),
    )
  }
}

// Whatever the visible parts can do in one rigging, they can do in any that matches it.
proof fn can_be_imitated(one: [Cord], other: [Cord], x: [Int]) {
  require x.size == width, have_same_relationships(one, other), keeps_lengths(one, x)
  claim has_completion(part_count, other, x)

  can_be_completed(part_count, other, x)
}

proof fn jam_alike(one: [Cord], other: [Cord], clamps: [Part], handle: Part) {
  require have_same_relationships(one, other), is_stuck(other, clamps, handle)
  claim is_stuck(one, clamps, handle)

  prove every x: AnyVector {
    if is_allowed(one, clamps, x.items) { x.items[handle.index()] == 0 }
  } by {
    can_be_imitated(one, other, x.items)
  }
}

// Nothing in the other rigging beats the imitation, or its own imitation would beat the original.
proof fn imitation_is_least(
  one: [Cord],
  other: [Cord],
  clamps: [Part],
  handle: Part,
  least: [Int],
  imitation: Completion,
) {
  require least.size == width, have_same_relationships(other, one)
  require is_least(one, clamps, handle, least), imitation.completes(part_count, other, least)
  claim is_least(other, clamps, handle, imitation.drops)

  prove every rival: AnyVector {
    if is_allowed(other, clamps, rival.items) {
      motion.is_no_harder(imitation.drops, rival.items, handle)
    }
  } by {
    can_be_imitated(other, one, rival.items)
    prove every twin: Completion {
      if twin.completes(part_count, one, rival.items) {
        motion.is_no_harder(imitation.drops, rival.items, handle)
      }
    } by {
      y = AnyVector { items: twin.drops }
      prove is_allowed(one, clamps, y.items)
      motion.no_harder_than_multiple(handle, least, y.items, rival.items, twin.times)
      motion.multiple_is_no_harder(handle, imitation.drops, 1, least, imitation.times, rival.items)
    }
  }
}

proof fn move_alike(
  pull: Pull,
  one: Tackle,
  one_after: Tackle,
  other: Tackle,
  other_after: Tackle,
) {
  require have_same_relationships(one.cords, other.cords), look_alike(one, other)
  require leads_to(one, pull, one_after), leads_to(other, pull, other_after)
  claim is_stuck(one.cords, pull.clamps, pull.handle)
    == is_stuck(other.cords, pull.clamps, pull.handle)
  claim look_alike(one_after, other_after)

  (clamps, handle) = (pull.clamps, pull.handle)
  if is_stuck(other.cords, clamps, handle) { jam_alike(one.cords, other.cords, clamps, handle) }
  if is_stuck(one.cords, clamps, handle) {
    jam_alike(other.cords, one.cords, clamps, handle)
  } else {
    (ours, theirs) = (movement(one, one_after), movement(other, other_after))
    (our_unit, their_unit) = (tackle.unit_of(one, one_after), tackle.unit_of(other, other_after))
    prove ours[handle.index()] == pull.notches * our_unit
    prove theirs[handle.index()] == pull.notches * their_unit
    can_be_imitated(one.cords, other.cords, ours)
    prove every twin: Completion {
      if twin.completes(part_count, other.cords, ours) { look_alike(one_after, other_after) }
    } by {
      imitation_is_least(one.cords, other.cords, clamps, handle, ours, twin)
      motion.leasts_are_in_proportion(
        other.cords,
        clamps,
        handle,
        twin.drops,
        their_unit,
        theirs,
        our_unit * twin.times,
      )
      prove every i in 0..part_count { ours[i] * their_unit == theirs[i] * our_unit } by {
        prove (ours[i] * their_unit - theirs[i] * our_unit) * twin.times == 0
      }

      tackle.same_movement_ends_alike(one, one_after, other, other_after)
    }
  }
}

proof fn has_room_too(pull: Pull, one: Tackle, one_after: Tackle, other: Tackle) {
  require have_same_relationships(one.cords, other.cords), look_alike(one, other)
  require leads_to(one, pull, one_after), tackle.is_on_rulers(one_after)
  claim tackle.has_room(other, pull)

  prove every after: Tackle {
    if leads_to(other, pull, after) { tackle.is_on_rulers(after) }
  } by {
    move_alike(pull, one, one_after, other, after)
  }
}
