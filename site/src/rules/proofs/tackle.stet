part of tackle

// The rule for a pull leaves no choice about where the visible parts end up.
pub proof fn has_one_result(before: Tackle, pull: Pull, one: Tackle, other: Tackle) {
  require leads_to(before, pull, one), leads_to(before, pull, other)
  claim look_alike(one, other)

  (cords, clamps, handle) = (before.cords, pull.clamps, pull.handle)
  if not is_stuck(cords, clamps, handle) {
    (to_one, to_other) = (movement(before, one), movement(before, other))
    scaled_one = linear.mixed(to_one, other.per_notch, to_one, 0)
    scaled_other = linear.mixed(to_other, one.per_notch, to_other, 0)
    motion.multiple_is_least(cords, clamps, handle, scaled_one, 1, to_one, other.per_notch)
    motion.multiple_is_least(cords, clamps, handle, scaled_other, 1, to_other, one.per_notch)
    motion.least_is_unique(cords, clamps, handle, scaled_one, scaled_other)
    prove every part: Part {
      one.drops[part.index()] * other.per_notch == other.drops[part.index()] * one.per_notch
    } by {
      prove scaled_one[part.index()] == scaled_other[part.index()]
      same_move_ends_alike(
        before.drops[part.index()],
        before.per_notch,
        one.drops[part.index()],
        one.per_notch,
        other.drops[part.index()],
        other.per_notch,
      )
    }
  }
}

// Any one result of a pull shows whether there's room for it.
pub proof fn result_shows_room(before: Tackle, pull: Pull, after: Tackle) {
  require leads_to(before, pull, after)
  claim has_room(before, pull) == is_on_rulers(after)

  prove every other: Tackle {
    if leads_to(before, pull, other) and is_on_rulers(after) { is_on_rulers(other) }
  } by {
    has_one_result(before, pull, after, other)
    prove every part: Part { is_on_ruler(part, other) } by { reads_the_same(part, after, other) }
  }
}

pub proof fn reads_the_same(part: Part, one: Tackle, other: Tackle) {
  require look_alike(one, other)
  claim is_on_ruler(part, one) == is_on_ruler(part, other)

  prove one.drops[part.index()] * other.per_notch == other.drops[part.index()] * one.per_notch
}

proof fn staying_still_fits(before: Tackle, pull: Pull) {
  require pull.notches == 0, is_on_rulers(before)
  claim has_room(before, pull)

  motion.stillness_is_least(before.cords, pull.clamps, pull.handle, movement(before, before))
  result_shows_room(before, pull, before)
}

proof fn same_move_ends_alike(start: Int, per_start: Int, a: Int, per_a: Int, b: Int, per_b: Int) {
  require per_start > 0
  require (a * per_start - start * per_a) * per_b == (b * per_start - start * per_b) * per_a
  claim a * per_b == b * per_a
}
