part of tackle

// The rule for a pull leaves no choice about where the visible parts end up.
pub proof fn has_one_result(before: Tackle, pull: Pull, one: Tackle, other: Tackle) {
  require leads_to(before, pull, one), leads_to(before, pull, other)
  claim look_alike(one, other)

  (cords, clamps, handle) = (before.cords, pull.clamps, pull.handle)
  if not is_stuck(cords, clamps, handle) {
    (to_one, to_other) = (movement(before, one), movement(before, other))
    motion.leasts_are_in_proportion(
      cords,
      clamps,
      handle,
      to_one,
      unit_of(before, other),
      to_other,
      unit_of(before, one),
    )
    same_movement_ends_alike(before, one, before, other)
  }
}

// How many of the units in `movement` make a notch.
pub spec fn unit_of(before: Tackle, after: Tackle) -> Int { before.per_notch * after.per_notch }

pub proof fn same_movement_ends_alike(
  one: Tackle,
  one_after: Tackle,
  other: Tackle,
  other_after: Tackle,
) {
  require look_alike(one, other)
  require every i in 0..rigging.part_count {
    movement(one, one_after)[i] * unit_of(other, other_after)
      == movement(other, other_after)[i] * unit_of(one, one_after)
  }

  claim look_alike(one_after, other_after)

  prove every part: Part {
    one_after.drops[part.index()] * other_after.per_notch
      == other_after.drops[part.index()] * one_after.per_notch
  } by {
    i = part.index()
    prove movement(one, one_after)[i] * unit_of(other, other_after)
      == movement(other, other_after)[i] * unit_of(one, one_after)
    prove (one_after.drops[i] * other_after.per_notch - other_after.drops[i] * one_after.per_notch)
        * unit_of(one, other)
      == 0
  }
}

// Any one result of a pull shows whether there's room for it.
pub proof fn result_shows_room(before: Tackle, pull: Pull, after: Tackle) {
  require leads_to(before, pull, after)
  claim has_room(before, pull) == is_on_rulers(after)

  prove every other: Tackle {
    if leads_to(before, pull, other) and is_on_rulers(after) { is_on_rulers(other) }
  } by {
    has_one_result(before, pull, after, other)
  }
}

proof fn staying_still_fits(before: Tackle, pull: Pull) {
  require pull.notches == 0, is_on_rulers(before)
  claim has_room(before, pull)

  result_shows_room(before, pull, before)
}
