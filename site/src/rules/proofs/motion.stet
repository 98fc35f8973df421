part of motion

proof fn seen_commutes(a: [Int], b: [Int]) {
  require a.size == width, b.size == width
  claim product(seen(a), b) == product(seen(b), a)
}

proof fn effort_is_not_negative(drops: [Int]) {
  require drops.size == width
  claim effort(drops) >= 0
}

// This is Pythagoras. Any other movement is the least one plus a detour that's at right angles to
// it.
proof fn right_angle_is_least(
  cords: [Cord],
  clamps: [Part],
  handle: Part,
  idle: [Vector],
  least: [Int],
  other: [Int],
) {
  require least.size == width, other.size == width
  require is_allowed(cords, clamps, least), is_allowed(cords, clamps, other)
  require every x: AnyVector {
    if is_allowed(cords, clamps, x.items) and x.items[handle.index()] == 0 {
      is_mix_of(idle, x.items)
    }
  }

  require every sample in idle { product(seen(sample), least) == 0 }
  claim is_no_harder(least, other, handle)

  (lead, other_lead) = (least[handle.index()], other[handle.index()])
  detour = AnyVector { items: linear.mixed(other, lead, least, other_lead) }
  rigging.mixes_keep_lengths(cords, detour.items, 1, other, lead, least, other_lead)
  prove is_mix_of(idle, detour.items)

  // The least movement is at right angles to every idle one, and so to the detour.
  across = AnyVector { items: seen(least) }
  prove product(across.items, detour.items) == 0

  seen_commutes(least, other)
  seen_commutes(detour.items, least)
  seen_commutes(detour.items, other)
  linear.product_is_linear(seen(least), detour.items, 1, other, lead, least, other_lead)
  linear.product_is_linear(seen(other), detour.items, 1, other, lead, least, other_lead)
  linear.product_is_linear(seen(detour.items), detour.items, 1, other, lead, least, other_lead)
  overlap = product(seen(least), other)
  prove effort(detour.items) == (effort(other) * lead - overlap * other_lead) * lead
  effort_is_not_negative(detour.items)
}

proof fn effort_scales(a: [Int], times_a: Int, b: [Int], times_b: Int) {
  require a.size == width, b.size == width
  require every i in 0..part_count { a[i] * times_a == b[i] * times_b }
  claim effort(a) * times_a * times_a == effort(b) * times_b * times_b

  linear.product_is_linear(a, seen(a), times_a, seen(b), times_b, b, 0)
  linear.product_is_linear(b, seen(a), times_a, seen(b), times_b, b, 0)
  seen_commutes(a, b)
}

// Only its proportions make a movement the least, and not its size.
pub proof fn multiple_is_least(
  cords: [Cord],
  clamps: [Part],
  handle: Part,
  multiple: [Int],
  bottom: Int,
  least: [Int],
  top: Int,
) {
  require multiple.size == width, least.size == width, bottom != 0
  require every i in 0..width { multiple[i] * bottom == least[i] * top }
  require is_least(cords, clamps, handle, least)
  claim is_least(cords, clamps, handle, multiple)

  rigging.mixes_keep_lengths(cords, multiple, bottom, least, top, least, 0)
  prove every other: AnyVector {
    if is_allowed(cords, clamps, other.items) { is_no_harder(multiple, other.items, handle) }
  } by {
    multiple_is_no_harder(handle, multiple, bottom, least, top, other.items)
  }
}

pub proof fn multiple_is_no_harder(
  handle: Part,
  multiple: [Int],
  bottom: Int,
  one: [Int],
  top: Int,
  other: [Int],
) {
  require multiple.size == width, one.size == width, other.size == width, bottom != 0
  require every i in 0..part_count { multiple[i] * bottom == one[i] * top }
  require is_no_harder(one, other, handle)
  claim is_no_harder(multiple, other, handle)

  effort_scales(multiple, bottom, one, top)
  (lead, one_lead, other_lead) =
    (multiple[handle.index()], one[handle.index()], other[handle.index()])
  order_survives_scaling(
    effort(multiple),
    lead * lead,
    effort(one),
    one_lead * one_lead,
    effort(other),
    other_lead * other_lead,
    top * top,
    bottom * bottom,
  )
}

pub proof fn no_harder_than_multiple(
  handle: Part,
  one: [Int],
  multiple: [Int],
  other: [Int],
  times: Int,
) {
  require one.size == width, multiple.size == width, other.size == width, times != 0
  require every i in 0..part_count { multiple[i] == other[i] * times }
  require is_no_harder(one, multiple, handle)
  claim is_no_harder(one, other, handle)

  effort_scales(multiple, 1, other, times)
  (lead, multiple_lead, other_lead) =
    (one[handle.index()], multiple[handle.index()], other[handle.index()])
  squares_are_equal(multiple_lead, 1, other_lead, times)
}

proof fn squares_are_equal(a: Int, times_a: Int, b: Int, times_b: Int) {
  require a * times_a == b * times_b
  claim a * a * times_a * times_a == b * b * times_b * times_b
}

// If b / b_under <= c / c_under, that's still so when both of its terms are scaled to a / a_under.
proof fn order_survives_scaling(
  a: Int,
  a_under: Int,
  b: Int,
  b_under: Int,
  c: Int,
  c_under: Int,
  top: Int,
  bottom: Int,
) {
  require top >= 0, bottom > 0, a * bottom == b * top, a_under * bottom == b_under * top
  require b * c_under <= c * b_under
  claim a * c_under <= c * a_under
}

proof fn no_effort_is_no_movement(drops: [Int]) {
  require drops.size == width, effort(drops) <= 0
  claim every i in 0..part_count { drops[i] == 0 }
}

proof fn parallelogram(a: [Int], b: [Int]) {
  require a.size == width, b.size == width
  claim effort(linear.mixed(a, 1, b, -1)) + effort(linear.mixed(a, 1, b, 1))
    == 2 * effort(a) + 2 * effort(b)

  effort_of_mix(a, b, 1)
  effort_of_mix(a, b, -1)
}

proof fn effort_of_mix(a: [Int], b: [Int], times_b: Int) {
  require a.size == width, b.size == width
  claim effort(linear.mixed(a, 1, b, times_b))
    == effort(a) - 2 * times_b * product(seen(a), b) + times_b * times_b * effort(b)

  mix = linear.mixed(a, 1, b, times_b)
  seen_commutes(a, b)
  seen_commutes(mix, a)
  seen_commutes(mix, b)
  linear.product_is_linear(seen(a), mix, 1, a, 1, b, times_b)
  linear.product_is_linear(seen(b), mix, 1, a, 1, b, times_b)
  linear.product_is_linear(seen(mix), mix, 1, a, 1, b, times_b)
}

proof fn idle_least_is_still(cords: [Cord], clamps: [Part], handle: Part, least: [Int]) {
  require least.size == width, least[handle.index()] == 0
  require not is_stuck(cords, clamps, handle), is_least(cords, clamps, handle, least)
  claim every i in 0..part_count { least[i] == 0 }

  no_effort_is_no_movement(least)
}

// Two least movements that take the handle equally far can differ only in the hidden pulleys. If
// they differed in anything else, the one that's halfway between them would be less than both.
proof fn least_is_unique(cords: [Cord], clamps: [Part], handle: Part, one: [Int], other: [Int]) {
  require one.size == width, other.size == width, one[handle.index()] == other[handle.index()]
  require not is_stuck(cords, clamps, handle)
  require is_least(cords, clamps, handle, one), is_least(cords, clamps, handle, other)
  claim every i in 0..part_count { one[i] == other[i] }

  lead = one[handle.index()]
  if lead == 0 {
    idle_least_is_still(cords, clamps, handle, one)
    idle_least_is_still(cords, clamps, handle, other)
  } else {
    both = AnyVector { items: linear.mixed(one, 1, other, -1) }
    rigging.mixes_keep_lengths(cords, both.items, 1, one, 1, other, -1)
    prove is_allowed(cords, clamps, both.items)
    prove lead * lead > 0
    prove 4 * effort(one) <= effort(both.items) and 4 * effort(other) <= effort(both.items)
    parallelogram(one, other)
    no_effort_is_no_movement(linear.mixed(one, 1, other, 1))
  }
}

pub proof fn leasts_are_in_proportion(
  cords: [Cord],
  clamps: [Part],
  handle: Part,
  a: [Int],
  times_a: Int,
  b: [Int],
  times_b: Int,
) {
  require a.size == width,
    b.size == width,
    a[handle.index()] * times_a == b[handle.index()] * times_b
  require not is_stuck(cords, clamps, handle)
  require is_least(cords, clamps, handle, a), is_least(cords, clamps, handle, b)
  claim every i in 0..part_count { a[i] * times_a == b[i] * times_b }

  (scaled_a, scaled_b) = (linear.mixed(a, times_a, a, 0), linear.mixed(b, times_b, b, 0))
  multiple_is_least(cords, clamps, handle, scaled_a, 1, a, times_a)
  multiple_is_least(cords, clamps, handle, scaled_b, 1, b, times_b)
  least_is_unique(cords, clamps, handle, scaled_a, scaled_b)
}
