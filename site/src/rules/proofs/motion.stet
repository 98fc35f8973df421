part of motion

proof fn seen_commutes(a: [Int], b: [Int]) {
  require a.size == width, b.size == width
  claim product(seen(a), b) == product(seen(b), a)
}

proof fn effort_is_not_negative(drops: [Int]) {
  require drops.size == width
  claim effort(drops) >= 0
}

// This is Pythagoras. Any other movement is the least one plus a detour that's at right angles to
// it.
proof fn right_angle_is_least(
  cords: [Cord],
  clamps: [Part],
  handle: Part,
  idle: [Vector],
  least: [Int],
  other: [Int],
) {
  require least.size == width, other.size == width
  require is_allowed(cords, clamps, least), is_allowed(cords, clamps, other)
  require every x: AnyVector {
    if is_allowed(cords, clamps, x.items) and x.items[handle.index()] == 0 {
      is_mix_of(idle, x.items)
    }
  }

  require every sample in idle { product(seen(sample), least) == 0 }
  claim is_no_harder(least, other, handle)

  (lead, other_lead) = (least[handle.index()], other[handle.index()])
  detour = AnyVector { items: linear.mixed(other, lead, least, other_lead) }
  rigging.mixes_keep_lengths(cords, detour.items, 1, other, lead, least, other_lead)
  prove is_mix_of(idle, detour.items)

  // The least movement is at right angles to every idle one, and so to the detour.
  across = AnyVector { items: seen(least) }
  prove product(across.items, detour.items) == 0

  seen_commutes(least, other)
  seen_commutes(detour.items, least)
  seen_commutes(detour.items, other)
  linear.product_is_linear(seen(least), detour.items, 1, other, lead, least, other_lead)
  linear.product_is_linear(seen(other), detour.items, 1, other, lead, least, other_lead)
  linear.product_is_linear(seen(detour.items), detour.items, 1, other, lead, least, other_lead)
  overlap = product(seen(least), other)
  prove effort(detour.items) == (effort(other) * lead - overlap * other_lead) * lead
  effort_is_not_negative(detour.items)
}
