part of rigging

proof fn wheels_are_linear(
  wheels: [Pulley],
  c: [Int],
  times_c: Int,
  a: [Int],
  times_a: Int,
  b: [Int],
  times_b: Int,
) {
  require a.size == width, b.size == width, c.size == width
  require every i in 0..width { c[i] * times_c == a[i] * times_a - b[i] * times_b }
  claim drawn_under(wheels, c) * times_c
    == drawn_under(wheels, a) * times_a - drawn_under(wheels, b) * times_b

  if wheels.last() is some(last) {
    others = wheels[..wheels.size - 1]
    wheels_are_linear(others, c, times_c, a, times_a, b, times_b)
  }
}

// A mix of two movements that keep the cords' lengths keeps them too.
pub proof fn mixes_keep_lengths(
  cords: [Cord],
  c: [Int],
  times_c: Int,
  a: [Int],
  times_a: Int,
  b: [Int],
  times_b: Int,
) {
  require a.size == width, b.size == width, c.size == width, times_c != 0
  require every i in 0..width { c[i] * times_c == a[i] * times_a - b[i] * times_b }
  require keeps_lengths(cords, a), keeps_lengths(cords, b)
  claim keeps_lengths(cords, c)

  prove every cord in cords { stretch(cord, c) == 0 } by {
    wheels_are_linear(cord.wheels, c, times_c, a, times_a, b, times_b)
    prove stretch(cord, c) * times_c == stretch(cord, a) * times_a - stretch(cord, b) * times_b
  }
}

// This is `Cord.equation`, for proofs, which can't count on code to return.
pub spec fn weights(cord: Cord) -> [Int] {
  claim result.size == width
  claim every x: AnyVector { product(result, x.items) == stretch(cord, x.items) }

  plus_knot(plus_knot(wheel_weights(cord.wheels), cord.from), cord.to)
}

spec fn wheel_weights(wheels: [Pulley]) -> [Int] {
  claim result.size == width
  claim every x: AnyVector { product(result, x.items) == drawn_under(wheels, x.items) }

  last = wheels.last() else return range_list(0, width).map(_ => 0)
  linear.plus_weight(wheel_weights(wheels[..wheels.size - 1]), last.index(), 2)
}

spec fn plus_knot(others: [Int], knot: Knot) -> [Int] {
  require others.size == width
  claim result.size == width
  claim every x: AnyVector {
    product(result, x.items) == product(others, x.items) + drawn_by(knot, x.items)
  }

  match knot {
    :part(part) => linear.plus_weight(others, part.index(), 1)
    :hook(pulley) => linear.plus_weight(others, pulley.index(), -1)
    :nail => others
  }
}
