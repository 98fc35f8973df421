// Works out what moves when one cord is pulled and others are clamped.
part proofs/motion

import ./linear { AnyVector, Vector, is_mix_of, product, solves, width }
import ./rigging { Cord, Part, keeps_lengths, part_count }

pub spec fn is_allowed(cords: [Cord], clamps: [Part], drops: [Int]) -> Bool {
  require drops.size == width

  keeps_lengths(cords, drops) and every part in clamps { drops[part.index()] == 0 }
}

// Whether the cords and the clamps leave no way at all for the handle to move.
pub spec fn is_stuck(cords: [Cord], clamps: [Part], handle: Part) -> Bool {
  every x: AnyVector {
    if is_allowed(cords, clamps, x.items) { x.items[handle.index()] == 0 }
  }
}

spec fn seen(drops: [Int]) -> [Int] {
  require drops.size == width
  claim result.size == width
  claim every i in 0..width {
    result[i] == if i < part_count { drops[i] } else { 0 }
  }

  range_list(0, width).map(i => if i < part_count { drops[i] } else { 0 })
}

// The sum of the squares of the distances that the visible parts move.
spec fn effort(drops: [Int]) -> Int {
  require drops.size == width

  product(seen(drops), drops)
}

// Whether one movement takes no more effort than another, when they're scaled to pull the handle
// equally far.
pub spec fn is_no_harder(one: [Int], other: [Int], handle: Part) -> Bool {
  require one.size == width, other.size == width

  (lead, other_lead) = (one[handle.index()], other[handle.index()])
  effort(one) * other_lead * other_lead <= effort(other) * lead * lead
}

// Whether the cords and the clamps allow the movement, and every other that they allow moves the
// visible parts at least as much, for the distance that it takes the handle.
pub spec fn is_least(cords: [Cord], clamps: [Part], handle: Part, drops: [Int]) -> Bool {
  require drops.size == width

  is_allowed(cords, clamps, drops) and every other: AnyVector {
    if is_allowed(cords, clamps, other.items) { is_no_harder(drops, other.items, handle) }
  }
}

// Returns the proportions in which everything drops as the handle does, or none if it's jammed.
//
// If the pull could be taken up in several ways, the visible parts share it so as to move as little
// as they can, by least squares. That doesn't depend on anything hidden, so two riggings with the
// same relationships behave alike.
pub fn proportions(cords: [Cord], clamps: [Part], handle: Part) -> Vector? {
  claim (result is none) == is_stuck(cords, clamps, handle)
  claim if result is some(drops) {
    is_least(cords, clamps, handle, drops) and drops[handle.index()] != 0
  }

  limits = constraints(cords, clamps)
  possible = linear.solutions(limits)
  held = linear.unit(handle.index())
  if possible.all(drops => drops[handle.index()] == 0) { return none }

  // The least movement is the one at right angles to all that leave the handle where it is.
  idle = linear.solutions(limits + [held])
  least = linear.solutions(limits + idle.map(drops => visible(drops)))
      .first_where(drops => drops[handle.index()] != 0)
    else panic("a pull that's possible has a least movement")
  prove every other: AnyVector {
    if is_allowed(cords, clamps, other.items) { is_no_harder(least, other.items, handle) }
  } by {
    right_angle_is_least(cords, clamps, handle, idle, least, other.items)
  }

  least
}

fn constraints(cords: [Cord], clamps: [Part]) -> List<Vector> {
  claim every x: AnyVector {
    solves(result, x.items) == is_allowed(cords, clamps, x.items)
  }

  rigging.equations(cords) + clamps.map(part => linear.unit(part.index()))
}

fn visible(drops: Vector) -> Vector {
  claim result == seen(drops)

  List.filled_by(width, i => if i < part_count { drops[i] } else { 0 })
}
