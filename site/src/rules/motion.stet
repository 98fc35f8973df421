// Works out what moves when one cord is pulled and others are clamped.
import ./linear { AnyVector, Vector, is_mix_of, product, solves, width }
import ./rigging { Cord, Part, keeps_lengths, part_count }

pub spec fn is_allowed(cords: [Cord], clamps: [Part], drops: [Int]) -> Bool {
  require drops.size == width

  keeps_lengths(cords, drops) and every part in clamps { drops[part.index()] == 0 }
}

// Whether the cords and the clamps leave no way at all for the handle to move.
pub spec fn is_stuck(cords: [Cord], clamps: [Part], handle: Part) -> Bool {
  every x: AnyVector {
    if is_allowed(cords, clamps, x.items) { x.items[handle.index()] == 0 }
  }
}

// Returns the proportions in which everything drops as the handle does, or none if it's jammed.
//
// If the pull could be taken up in several ways, the visible parts share it so as to move as little
// as they can, by least squares. That doesn't depend on anything hidden, so two riggings with the
// same relationships behave alike.
pub fn proportions(cords: [Cord], clamps: [Part], handle: Part) -> Vector? {
  claim (result is none) == is_stuck(cords, clamps, handle)
  claim if result is some(drops) {
    is_allowed(cords, clamps, drops) and drops[handle.index()] != 0
  }

  limits = constraints(cords, clamps)
  possible = linear.solutions(limits)
  held = linear.unit(handle.index())
  if possible.all(drops => drops[handle.index()] == 0) {
    prove solves(possible, held)
    return none
  }

  // The least movement is the one at right angles to all that leave the handle where it is.
  needless = linear.solutions(limits + [held]).map(drops => visible(drops))
  least = linear.solutions(limits + needless).first_where(drops => drops[handle.index()] != 0)
    else panic("a pull that's possible has a least movement")
  least
}

fn constraints(cords: [Cord], clamps: [Part]) -> List<Vector> {
  claim every x: AnyVector {
    solves(result, x.items) == is_allowed(cords, clamps, x.items)
  }

  rigging.equations(cords) + clamps.map(part => linear.unit(part.index()))
}

fn visible(drops: Vector) -> Vector {
  List.filled_by(width, i => if i < part_count { drops[i] } else { 0 })
}
