// What every castle needs, whether it's one of the ten or a mystery. castles.tests asks it of all.
import ./castles { Castle }
import ./delivery { Delivery }
import ./linear { Vector, width }
import ./matching
import ./notation { rig }
import ./pegboard { Pegboard }
import ./rigging { Cord, Knot, Part }
import ./tackle { Pull, Tackle }

pub type Fault = too_large | idle_part | undelivered

// `route` is the pulls that are said to deliver the milk.
pub fn faults(castle: Castle, route: [Pull]) -> List<Fault> {
  results = matching.every_pull(castle.parts()).filter_map(pull => Tackle(castle.cords).after(pull))

  Fault.all.filter(fault => match fault {
    :too_large => Pegboard.of(castle.cords) is none
    :idle_part => castle.parts().any(part => results.all(after => after.drops[part.index()] == 0))
    :undelivered => not delivers(castle, route)
  })
}

// Whether each pull is made whole and on the rulers, and the last is the one that finishes the job.
fn delivers(castle: Castle, route: [Pull]) -> Bool {
  var delivery = Delivery(castle.cords, castle.shelf)
  for pull in route {
    if delivery.is_done() { return false }
    attempt = delivery.pull(pull)
    if attempt.outcome == :jammed or attempt.pull != pull { return false }
    if delivery.tackle.off_its_ruler() is not none { return false }
  }

  delivery.is_done()
}

// Whether any pegboard that agrees with the castle on every pull has to have its relationships.
pub fn is_settled_by_its_pulls(castle: Castle) -> Bool {
  seen = castle.parts().map(part => part.index())
  var movements = List<Vector>(), reasons = List<Vector>()
  for pull in matching.every_pull(castle.parts()) {
    if Tackle(castle.cords).after(pull) is some(after) {
      movements.push(after.drops)
    } else {
      held = equations_among(castle.cords, (pull.clamps + [pull.handle]).map(part => part.index()))
      if held.size == 1 { reasons += held }
    }
  }

  // The pegboard makes these movements. If they rule out every equation but the castle's, it has no
  // others. It jams too, so where only one of the castle's could be the reason, it has that one.
  // If the rest follow from those reasons, it has them all.
  relationship_count = equations_among(castle.cords, seen).size
  obeyed_by(movements, seen).size == relationship_count
    and width - linear.solutions(reasons).size == relationship_count
}

// The equations that every movement obeys, and that mention only the things at these indexes.
pub fn equations_among(cords: [Cord], indexes: [Int]) -> List<Vector> {
  obeyed_by(linear.solutions(rigging.equations(cords)), indexes)
}

fn obeyed_by(movements: [Vector], indexes: [Int]) -> List<Vector> {
  others = List.filled_by(width, i => i).filter(i => not indexes.has(i))
  linear.solutions(movements + others.map(i => linear.unit(i)))
}

test "pulls can't show up every wrong pegboard if a cord is out of their reach" {
  expect not is_settled_by_its_pulls(Castle {
    ..castles.all[0],
    cords: rig("a door, teaspoon ladle"),
  })
}

// Lists the rigging with its handles named in every way, and its spoons either way round.
pub fn renamings(cords: [Cord]) -> List<List<Cord>> {
  handles: List<List<Part>> = [
    [:a, :b, :c],
    [:a, :c, :b],
    [:b, :a, :c],
    [:b, :c, :a],
    [:c, :a, :b],
    [:c, :b, :a],
  ]
  loads: List<List<Part>> = [
    [:door, :teaspoon, :ladle, :wooden_spoon],
    [:door, :ladle, :teaspoon, :wooden_spoon],
  ]
  handles.flat_map(first => loads.map(rest => first + rest)).map(names => cords.map(cord => Cord {
    ..cord,
    from: renamed(cord.from, names),
    to: renamed(cord.to, names),
  }))
}

fn renamed(knot: Knot, names: [Part]) -> Knot {
  if knot is :part(part) { :part(names[part.index()]) } else { knot }
}

test "swapping two handles and the spoons doesn't make a new castle" {
  original = rig("hook1 a, hook1 ladle, b wheel1 teaspoon, c door")
  twin = rig("hook1 c, hook1 teaspoon, b wheel1 ladle, a door")
  expect not matching.is_match(original, twin)
  expect renamings(original).count(cords => matching.is_match(cords, twin)) == 1
  expect Set.of(renamings(twin)).size == 12
}
