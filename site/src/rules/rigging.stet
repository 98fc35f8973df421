// What a rigging is made of, and what it means for its cords to keep their lengths.
//
// A movement is a vector that says how far each thing has dropped: first the parts that can be
// seen, and then the movable pulleys. Fixed pulleys only steer a cord, so they aren't mentioned.
part proofs/rigging

import json { Json }
import ./linear { AnyVector, Vector, product, solves, width }

pub table Part | label: Str | noun: Str {
  a            | "A"        | "cord A"
  b            | "B"        | "cord B"
  c            | "C"        | "cord C"
  door         | "Door"     | "the door"
  teaspoon     | "Teaspoon" | "the teaspoon"
  ladle        | "Ladle"    | "the ladle"
  wooden_spoon | "Wooden"   | "the wooden spoon"
}

pub table Pulley | number: Int {
  first          | 1
  second         | 2
  third          | 3
}

// What the end of a cord is tied to.
pub type Knot = part(Part) | hook(Pulley) | nail

// Between its knots, a cord passes under the wheels of any number of movable pulleys.
pub data Cord { from: Knot, wheels: List<Pulley> = [], to: Knot }

pub Part is Json
pub Pulley is Json
pub Knot is Json
pub Cord is Json

pub const part_count = 7

pub fn Part.has_handle(self) -> Bool { self is :a | :b | :c }
pub fn Part.index(self) -> Int { Int(self) }
pub fn Pulley.index(self) -> Int { part_count + Int(self) }

// How much more cord a knot needs after a movement. A part hangs from its cord, so it needs more as
// it drops. A cord hangs from a hook, so it needs less as the pulley drops.
spec fn drawn_by(knot: Knot, drops: [Int]) -> Int {
  require drops.size == width

  match knot {
    :part(part) => drops[part.index()]
    :hook(pulley) => -drops[pulley.index()]
    :nail => 0
  }
}

// Each wheel hangs in two strands.
spec fn drawn_under(wheels: [Pulley], drops: [Int]) -> Int {
  require drops.size == width

  2 * wheels.sum(wheel => drops[wheel.index()])
}

// How much longer the cord would have to be after a movement.
pub spec fn stretch(cord: Cord, drops: [Int]) -> Int {
  require drops.size == width

  drawn_by(cord.from, drops) + drawn_under(cord.wheels, drops) + drawn_by(cord.to, drops)
}

pub spec fn keeps_lengths(cords: [Cord], drops: [Int]) -> Bool {
  require drops.size == width

  every cord in cords { stretch(cord, drops) == 0 }
}

// Returns equations whose solutions are just the movements that the cords allow.
pub fn equations(cords: [Cord]) -> List<Vector> {
  claim every x: AnyVector { solves(result, x.items) == keeps_lengths(cords, x.items) }

  cords.map(cord => cord.equation())
}

fn Cord.equation(self) -> Vector {
  claim every x: AnyVector { product(result, x.items) == stretch(self, x.items) }

  var weights: Vector = List.filled(width, 0)
  for wheel in @wheels { linear.add_weight(edit weights, wheel.index(), 2) }

  add_knot(edit weights, @from)
  add_knot(edit weights, @to)
  weights
}

fn add_knot(edit weights: Vector, knot: Knot) {
  claim every x: AnyVector {
    product(weights, x.items) == product(old weights, x.items) + drawn_by(knot, x.items)
  }

  match knot {
    :part(part) => linear.add_weight(edit weights, part.index(), 1)
    :hook(pulley) => linear.add_weight(edit weights, pulley.index(), -1)
    :nail => {}
  }
}

pub fn Cord.is_tied_to(self, knot: Knot) -> Bool { @from == knot or @to == knot }

pub fn Cord.uses_only(self, parts: [Part]) -> Bool {
  claim result == every part: Part {
    if @from == :part(part) or @to == :part(part) { parts.has(part) }
  }

  Part.all.all(part => parts.has(part) or not @is_tied_to(:part(part)))
}

pub fn Cord.touches(self, pulley: Pulley) -> Bool {
  @wheels.has(pulley) or @is_tied_to(:hook(pulley))
}

expect Part.all.size == part_count and part_count + Pulley.all.size == width
