// The last job in each castle: lower the door, and take the milk to its shelf without tipping it.
// The bucket hangs between the teaspoon and the ladle.
import ./motion { is_stuck }
import ./rigging { Cord, Part }
import ./tackle { Notches, Outcome, Pull, Tackle, travel }

pub type Delivery {
  pub readonly tackle: Tackle,
  pub readonly shelf: Notches,
  pub readonly is_spilled: Bool,
}
  // Everything moves in proportion during a pull, so a bucket that's level before and after it is
  // level all the way.
  claim @is_spilled or is_level(@tackle)

pub fn is_level(tackle: Tackle) -> Bool {
  tackle.drops[Part.teaspoon.index()] == tackle.drops[Part.ladle.index()]
}

fn is_at(tackle: Tackle, part: Part, notches: Int) -> Bool {
  tackle.drops[part.index()] == notches * tackle.per_notch
}

pub fn Delivery.new(cords: [Cord], shelf: Notches) -> Delivery {
  claim not result.is_spilled

  Delivery { tackle: Tackle(cords), shelf, is_spilled: false }
}

pub fn Delivery.is_door_down(self) -> Bool { is_at(@tackle, :door, travel) }
pub fn Delivery.is_at_shelf(self) -> Bool { not @is_spilled and is_at(@tackle, :teaspoon, @shelf) }

pub fn Delivery.is_done(self) -> Bool {
  claim result
    == (not @is_spilled
      and @tackle.drops[Part.door.index()] == travel * @tackle.per_notch
      and @tackle.drops[Part.teaspoon.index()] == @shelf * @tackle.per_notch
      and @tackle.drops[Part.ladle.index()] == @shelf * @tackle.per_notch)

  @is_door_down() and @is_at_shelf()
}

pub fn Delivery.pull(edit self, pull: Pull) -> Outcome {
  claim (result == :jammed) == is_stuck(@tackle.cords, pull.clamps, pull.handle)
  claim if result == :jammed { identical(self, old self) }

  // Only tipping spills the milk, and leveling the bucket again doesn't put it back.
  claim @is_spilled == (old @is_spilled or not is_level(@tackle))

  outcome = @tackle.pull(pull)
  if not is_level(@tackle) { @is_spilled = true }
  outcome
}
