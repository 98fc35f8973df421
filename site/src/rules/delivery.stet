// The last job in each castle: lower the door, and take the milk to its shelf without tipping it.
// The bucket hangs between the teaspoon and the ladle.
import ./attempt { Attempt }
import ./rigging { Cord, Part }
import ./tackle { Notches, Pull, Tackle, is_on_rulers, travel }

pub type Delivery {
  pub readonly tackle: Tackle,
  pub readonly shelf: Notches,
  pub readonly is_spilled: Bool,
}
  // Everything moves in proportion during a pull, so a bucket that's level before and after it is
  // level all the way.
  claim @is_spilled or is_level(@tackle)
  claim is_on_rulers(@tackle)
  // The mice don't move the shelf or change the cords, and spilled milk stays spilled.
  claim every method {
    @tackle.cords == old @tackle.cords
      and @shelf == old @shelf
      and (@is_spilled or not old @is_spilled)
  }

pub fn is_level(tackle: Tackle) -> Bool {
  tackle.drops[Part.teaspoon.index()] == tackle.drops[Part.ladle.index()]
}

fn is_at(tackle: Tackle, part: Part, notches: Int) -> Bool {
  tackle.drops[part.index()] == notches * tackle.per_notch
}

pub fn Delivery.new(cords: [Cord], shelf: Notches) -> Delivery {
  claim not result.is_spilled and result.tackle.cords == cords and result.shelf == shelf
  claim every drop in result.tackle.drops { drop == 0 }

  Delivery { tackle: Tackle(cords), shelf, is_spilled: false }
}

pub fn Delivery.is_door_down(self) -> Bool { is_at(@tackle, :door, travel) }
pub fn Delivery.is_at_shelf(self) -> Bool { not @is_spilled and is_at(@tackle, :teaspoon, @shelf) }

pub fn Delivery.is_done(self) -> Bool {
  claim result
    == (not @is_spilled
      and @tackle.drops[Part.door.index()] == travel * @tackle.per_notch
      and @tackle.drops[Part.teaspoon.index()] == @shelf * @tackle.per_notch
      and @tackle.drops[Part.ladle.index()] == @shelf * @tackle.per_notch)

  @is_door_down() and @is_at_shelf()
}

pub fn Delivery.pull(edit self, asked: Pull) -> Attempt {
  claim result.comes_of(old @tackle, asked) and identical(@tackle, result.after)
  claim if result.outcome == :jammed { identical(self, old self) }

  // Only tipping spills the milk, and leveling the bucket again doesn't put it back.
  claim @is_spilled
    == (old @is_spilled
      or @tackle.drops[Part.teaspoon.index()] != @tackle.drops[Part.ladle.index()])

  attempt = Attempt(@tackle, asked)
  @tackle = attempt.after
  if not is_level(@tackle) { @is_spilled = true }
  attempt
}
