// How a delivery's goals look to the player, who may be reading rounded figures.
import ./fraction { Fraction }
import ./numerals { Numerals }
import ./rigging { Part }
import ./tackle { Notches, Tackle, travel }

// Whether the door, or both spoons, read as their goal without being there.
pub fn is_nearly_met(tackle: Tackle, shelf: Notches, numerals: Numerals) -> Bool {
  only_read_as(tackle, [Part.door], travel, numerals)
    or only_read_as(tackle, [Part.teaspoon, Part.ladle], shelf, numerals)
}

fn only_read_as(tackle: Tackle, parts: [Part], notches: Notches, numerals: Numerals) -> Bool {
  goal = Fraction(notches)
  parts.all(part => numerals.write(tackle.drop_of(part)) == numerals.write(goal))
    and parts.any(part => tackle.drop_of(part) != goal)
}
