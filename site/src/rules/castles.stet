// The puzzles, in the order that they teach their ideas.
import ./notation { rig }
import ./rigging { Cord, Part }
import ./tackle { Notches }

pub data Castle {
  name: Text,
  hint: Text,
  cords: List<Cord>,
  // How far the milk has to drop to reach its shelf.
  shelf: Notches,
}

pub fn Castle.parts(self) -> List<Part> {
  Part.all.filter(part => @cords.any(cord => cord.is_tied_to(:part(part))))
}

pub fn Castle.pulley_count(self) -> Int { @cords.sum(cord => cord.wheels.size) }

pub const castle_count = 10
pub type CastleIndex = Int where 0 <= it < castle_count

pub const all: [Castle; castle_count] = [
  Castle {
    name: "Butter Gate",
    hint: "A plain cord lifts one end just as far as the other drops. A handle can have more than one cord tied to it.",
    cords: rig("a door, b teaspoon, b ladle"),
    shelf: -4,
  },
  Castle {
    name: "Halfpint Keep",
    hint: "Run a cord from a handle, under a pulley's wheel, and up to the beam. Whatever hangs from that pulley's hook moves half as far.",
    cords: rig("a door, b wheel1 nail, hook1 teaspoon, hook1 ladle"),
    shelf: -3,
  },
  Castle {
    name: "Twin Spoon Tower",
    hint: "It looks like Butter Gate until you clamp one spoon. Could one cord join both spoons, with a pulley riding on it?",
    cords: rig("a door, teaspoon wheel1 ladle, hook1 b"),
    shelf: -5,
  },
  Castle {
    name: "Cheddar Barbican",
    hint: "Clamp the door and pull A. Then clamp B instead. One cord has a handle at each end.",
    cords: rig("a wheel1 b, hook1 door, c teaspoon, c ladle"),
    shelf: 3,
  },
  Castle {
    name: "Three Crumb Bastion",
    hint: "A load that hangs from a pulley's hook, and from the end of the cord under its wheel too, is held by three strands.",
    cords: rig("a door, a wheel1 teaspoon, hook1 teaspoon, hook1 ladle"),
    shelf: 2,
  },
  Castle {
    name: "Tipsy Turret",
    hint: "Each spoon has a pulley of its own. With B clamped they behave alike, so B is standing in for a nail.",
    cords: rig("a door, a wheel1 nail, hook1 teaspoon, a wheel2 b, hook2 ladle"),
    shelf: 3,
  },
  Castle {
    name: "Quarter Pound Fort",
    hint: "Half of a half. The cord that's tied to one pulley's hook can pass under another's wheel.",
    cords: rig("a door, a wheel1 b, hook1 wheel2 nail, hook2 teaspoon, hook2 ladle"),
    shelf: 2,
  },
  Castle {
    name: "Castle Gorgonzola",
    hint: "There are two machines in this box, and they never touch. Sort the parts into two groups first.",
    cords: rig("a wheel1 c, hook1 door, b wheel2 teaspoon, hook2 wooden_spoon, b ladle"),
    shelf: -4,
  },
  Castle {
    name: "Wooden Spoon Citadel",
    hint: "Clamp the wooden spoon, and then let it go and clamp the others in turn. It hangs from two hooks at once.",
    cords: rig(
      "a wheel1 teaspoon, hook1 b, hook1 wooden_spoon, door wheel2 ladle, hook2 wooden_spoon"
    ),
    shelf: -2,
  },
  Castle {
    name: "The Deep Freeze",
    hint: "Both handles hang from hooks, and B hangs from two. One cord passes under two wheels.",
    cords: rig("hook1 a, hook2 b, hook3 b, door wheel1 wheel2 teaspoon, ladle wheel3 wooden_spoon"),
    shelf: -4,
  },
]
