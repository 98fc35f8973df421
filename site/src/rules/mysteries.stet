// The hundred castles that come after the ten. The milk is at risk in all of them.
import ./castles { Castle }
import ./matching
import ./notation { rig }
import ./wording

pub const mystery_count = 100
pub type MysteryNumber = Int where 1 <= it <= mystery_count

pub const numbers: List<MysteryNumber> = List.filled_by(mystery_count, i => i + 1)

pub fn name(number: MysteryNumber) -> Text { "Mystery castle {number}" }

pub fn castle(number: MysteryNumber) -> Castle {
  (cords, shelf) = plan(number)
  var built = Castle { name: name(number), hint: "", cords: rig(cords), shelf }
  built.hint = hint_for(built)
  built
}

fn hint_for(built: Castle) -> Text {
  cords = built.cords.size.with_noun("cord", "cords")
  pulleys = built.pulley_count().with_noun("pulley", "pulleys")
  rule = matching.hinted_relationship(built.cords) else panic("every castle has a relationship")
  "The mice used {cords} and {pulleys}. With ↓ as plus and ↑ as minus:\n{wording.relationship(rule)}."
}

// Each castle's cords and shelf. Links and saves name a castle by its number, so never change a
// row. They were found by a search that had arithmetic of its own, and the tests check that each is
// fair.
table plan(number: MysteryNumber) -> (Str, Int) {
  1   => ("hook1 a, hook1 ladle, b wheel1 teaspoon, c door", -2)
  2   => ("a wheel1 teaspoon, b hook1, b ladle, c door", -5)
  3   => ("a door, b teaspoon, c wheel1 ladle, teaspoon hook1", -2)
  4   => ("a door, b teaspoon, b wheel1 ladle, c hook1", -4)
  5   => ("a wooden_spoon, a door, b hook1, c wheel1 ladle, teaspoon hook1", -2)
  6   => ("a hook1, a teaspoon, b door, c wheel1 ladle, door wooden_spoon", 2)
  7   => ("a teaspoon, b door, c wooden_spoon, teaspoon hook1, ladle wheel1 wooden_spoon", -1)
  8   => ("a teaspoon, a wheel1 ladle, b door, c wooden_spoon, wooden_spoon hook1", 3)
  9   => ("a door, b ladle, c wheel1 teaspoon, door wooden_spoon, ladle hook1", 2)
  10  => ("a door, b hook1, c wheel1 ladle, c wooden_spoon, teaspoon hook1", -2)
  11  => ("a hook1, b ladle, door wheel1 wheel2 teaspoon, ladle hook2", 2)
  12  => ("a hook2, b hook1, door wheel2 wheel1 teaspoon, ladle hook1", -4)
  13  => ("a hook1, a wheel2 ladle, door wheel1 teaspoon, wooden_spoon hook2", 2)
  14  => ("a hook1, b hook2, b teaspoon, door wheel1 wheel2 ladle", -2)
  15  => ("a hook1, a wheel2 ladle, b hook2, c door, teaspoon wheel1 ladle", -2)
  16  => ("a wooden_spoon, a hook2, b hook1, door wheel2 wheel1 teaspoon, ladle hook1", -2)
  17  => ("a hook2, b hook2, c ladle, c hook1, door wheel1 wheel2 teaspoon", 4)
  18  => ("a wheel2 teaspoon, b hook1, c ladle, door wheel1 nail, ladle hook2", 1)
  19  => ("a hook2, a c, b wheel2 ladle, b hook1, door wheel1 teaspoon", -4)
  20  => ("a hook2, a hook1, b wheel1 teaspoon, door wheel2 ladle", -1)
  21  => ("a wheel2 door, b wheel1 teaspoon, ladle hook2, hook1 hook2", -5)
  22  => ("a wheel1 door, b hook2, teaspoon wheel2 hook1, ladle hook2", -2)
  23  => ("a ladle, b wheel1 door, teaspoon wheel2 hook1, ladle hook2", -2)
  24  => ("a wheel1 wheel2 door, b hook2, c hook1, teaspoon hook1, ladle hook2", -3)
  25  => ("a wooden_spoon, b wooden_spoon, b hook2, c wheel2 hook1, door wheel1 ladle, teaspoon wooden_spoon", -2)
  26  => ("a wheel2 ladle, b wheel1 door, teaspoon hook1, wooden_spoon hook1, hook1 hook2", -4)
  27  => ("a ladle, b wheel1 wheel2 door, teaspoon hook2, teaspoon wooden_spoon, ladle hook1", -2)
  28  => ("a wheel1 wheel2 ladle, b hook1, door hook2, teaspoon hook1", -3)
  29  => ("a wheel1 wheel2 ladle, b teaspoon, door hook1, teaspoon hook2", -3)
  30  => ("a ladle, b wheel1 wooden_spoon, c teaspoon, door wheel2 wooden_spoon, teaspoon hook1, ladle hook2", -1)
  31  => ("a ladle, b wooden_spoon, b teaspoon, b wheel2 door, c wheel1 ladle, hook1 hook2", -4)
  32  => ("a hook1, b hook2, c door, c wheel2 wheel1 teaspoon, ladle hook2", 3)
  33  => ("a wheel1 door, b wheel2 ladle, b teaspoon, c hook2, wooden_spoon hook1, hook1 hook2", 1)
  34  => ("a wheel1 teaspoon, b hook1, c hook2, door wheel2 wooden_spoon, ladle hook1", -1)
  35  => ("a hook2, b wheel1 teaspoon, c ladle, c hook1, door wheel2 wooden_spoon", -5)
  36  => ("a wheel1 wheel2 ladle, b teaspoon, door wooden_spoon, teaspoon hook2, wooden_spoon hook1", 4)
  37  => ("a hook1, a ladle, b wooden_spoon, c hook2, door wheel2 wheel1 teaspoon", 2)
  38  => ("a wheel1 door, b wheel2 teaspoon, b ladle, c hook2, wooden_spoon hook1", -5)
  39  => ("a hook1, b wooden_spoon, c hook2, door wheel1 wheel2 teaspoon, ladle hook2", -2)
  40  => ("a b, b wheel1 wheel2 teaspoon, c ladle, door hook2, ladle hook1", -4)
  41  => ("a b, a door, c wheel1 ladle, door wheel2 wooden_spoon, teaspoon hook2, hook1 hook2", -5)
  42  => ("a door, a b, b wheel1 teaspoon, b wheel2 ladle, c hook2, wooden_spoon hook1", 1)
  43  => ("a hook2, b door, b wheel1 teaspoon, c hook1, ladle wheel2 hook1", -3)
  44  => ("a hook2, b wooden_spoon, c wheel1 door, teaspoon hook2, ladle wheel2 hook1", -2)
  45  => ("a hook2, b wheel2 ladle, b door, c hook1, door wooden_spoon, teaspoon wheel1 hook2", -3)
  46  => ("a wheel2 c, b door, teaspoon wheel1 hook2, ladle hook2, wooden_spoon hook1", 4)
  47  => ("a hook2, b hook1, c door, teaspoon wheel1 wheel2 wooden_spoon, ladle hook2", -5)
  48  => ("a hook1, b wheel2 wooden_spoon, c wheel1 ladle, door hook2, teaspoon hook1", -2)
  49  => ("a teaspoon, b wheel1 wheel2 ladle, c door, teaspoon hook2, wooden_spoon hook1", -4)
  50  => ("a hook1, b wheel1 wheel2 teaspoon, c wooden_spoon, door hook2, ladle hook1", -3)
  51  => ("a hook3, a wheel1 ladle, b wheel2 nail, door wheel3 teaspoon, hook1 hook2", 4)
  52  => ("a wheel1 wheel2 teaspoon, a hook3, b hook2, door wheel3 hook1, ladle hook1", 4)
  53  => ("a hook1, a hook2, b wheel3 wheel2 ladle, door wheel1 teaspoon, door hook3", 4)
  54  => ("a wheel1 teaspoon, a hook2, b wheel2 hook3, b hook1, door wheel3 ladle", -4)
  55  => ("a hook2, a wheel3 teaspoon, b hook3, door wheel2 wheel1 ladle, hook1 hook3", -3)
  56  => ("a hook3, b hook1, b wheel1 door, c wheel2 wheel3 ladle, c hook2, teaspoon hook3", -1)
  57  => ("a wheel3 c, a wheel1 hook2, b hook1, c hook2, door wheel2 teaspoon, ladle hook3", 4)
  58  => ("a hook1, a b, c hook3, door wheel3 teaspoon, ladle wheel2 hook3, hook2 wheel1 hook3", 4)
  59  => ("a wheel2 ladle, b hook3, door wheel1 wheel3 nail, teaspoon hook3, hook1 hook2", -3)
  60  => ("a wheel2 wheel3 door, b hook1, teaspoon wheel1 hook2, ladle hook2, hook1 hook3", -5)
  61  => ("a wheel3 wheel1 ladle, a door, b hook2, b hook1, door hook3, teaspoon wheel2 wooden_spoon", -2)
  62  => ("a wheel3 ladle, b wheel1 nail, c door, teaspoon wheel2 hook3, hook1 hook3, hook1 hook2", -3)
  63  => ("a wheel2 door, a wheel1 b, teaspoon wheel3 ladle, ladle hook1, hook2 hook3", -4)
  64  => ("a wheel2 door, a wheel3 wheel1 door, b hook3, teaspoon hook1, ladle hook2", -5)
  65  => ("a wheel2 teaspoon, b ladle, c wheel3 door, ladle hook1, hook1 hook2, hook3 wheel1 nail", -1)
  66  => ("a wheel1 door, b hook3, teaspoon hook3, ladle wheel3 wheel2 hook1, hook1 hook2", -5)
  67  => ("a wheel2 wooden_spoon, b wheel3 ladle, door wheel1 teaspoon, hook1 hook2, hook2 hook3", 3)
  68  => ("a hook3, b hook2, door wheel3 teaspoon, ladle wheel1 wheel2 hook3, hook1 hook3", -4)
  69  => ("a hook3, b wheel3 wheel1 door, c hook3, c hook2, teaspoon wheel2 hook1, ladle hook1", -5)
  70  => ("a hook1, a ladle, b wheel3 door, c wheel2 wheel1 teaspoon, hook2 hook3", -5)
  71  => ("a b, b wheel2 wheel3 ladle, b hook2, c wheel1 door, teaspoon hook2, hook1 hook3", -2)
  72  => ("a wheel3 wheel2 c, b hook3, door wheel1 ladle, teaspoon hook3, hook1 hook2", -1)
  73  => ("a b, a wheel1 wheel3 door, c teaspoon, teaspoon hook3, ladle wheel2 nail, hook1 hook2", -3)
  74  => ("a wheel2 wheel1 b, c teaspoon, door wheel3 ladle, teaspoon hook2, hook1 hook3", -2)
  75  => ("a hook3, a hook2, b wheel2 wheel1 teaspoon, door wheel3 ladle, ladle hook1", 4)
  76  => ("a hook1, b wheel3 wheel2 teaspoon, door wheel1 hook3, ladle hook3, hook1 hook2", -4)
  77  => ("a wheel2 wheel3 ladle, b ladle, door wheel1 hook2, teaspoon hook2, teaspoon wooden_spoon, hook1 hook3", -5)
  78  => ("a hook2, b wheel2 teaspoon, door wheel3 nail, ladle wheel1 hook2, hook1 hook3", -5)
  79  => ("a hook2, a wheel1 c, b door, door hook3, teaspoon hook1, ladle wheel3 wheel2 hook1", 4)
  80  => ("a wheel2 door, b wheel3 teaspoon, ladle wheel1 wooden_spoon, ladle hook3, hook1 hook2", -1)
  81  => ("a wheel1 hook3, b hook2, door wheel3 ladle, teaspoon wheel2 hook1, hook1 hook3", -4)
  82  => ("a wheel3 wooden_spoon, b wheel2 door, c hook2, teaspoon wheel1 hook3, ladle hook3, wooden_spoon hook1", -2)
  83  => ("a wheel3 hook1, b wheel2 teaspoon, c wheel1 door, ladle hook1, hook2 hook3", -5)
  84  => ("a hook3, b wheel3 teaspoon, c wheel1 hook3, door wheel2 ladle, hook1 hook2", -4)
  85  => ("a wheel2 b, c wheel1 hook2, door wheel3 ladle, teaspoon hook2, hook1 hook3", 4)
  86  => ("a hook2, a wheel1 hook3, b hook1, b wheel3 teaspoon, c wooden_spoon, door wheel2 ladle", -2)
  87  => ("a wheel1 wheel2 teaspoon, a hook1, b door, c hook2, ladle wheel3 hook2, wooden_spoon hook3", -3)
  88  => ("a wheel1 ladle, b wheel3 teaspoon, c wheel2 wooden_spoon, door wooden_spoon, hook1 hook2, hook2 hook3", -5)
  89  => ("a wheel3 wheel2 b, c teaspoon, door wheel1 ladle, door wooden_spoon, teaspoon hook3, hook1 hook2", 1)
  90  => ("a wheel3 b, c ladle, c hook2, door wheel1 teaspoon, hook1 wheel2 hook3", -2)
  91  => ("a wheel3 teaspoon, b ladle, door wheel2 ladle, wooden_spoon wheel1 hook3, hook1 hook2", -2)
  92  => ("a hook1, a teaspoon, b wheel3 door, b hook2, c wheel1 ladle, wooden_spoon wheel2 hook3", -4)
  93  => ("a wheel2 b, b ladle, door hook1, teaspoon wheel3 wheel1 wooden_spoon, hook2 hook3", -5)
  94  => ("a wheel1 c, b wheel2 wheel3 door, teaspoon wooden_spoon, ladle hook2, wooden_spoon hook3, wooden_spoon hook1", 4)
  95  => ("a wheel2 c, b teaspoon, b hook1, door wheel1 wheel3 hook2, ladle hook3, ladle wooden_spoon", -1)
  96  => ("a wheel3 wooden_spoon, b wheel1 door, b ladle, teaspoon wheel2 hook3, hook1 hook2", -1)
  97  => ("a wheel1 wheel3 wooden_spoon, b c, c hook2, door hook1, teaspoon wheel2 hook3, ladle hook3", -3)
  98  => ("a wheel3 teaspoon, b hook3, door wheel2 wheel1 wooden_spoon, ladle hook1, hook2 hook3", -5)
  99  => ("a wheel2 teaspoon, b hook1, door wheel1 wheel3 wooden_spoon, ladle hook3, hook1 hook2", -5)
  100 => ("a wheel2 c, b wheel3 wooden_spoon, c ladle, c wheel1 teaspoon, door hook3, hook1 hook2", 3)
}
