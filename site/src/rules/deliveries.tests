// A dry delivery for each castle. They were found by searches that had arithmetic of their own.
import ./castle_id { CastleId }
import ./castles { CastleIndex }
import ./helpers { pulls }
import ./mysteries { MysteryNumber }
import ./tackle { Pull }

pub fn known(id: CastleId) -> List<Pull> {
  match id {
    :named(index) => pulls(for_named(index))
    :mystery(number) => pulls(for_mystery(number))
  }
}

table for_named(index: CastleIndex) -> Str {
  0 => "b 4, a -6"
  1 => "b 6, a -6"
  2 => "b 5, a -6"
  3 => "a -6 b, c -3, b -6 a"
  4 => "a -6"
  5 => "a -6 b"
  6 => "b -2 a, a -6 b"
  7 => "a -6 c, b 4 wooden_spoon, c -6 a"
  8 => "b 2, b -4 teaspoon ladle"
  9 => "b 4 a, a -5 b teaspoon"
}

table for_mystery(number: MysteryNumber) -> Str {
  1   => "c -6, b 6"
  2   => "b 5, c -6"
  3   => "a -6, c 6"
  4   => "a -6, b 4 c"
  5   => "a -6, c 6"
  6   => "a -2, b -6"
  7   => "b -6, c -3"
  8   => "b -6, a -3 c"
  9   => "a -6, c -6"
  10  => "a -6, c 6"
  11  => "a -4, a -2 b teaspoon"
  12  => "a 6 door, a -3 b teaspoon"
  13  => "a -2 wooden_spoon, a -2 teaspoon ladle"
  14  => "b 2 a, a -4 b ladle"
  15  => "a 2, c -6"
  16  => "a 4, a -4 b teaspoon"
  17  => "c -4 a, a -1 c teaspoon"
  18  => "a -3, b -3"
  19  => "b 4 a, b -5 teaspoon ladle"
  20  => "a -5, a 3 b door, b 1 teaspoon ladle"
  21  => "a 4 door, a -6 ladle, a 6 door"
  22  => "a 6 door, a -6 b teaspoon, a 6 door"
  23  => "b 6 door, b -6 a teaspoon, b 6 door"
  24  => "a 6 door, a -6 b c, a 6 door"
  25  => "c 6, c -4 a ladle"
  26  => "b 2 door, b -6 teaspoon, b 6 door"
  27  => "b 2 door, b -6 a teaspoon, b 6 door"
  28  => "a 3 door, a -6 b ladle, a 6 door, a -6 b ladle"
  29  => "a 3 door, a -6 b ladle, a 6 door, a -6 b ladle"
  30  => "a 1 b door, b 6 a c"
  31  => "a 4 c door, c -6 a b"
  32  => "a -4 c, c -1 a, c -5 b teaspoon"
  33  => "a -6 c, b -1 c"
  34  => "a 3, c -6"
  35  => "a -6, c 5"
  36  => "a -6 door, a 6 b ladle, a -6 door, a 6 b ladle"
  37  => "a -2 c, c -2 a teaspoon"
  38  => "a -6 wooden_spoon, b 5 c"
  39  => "a 4, a -4 c teaspoon"
  40  => "a -6 door, a 6 c teaspoon, a -6 door, a 6 c teaspoon"
  41  => "a 4 teaspoon, a -6 wooden_spoon, a -4 wooden_spoon"
  42  => "a -5, a 2 c wooden_spoon, a -3 teaspoon ladle"
  43  => "b 3 a, b -5 teaspoon ladle, b 6 a, c 5 teaspoon ladle"
  44  => "c 6 door, c -6 a ladle, c 6 door"
  45  => "b 3 c, b -5 teaspoon ladle, b 6 c, a 5 teaspoon ladle"
  46  => "b -6, a -6 wooden_spoon, c -6 wooden_spoon"
  47  => "b -6, c -6, b 6 wooden_spoon, b 6 wooden_spoon"
  48  => "c 6, b 6 door, b -6 wooden_spoon, b -6 wooden_spoon"
  49  => "c -6, b 6 wooden_spoon, b -6 a ladle, b 6 wooden_spoon"
  50  => "b 3 door, b -6 a teaspoon, b 6 door, b -6 a teaspoon"
  51  => "a -4 b, a -1 teaspoon ladle"
  52  => "b -6 a, a -1 teaspoon ladle"
  53  => "a -2 b door, a -3 teaspoon ladle"
  54  => "a -2 teaspoon ladle, b 2 a door"
  55  => "a 3, a -3 teaspoon ladle"
  56  => "b -2, c 1"
  57  => "a -4 b, a 1 teaspoon ladle"
  58  => "a -4, c -1 teaspoon ladle"
  59  => "a 3 door, a -6 b ladle, a 6 door"
  60  => "a 4 door, a -6 b teaspoon, a 6 door"
  61  => "a -6 teaspoon ladle, b 1 a wooden_spoon"
  62  => "b 6, c -6"
  63  => "a 2 door, a -6 teaspoon ladle, a 6 door"
  64  => "a -6 ladle, a 4 b door, a 6 b door"
  65  => "b -1, b 2 c"
  66  => "a 4 door, a -6 b ladle, a 6 door"
  67  => "a -6 wooden_spoon, b 3 a teaspoon ladle"
  68  => "b 2, a -3 teaspoon ladle, b 6, a -2 teaspoon ladle"
  69  => "b 4 a door, b -6 a teaspoon, b 6 a door"
  70  => "a 5 b door, b -6 a c teaspoon"
  71  => "c 2 door, c -6 a ladle, c 6 door"
  72  => "a 4 door, a -6 b c ladle"
  73  => "a 3 door, a -6 c ladle, a 6 door"
  74  => "a 6 b door, a -6 b c ladle"
  75  => "b -6, a -4 teaspoon ladle, b -6, a -1 teaspoon ladle"
  76  => "b 6, a -4 teaspoon ladle, b 6, a -1 teaspoon ladle"
  77  => "a 4 door, a -6 b teaspoon, a 6 door"
  78  => "b 6 door, a 6 teaspoon ladle, b 3 door, b 6 door"
  79  => "a -6 teaspoon ladle, c -6 a b, c -2 a b"
  80  => "a -6 ladle wooden_spoon, b 3 a door"
  81  => "a 6 b, b 2 teaspoon ladle, a 6 b, a -3 teaspoon ladle"
  82  => "c -6, a 4 wooden_spoon"
  83  => "c -6 ladle, c 4 a b door, c 6 a b door"
  84  => "b 6 c door, a 6 c teaspoon ladle, b 6 c door"
  85  => "a -6 c door, b -6 c door, c -6 teaspoon ladle"
  86  => "a 1 b door, a -3 teaspoon ladle"
  87  => "b -6, a 3 wooden_spoon"
  88  => "a 6 c teaspoon ladle, c 5 a b door"
  89  => "a -4 door, b -6 a c ladle"
  90  => "c 2, a -4 c teaspoon, b -6 a c teaspoon"
  91  => "a 6 door wooden_spoon, a -6 b teaspoon wooden_spoon, a -6 b teaspoon wooden_spoon"
  92  => "a 4, b -1, b -1 wooden_spoon"
  93  => "a 6 b door teaspoon, a -6 b teaspoon wooden_spoon, a -6 b teaspoon wooden_spoon, b 5 a door wooden_spoon"
  94  => "b -6 teaspoon ladle, a 2 b c door, c 6 a b door"
  95  => "a -6 b c ladle, b 1 a c door, c -6 a b ladle"
  96  => "a 6 b door teaspoon, a -6 b teaspoon wooden_spoon, a -6 b teaspoon wooden_spoon, b 1 a door wooden_spoon"
  97  => "a -6 ladle wooden_spoon, a 6 b door wooden_spoon, a -6 ladle wooden_spoon"
  98  => "a 6 door wooden_spoon, b 6 teaspoon ladle, a 3 door wooden_spoon, a 6 door wooden_spoon"
  99  => "a 6 door wooden_spoon, b -6 teaspoon ladle, a 3 door wooden_spoon, a 6 door wooden_spoon"
  100 => "c -3, b 6 door, b -6 wooden_spoon, b -6 wooden_spoon"
}
