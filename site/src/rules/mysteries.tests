import codec
import sha256
import ./fairness
import ./rigging { Part, Pulley }
import ./tackle { Tackle }

test "every mystery is fair" {
  set_time_limit(120s)
  for number in numbers {
    expect (number, fairness.flaws(castle(number), fairness.pulls(delivery(number))))
      == (number, [])
  }
}

test "some pull shows up any wrong pegboard, in every mystery" {
  set_time_limit(120s)
  expect numbers.filter(number => not fairness.is_settled_by_its_pulls(castle(number))) == []
}

test "ten mysteries have one pulley, forty have two and fifty have three" {
  for number in numbers {
    count = if number <= 10 { 1 } else if number <= 50 { 2 } else { 3 }
    built = castle(number)
    expect built.pulley_count() == count

    // These are the pulleys that the open box draws.
    expect Pulley.all.filter(pulley => built.cords.any(cord => cord.touches(pulley)))
      == Pulley.all[..count]
  }
}

test "no mystery has another castle's relationships, however its parts are renamed" {
  set_time_limit(120s)
  var earlier = castles.all.map(other => other.cords)
  for number in numbers {
    for renamed in fairness.renamings(castle(number).cords) {
      expect earlier.find_where(other => matching.is_match(other, renamed)) is none
    }

    earlier.push(castle(number).cords)
  }
}

test "a number means the same castle for good" {
  plans = numbers.map(number => "{plan(number).0}; {plan(number).1}\n").join("")
  expect codec.hex(sha256.sha256(plans))
    == "2c09de66ddbc12f51d67d919b1f535584df02d62e1a416e46c03990a5d6ccff5"
}

test "a hint counts the cords and the pulleys, and gives an equation" {
  expect castle(1).hint
    == "The mice used 4 cords and 1 pulley. With ↓ as plus and ↑ as minus:\n2 × A + B + teaspoon = 0."
  expect castle(100).hint.starts_with("The mice used 6 cords and 3 pulleys. ")
}

// Reads a hint's equation back, as a player would.
fn terms(hint: Str) -> List<(Int, Part)> {
  sum = hint.cut_text("as minus:\n").1?.strip_suffix(" = 0.") else panic("there's no equation")
  sum.replace(" − ", " + -").split_text(" + ").list().map(term => {
    (sign, unsigned) = if term.starts_with("-") { (-1, term[1..]) } else { (1, term) }
    (first, rest) = unsigned.cut_text(" × ")
    size = if rest is none { 1 } else { first.to_int() else panic("that's no number") }
    name = (rest else first).lower_ascii().replace(" ", "_")
    (sign * size, Part.from_name(name) else panic("there's no such part"))
  })
}

fn is_true_of(built: Castle, hint: Str) -> Bool {
  equation = terms(hint)
  equation.all(((_, part)) => built.parts().has(part))
    and matching.every_pull(built.parts())
      .filter_map(pull => Tackle(built.cords).after(pull))
      .all(after => equation.sum(((weight, part)) => weight * after.drops[part.index()]) == 0)
}

test "every hint's equation holds after every pull" {
  set_time_limit(120s)
  expect is_true_of(castle(1), "as minus:\nC + door = 0.")
  expect not is_true_of(castle(1), "as minus:\nA + door = 0.")
  expect numbers.filter(number => not is_true_of(castle(number), castle(number).hint)) == []
}

// A dry delivery for each mystery, from the search that found it.
pub table delivery(number: MysteryNumber) -> Str {
  1   => "c -6, b 6"
  2   => "b 5, c -6"
  3   => "a -6, c 6"
  4   => "a -6, b 4 c"
  5   => "a -6, c 6"
  6   => "a -2, b -6"
  7   => "b -6, c -3"
  8   => "b -6, a -3 c"
  9   => "a -6, c -6"
  10  => "a -6, c 6"
  11  => "a -4, a -2 b teaspoon"
  12  => "a 6 door, a -3 b teaspoon"
  13  => "a -2 wooden_spoon, a -2 teaspoon ladle"
  14  => "b 2 a, a -4 b ladle"
  15  => "a 2, c -6"
  16  => "a 4, a -4 b teaspoon"
  17  => "c -4 a, a -1 c teaspoon"
  18  => "a -3, b -3"
  19  => "b 4 a, b -5 teaspoon ladle"
  20  => "a -5, a 3 b door, b 1 teaspoon ladle"
  21  => "a 4 door, a -6 ladle, a 6 door"
  22  => "a 6 door, a -6 b teaspoon, a 6 door"
  23  => "b 6 door, b -6 a teaspoon, b 6 door"
  24  => "a 6 door, a -6 b c, a 6 door"
  25  => "c 6, c -4 a ladle"
  26  => "b 2 door, b -6 teaspoon, b 6 door"
  27  => "b 2 door, b -6 a teaspoon, b 6 door"
  28  => "a 3 door, a -6 b ladle, a 6 door, a -6 b ladle"
  29  => "a 3 door, a -6 b ladle, a 6 door, a -6 b ladle"
  30  => "a 1 b door, b 6 a c"
  31  => "a 4 c door, c -6 a b"
  32  => "a -4 c, c -1 a, c -5 b teaspoon"
  33  => "a -6 c, b -1 c"
  34  => "a 3, c -6"
  35  => "a -6, c 5"
  36  => "a -6 door, a 6 b ladle, a -6 door, a 6 b ladle"
  37  => "a -2 c, c -2 a teaspoon"
  38  => "a -6 wooden_spoon, b 5 c"
  39  => "a 4, a -4 c teaspoon"
  40  => "a -6 door, a 6 c teaspoon, a -6 door, a 6 c teaspoon"
  41  => "a 4 teaspoon, a -6 wooden_spoon, a -4 wooden_spoon"
  42  => "a -5, a 2 c wooden_spoon, a -3 teaspoon ladle"
  43  => "b 3 a, b -5 teaspoon ladle, b 6 a, c 5 teaspoon ladle"
  44  => "c 6 door, c -6 a ladle, c 6 door"
  45  => "b 3 c, b -5 teaspoon ladle, b 6 c, a 5 teaspoon ladle"
  46  => "b -6, a -6 wooden_spoon, c -6 wooden_spoon"
  47  => "b -6, c -6, b 6 wooden_spoon, b 6 wooden_spoon"
  48  => "c 6, b 6 door, b -6 wooden_spoon, b -6 wooden_spoon"
  49  => "c -6, b 6 wooden_spoon, b -6 a ladle, b 6 wooden_spoon"
  50  => "b 3 door, b -6 a teaspoon, b 6 door, b -6 a teaspoon"
  51  => "a -4 b, a -1 teaspoon ladle"
  52  => "b -6 a, a -1 teaspoon ladle"
  53  => "a -2 b door, a -3 teaspoon ladle"
  54  => "a -2 teaspoon ladle, b 2 a door"
  55  => "a 3, a -3 teaspoon ladle"
  56  => "b -2, c 1"
  57  => "a -4 b, a 1 teaspoon ladle"
  58  => "a -4, c -1 teaspoon ladle"
  59  => "a 3 door, a -6 b ladle, a 6 door"
  60  => "a 4 door, a -6 b teaspoon, a 6 door"
  61  => "a -6 teaspoon ladle, b 1 a wooden_spoon"
  62  => "b 6, c -6"
  63  => "a 2 door, a -6 teaspoon ladle, a 6 door"
  64  => "a -6 ladle, a 4 b door, a 6 b door"
  65  => "b -1, b 2 c"
  66  => "a 4 door, a -6 b ladle, a 6 door"
  67  => "a -6 wooden_spoon, b 3 a teaspoon ladle"
  68  => "b 2, a -3 teaspoon ladle, b 6, a -2 teaspoon ladle"
  69  => "b 4 a door, b -6 a teaspoon, b 6 a door"
  70  => "a 5 b door, b -6 a c teaspoon"
  71  => "c 2 door, c -6 a ladle, c 6 door"
  72  => "a 4 door, a -6 b c ladle"
  73  => "a 3 door, a -6 c ladle, a 6 door"
  74  => "a 6 b door, a -6 b c ladle"
  75  => "b -6, a -4 teaspoon ladle, b -6, a -1 teaspoon ladle"
  76  => "b 6, a -4 teaspoon ladle, b 6, a -1 teaspoon ladle"
  77  => "a 4 door, a -6 b teaspoon, a 6 door"
  78  => "b 6 door, a 6 teaspoon ladle, b 3 door, b 6 door"
  79  => "a -6 teaspoon ladle, c -6 a b, c -2 a b"
  80  => "a -6 ladle wooden_spoon, b 3 a door"
  81  => "a 6 b, b 2 teaspoon ladle, a 6 b, a -3 teaspoon ladle"
  82  => "c -6, a 4 wooden_spoon"
  83  => "c -6 ladle, c 4 a b door, c 6 a b door"
  84  => "b 6 c door, a 6 c teaspoon ladle, b 6 c door"
  85  => "a -6 c door, b -6 c door, c -6 teaspoon ladle"
  86  => "a 1 b door, a -3 teaspoon ladle"
  87  => "b -6, a 3 wooden_spoon"
  88  => "a 6 c teaspoon ladle, c 5 a b door"
  89  => "a -4 door, b -6 a c ladle"
  90  => "c 2, a -4 c teaspoon, b -6 a c teaspoon"
  91  => "a 6 door wooden_spoon, a -6 b teaspoon wooden_spoon, a -6 b teaspoon wooden_spoon"
  92  => "a 4, b -1, b -1 wooden_spoon"
  93  => "a 6 b door teaspoon, a -6 b teaspoon wooden_spoon, a -6 b teaspoon wooden_spoon, b 5 a door wooden_spoon"
  94  => "b -6 teaspoon ladle, a 2 b c door, c 6 a b door"
  95  => "a -6 b c ladle, b 1 a c door, c -6 a b ladle"
  96  => "a 6 b door teaspoon, a -6 b teaspoon wooden_spoon, a -6 b teaspoon wooden_spoon, b 1 a door wooden_spoon"
  97  => "a -6 ladle wooden_spoon, a 6 b door wooden_spoon, a -6 ladle wooden_spoon"
  98  => "a 6 door wooden_spoon, b 6 teaspoon ladle, a 3 door wooden_spoon, a 6 door wooden_spoon"
  99  => "a 6 door wooden_spoon, b -6 teaspoon ladle, a 3 door wooden_spoon, a 6 door wooden_spoon"
  100 => "c -3, b 6 door, b -6 wooden_spoon, b -6 wooden_spoon"
}
