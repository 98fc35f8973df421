import codec
import sha256
import ./deliveries
import ./fairness
import ./rigging { Part, Pulley }
import ./tackle { Tackle }

test "every mystery is fair" {
  set_time_limit(120s)
  for number in numbers {
    expect (number, fairness.flaws(castle(number), deliveries.known(:mystery(number))))
      == (number, [])
  }
}

test "ten mysteries have one pulley, forty have two and fifty have three" {
  for number in numbers {
    count = if number <= 10 { 1 } else if number <= 50 { 2 } else { 3 }
    built = castle(number)
    expect built.pulley_count() == count

    // These are the pulleys that the open box draws.
    expect Pulley.all.filter(pulley => built.cords.any(cord => cord.touches(pulley)))
      == Pulley.all[..count]
  }
}

test "a number means the same castle for good" {
  plans = numbers.map(number => "{plan(number).0}; {plan(number).1}\n").join("")
  expect codec.hex(sha256.sha256(plans))
    == "2c09de66ddbc12f51d67d919b1f535584df02d62e1a416e46c03990a5d6ccff5"
}

test "a hint counts the cords and the pulleys, and gives an equation" {
  expect castle(1).hint
    == "The mice used 4 cords and 1 pulley. With ↓ as plus and ↑ as minus:\n2 × A + B + teaspoon = 0."
  expect castle(100).hint.starts_with("The mice used 6 cords and 3 pulleys. ")
}

// Reads a hint's equation back, as a player would.
fn terms(hint: Str) -> List<(Int, Part)> {
  sum = hint.cut_text("as minus:\n").1?.strip_suffix(" = 0.") else panic("there's no equation")
  sum.replace(" − ", " + -").split_text(" + ").list().map(term => {
    (sign, unsigned) = if term.starts_with("-") { (-1, term[1..]) } else { (1, term) }
    (first, rest) = unsigned.cut_text(" × ")
    size = if rest is none { 1 } else { first.to_int() else panic("that's no number") }
    name = (rest else first).lower_ascii().replace(" ", "_")
    (sign * size, Part.from_name(name) else panic("there's no such part"))
  })
}

fn is_true_of(built: Castle, hint: Str) -> Bool {
  equation = terms(hint)
  equation.all(((_, part)) => built.parts().has(part))
    and matching.every_pull(built.parts())
      .filter_map(pull => Tackle(built.cords).after(pull))
      .all(after => equation.sum(((weight, part)) => weight * after.drops[part.index()]) == 0)
}

test "every hint's equation holds after every pull" {
  set_time_limit(120s)
  expect is_true_of(castle(1), "as minus:\nC + door = 0.")
  expect not is_true_of(castle(1), "as minus:\nA + door = 0.")
  expect numbers.filter(number => not is_true_of(castle(number), castle(number).hint)) == []
}
