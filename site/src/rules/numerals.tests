fn decimal(top: Int, bottom: Int) -> Text { Numerals.decimals.write(Fraction(top, bottom)) }

test decimal {
  -3, 2     => "↑1.5"
  1, 4      => "↓0.25"
  2, 7      => "↓0.29"
  -1, 13    => "↑0.08"
  0, 1      => "0"
  -10, 1    => "↑10"
  // A half goes away from zero, even one that a float would hold as slightly less.
  1, 8      => "↓0.13"
  -1, 8     => "↑0.13"
  201, 200  => "↓1.01"
  // Rounding can leave zeros on the end, and can leave nothing but the arrow.
  -25, 42   => "↑0.6"
  1199, 200 => "↓6"
  1, 200    => "↓0.01"
  -1, 201   => "↑0"
}

expect Numerals.fractions.write(Fraction(-3, 2)) == "↑3/2"

// Divides to three places as it's done on paper, and rounds by the last of them.
fn by_long_division(top: Int, bottom: Int) -> Text {
  var digits = top / bottom, remainder = top % bottom
  for _ in 0..3 {
    digits = digits * 10 + remainder * 10 / bottom
    remainder = remainder * 10 % bottom
  }

  rounded = (digits / 10 + if digits % 10 >= 5 { 1 } else { 0 }).zero_pad(3)
  var text = "{rounded[..rounded.size - 2]}.{rounded[rounded.size - 2..]}"
  while text.ends_with("0") { text.truncate(text.size - 1) }
  text.strip_suffix(".") else text
}

test "decimals agree with long division, all along a ruler and past its ends" {
  for bottom in 1..=210 {
    for top in 1..=11 * bottom {
      digits = by_long_division(top, bottom)
      expect (decimal(top, bottom), decimal(-top, bottom)) == ("↓{digits}", "↑{digits}")
    }
  }
}
