// The two ways to write a distance. Decimals are rounded, so no rule may go by them.
import json { Json }
import ./fraction { Fraction }

pub table Numerals | label: Str {
  fractions        | "Fractions"
  decimals         | "Decimals"
}

pub Numerals is Json

pub fn Numerals.write(self, drop: Fraction) -> Text {
  claim if self == :fractions or drop.bottom == 1 { result == drop.arrow_text() }

  // However little a part has moved, it never reads as still, or as going the other way.
  claim (result == "0") == (drop.top == 0)
  claim if drop.top != 0 {
    result.starts_with(if drop.top > 0 { "↓" } else { "↑" })
  }

  if self == :fractions or drop.top == 0 { return drop.arrow_text() }
  drop.with_arrow(decimal_text(hundredths(drop)))
}

// The distance without its sign, to the nearest hundredth. A half goes away from zero.
fn hundredths(drop: Fraction) -> Int {
  spec excess = result * drop.bottom - 100 * drop.top.abs()
  claim -drop.bottom < 2 * excess <= drop.bottom

  (200 * drop.top.abs() + drop.bottom) / (2 * drop.bottom)
}

fn decimal_text(count: Int) -> Text {
  (whole, rest) = (count / 100, count % 100)
  if rest == 0 { return "{whole}" }
  if rest % 10 == 0 { "{whole}.{rest / 10}" } else { "{whole}.{rest.zero_pad(2)}" }
}
