// Exact fractions, for showing how far something has moved.

pub type Fraction { pub readonly top: Int, pub readonly bottom: Int }
  claim @bottom > 0

// Returns `top / bottom` in its lowest terms, so two equal fractions are `==`.
pub fn Fraction.new(top: Int, bottom: Int = 1) -> Fraction {
  require bottom > 0
  claim result.top * bottom == top * result.bottom

  divisor = top.gcd(bottom)
  Fraction { top: top / divisor, bottom: bottom / divisor }
}

// This rounds, so it's only for drawing.
pub fn Fraction.to_float(self) -> F64 { F64(@top) / F64(@bottom) }

// The fraction without its sign, such as "3/2" or "4".
pub fn Fraction.size_text(self) -> Text {
  if @bottom == 1 { "{@top.abs()}" } else { "{@top.abs()}/{@bottom}" }
}

// A positive distance is a drop.
pub fn Fraction.arrow_text(self) -> Text {
  if @top == 0 { "0" } else if @top > 0 { "↓{@size_text()}" } else { "↑{@size_text()}" }
}

expect Fraction(6, 4).arrow_text() == "↓3/2"
expect Fraction(-8, 2).arrow_text() == "↑4"
expect Fraction(0, 7).arrow_text() == "0"
expect Fraction(0, 7) == Fraction(0)
expect Fraction(-2, 6) == Fraction(-3, 9)
