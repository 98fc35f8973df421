// Exact fractions, for showing how far something has moved.
part proofs/fraction

pub type Fraction { pub readonly top: Int, pub readonly bottom: Int }
  claim @bottom > 0
  claim is_in_lowest_terms(@top, @bottom)

spec fn is_in_lowest_terms(top: Int, bottom: Int) -> Bool {
  every factor: Int {
    if factor > 1 { top % factor != 0 or bottom % factor != 0 }
  }
}

// A number has only one fraction, so `==` compares fractions by what they're worth.
pub proof fn is_equal_by_value(one: Fraction, other: Fraction) {
  claim (one == other) == (one.top * other.bottom == other.top * one.bottom)

  if one.top * other.bottom == other.top * one.bottom {
    (top, bottom) = common_form(one.top, one.bottom, other.top, other.bottom)
    has_no_smaller_form(one, top, bottom)
    has_no_smaller_form(other, top, bottom)
  }
}

pub fn Fraction.new(top: Int, bottom: Int = 1) -> Fraction {
  require bottom > 0
  claim result.top * bottom == top * result.bottom

  divisor = top.gcd(bottom)
  prove every factor: Int {
    if factor > 1 {
      top / divisor % factor != 0 or bottom / divisor % factor != 0
    }
  } by {
    nothing_is_left_to_cancel(top, bottom, divisor, factor)
  }

  Fraction { top: top / divisor, bottom: bottom / divisor }
}

// This rounds, so it's only for drawing.
pub fn Fraction.to_float(self) -> F64 { F64(@top) / F64(@bottom) }

// The fraction without its sign, such as "3/2" or "4".
pub fn Fraction.size_text(self) -> Text {
  if @bottom == 1 { "{@top.abs()}" } else { "{@top.abs()}/{@bottom}" }
}

// Puts this distance's arrow before its size, however that's written. A positive one is a drop.
pub fn Fraction.with_arrow(self, size: Str) -> Text {
  if @top == 0 { "0" } else if @top > 0 { "↓{size}" } else { "↑{size}" }
}

pub fn Fraction.arrow_text(self) -> Text { @with_arrow(@size_text()) }

expect Fraction(6, 4).arrow_text() == "↓3/2"
expect Fraction(-8, 2).arrow_text() == "↑4"
expect Fraction(0, 7).arrow_text() == "0"
expect Fraction(0, 7) == Fraction(0)
expect Fraction(-2, 6) == Fraction(-3, 9)
