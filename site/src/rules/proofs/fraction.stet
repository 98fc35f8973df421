part of fraction

proof fn nothing_is_left_to_cancel(top: Int, bottom: Int, divisor: Int, factor: Int) {
  require 0 < bottom <= Int.max_value(), divisor > 0, factor > 1
  require top % divisor == 0, bottom % divisor == 0
  require every d: Int {
    if d > 0 and top % d == 0 and bottom % d == 0 { divisor % d == 0 }
  }

  claim top / divisor % factor != 0 or bottom / divisor % factor != 0

  if top / divisor % factor == 0 and bottom / divisor % factor == 0 {
    larger = divisor * factor

    // That would be a common divisor that's greater than the greatest.
    prove top % larger == 0 and bottom % larger == 0
  }
}

// This is Euclid's algorithm. It finds a fraction that two equal ones both cancel down to.
spec fn common_form(a: Int, b: Int, c: Int, d: Int) -> (Int, Int) {
  require b > 0, d > 0, a * d == c * b
  decreases b + d
  claim result.1 > 0 and b % result.1 == 0 and d % result.1 == 0
  claim a * result.1 == result.0 * b and c * result.1 == result.0 * d

  if b == d { return (a, b) }
  if b < d { common_form(a, b, c - a, d - b) } else { common_form(a - c, b - d, c, d) }
}

proof fn has_no_smaller_form(fraction: Fraction, top: Int, bottom: Int) {
  require bottom > 0, fraction.bottom % bottom == 0, fraction.top * bottom == top * fraction.bottom
  claim fraction.top == top and fraction.bottom == bottom

  factor = fraction.bottom / bottom
  prove fraction.bottom == bottom * factor and fraction.top == top * factor
  prove fraction.top % factor == 0 and fraction.bottom % factor == 0

  // A fraction in its lowest terms has no other common factor.
  prove factor == 1
}
