part of linear

pub proof fn product_commutes(a: [Int], b: [Int]) {
  require a.size == width, b.size == width

  about product(a, b)
  claim product(a, b) == product(b, a)
}

pub spec fn mixed(a: [Int], times_a: Int, b: [Int], times_b: Int) -> [Int] {
  require a.size == width, b.size == width
  claim result.size == width
  claim every i in 0..width { result[i] == a[i] * times_a - b[i] * times_b }

  range_list(0, width).map(i => a[i] * times_a - b[i] * times_b)
}

spec fn product_up_to(n: Int, a: [Int], b: [Int]) -> Int {
  require 0 <= n <= width, a.size == width, b.size == width

  range_list(0, n).sum(i => a[i] * b[i])
}

proof fn linear_up_to(
  n: Int,
  rule: [Int],
  c: [Int],
  times_c: Int,
  a: [Int],
  times_a: Int,
  b: [Int],
  times_b: Int,
) {
  require 0 <= n <= width, rule.size == width, a.size == width, b.size == width, c.size == width
  require every i in 0..width { c[i] * times_c == a[i] * times_a - b[i] * times_b }
  claim product_up_to(n, c, rule) * times_c
    == product_up_to(n, a, rule) * times_a - product_up_to(n, b, rule) * times_b

  if n > 0 {
    linear_up_to(n - 1, rule, c, times_c, a, times_a, b, times_b)
    prove product_up_to(n, a, rule) == product_up_to(n - 1, a, rule) + a[n - 1] * rule[n - 1]
    prove product_up_to(n, b, rule) == product_up_to(n - 1, b, rule) + b[n - 1] * rule[n - 1]
  }
}

pub proof fn product_is_linear(
  rule: [Int],
  c: [Int],
  times_c: Int,
  a: [Int],
  times_a: Int,
  b: [Int],
  times_b: Int,
) {
  require rule.size == width, a.size == width, b.size == width, c.size == width
  require every i in 0..width { c[i] * times_c == a[i] * times_a - b[i] * times_b }
  claim product(c, rule) * times_c == product(a, rule) * times_a - product(b, rule) * times_b

  linear_up_to(width, rule, c, times_c, a, times_a, b, times_b)
}

// Whether the sample and the pivot break the rule in the same proportion as they break the
// equation.
spec fn is_in_step(sample: [Int], pivot: [Int], equation: [Int], rule: [Int]) -> Bool {
  require sample.size == width, pivot.size == width, equation.size == width, rule.size == width

  product(sample, rule) * product(pivot, equation)
    == product(pivot, rule) * product(sample, equation)
}

// A rule that the narrowed samples obey is a mix of the equation and a rule that the old ones
// obeyed.
proof fn nothing_is_lost(samples: [Vector], pivot: [Int], equation: [Int], rule: [Int], x: [Int]) {
  require pivot.size == width, equation.size == width, rule.size == width, x.size == width
  require product(pivot, equation) != 0, is_mix_of(samples, x), product(equation, x) == 0
  require every sample in samples { is_in_step(sample, pivot, equation, rule) }
  claim product(rule, x) == 0

  (times_rule, times_equation) = (product(pivot, equation), product(pivot, rule))
  older = AnyVector { items: mixed(rule, times_rule, equation, times_equation) }
  prove every sample in samples { product(sample, older.items) == 0 } by {
    product_is_linear(sample, older.items, 1, rule, times_rule, equation, times_equation)
  }

  prove product(older.items, x) == 0
  product_is_linear(x, older.items, 1, rule, times_rule, equation, times_equation)
}

proof fn one_weight_differs(a: [Int], b: [Int], index: Int, x: [Int]) {
  require a.size == width, b.size == width, x.size == width, 0 <= index < width
  require every i in 0..width { i == index or a[i] == b[i] }
  claim product(a, x) == product(b, x) + (a[index] - b[index]) * x[index]

  sum_differs_at(range_list(0, width), index, i => a[i] * x[i], i => b[i] * x[i])
}

// This is `unit`, for proofs.
pub spec fn only(index: Int) -> [Int] {
  require 0 <= index < width
  claim result.size == width
  claim every i in 0..width {
    result[i] == if i == index { 1 } else { 0 }
  }

  claim every x: AnyVector { product(result, x.items) == x.items[index] }

  range_list(0, width).map(i => if i == index { 1 } else { 0 })
}

pub spec fn plus_weight(weights: [Int], index: Int, amount: Int) -> [Int] {
  require weights.size == width, 0 <= index < width
  claim result.size == width
  claim every x: AnyVector {
    product(result, x.items) == product(weights, x.items) + amount * x.items[index]
  } by {
    one_weight_differs(result, weights, index, x.items)
  }

  weights.with_item_at(index, weights[index] + amount)
}
