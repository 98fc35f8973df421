// Solves linear equations in whole numbers, so nothing is ever rounded.
//
// An equation is a vector of weights, and another vector solves it if their dot product is zero.
// Any multiple of a solution is a solution too, so one that has fractions can be written without
// them.
part proofs/linear

pub const width = 10

pub type Vector = List<Int> where it.size == width

// A vector whose numbers have no limit, for claims about every vector that there could be.
pub spec data AnyVector { items: [Int] } where items.size == width

pub spec fn product(a: [Int], b: [Int]) -> Int {
  require a.size == width, b.size == width

  range_list(0, width).sum(i => a[i] * b[i])
}

pub spec fn solves(equations: [Vector], x: [Int]) -> Bool {
  require x.size == width

  every equation in equations { product(equation, x) == 0 }
}

// Whether x is a mix of the samples. It is if it obeys every equation that they all obey.
pub spec fn is_mix_of(samples: [Vector], x: [Int]) -> Bool {
  require x.size == width

  every rule: AnyVector {
    if solves(samples, rule.items) { product(rule.items, x) == 0 }
  }
}

// Returns a few solutions, of which every other solution is a mix.
pub fn solutions(equations: [Vector]) -> List<Vector> {
  claim every sample in result { solves(equations, sample) }
  claim every x: AnyVector {
    if solves(equations, x.items) { is_mix_of(result, x.items) }
  }

  var samples = units()
  for done, equation in equations {
    invariant every earlier in equations[..done] { solves(samples, earlier) }

    // No solution of the equations so far has been lost.
    invariant every x: AnyVector {
      if solves(equations[..done], x.items) { is_mix_of(samples, x.items) }
    }

    samples = narrowed(samples, equation)
  }

  samples
}

pub fn unit(index: Int) -> Vector {
  require 0 <= index < width
  claim every i in 0..width {
    result[i] == if i == index { 1 } else { 0 }
  }

  claim every x: AnyVector { product(result, x.items) == x.items[index] }

  List.filled_by(width, i => if i == index { 1 } else { 0 })
}

pub fn add_weight(edit weights: Vector, index: Int, amount: Int) {
  require 0 <= index < width
  claim every x: AnyVector {
    product(weights, x.items) == product(old weights, x.items) + amount * x.items[index]
  }

  spec before = weights
  weights[index] += amount

  // Only one term of the sum has changed. Saying so spares the prover a long search.
  prove every x: AnyVector {
    product(weights, x.items) == product(before, x.items) + amount * x.items[index]
  } by {
    one_weight_differs(weights, before, index, x.items)
  }
}

fn units() -> List<Vector> {
  claim every x: AnyVector { is_mix_of(result, x.items) }

  List.filled_by(width, i => unit(i))
}

pub fn dot(a: Vector, b: Vector) -> Int {
  claim result == product(a, b)

  var total = 0
  for i in 0..width { total += a[i] * b[i] }
  total
}

// Uses up one sample that breaks the equation, to cancel the amount by which each other one does.
fn narrowed(samples: [Vector], equation: Vector) -> List<Vector> {
  claim solves(result, equation)
  claim every rule: AnyVector {
    if solves(samples, rule.items) { solves(result, rule.items) }
  }

  claim every x: AnyVector {
    if is_mix_of(samples, x.items) and product(equation, x.items) == 0 {
      is_mix_of(result, x.items)
    }
  }

  pivot = samples.first_where(sample => dot(sample, equation) != 0) else return samples
  var kept = List<Vector>()
  for done, sample in samples {
    invariant every rule: AnyVector {
      solves(kept, rule.items)
        == every earlier in samples[..done] { is_in_step(earlier, pivot, equation, rule.items) }
    }

    if sample == pivot { continue }
    kept.push(difference(sample, dot(pivot, equation), pivot, dot(sample, equation)))
  }

  prove every x: AnyVector {
    every rule: AnyVector {
      if is_mix_of(samples, x.items)
          and product(equation, x.items) == 0
          and solves(kept, rule.items) {
        product(rule.items, x.items) == 0
      }
    }
  } by {
    nothing_is_lost(samples, pivot, equation, rule.items, x.items)
  }

  kept
}

// Returns `a * times_a - b * times_b`, in its lowest terms.
fn difference(a: Vector, times_a: Int, b: Vector, times_b: Int) -> Vector {
  claim every rule: AnyVector {
    (product(result, rule.items) == 0)
      == (product(a, rule.items) * times_a == product(b, rule.items) * times_b)
  }

  full: Vector = List.filled_by(width, i => a[i] * times_a - b[i] * times_b)
  divisor = common_divisor(full)
  lowest: Vector = List.filled_by(width, i => full[i] / divisor)
  prove every rule: AnyVector {
    product(lowest, rule.items) * divisor
      == product(a, rule.items) * times_a - product(b, rule.items) * times_b
  } by {
    product_is_linear(rule.items, lowest, divisor, a, times_a, b, times_b)
  }

  lowest
}

pub fn common_divisor(numbers: [Int]) -> Int {
  claim result > 0
  claim every n in numbers { n % result == 0 }

  var divisor = 0
  for done, n in numbers {
    invariant every earlier in numbers[..done] {
      if divisor == 0 { earlier == 0 } else { earlier % divisor == 0 }
    }

    divisor = divisor.gcd(n)
  }

  max(divisor, 1)
}
