fn vector(start: [Int]) -> Vector { List.filled_by(width, i => start.get(i) else 0) }

test "with no equations, each unknown is free" {
  expect solutions([]) == List.filled_by(width, i => unit(i))
}

test "a solution with fractions is scaled to the smallest whole numbers" {
  found = solutions([vector([2, 4]), vector([0, 2, -6])])
  expect found.size == width - 2
  expect found[0] == vector([-6, 3, 1]) or found[0] == vector([6, -3, -1])
}

test "an equation that follows from the others takes no freedom away" {
  expect solutions([vector([1, 1]), vector([0, 1, 1]), vector([1, 0, -1])]).size == width - 2
  expect solutions([vector([1, 1]), vector([0, 1, 1]), vector([1, 0, 1])]).size == width - 3
}

test "when every unknown is fixed, there's nothing to sample" {
  expect solutions(List.filled_by(width, i => unit(i))).is_empty()
}
