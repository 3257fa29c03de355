import random
import ../tests/helpers { any_row }

test "a probe that follows from earlier ones isn't kept, and its recipe says how" {
  var basis = Basis.new(3, 5)
  expect basis.add([0, 2, 1]) == [1]
  expect basis.add([1, 1, 0]) == [0, 1]
  expect basis.add([3, 2, 2]) == [2, 3]
  expect basis.add([0, 0, 0]) == [0, 0]
  expect basis.pivots.size == 2 and basis.free == [2]
  expect basis.determines([1, 3, 1]) and not basis.determines([1, 0, 0])
}

test "a row is found again from its readings and its free cells" (seed: u64) {
  var rng = random.new(seed)
  (width, prime) = (rng.below(9), [2, 3, 9_223_372_036_854_775_783][rng.below(3)])
  var basis = Basis.new(width, prime)
  for _ in 0..rng.below(12) { _ = basis.add(any_row(edit rng, width, prime)) }

  row = any_row(edit rng, width, prime)
  readings = basis.pivots.map(pivot => modular.dot(pivot.probe, row, prime))
  expect basis.pivots.size + basis.free.size == width
  expect basis.solve(readings, basis.free.map(position => row[position])) == row
}
