test "with one lane, the leader is the greatest common divisor" {
  // Modulo 2, x^3 + 1 is (x + 1)(x^2 + x + 1), and x^2 + 1 is (x + 1)(x + 1).
  var echelon = Echelon.new([[1, 0, 0, 1]], 2)
  expect echelon.add(Pair { value: [1, 0, 1], source: [1] }) == [1, 1, 1]
  expect echelon.leaders[0].value == [1, 1]
  expect echelon.find_source([1, 1, 0]) == [0, 1]
  expect echelon.find_source([1, 0, 0]) is none
}

test "a value slides only by whole turns of the lanes" {
  var echelon = Echelon.new([[0, 0, 0, 0, 1], [0, 0, 0, 0, 0, 1]], 5)
  _ = echelon.add(Pair { value: [2], source: [1] })
  expect echelon.find_source([0, 0, 1]) == [0, 0, 3]
  expect echelon.find_source([0, 1]) is none
}

test "a value of zero gives its source straight back" {
  var echelon = Echelon.new([[1, 1]], 3)
  expect echelon.add(Pair { value: [0, 0], source: [2] }) == [2]
  expect echelon.find_source([0]) == []
}
