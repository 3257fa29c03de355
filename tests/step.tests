import additive { Ends, Rule }
import random
import ./helpers { any_row }
import ./model

test "adding the left neighbor draws Pascal's triangle" {
  rule = Rule.new([1, 1, 0], 7, :fixed)
  expect rule.step([1, 0, 0, 0, 0]) == [1, 1, 0, 0, 0]
  expect rule.step([1, 4, 6, 4, 1]) == [1, 5, 3, 3, 5]
}

test "fixed ends add nothing, and wrapping ends add the far side" {
  expect Rule.new([1, 0, 2], 11, :fixed).step([1, 2, 3]) == [4, 7, 2]
  expect Rule.new([1, 0, 2], 11, :wrapping).step([1, 2, 3]) == [7, 7, 4]
}

test "a rule can reach past the whole row" {
  expect Rule.new([1, 2, 3, 4, 5, 6, 7], 101, :fixed).step([1, 0]) == [4, 3]
  expect Rule.new([1, 2, 3, 4, 5, 6, 7], 101, :wrapping).step([1, 0]) == [12, 16]
}

test "a row can be empty" {
  expect Rule.new([1, 1, 1], 2, each(Ends.all)).step([]).is_empty()
}

test "any Int can be a weight" {
  expect Rule.new([-1, Int.min_value(), 12], 5, :fixed).weights == [4, 2, 2]
}

test "a rule needs a prime and a middle weight" {
  number = each(-7, 0, 1, 4, 561)
  expect Rule.new([1], number, :fixed) fails :not_prime(number)
  expect Rule.new([1, 1], 2, :fixed) fails :no_middle_weight
  expect Rule.new([], 2, :fixed) fails :no_middle_weight
}

test "a cell has to be a remainder" {
  expect Rule.new([1], 3, :fixed).step([0, 2, each(-1, 3)]) fails :not_a_remainder(2)
}

test "a step agrees with the model" (seed: u64) {
  var rng = random.new(seed)
  rule = model.any_rule(edit rng)
  row = any_row(edit rng, rng.below(20), rule.prime)
  expect rule.step(row) == model.step(rule, row)
}
