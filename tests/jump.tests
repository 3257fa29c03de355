import additive { Ends, Rule }
import big
import random
import ./helpers { any_row, googol }
import ./model

test "a jump equals the same number of single steps" (seed: u64) {
  var rng = random.new(seed)
  rule = model.any_rule(edit rng)
  row = any_row(edit rng, rng.below(9), rule.prime)
  var stepped = copy row
  for generations in 0..50 {
    expect rule.jump(row, generations) == stepped
    stepped = model.step(rule, stepped)
  }
}

test "so does a jump by a rule that reaches far" (seed: u64) {
  var rng = random.new(seed)
  rule = model.any_wide_rule(edit rng)
  row = any_row(edit rng, rng.below(25), rule.prime)
  generations = rng.below(200)
  expect rule.jump(row, generations) == model.steps(rule, row, generations)
}

test "a distant jump equals a power of the rule's matrix" (seed: u64) {
  var rng = random.new(seed)
  rule = model.any_rule(edit rng)
  row = any_row(edit rng, rng.below(14), rule.prime)
  generations = Int.max_value() - rng.below(Int.max_value())
  matrix = model.matrix(rule, row.size, generations)
  expect rule.jump(row, generations) == model.combine(matrix, row, rule.prime)
}

test "row 10^18 of Pascal's triangle begins with the right remainders" {
  // 10^18 leaves 49 when it's divided by this prime, so these are 49 choose 0 to 4.
  rule = Rule.new([1, 1, 0], 1_000_000_007, :fixed)
  expect rule.jump([1, 0, 0, 0, 0], Int(10).pow(18)) == [1, 49, 1176, 18_424, 211_876]
}

test "a jump can be too long for an Int" {
  // This rule turns the ring one place to the right, and 10^100 leaves 4 when it's divided by 7.
  rule = Rule.new([1, 0, 0], 11, :wrapping)
  expect rule.jump_far([1, 2, 3, 4, 5, 6, 7], googol()) == [4, 5, 6, 7, 1, 2, 3]
}

test "two jumps of 10^30 equal one of twice that" (seed: u64) {
  var rng = random.new(seed)
  rule = model.any_rule(edit rng)
  row = any_row(edit rng, rng.below(14), rule.prime)
  far = big.Nat.from_u64(10).pow(30)
  expect rule.jump_far(rule.jump_far(row, far), far) == rule.jump_far(row, far.add(far))
}

test "a jump refuses a bad row even if it goes nowhere, and can't go back" {
  rule = Rule.new([1, 1, 1], 3, each(Ends.all))
  expect rule.jump([0, 3], 0) fails :not_a_remainder(1)
  expect rule.jump([0, 1], -1) fails :negative_generations
}

test "after a power of the prime, a lone 1 has become the rule's weights, spread that far apart" {
  far = Int(3).pow(7)
  var expected = List.filled(10_000, 0)
  (expected[10_000 - far], expected[0], expected[far]) = (2, 1, 1)
  expect Rule.new([1, 1, 2], 3, :wrapping).jump(model.lone_one(10_000, 0), far) == expected
}
