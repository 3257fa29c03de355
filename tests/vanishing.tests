import additive { Ends, Rule }
import random
import ./helpers { any_row }
import ./model

// Follows a row until it's blank or repeats, so it assumes nothing about how long that takes.
fn ever_vanishes(rule: Rule, row: [Int]) -> Bool {
  var current = copy row, seen = Set<List<Int>>()
  while not seen.has(current) {
    seen.add(current)
    current = model.step(rule, current)
  }

  current.all(cell => cell == 0)
}

fn compare_with_following_all(rule: Rule, width: Size) {
  expected = model.every_row(width, rule.prime).filter(row => ever_vanishes(rule, row))
  family = rule.vanishing(width)
  offered = List.filled_by(expected.size + 1, index => family.get(index))
  expect offered.filter_map(row => row).sorted() == expected.sorted()
}

test "small rules modulo 2 offer exactly the rows that ever vanish" {
  rule = Rule.new(model.every_row(5, 2)[each(0..32)], 2, each(Ends.all))
  for width in 0..=5 { compare_with_following_all(rule, width) }
}

test "so do small rules modulo 3" {
  rule = Rule.new(model.every_row(3, 3)[each(0..27)], 3, each(Ends.all))
  for width in 1..=4 { compare_with_following_all(rule, width) }
}

test "so does a rule that reaches four cells each way" {
  rule = Rule.new([1, 0, 0, 0, 0, 0, 0, 0, 1], 2, :fixed)
  expect rule.vanishing(9).count().decimal() == "8"
  compare_with_following_all(rule, 9)
}

fn compare_with_longest_wait(rule: Rule, width: Size, edit rng: random.Rng) {
  family = rule.vanishing(width)
  matrix = model.matrix(rule, width, Int.max_value())
  expect family.freedom() == width - model.rank(matrix, rule.prime)

  row = family.pick(any_row(edit rng, family.freedom(), rule.prime))
  expect model.steps(rule, row, width) == List.filled(width, 0)
}

test "no more rows have vanished after the longest wait" (seed: u64) {
  var rng = random.new(seed)
  (rule, width) = (model.any_rule(edit rng), rng.below(18))
  compare_with_longest_wait(rule, width, edit rng)
}

test "nor have they for a rule that reaches far" (seed: u64) {
  set_time_limit(120s)
  var rng = random.new(seed)
  (rule, width) = (model.any_wide_rule(edit rng), rng.below(31))
  compare_with_longest_wait(rule, width, edit rng)
}

test "Rule 90 wipes out every row on a ring of 64, and of 63 cells between fixed ends" {
  expect Rule.new([1, 0, 1], 2, :wrapping).vanishing(64).freedom() == 64
  expect Rule.new([1, 0, 1], 2, :fixed).vanishing(63).freedom() == 63
  expect Rule.new([1, 0, 1], 2, :fixed).vanishing(64).freedom() == 0
}
