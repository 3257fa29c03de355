import additive { Ends, Family, Rule }
import big
import random
import ./helpers { any_row, family_of, googol }
import ./model

// Compares the answer for every target with what trying every starting row gives.
fn compare_with_trying_all(rule: Rule, width: Int, generations: Int) {
  rows = model.every_row(width, rule.prime)
  starts = rows.group_by(row => model.steps(rule, row, generations))
  for target in rows {
    match rule.ancestors(target, generations) {
      :found(family) => {
        expected = starts.get(target) else panic("an unreachable row was given an ancestor")
        expect family.count() == big.Nat.from_u64(u64(expected.size))
        offered = List.filled_by(expected.size + 1, index => family.get(index))
        expect offered.filter_map(row => row).sorted() == expected.sorted()
      }
      :unreachable(check) => {
        expect not starts.has(target) and not check.passes(target)
        for reachable, _ in starts { expect check.passes(reachable) }
      }
    }
  }
}

test "small rules modulo 2 have exactly the ancestors that trying every row finds" {
  rule = Rule.new(model.every_row(5, 2)[each(0..32)], 2, each(Ends.all))
  for width in 0..=4 {
    for generations in [0, 1, 2, 3] { compare_with_trying_all(rule, width, generations) }
  }
}

test "so do small rules modulo 3" {
  rule = Rule.new(model.every_row(3, 3)[each(0..27)], 3, each(Ends.all))
  for width in 1..=3 {
    for generations in [1, 2] { compare_with_trying_all(rule, width, generations) }
  }
}

fn compare_family_with_elimination(rule: Rule, width: Int, edit rng: random.Rng) {
  generations = rng.below([4, 30, Int.max_value()][rng.below(3)])
  matrix = model.matrix(rule, width, generations)
  target = model.combine(matrix, any_row(edit rng, width, rule.prime), rule.prime)

  family = family_of(rule, target, generations)
  freedom = family.freedom()
  expect freedom == width - model.rank(matrix, rule.prime)
  picked = family.pick(any_row(edit rng, freedom, rule.prime))
  expect [family.example, picked].all(row => model.combine(matrix, row, rule.prime) == target)

  // Each choice moves the row in a new direction, so no two lists of choices give the same row.
  changes = List.filled_by(freedom, choice => {
    row = family.pick(model.lone_one(freedom, choice))
    List.filled_by(width, at => (row[at] - family.example[at]).floor_mod(rule.prime))
  })

  expect model.rank(changes, rule.prime) == freedom
}

fn compare_check_with_elimination(rule: Rule, width: Int, edit rng: random.Rng) {
  generations = rng.below([4, 30, Int.max_value()][rng.below(3)])
  matrix = model.matrix(rule, width, generations)
  target = any_row(edit rng, width, rule.prime)
  is_reachable = model.rank(matrix + [target], rule.prime) == model.rank(matrix, rule.prime)

  match rule.ancestors(target, generations) {
    :found(_) => expect is_reachable
    :unreachable(check) => {
      expect not is_reachable and not check.passes(target)
      expect matrix.all(row => check.passes(row))
    }
  }
}

test "a family is as large as Gaussian elimination says, and its rows lead to the target" (
  seed: u64,
) {
  var rng = random.new(seed)
  (rule, width) = (model.any_rule(edit rng), rng.below(18))
  compare_family_with_elimination(rule, width, edit rng)
}

test "a row that Gaussian elimination can't reach gets a check that tells it apart" (seed: u64) {
  var rng = random.new(seed)
  (rule, width) = (model.any_rule(edit rng), rng.below(18))
  compare_check_with_elimination(rule, width, edit rng)
}

test "rules that reach far agree with Gaussian elimination, on rows of up to 40 cells" (seed: u64) {
  set_time_limit(120s)
  var rng = random.new(seed)
  (rule, width) = (model.any_wide_rule(edit rng), rng.below(41))
  compare_family_with_elimination(rule, width, edit rng)
  compare_check_with_elimination(rule, width, edit rng)
}

test "rules that reach far have exactly the ancestors that trying every row finds" {
  rule = model.two_neighbors(each(4..=7), 2, each(Ends.all))
  for width in [3, 5, 6] { compare_with_trying_all(rule, width, 1) }
}

test "asking again gives the same rows, and the first is the example" (seed: u64) {
  var rng = random.new(seed)
  rule = model.any_rule(edit rng)
  target = rule.jump(any_row(edit rng, rng.below(14), rule.prime), 100)
  (family, again) = (family_of(rule, target, 100), family_of(rule, target, 100))
  expect family.get(0) == family.example
  for index in 0..10 { expect family.get(index) == again.get(index) }
}

test "ancestors keep their order" {
  family = family_of(Rule.new([1, 1, 1], 3, :wrapping), [1, 1, 1], 1)
  expect family.count().decimal() == "9"
  expect family.get(0) == [1, 0, 0] and family.get(1) == [2, 2, 0]
  expect family.get(2) == [0, 1, 0] and family.get(3) == [1, 1, 2]
  expect family.pick([0, 1]) == [1, 1, 2]
}

test "differences around a ring add up to nothing" {
  :unreachable(check) = Rule.new([-1, 1, 0], 5, :wrapping).ancestors([1, 2, 3]) else {
    panic("1 + 2 + 3 leaves a remainder")
  }

  expect check.weights == [1, 1, 1] and check.prime == 5
  expect check.passes([1, 2, 2]) and not check.passes([1, 2, 3])
  expect check.passes([1, 4]) fails :wrong_size(3)
  expect check.passes([1, 4, 5]) fails :not_a_remainder(2)
}

test "a count can be too large for an Int" {
  family = family_of(Rule.new([1, 0, 1], 2, :wrapping), List.filled(128, 0), 50)
  expect family.count().decimal() == "1267650600228229401496703205376"
  expect family.get(Int.max_value()) is not none
}

test "ancestors can be further back than an Int reaches" {
  answer = Rule.new([1, 0, 0], 11, :wrapping).ancestors_far([4, 5, 6, 7, 1, 2, 3], googol())
  expect answer is :found(family) and family.example == [1, 2, 3, 4, 5, 6, 7]
}

test "the empty row is its own only ancestor, however far back" {
  answer = Rule.new([1, 1, 1], 3, each(Ends.all)).ancestors_far([], googol())
  expect answer is :found(family) and family.count().decimal() == "1" and family.example == []
}

test "bad targets, generations and choices are refused" {
  rule = Rule.new([1, 0, 1], 2, :wrapping)
  expect rule.ancestors([0, 2]) fails :not_a_remainder(1)
  expect rule.ancestors([0, 1], -1) fails :negative_generations

  family = family_of(rule, [1, 0, 1, 0], 1)
  expect family.pick([1]) fails :wrong_size(2)
  expect family.pick([1, 0, 0]) fails :wrong_size(2)
  expect family.pick([1, 2]) fails :not_a_remainder(1)
  expect family.get(-1) is none
}
