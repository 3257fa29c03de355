// Tries each call on rows that are too wide for the other tests, in a built program. It checks
// their answers, and the programs in tests/timed/ check the limits on time.
import additive { Clue, Ends, Rule }
import big
import random
import ../tests/helpers { any_row, family_of, far, insist, solved }

fn try_jump(edit rng: random.Rng, rule: Rule, width: Size) {
  row = any_row(edit rng, width, rule.prime)
  insist(rule.step(rule.jump(row, far - 1)) == rule.jump(row, far), "a jump is one step off")
}

// The rule has to be one that loses some rows at this width.
fn try_going_back(edit rng: random.Rng, rule: Rule, width: Size) {
  var target = rule.jump(any_row(edit rng, width, rule.prime), far)
  family = family_of(rule, target, far)
  ancestor = family.pick(any_row(edit rng, family.freedom(), rule.prime))
  insist(rule.jump(ancestor, far) == target, "an ancestor leads elsewhere")
  insist(rule.vanishing(width).count() == family.count(), "the counts differ")

  reachable = target
  target[0] = (target[0] + 1) % rule.prime
  :unreachable(check) = rule.ancestors(target, far) else panic("a damaged row has an ancestor")
  insist(check.passes(reachable) and not check.passes(target), "a check doesn't tell rows apart")
}

// Adding the two cells that are `reach` places away, modulo 2, runs Rule 90 on `reach` interleaved
// rows. Between fixed ends, one of n cells loses a dimension in each generation, until it has lost
// one less than the largest power of 2 that divides n + 1.
fn try_counting(edit rng: random.Rng, reach: Size, width: Size, generations: Int) {
  weights = List.filled_by(2 * reach + 1, at => Int(at == 0 or at == 2 * reach))
  rule = Rule.new(weights, 2, :fixed)
  sizes = List.filled_by(reach, start => (width - start).ceil_div(reach))
  losses = sizes.map(size => (1 << u64(size + 1).trailing_zeros()) - 1)
  insist(rule.vanishing(width).freedom() == losses.sum(), "the wrong number of rows vanish")

  target = rule.jump(any_row(edit rng, width, 2), generations)
  family = family_of(rule, target, generations)
  insist(family.freedom() == losses.sum(loss => min(loss, generations)), "a count is wrong")
}

// Every row vanishes under this rule. No proof says that so large a count won't run out of stack.
fn try_huge_count(prime: Int, width: Size) {
  var expected = big.Nat.from_u64(1)
  for _ in 0..width { expected = expected.mul(big.Nat.from_u64(u64(prime))) }
  count = Rule.new([0], prime, :fixed).vanishing(width).count()
  insist(count == expected, "a huge count is wrong")
}

// The limit is on a width that's asked for, and not on a row that's supplied.
fn try_widest() {
  rule = Rule.new([1, 0, 1], 2, :wrapping)
  solutions = solved(rule, 1_000_000, [Clue(0, 0, 1), Clue(1, 1, 0)])
  insist(solutions.freedom() == 999_998, "the widest puzzle's freedom is wrong")
  expected = List.filled_by(1_000_000, at => Int(at == 0 or at == 2))
  insist(solutions.example == expected, "the widest puzzle's example is wrong")

  blank = List.filled(1_000_001, 0)
  insist(rule.step(blank) == blank and rule.jump(blank, 2) == blank, "a blank row didn't stay so")
}

fn main() {
  var rng = random.new(1)
  try_widest()
  try_jump(edit rng, Rule.new([1, 1, 1], 2, :wrapping), 1_000_000)
  for ends in Ends.all {
    try_jump(edit rng, Rule.new([3, 1, 4, 1, 5], 9_223_372_036_854_775_783, ends), 500)
  }

  try_going_back(edit rng, Rule.new([1, 0, 1], 2, :wrapping), 10_240)
  try_going_back(edit rng, Rule.new([1, 0, 1], 1_000_000_007, :fixed), 2001)
  try_going_back(edit rng, Rule.new([1, 0, 0, 0, 0, 0, 1], 2, :fixed), 2001)

  try_counting(edit rng, 1, 1535, 100)
  try_counting(edit rng, 5, 957, 40)
  try_counting(edit rng, 32, 1000, 7)
  try_huge_count(9_223_372_036_854_775_783, 10_000)
}
