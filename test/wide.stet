// Tries each call on rows that are too wide for the other tests, in a built program.
import additive { Ends, Rule }
import random

const far = 1_000_000_000_000_000_000

fn any_row(width: Size, prime: Int) -> List<Int> {
  var rng = random.new(1)
  List.filled_by(width, _ => rng.below(prime))
}

fn insist(holds: Bool, what: Str) {
  if not holds { panic("{what}") }
}

fn try_jump(rule: Rule, width: Size) {
  row = any_row(width, rule.prime)
  insist(rule.step(rule.jump(row, far - 1)) == rule.jump(row, far), "a jump is one step off")
}

// The rule has to be one that loses some rows at this width.
fn try_going_back(rule: Rule, width: Size) {
  var target = rule.jump(any_row(width, rule.prime), far)
  :found(family) = rule.ancestors(target, far) else panic("a reachable row has no ancestor")
  ancestor = family.pick(any_row(family.freedom(), rule.prime))
  insist(rule.jump(ancestor, far) == target, "an ancestor leads elsewhere")
  insist(rule.vanishing(width).count() == family.count(), "the counts differ")

  reachable = target
  target[0] = (target[0] + 1) % rule.prime
  :unreachable(check) = rule.ancestors(target, far) else panic("a damaged row has an ancestor")
  insist(check.passes(reachable) and not check.passes(target), "a check doesn't tell rows apart")
}

fn main() {
  try_jump(Rule.new([1, 1, 1], 2, :wrapping), 1_000_000)
  for ends in Ends.all {
    try_jump(Rule.new([3, 1, 4, 1, 5], 9_223_372_036_854_775_783, ends), 500)
  }

  try_going_back(Rule.new([1, 0, 1], 2, :wrapping), 10_240)
  try_going_back(Rule.new([1, 0, 1], 1_000_000_007, :fixed), 2001)
  try_going_back(Rule.new([1, 0, 0, 0, 0, 0, 1], 2, :fixed), 2001)
}
