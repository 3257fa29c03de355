// For a row that has no ancestor, some vanishing row, read backward, is a check that it fails. It's
// built up one cell at a time, as in the usual proof of the Fredholm alternative.

import ../../additive { Rule }
import ../../meaning { Numbers, after, are_remainders, is_prime_number, item_at, leads_to, passes }
import ../../proofs/combinations { are_rows, combination }
import ../../proofs/lists { length }
import ../../proofs/pairing { picker, picks_out, weighed, weighing_adds, weighing_is_mutual }
import ../../proofs/primality { ratio }
import ../../proofs/rows { plus }
import ./families { is_basis, is_unreachable }

// The row's first `count` cells become 0, and it tells the target from the blank row.
spec fn exposes(rule: Rule, row: [Int], target: [Int], generations: Int, count: Int) -> Bool {
  row.size == target.size
    and are_remainders(row, rule.prime)
    and weighed(rule, row, target) != 0
    and every at in 0..min(count, row.size) { after(rule, row, generations)[at] == 0 }
}

// The target, less as much of the next cell's image as hides it from the row.
spec fn hidden_from(rule: Rule, row: [Int], target: [Int], generations: Int, at: Int) -> [Int] {
  factor = ratio(weighed(rule, row, target), item_at(after(rule, row, generations), at), rule.prime)
  plus(target, -factor, after(rule, picker(target.size, at), generations), rule.prime)
}

spec fn exposer(rule: Rule, target: [Int], generations: Int, count: Int) -> [Int] {
  decreases count

  if count <= 0 { return picker(target.size, length(target) - 1) }
  at = count - 1
  first = exposer(rule, target, generations, at)
  fault = item_at(after(rule, first, generations), at)
  if fault == 0 { return first }
  second = exposer(rule, hidden_from(rule, first, target, generations, at), generations, at)
  plus(
    second,
    -ratio(item_at(after(rule, second, generations), at), fault, rule.prime),
    first,
    rule.prime,
  )
}

proof fn stays_unreachable(rule: Rule, target: [Int], factor: Int, start: [Int], generations: Int) {
  require is_unreachable(rule, target, generations),
    are_remainders(target, rule.prime),
    start.size == target.size

  spec image = after(rule, start, generations)
  spec moved = plus(target, factor, image, rule.prime)
  claim is_unreachable(rule, moved, generations)

  rows.sum_is_undone(target, factor, image, rule.prime)
  prove every row: Numbers { not leads_to(rule, row.items, generations, moved) } by {
    rows.steps_are_additive(rule, row.items, -factor, start, generations)
    families.isnt_an_ancestor(
      rule,
      Numbers { items: plus(row.items, -factor, start, rule.prime) },
      target,
      generations,
    )
  }
}

proof fn two_exposers_combine(
  rule: Rule,
  first: [Int],
  second: [Int],
  target: [Int],
  generations: Int,
  at: Int,
) {
  spec prime = rule.prime
  spec fault = item_at(after(rule, first, generations), at)
  spec hidden = hidden_from(rule, first, target, generations, at)

  require is_prime_number(prime),
    generations >= 0,
    0 <= at < target.size,
    are_remainders(target, prime),
    fault != 0
  require exposes(rule, first, target, generations, at),
    exposes(rule, second, hidden, generations, at)

  spec share = ratio(item_at(after(rule, second, generations), at), fault, prime)
  spec row = plus(second, -share, first, prime)
  claim exposes(rule, row, target, generations, at + 1)

  (image, factor) = (
    after(rule, picker(target.size, at), generations),
    ratio(weighed(rule, first, target), fault, prime),
  )
  rows.steps_are_additive(rule, second, -share, first, generations)
  prove after(rule, row, generations)[at] == 0

  // The first row can't see the hidden target, and the new one can't see what was taken away.
  picks_out(rule, first, at, generations)
  picks_out(rule, row, at, generations)
  primality.ratio_cancels(weighed(rule, first, target), fault, prime)
  weighing_adds(rule, first, target, -factor, image)
  prove weighed(rule, first, hidden) == 0
  weighing_adds(rule, row, target, -factor, image)
  weighing_adds(rule, hidden, second, -share, first)
  prove weighed(rule, row, target) == weighed(rule, second, hidden)
}

proof fn unreachable_row_is_exposed(rule: Rule, target: [Int], generations: Int, count: Int) {
  require is_prime_number(rule.prime), generations >= 0, 0 <= count <= target.size
  require is_unreachable(rule, target, generations), are_remainders(target, rule.prime)
  decreases count
  claim exposes(rule, exposer(rule, target, generations, count), target, generations, count)

  if count == 0 {
    rows.blank_stays(rule, target.size, generations)
    picks_out(rule, target, length(target) - 1, 0)
    weighing_is_mutual(rule, target, picker(target.size, length(target) - 1))
    return
  }

  at = count - 1
  first = exposer(rule, target, generations, at)
  unreachable_row_is_exposed(rule, target, generations, at)
  fault = item_at(after(rule, first, generations), at)
  if fault == 0 { return }
  hidden = hidden_from(rule, first, target, generations, at)
  stays_unreachable(
    rule,
    target,
    -ratio(weighed(rule, first, target), fault, rule.prime),
    picker(target.size, at),
    generations,
  )
  unreachable_row_is_exposed(rule, hidden, generations, at)
  two_exposers_combine(rule, first, exposer(rule, hidden, generations, at), target, generations, at)
}

proof fn combination_is_passed(rule: Rule, directions: [List<Int>], chosen: [Int], target: [Int]) {
  require are_rows(directions, target.size, rule.prime)
  require every row in directions { passes(target, row.reversed(), rule.prime) }
  decreases directions.size
  claim weighed(rule, combination(directions, chosen, target.size, rule.prime), target) == 0

  if directions.size == 0 { return }

  last = directions.size - 1
  combination_is_passed(rule, directions[..last], chosen, target)
  pairing.weighing_backward(rule, directions[last], target)
  weighing_adds(
    rule,
    target,
    combination(directions[..last], chosen, target.size, rule.prime),
    item_at(chosen, last),
    directions[last],
  )
}

pub proof fn some_check_fails(
  rule: Rule,
  directions: [List<Int>],
  target: [Int],
  generations: Int,
) {
  require is_prime_number(rule.prime), generations >= 0, are_remainders(target, rule.prime)
  require is_basis(directions, rule, generations, target.size),
    is_unreachable(rule, target, generations)
  claim any row in directions { not passes(target, row.reversed(), rule.prime) }

  if any row in directions { not passes(target, row.reversed(), rule.prime) } { return }
  check = exposer(rule, target, generations, target.size)
  unreachable_row_is_exposed(rule, target, generations, target.size)
  families.vanishing_row_is_combination(directions, rule, generations, Numbers { items: check })
  prove every chosen: Numbers {
    combination(directions, chosen.items, target.size, rule.prime) != check
  } by {
    combination_is_passed(rule, directions, chosen.items, target)
  }
}
