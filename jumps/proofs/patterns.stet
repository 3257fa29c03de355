// Why a ring's pattern, stamped at each cell of a row, gives that row's future.

import ../../additive { Rule }
import ../../meaning { after, are_remainders, cell, rem }
import ../../proofs/pairing { pairing, steps_move_across }
import ../../proofs/rows { lone_one }
import ../../proofs/sums

pub spec fn stamped(rule: Rule, pattern: [Int], row: [Int]) -> [Int] {
  opaque

  claim result.size == row.size
  claim every at in 0..row.size {
    result[at] == rem(pairing(rule, pattern, row, at), rule.prime)
  }

  range_list(0, row.size).map(at => rem(pairing(rule, pattern, row, at), rule.prime))
}

pub proof fn pattern_takes_steps(rule: Rule, row: [Int], steps: Int) {
  require rule.ends == :wrapping, are_remainders(row, rule.prime), steps >= 0

  spec seed = lone_one(row.size, 0)
  spec future = after(rule, row, steps)
  claim stamped(rule, after(rule, seed, steps), row) == future

  prove every at in 0..row.size {
    stamped(rule, after(rule, seed, steps), row)[at] == future[at]
  } by {
    steps_move_across(rule, seed, row, at, steps)
    sums.one_term(seed, 0, k => cell(rule, future, at - k))
  }
}
