// Laws about several calls, as a user would make them. This file is only here for its proofs.

import ./additive { Problem, Rule }
import ./meaning { after }

pub fn jump_equals_steps(rule: Rule, row: [Int], generations: Size) -> Bool fails Problem {
  claim if succeeds { result }

  var stepped = copy row
  for done in 0..generations {
    invariant stepped == after(rule, row, done)

    stepped = rule.step(stepped)
  }

  rule.jump(row, generations) == stepped
}

pub fn ancestor_leads_to_target(rule: Rule, target: [Int], generations: Int, index: Int) -> Bool
    fails Problem {
  claim if succeeds { result }

  :found(family) = rule.ancestors(target, generations) else return true
  ancestor = family.get(index) else family.example
  rule.jump(ancestor, generations) == target
}

// A puzzle that was made by running the rule forward is never called impossible.
pub fn reached_row_has_ancestors(rule: Rule, start: List<Int>, generations: Int) -> Bool
    fails Problem {
  claim if succeeds { result }

  rule.ancestors(rule.jump(start, generations), generations) is :found(_)
}

pub fn check_tells_rows_apart(rule: Rule, target: [Int], start: List<Int>, generations: Int) -> Bool
    fails Problem {
  claim if succeeds { result }

  :unreachable(check) = rule.ancestors(target, generations) else return true
  check.passes(rule.jump(start, generations)) and not check.passes(target)
}

pub fn vanishing_row_becomes_blank(rule: Rule, width: Size, choices: [Int]) -> Bool fails Problem {
  claim if succeeds { result }

  rule.jump(rule.vanishing(width).pick(choices), width) == List.filled(width, 0)
}
