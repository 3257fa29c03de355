// A user's claims can name the package's spec functions, and rely on what each one says. So those
// can't be renamed or reworded any more freely than its calls can.

import additive { Check, Clue, Family, Problem, Puzzle, Rule, Solutions }

pub fn family_of(rule: Rule, target: [Int]) -> Family? fails Problem {
  claim if succeeds and result is some(family) {
    family.is_for(rule, target, 1) and family.is_ancestor(family.example)
  }

  if rule.ancestors(target) is :found(family) { family } else { none }
}

pub fn check_against_row(rule: Rule, target: [Int]) -> Check? fails Problem {
  claim if succeeds and result is some(check) { check.rules_out(rule, target, 1) }

  if rule.ancestors(target) is :unreachable(check) { check } else { none }
}

pub fn check_against_clues(rule: Rule, width: Int, clues: [Clue]) -> Check? fails Problem {
  claim if succeeds and result is some(check) {
    check.settles(Puzzle { rule, width, clues }) and check.weights.size == clues.size
  }

  if rule.solve(width, clues) is :impossible(check) { check } else { none }
}

pub fn solutions_of(rule: Rule, width: Int, clues: [Clue]) -> Solutions? fails Problem {
  claim if succeeds and result is some(solutions) {
    solutions.puzzle() == Puzzle { rule, width, clues } and solutions.is_solution(solutions.example)
  }

  if rule.solve(width, clues) is :solved(solutions) { solutions } else { none }
}

pub proof fn two_ancestors_are_all(family: Family, row: List<Int>) {
  require family.lists_each_row_once(2), family.is_ancestor(row)
  claim (row == family.row_at(0)) != (row == family.row_at(1))
  claim family.is_ancestor(family.row_at(1))
}

pub proof fn two_solutions_are_all(solutions: Solutions, row: List<Int>) {
  require solutions.lists_each_row_once(2), solutions.is_solution(row)
  claim (row == solutions.row_at(0)) != (row == solutions.row_at(1))
  claim solutions.is_solution(solutions.row_at(1))
}

pub fn picked(family: Family, choices: [Int]) -> List<Int> fails Problem {
  claim if succeeds {
    result == family.row_for(choices) and choices.size == family.directions().size
  }

  family.pick(choices)
}
