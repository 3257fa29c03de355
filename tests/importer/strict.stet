// Makes every call that README.md says never panics, with any input. Whether stet accepts one
// depends on what else the program calls, so main.stet makes all of the other calls too.
//
// test/importers.sh puts `must not panic` on top. Here, that line would cover the whole package.

import additive { Check, Clue, Ends, Family, Problem, Rule, Solutions }
import big

pub fn step(weights: [Int], prime: Int, ends: Ends, row: [Int]) -> List<Int> fails Problem {
  Rule.new(weights, prime, ends).step(row)
}

pub fn is_same_row(family: Family, index: Int, choices: [Int]) -> Bool fails Problem {
  choices.size == family.freedom() and family.get(index) == family.pick(choices)
}

pub fn is_same_clue(near: Int, far: big.Nat, position: Int, value: Int) -> Bool {
  Clue(near, position, value) == Clue.far(far, position, value)
}

pub fn is_same_solution(solutions: Solutions, index: Int, choices: [Int]) -> Bool fails Problem {
  choices.size == solutions.freedom() and solutions.get(index) == solutions.pick(choices)
}

pub fn is_same_count(family: Family, solutions: Solutions) -> Bool {
  family.count() == solutions.count()
}

pub fn keeps_a_spare_clue(solutions: Solutions) -> Bool {
  solutions.trimmed().any(number => solutions.spare().has(number))
}

pub fn passes(check: Check, row: [Int]) -> Bool fails Problem { check.passes(row) }
