// Laws about several calls, as a user would make them. This file is only here for its proofs.

import big
import ./additive { Clue, Family, NotAClue, Problem, Rule, Solutions, check_remainders }
import ./ancestors/proofs/counting
import ./meaning {
  after, cell_of, have_same_solutions, is_prime_number, is_start, makes_sense, shown_values,
}
import ./puzzles/proofs/turns
import ./puzzles/puzzle { Puzzle }

pub fn jump_equals_steps(rule: Rule, row: [Int], generations: Size) -> Bool fails Problem {
  claim if succeeds { result }

  var stepped = copy row
  for done in 0..generations {
    invariant stepped == after(rule, row, done)

    stepped = rule.step(stepped)
  }

  rule.jump(row, generations) == stepped
}

pub fn ancestor_leads_to_target(rule: Rule, target: [Int], generations: Int, index: Int) -> Bool
    fails Problem {
  claim if succeeds { result }

  :found(family) = rule.ancestors(target, generations) else return true
  ancestor = family.get(index) else family.example
  rule.jump(ancestor, generations) == target
}

// A puzzle that was made by running the rule forward is never called impossible.
pub fn reached_row_has_ancestors(rule: Rule, start: List<Int>, generations: Int) -> Bool
    fails Problem {
  claim if succeeds { result }

  rule.ancestors(rule.jump(start, generations), generations) is :found(_)
}

// A puzzle with a count of 1 has no answer but the one that's offered.
pub fn count_of_one_means_one_answer(rule: Rule, start: List<Int>, generations: Int) -> Bool
    fails Problem {
  claim if succeeds and is_prime_number(rule.prime) { result }

  :found(family) = rule.ancestors(rule.jump(start, generations), generations) else return false
  family.count().to_u64() != 1 or family.example == start
}

// Going through a family by index comes to any row that leads to its target, and just once.
pub fn ancestor_is_offered_once(rule: Rule, start: List<Int>, generations: Int) -> Bool
    fails Problem {
  claim if succeeds and is_prime_number(rule.prime) { result }

  :found(family) = rule.ancestors(rule.jump(start, generations), generations) else return false
  count = Int.of(family.count().to_u64() else return true) else return true
  times_offered(family, count, start) == 1
}

fn times_offered(family: Family, count: Int, row: [Int]) -> Int {
  proved require count == family.rule.prime.power(family.directions().size)
  claim result == 0 or result == 1 or not family.lists_each_row_once(count)
  claim result >= 0 and (result > 0) == any index in 0..count { family.row_at(index) == row }

  var times = 0
  for index in 0..count {
    invariant times >= 0
      and (times > 0) == any earlier in 0..index { family.row_at(earlier) == row }

    if family.get(index) is some(offered) and offered == row { times += 1 }
  }

  times
}

pub fn choices_give_different_rows(family: Family, a: [Int], b: [Int]) -> Bool fails Problem {
  claim if succeeds and is_prime_number(family.rule.prime) { result }

  is_same_row = family.pick(a) == family.pick(b)
  proof if is_prime_number(family.rule.prime) { counting.choices_give_their_own_rows(family, a, b) }
  is_same_row == (a == b)
}

pub fn check_tells_rows_apart(rule: Rule, target: [Int], start: List<Int>, generations: Int) -> Bool
    fails Problem {
  claim if succeeds { result }

  :unreachable(check) = rule.ancestors(target, generations) else return true
  check.passes(rule.jump(start, generations)) and not check.passes(target)
}

pub fn vanishing_row_becomes_blank(rule: Rule, width: Size, choices: [Int]) -> Bool fails Problem {
  claim if succeeds { result }

  rule.jump(rule.vanishing(width).pick(choices), width) == List.filled(width, 0)
}

// If a row is ever seen to be blank, it's among those that are offered as vanishing.
pub fn vanished_row_is_offered_once(rule: Rule, row: List<Int>, wait: big.Nat) -> Bool
    fails Problem {
  claim if succeeds and is_prime_number(rule.prime) { result }

  if rule.jump_far(row, wait) != List.filled(row.size, 0) { return true }
  family = rule.vanishing(row.size)
  count = Int.of(family.count().to_u64() else return true) else return true
  times_offered(family, count, row) == 1
}

// What a starting row's pattern has at each clue's place, found by jumping there.
fn values_shown(rule: Rule, start: [Int], clues: [Clue]) -> List<Int> fails Problem {
  spec puzzle = Puzzle { rule, width: start.size, clues }
  proved require makes_sense(puzzle)
  claim if succeeds {
    is_start(puzzle, start) and result == shown_values(puzzle, start)
  }

  check_remainders(start, rule.prime)
  var values = List<Int>()
  for clue in clues {
    values.push(rule.jump_far(start, clue.generation.magnitude)[clue.position])
  }

  values
}

pub fn solution_shows_every_clue(rule: Rule, width: Int, clues: [Clue], index: Int) -> Bool
    fails Problem {
  claim if succeeds { result }

  :solved(solutions) = rule.solve(width, clues) else return true
  values_shown(rule, solutions.get(index) else solutions.example, clues)
    == clues.map(clue => clue.value)
}

// Clues that were read from a real pattern are never said to disagree, and if the count is 1, the
// answer is the row that the setter began with.
pub fn real_clues_are_solved(rule: Rule, start: List<Int>, clues: [Clue]) -> Bool fails Problem {
  claim if succeeds { result }

  verdict = rule.solve(start.size, clues)
  if values_shown(rule, start, clues) != clues.map(clue => clue.value) { return true }
  :solved(solutions) = verdict else return false
  solutions.count().to_u64() != 1 or solutions.example == start
}

// A solver who fills in a forced cell is never wrong, whichever solution the setter had in mind.
pub fn forced_cell_is_right(
  rule: Rule,
  start: List<Int>,
  clues: [Clue],
  generation: Int,
  position: Int,
) -> Bool fails Problem {
  require 0 <= position < start.size
  claim if succeeds { result }

  :solved(solutions) = rule.solve(start.size, clues) else return true
  if values_shown(rule, start, clues) != clues.map(clue => clue.value) { return true }
  value = solutions.forced(generation)[position] else return true
  prove cell_of(solutions.puzzle(), start, generation, position) == value
  rule.jump(start, generation)[position] == value
}

pub fn choices_give_different_solutions(solutions: Solutions, a: [Int], b: [Int]) -> Bool
    fails Problem {
  claim if succeeds { result }

  (solutions.pick(a) == solutions.pick(b)) == (a == b)
}

pub fn check_tells_values_apart(rule: Rule, start: List<Int>, clues: [Clue]) -> Bool fails Problem {
  claim if succeeds { result }

  :impossible(check) = rule.solve(start.size, clues) else return true
  given = clues.map(clue => clue.value)
  check.passes(values_shown(rule, start, clues)) and not check.passes(given)
}

pub fn no_giveaways_is_plain_trimming(solutions: Solutions) -> Bool fails NotAClue {
  claim succeeds and result

  (avoiding, plain) = (solutions.trimmed_avoiding([]), solutions.trimmed())
  proof turns.no_giveaways_change_nothing(solutions.puzzle(), [], avoiding, plain)
  avoiding == plain
}

// If some clues have the whole puzzle's solutions and none of them is named, no giveaway is kept.
pub fn giveaways_go_if_others_are_enough(
  solutions: Solutions,
  giveaways: [Int],
  others: [Int],
) -> Bool fails NotAClue {
  spec puzzle = solutions.puzzle()
  spec are_enough = have_same_solutions(others, puzzle) and every number in others {
    0 <= number < puzzle.clues.size and not giveaways.has(number)
  }

  claim if succeeds and are_enough { result }

  solutions.trimmed_avoiding(giveaways).all(number => not giveaways.has(number))
}
