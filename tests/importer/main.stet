// A user's program that makes every public call, and rests claims of its own on the package's.
// test/importers.sh proves it in a project of its own.
import additive { Clue, Family, NotAClue, Problem, Rule }
import big
import ./strict
import ./words

fn two_steps_are_a_jump(rule: Rule, row: [Int]) -> Bool fails Problem {
  claim terminates
  claim if succeeds { result }

  rule.step(rule.step(row)) == rule.jump(row, 2)
}

fn solves_its_own_puzzle(rule: Rule, start: List<Int>, generations: big.Nat) -> Bool fails Problem {
  claim terminates
  claim if succeeds { result }

  target = rule.jump_far(start, generations)
  :found(family) = rule.ancestors_far(target, generations) else return false
  rule.jump_far(family.get(1) else family.example, generations) == target
}

fn fails_its_check(rule: Rule, target: [Int]) -> Bool fails Problem {
  claim terminates
  claim if succeeds { result }

  :unreachable(check) = rule.ancestors(target) else return true
  not check.passes(target)
}

fn picked_row_vanishes(rule: Rule, width: Size) -> Bool fails Problem {
  claim terminates
  claim if succeeds { result }

  family = rule.vanishing(width)
  rule.jump(family.pick(List.filled(family.freedom(), 1)), width) == List.filled(width, 0)
}

fn ends_at_its_count(family: Family) -> Bool {
  claim terminates
  claim result

  count = Int.of(family.count().to_u64() else return true) else return true
  family.get(count) is none
}

fn answers_a_puzzle(rule: Rule, width: Int, clues: [Clue]) -> Bool fails Problem {
  claim terminates
  claim if succeeds { result }

  match rule.solve(width, clues) {
    :solved(solutions) => {
      solutions.get(0) == solutions.example
        and solutions.count().to_u64() != 0
        and solutions.pick(List.filled(solutions.freedom(), 1)).size == width
        and solutions.forced(3).size == solutions.forced_far(big.Nat.from_u64(1000)).size
        and solutions.spare().all(number => number < clues.size)
        and solutions.trimmed().all(number => number < clues.size)
    }
    :impossible(check) => not check.passes(clues.map(clue => clue.value))
  }
}

fn trims_around_first_clue(rule: Rule, width: Int, clues: [Clue]) -> Bool fails Problem {
  claim terminates
  claim if succeeds { result }

  :solved(solutions) = rule.solve(width, clues) else return true
  kept = solutions.trimmed_avoiding([0]) catch NotAClue(refused) {
    return clues.is_empty() and refused.number == 0
  }

  kept.all(number => number < clues.size)
}

fn ring_modulo(prime: Int) -> Rule fails Problem {
  claim terminates
  claim never panics
  claim if succeeds { result.prime == prime }

  Rule.new([1, 0, 1], prime, :wrapping)
}

fn strict_module_reads_answers(rule: Rule, row: [Int]) -> Bool fails Problem {
  :solved(solutions) = rule.solve(2, [Clue(0, 0, 1), Clue(0, 0, 1)]) else return false
  :unreachable(check) = rule.ancestors(row) else return false
  strict.step(rule.weights, rule.prime, rule.ends, row) == rule.jump(row, 1)
    and strict.is_same_row(rule.vanishing(6), 1, [1, 0])
    and strict.is_same_clue(7, big.Nat.from_u64(7), 0, 1)
    and strict.is_same_solution(solutions, 1, [1])
    and not strict.is_same_count(rule.vanishing(6), solutions)
    and strict.keeps_a_spare_clue(solutions)
    and not strict.passes(check, row)
}

fn claims_use_the_words(rule: Rule, row: [Int]) -> Bool fails Problem {
  family = words.family_of(rule, rule.step(row)) else return false
  words.picked(family, [0, 0]) == family.example
    and words.check_against_row(rule, row) is not none
    and words.solutions_of(rule, 6, []) is not none
    and words.check_against_clues(rule, 6, [Clue(1, 0, 1), Clue(1, 0, 0)]) is not none
}

fn main() -> u8 {
  (rule, row) = (ring_modulo(2), List.filled_by(6, at => Int(at == 0)))
  is_right = two_steps_are_a_jump(rule, row)
    and solves_its_own_puzzle(rule, row, big.Nat.from_u64(1000))
    and fails_its_check(rule, row)
    and picked_row_vanishes(rule, 6)
    and ends_at_its_count(rule.vanishing(6))
    and answers_a_puzzle(rule, 6, [Clue(1, 0, 1), Clue.far(big.Nat.from_u64(1000), 1, 0)])
    and answers_a_puzzle(rule, 6, [Clue(1, 0, 1), Clue(1, 0, 0)])
    and trims_around_first_clue(rule, 6, [Clue(0, 0, 1), Clue(0, 0, 1)])
    and trims_around_first_clue(rule, 6, [])
    and strict_module_reads_answers(rule, row)
    and claims_use_the_words(rule, row)
  if is_right { 0 } else { 1 }
}
