// Puzzles whose answers were given by the owner, and the edges of each call.

import additive { Clue, Ends, NotAClue, Rule, Solutions }
import big
import ./helpers { googol, refuted, solved }

fn clues(triples: [(Int, Int, Int)]) -> List<Clue> {
  triples.map(((generation, position, value)) => Clue(generation, position, value))
}

fn first_generation(row: [Int]) -> List<Clue> {
  List.filled_by(row.size, position => Clue(1, position, row[position]))
}

fn sorted_rows(solutions: Solutions) -> List<List<Int>> {
  var rows = List<List<Int>>()
  while solutions.get(rows.size) is some(row) { rows.push(row) }
  rows.sorted()
}

fn four_needed_clues() -> List<Clue> { clues([(0, 0, 1), (1, 3, 1), (2, 1, 0), (3, 1, 1)]) }

fn distant_clues() -> List<Clue> {
  [
    Clue.far(googol(), 0, 4),
    Clue.far(googol().add(big.Nat.from_u64(1)), 3, 0),
    Clue(1_000_000_000_000_000_007, 2, 1),
    Clue(0, 1, 3),
    Clue(5, 4, 6),
  ]
}

// Clue 4 repeats clue 0, and clue 3 is the sum of clues 0 and 2.
fn five_clues() -> Solutions {
  given = clues([(0, 0, 2), (0, 3, 1), (0, 2, 4), (1, 1, 1), (0, 0, 2)])
  solved(Rule.new([1, 0, 1], 5, :fixed), 4, given)
}

fn eight_clues() -> Solutions {
  given =
    clues([(0, 0, 1), (0, 2, 0), (1, 3, 1), (2, 1, 0), (3, 1, 1), (1, 0, 0), (2, 3, 1), (1, 1, 0)])
  solved(Rule.new([1, 1, 1], 3, :fixed), 4, given)
}

// Solutions and checks.

test "a puzzle with one answer" {
  given = four_needed_clues()
  solutions = solved(Rule.new([1, 1, 1], 3, :fixed), 4, given)
  expect sorted_rows(solutions) == [[1, 2, 0, 1]]
  expect solutions.forced(4) == [1, 0, 2, 1]
  expect solutions.spare() == [] and solutions.trimmed() == [0, 1, 2, 3]
}

test "as many clues as cells can leave a puzzle open" {
  given = clues([(0, 0, 1), (1, 0, 0), (2, 1, 0), (3, 1, 1)])
  solutions = solved(Rule.new([1, 1, 1], 3, :fixed), 4, given)
  expect sorted_rows(solutions) == [[1, 2, 0, 1], [1, 2, 1, 2], [1, 2, 2, 0]]
  expect solutions.freedom() == 1
  expect solutions.forced(0) == [1, 2, none, none] and solutions.forced(4) == [none, none, 2, 1]
  expect solutions.spare() == [0, 1, 3] and solutions.trimmed() == [0, 1, 2]
}

test "a clue can be repeated" {
  solutions = five_clues()
  expect solutions.count().decimal() == "5"
  expect solutions.forced(0) == [2, none, 4, 1] and solutions.forced(1) == [none, 1, none, 4]
  expect solutions.spare() == [0, 2, 3, 4] and solutions.trimmed() == [0, 1, 2]
}

test "of two mistakes, the check points at the first" {
  given = clues([(0, 0, 2), (0, 3, 1), (0, 0, 2), (0, 2, 4), (1, 1, 3), (0, 3, 0)])
  check = refuted(Rule.new([1, 0, 1], 5, :fixed), 4, given)
  expect check.weights == [4, 0, 0, 4, 1, 0]
  expect not check.passes([2, 1, 2, 4, 3, 0]) and check.passes([2, 1, 2, 4, 1, 1])
  expect check.passes([2, 1, 2, 4]) fails :wrong_size(6)
}

test "at width 0, the one solution is the empty row" {
  solutions = solved(Rule.new([1, 0, 1], 2, each(Ends.all)), 0, [])
  expect sorted_rows(solutions) == [[]]
  expect solutions.forced(each(0, Int.max_value())).is_empty()
  expect solutions.spare() == [] and solutions.trimmed() == []
}

test "a whole row as clues gives that row's ancestors" {
  rule = Rule.new([1, 0, 1], 2, :wrapping)
  expect refuted(rule, 6, first_generation([1, 0, 0, 0, 0, 0])).weights == [1, 0, 1, 0, 1, 0]

  solutions = solved(rule, 6, first_generation([0, 0, 1, 0, 1, 0]))
  expect sorted_rows(solutions)
    == [[0, 0, 0, 1, 0, 0], [0, 1, 0, 0, 0, 1], [1, 0, 1, 1, 1, 0], [1, 1, 1, 0, 1, 1]]
  expect solutions.forced(0) == [none, none, none, none, none, none]
  expect solutions.spare() == [0, 1, 2, 3, 4, 5] and solutions.trimmed() == [0, 1, 2, 3]
}

test "clues can be as distant as any jump" {
  given = distant_clues()
  solutions = solved(Rule.new([2, 1, 0], 7, :wrapping), 5, given)
  expect sorted_rows(solutions) == [[1, 3, 0, 0, 3]]
  expect solutions.forced_far(googol()) == [4, 5, 0, 0, 5]
}

test "solutions keep their order" {
  solutions = solved(Rule.new([1, 1, 1], 3, :fixed), 4, clues([(1, 0, 1), (1, 2, 2)]))
  expect solutions.count().decimal() == "9"
  expect solutions.get(0) == [2, 2, 0, 0] and solutions.get(1) == [0, 1, 1, 0]
  expect solutions.get(2) == [1, 0, 2, 0] and solutions.get(3) == [0, 1, 0, 1]
  expect solutions.pick([0, 1]) == [0, 1, 0, 1]
}

test "a count can be too large for an Int" {
  solutions = solved(Rule.new([1, 0, 1], 2, :fixed), 101, [Clue(1, 0, 1)])
  expect solutions.count().decimal() == "1267650600228229401496703205376"
  expect solutions.get(Int.max_value()) is some(row) and row[1] == 1
}

// Forced cells.

test "the rule alone can force a cell" {
  rule = Rule.new([1, 0, 1], 2, :fixed)
  unclued = solved(rule, 3, [])
  expect unclued.count().decimal() == "8"
  expect unclued.forced(2) == [none, 0, none] and unclued.forced(3) == [0, 0, 0]

  clued = solved(rule, 3, [Clue(3, 1, 0)])
  expect clued.count().decimal() == "8"
  expect clued.spare() == [0] and clued.trimmed() == []
  expect refuted(rule, 3, clues([(0, 0, 1), (3, 1, 1)])).weights == [0, 1]
}

test "a one-sided rule and its mirror image force cells at opposite ends" {
  distant = googol().add(big.Nat.from_u64(3))
  right = solved(Rule.new([0, 2, 1], 5, :fixed), 5, clues([(0, 4, 1), (0, 3, 2), (1, 2, 3)]))
  expect right.forced(30) == [none, none, 2, 3, 4]
  expect right.forced_far(distant) == [none, none, 4, 3, 3]

  left = solved(Rule.new([1, 2, 0], 5, :fixed), 5, clues([(0, 0, 1), (0, 1, 2), (1, 2, 3)]))
  expect left.forced(30) == [4, 3, 2, none, none]
  expect left.forced_far(distant) == [3, 3, 4, none, none]
}

test "a rule that reaches two cells can force every other one" {
  given = clues([(0, 0, 1), (0, 2, 2), (0, 4, 3)])
  solutions = solved(Rule.new([1, 0, 1, 0, 2], 5, :fixed), 6, given)
  expect solutions.count().decimal() == "125"
  expect solutions.forced(1001) == [0, none, 4, none, 0, none]
}

test "a rule can go round the ring and again" {
  rule = Rule.new([1, 2, 3, 4, 5, 6, 7], 101, :wrapping)
  open = solved(rule, 2, [Clue(1, 0, 12)])
  expect open.forced(1) == [12, none] and open.forced(20) == [none, none]

  settled = solved(rule, 2, [Clue(1, 0, 12), Clue(0, 1, 0)])
  expect sorted_rows(settled) == [[1, 0]] and settled.forced(20) == [15, 80]
}

// Giveaways.

test "other clues are kept in place of the starting cells" {
  expect eight_clues().trimmed_avoiding([0, 1]) == [2, 3, 4, 5]
  expect eight_clues().trimmed_avoiding([1, 0, 1]) == [2, 3, 4, 5]
}

test "a puzzle can be trimmed again with other giveaways, and its other answers stay" {
  solutions = eight_clues()
  expect solutions.trimmed_avoiding([0, 1]) == [2, 3, 4, 5]
  expect solutions.trimmed_avoiding([2]) == [0, 1, 3, 4]
  expect solutions.trimmed_avoiding([7]) == [0, 1, 2, 4]
  expect solutions.trimmed_avoiding([]) == [0, 1, 2, 4] and solutions.trimmed() == [0, 1, 2, 4]
  expect solutions.spare() == [0, 1, 2, 3, 4, 5, 6, 7]
  expect sorted_rows(solutions) == [[1, 2, 0, 1]]
}

test "a giveaway is one clue, and not its cell" {
  solutions = five_clues()
  expect solutions.trimmed_avoiding([0, 2]) == [1, 3, 4]
  expect solutions.trimmed_avoiding([4, 0]) == [1, 2, 3]
}

test "giveaways are avoided on a ring" {
  solutions = solved(Rule.new([1, 0, 1], 2, :wrapping), 6, first_generation([0, 0, 1, 0, 1, 0]))
  expect solutions.trimmed_avoiding([0, 1]) == [2, 3, 4, 5]
  expect solutions.trimmed_avoiding([3, 0, 3]) == [1, 2, 4, 5]
}

test "distant clues can take the place of giveaways" {
  given = distant_clues() + [Clue.far(googol(), 1, 5), Clue.far(googol(), 4, 5)]
  solutions = solved(Rule.new([2, 1, 0], 7, :wrapping), 5, given)
  expect solutions.trimmed_avoiding([3]) == [0, 1, 2, 4, 5]
  expect solutions.trimmed_avoiding([3, 4]) == [0, 1, 2, 5, 6]
}

test "a giveaway that the other clues can't replace stays, so that the solutions don't change" {
  rule = Rule.new([1, 1, 1], 3, :fixed)
  given = four_needed_clues()
  expect solved(rule, 4, given[1..]).count().decimal() == "3"
  expect solved(rule, 4, given).trimmed_avoiding([0]) == [0, 1, 2, 3]
}

test "of the giveaways that could fill a gap, the one with the lowest number does" {
  solutions = five_clues()
  expect solutions.trimmed_avoiding([4, 2, 0]) == [0, 1, 3]
  expect solutions.trimmed_avoiding([4, 3, 2, 1, 0]) == solutions.trimmed()
}

test "a clue that the rule alone forces is never kept" {
  solutions = solved(Rule.new([1, 0, 1], 2, :fixed), 3, [Clue(3, 1, 0)])
  expect solutions.trimmed_avoiding([]) == [] and solutions.trimmed_avoiding([0]) == []
}

// Refusals. Their wording, and bad widths, are in problems.tests.

test "the first bad clue is refused for its first fault, even if earlier clues disagree" {
  rule = Rule.new([1, 0, 1], 5, each(Ends.all))
  expect rule.solve(4, clues([(0, 0, 1), (0, 0, 2), (1, 4, 7), (1, 0, 5)])) fails :bad_clue(
    2,
    :position_outside_row,
  )
  expect rule.solve(4, clues([(0, 0, 1), (0, 0, 2), (1, 0, 5)])) fails :bad_clue(
    2,
    :value_not_a_remainder,
  )
  expect rule.solve(4, [Clue(-1, -1, 0)]) fails :bad_clue(0, :negative_generation)
  expect rule.solve(4, [Clue(Int.min_value(), 0, 0)]) fails :bad_clue(0, :negative_generation)
  expect rule.solve(4, [Clue(0, -1, 0)]) fails :bad_clue(0, :position_outside_row)
  expect rule.solve(0, [Clue(0, 0, 0)]) fails :bad_clue(0, :position_outside_row)

  // Between fixed ends, the first clue would take hours, so the refusal has to come before any
  // work.
  slow = clues([(Int.max_value(), 0, 0), (0, 0, -1), (-1, 0, 0)])
  expect rule.solve(1_000_000, slow) fails :bad_clue(1, :value_not_a_remainder)
}

test "the forced cells of a negative generation are refused" {
  solutions = solved(Rule.new([1, 0, 1], 5, :wrapping), each(4, 0), [])
  expect solutions.forced(each(-1, Int.min_value())) fails :negative_generations
}

test "choices and indexes are checked as they are for ancestors" {
  solutions = solved(Rule.new([1, 0, 1], 5, :fixed), 3, [Clue(1, 0, 2)])
  expect solutions.pick([9]) fails :wrong_size(2)
  expect solutions.pick([0, 5]) fails :not_a_remainder(1)
  expect solutions.get(each(-1, 25, Int.min_value(), Int.max_value())) is none
}

test "the first giveaway that isn't a clue's number is refused" {
  expect eight_clues().trimmed_avoiding([0, 8, -1]) fails NotAClue { number: 8 }
  expect eight_clues().trimmed_avoiding([-1, 8]) fails NotAClue { number: -1 }

  unclued = solved(Rule.new([1, 1, 1], 3, :fixed), each(4, 0), [])
  bad = each(0, Int.min_value(), Int.max_value())
  expect unclued.trimmed_avoiding([bad]) fails NotAClue { number } and number == bad
  expect unclued.trimmed_avoiding([]) == []
}
