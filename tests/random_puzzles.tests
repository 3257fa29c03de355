// Compares the answers for random puzzles with two slow models. One tries every starting row, and
// the other goes by the ranks of matrices, which lets it reach larger primes, widths and jumps.

import additive { Check, Clue, Ends, Rule, Solutions }
import big
import random
import ./helpers { any_row, solved }
import ./model

data Sample { rule: Rule, width: Int, clues: List<Clue> }

// The clues come from a real pattern, and in half of the samples some are then given any value.
fn any_sample(edit rng: random.Rng, rule: Rule, width: Int, generations: [Int]) -> Sample {
  (start, is_damaged) = (any_row(edit rng, width, rule.prime), rng.below(2) == 0)
  rows =
    generations.map(count => model.combine(model.matrix(rule, width, count), start, rule.prime))
  clues = List.filled_by(rng.below(2 * width + 2), _ => {
    (at, position) = (rng.below(rows.size), rng.below(width))
    value = if is_damaged and rng.below(3) == 0 {
      rng.below(rule.prime)
    } else {
      rows[at][position]
    }

    Clue(generations[at], position, value)
  })

  Sample { rule, width, clues }
}

fn generation_of(clue: Clue) -> Int { clue.generation.to_int() else panic("it came from an Int") }

fn numbers_below(count: Int) -> List<Int> { List.filled_by(count, number => number) }

fn all_but(numbers: [Int], left_out: Int) -> List<Int> { numbers.filter(n => n != left_out) }

fn shared_cell(rows: [List<Int>], at: Int) -> Int? {
  if rows.all(row => row[at] == rows[0][at]) { rows[0][at] } else { none }
}

fn Sample.numbers(self) -> List<Int> { numbers_below(@clues.size) }

fn Sample.shown(self, row: [Int], number: Int) -> Int {
  model.steps(@rule, row, generation_of(@clues[number]))[@clues[number].position]
}

fn Sample.rows_showing(self, numbers: [Int]) -> List<List<Int>> {
  rows = model.every_row(@width, @rule.prime)
  rows.filter(row => numbers.all(number => @shown(row, number) == @clues[number].value))
}

fn Sample.spare_among(self, numbers: [Int]) -> List<Int> {
  rows = @rows_showing(numbers)
  numbers.filter(number => @rows_showing(all_but(numbers, number)) == rows)
}

// Goes through the clues in this order, and keeps each unless those before it force its cell.
fn Sample.trim(self, order: [Int]) -> List<Int> {
  var kept = List<Int>()
  for turn, number in order {
    rows = @rows_showing(order[..turn])
    if rows.any(row => @shown(row, number) != @shown(rows[0], number)) { kept.push(number) }
  }

  kept.sorted()
}

fn Sample.compare_solutions_with_trying_all(self, solutions: Solutions) {
  expected = @rows_showing(@numbers())
  expect solutions.count() == big.Nat.from_u64(u64(expected.size))
  offered = List.filled_by(expected.size + 1, index => solutions.get(index)).filter_map(row => row)
  expect offered.sorted() == expected.sorted() and offered[0] == solutions.example
  picked = model.every_row(solutions.freedom(), @rule.prime).map(list => solutions.pick(list))
  expect picked.sorted() == expected.sorted()

  again = solved(@rule, @width, @clues)
  for index, row in offered { expect again.get(index) == row }

  for generation in 0..=5 {
    rows = expected.map(row => model.steps(@rule, row, generation))
    expect solutions.forced(generation) == List.filled_by(@width, at => shared_cell(rows, at))
  }

  expect solutions.spare() == @spare_among(@numbers())
  kept = solutions.trimmed()
  expect kept == @trim(@numbers())
  expect @rows_showing(kept) == expected and @spare_among(kept).is_empty()
}

// Each sample names its own share of the clues, in any order and with repeats.
fn Sample.any_giveaways(self, edit rng: random.Rng) -> List<Int> {
  List.filled_by(rng.below(2 * @clues.size + 1), _ => rng.below(@clues.size))
}

fn Sample.compare_giveaways_with_trying_all(self, solutions: Solutions, giveaways: [Int]) {
  (expected, kept) = (@rows_showing(@numbers()), solutions.trimmed_avoiding(giveaways))
  expect @rows_showing(kept) == expected and @spare_among(kept).is_empty()
  expect solutions.trimmed_avoiding([]) == solutions.trimmed()

  // The giveaways only get a turn if the other clues would let in new solutions.
  others = @trim(@numbers().filter(number => not giveaways.has(number)))
  are_enough = @rows_showing(others) == expected
  expect kept == if are_enough { others } else { @trim(others + giveaways.sorted()) }
}

fn Sample.compare_check_with_trying_all(self, check: Check) {
  expect not check.passes(@clues.map(clue => clue.value))
  for row in model.every_row(@width, @rule.prime) {
    expect check.passes(@numbers().map(number => @shown(row, number)))
  }

  mistake = @numbers().find_where(number => @rows_showing(numbers_below(number + 1)).is_empty())
    else panic("clues that agree were given a check")
  weighted = @numbers().filter(number => check.weights[number] != 0)
  kept = @trim(numbers_below(mistake))
  expect check.weights[mistake] == 1 and all_but(weighted, mistake).all(number => kept.has(number))
  expect @rows_showing(weighted).is_empty()
  for number in weighted {
    expect not @rows_showing(all_but(weighted, number)).is_empty()
  }
}

test "a small puzzle's answers are those of trying every row" (seed: u64) {
  set_time_limit(120s)
  var rng = random.new(seed)
  (prime, max_width) = [(2, 6), (3, 4), (5, 3)][rng.below(3)]
  weights = any_row(edit rng, [1, 3, 3, 5][rng.below(4)], prime)
  (rule, width) = (Rule.new(weights, prime, Ends.all[rng.below(2)]), 1 + rng.below(max_width))
  sample = any_sample(edit rng, rule, width, [0, 1, 2, 3, 4])
  match rule.solve(width, sample.clues) {
    :solved(solutions) => {
      sample.compare_giveaways_with_trying_all(solutions, sample.any_giveaways(edit rng))
      sample.compare_solutions_with_trying_all(solutions)
    }
    :impossible(check) => sample.compare_check_with_trying_all(check)
  }
}

// For each clue, what a lone 1 in each starting cell adds to its cell.
fn Sample.equations(self) -> List<List<Int>> {
  @clues.map(
    clue => model.matrix(@rule, @width, generation_of(clue)).map(row => row[clue.position])
  )
}

fn those_that_add_rank(rows: [List<Int>], prime: Int) -> List<Int> {
  numbers_below(rows.size).filter(n => model.rank(rows[..=n], prime) > model.rank(rows[..n], prime))
}

fn Sample.compare_solutions_with_ranks(self, solutions: Solutions, edit rng: random.Rng) {
  (equations, prime) = (@equations(), @rule.prime)
  rank = model.rank(equations, prime)
  expect solutions.freedom() == @width - rank
  row = solutions.pick(any_row(edit rng, solutions.freedom(), prime))
  for clue in @clues {
    expect @rule.jump(row, generation_of(clue))[clue.position] == clue.value
  }

  generation = if rng.choice(@clues) is some(clue) { generation_of(clue) } else { rng.below(80) }
  (matrix, forced) = (model.matrix(@rule, @width, generation), solutions.forced(generation))
  for at, cell in model.combine(matrix, row, prime) {
    is_open = model.rank(equations + [matrix.map(image => image[at])], prime) > rank
    expect forced[at] == if is_open { none } else { cell }
  }

  expect solutions.trimmed() == those_that_add_rank(equations, prime)
  expect solutions.spare()
    == @numbers().filter(n => model.rank(equations[..n] + equations[n + 1..], prime) == rank)
}

fn Sample.compare_giveaways_with_ranks(self, solutions: Solutions, giveaways: [Int]) {
  (equations, order) = (@equations(), @numbers().sorted_by(number => giveaways.has(number)))
  turns = those_that_add_rank(order.map(number => equations[number]), @rule.prime)
  expect solutions.trimmed_avoiding(giveaways) == turns.map(turn => order[turn]).sorted()
}

fn Sample.compare_check_with_ranks(self, check: Check) {
  (equations, prime) = (@equations(), @rule.prime)
  expect not check.passes(@clues.map(clue => clue.value))
  for cell in 0..@width {
    expect check.passes(equations.map(equation => equation[cell]))
  }

  kept = those_that_add_rank(equations, prime)
  with_values = @numbers().map(number => equations[number] + [@clues[number].value])
  mistake = those_that_add_rank(with_values, prime).filter(number => not kept.has(number))[0]
  for number, weight in check.weights {
    expect weight == Int(number == mistake) or number < mistake and kept.has(number)
  }
}

test "with any rule and distant clues, the answers agree with ranks" (seed: u64) {
  set_time_limit(120s)
  var rng = random.new(seed)
  rule = if rng.below(4) == 0 { model.any_wide_rule(edit rng) } else { model.any_rule(edit rng) }
  (width, generations) = (1 + rng.below(12), [0, 1, rng.below(80), rng.below(Int.max_value())])
  sample = any_sample(edit rng, rule, width, generations)
  match rule.solve(width, sample.clues) {
    :solved(solutions) => {
      sample.compare_solutions_with_ranks(solutions, edit rng)
      sample.compare_giveaways_with_ranks(solutions, sample.any_giveaways(edit rng))
    }
    :impossible(check) => sample.compare_check_with_ranks(check)
  }
}
