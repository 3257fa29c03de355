// Finds forced cells at the two sizes that have to take under 10 seconds.
// test/timed.sh builds and runs this.
import additive { Clue, Ends, Rule, Solutions }
import random
import ../helpers { any_row, far, insist, solved }

const large_prime = 1_000_000_007

fn forced_in_time(rule: Rule, solutions: Solutions, generation: Int) -> List<Int?> {
  began = Clock.monotonic()
  cells = solutions.forced(generation)
  time = Clock.monotonic() - began
  Console.print("{rule.weights} modulo {rule.prime}, {rule.ends}: {cells.size} cells")
  Console.print("  {cells.count(cell => cell is not none)} forced, in {time}")
  insist(time < 10s, "the forced cells took too long")
  cells
}

fn try_one_solution() {
  rule = Rule.new([1, 1, 1], large_prime, :fixed)
  clues = List.filled_by(1000, at => Clue(0, at, at * at))
  cells = forced_in_time(rule, solved(rule, 1000, clues), far)
  insist(cells.all(cell => cell is not none), "a cell of the only solution is open")
  insist(
    cells[0] == 940_935_464 and cells[1] == 382_116_382 and cells[999] == 59_782_816,
    "a forced cell is wrong",
  )
}

fn try_half_of_the_cells() {
  rule = Rule.new([1, 0, 1], large_prime, :fixed)
  clues = List.filled_by(500, half => Clue(0, 2 * half, 4 * half * half))
  cells = forced_in_time(rule, solved(rule, 1000, clues), far)
  for at in 0..1000 {
    insist((cells[at] is none) == (at % 2 == 1), "the wrong cells are open")
  }

  insist(
    cells[0] == 670_566_006 and cells[2] == 888_172_066 and cells[998] == 307_538_268,
    "a forced cell is wrong",
  )
}

fn try_three_clues() {
  rule = Rule.new([1, 1, 1], large_prime, :fixed)
  clues = [Clue(0, 0, 1), Clue(0, 1, 2), Clue(1000, 5000, 3)]
  cells = forced_in_time(rule, solved(rule, 10_000, clues), 1000)
  insist(cells[5000] == 3, "a clue's own cell isn't forced")
  insist(cells.count(cell => cell is none) == 9999, "the wrong cells are open")
}

// Five clues are in the generation that's asked about. The rest are near, to keep solving quick.
fn try_drawn_puzzle(edit rng: random.Rng, rule: Rule, width: Size, count: Size, generation: Int) {
  start = any_row(edit rng, width, rule.prime)
  near = rng.below(1000)
  (near_row, asked_row) = (rule.jump(start, near), rule.jump(start, generation))
  var positions = List.filled_by(width, at => at)
  rng.shuffle(edit positions)
  clues = positions[..5].map(at => Clue(generation, at, asked_row[at]))
    + positions[5..count].map(at => Clue(near, at, near_row[at]))

  solutions = solved(rule, width, clues)
  cells = forced_in_time(rule, solutions, generation)

  // With these primes, it would be a freak for so many solutions to agree on an open cell.
  others = List.filled_by(5, _ => {
    rule.jump(solutions.pick(any_row(edit rng, solutions.freedom(), rule.prime)), generation)
  })

  for at, cell in asked_row {
    is_forced = others.all(row => row[at] == cell)
    insist(cells[at] == if is_forced { cell } else { none }, "a cell is wrong")
  }
}

// Draws a puzzle of each size, for a rule that has a weight wherever the shape has a 1.
fn try_shape(edit rng: random.Rng, shape: [Int], prime: Int, ends: Ends) {
  rule = Rule.new(shape.map(has_weight => has_weight * (1 + rng.below(prime - 1))), prime, ends)
  try_drawn_puzzle(edit rng, rule, 1000, 1000, far)
  try_drawn_puzzle(edit rng, rule, 10_000, 10, 1000)
}

fn main() {
  var rng = random.new(1)
  try_shape(edit rng, [1, 1, 1], large_prime, :wrapping)
  try_shape(edit rng, [1, 1, 1], 101, :fixed)
  try_shape(edit rng, [1, 1, 0], large_prime, :fixed)
  try_shape(edit rng, [0, 1, 1], large_prime, :fixed)
  try_shape(edit rng, [0, 0, 1], 101, :fixed)

  try_one_solution()
  try_half_of_the_cells()
  try_three_clues()
}
