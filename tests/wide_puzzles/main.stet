// Finds forced cells at the two sizes that have to take under 10 seconds.
// test/large_puzzles.sh builds and runs this.
import additive { Clue, Rule, Solutions }

const large_prime = 1_000_000_007
const far = 1_000_000_000_000_000_000

fn insist(holds: Bool, what: Str) {
  if not holds { panic("{what}") }
}

fn solved(rule: Rule, width: Int, clues: [Clue]) -> Solutions {
  Console.print(
    "{rule.weights} modulo {rule.prime}, {rule.ends}: {width} cells, {clues.size} clues"
  )
  :solved(solutions) = rule.solve(width, clues) else panic("there should be a solution")
  solutions
}

fn forced_in_time(solutions: Solutions, generation: Int) -> List<Int?> {
  began = Clock.monotonic()
  cells = solutions.forced(generation)
  time = Clock.monotonic() - began
  Console.print("  {cells.count(cell => cell is not none)} forced, in {time}")
  insist(time < 10s, "the forced cells took too long")
  cells
}

fn try_one_solution() {
  clues = List.filled_by(1000, at => Clue(0, at, at * at))
  cells = forced_in_time(solved(Rule.new([1, 1, 1], large_prime, :fixed), 1000, clues), far)
  insist(cells.all(cell => cell is not none), "a cell of the only solution is open")
  insist(
    cells[0] == 940_935_464 and cells[1] == 382_116_382 and cells[999] == 59_782_816,
    "a forced cell is wrong",
  )
}

fn try_half_of_the_cells() {
  clues = List.filled_by(500, half => Clue(0, 2 * half, 4 * half * half))
  cells = forced_in_time(solved(Rule.new([1, 0, 1], large_prime, :fixed), 1000, clues), far)
  for at in 0..1000 {
    insist((cells[at] is none) == (at % 2 == 1), "the wrong cells are open")
  }

  insist(
    cells[0] == 670_566_006 and cells[2] == 888_172_066 and cells[998] == 307_538_268,
    "a forced cell is wrong",
  )
}

fn try_three_clues() {
  clues = [Clue(0, 0, 1), Clue(0, 1, 2), Clue(1000, 5000, 3)]
  cells = forced_in_time(solved(Rule.new([1, 1, 1], large_prime, :fixed), 10_000, clues), 1000)
  insist(cells[5000] == 3, "a clue's own cell isn't forced")
  insist(cells.count(cell => cell is none) == 9999, "the wrong cells are open")
}

fn main() {
  try_one_solution()
  try_half_of_the_cells()
  try_three_clues()
}
