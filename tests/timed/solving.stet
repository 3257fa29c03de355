// Solves puzzles of the size that has to take under 10 seconds.
// test/timed.sh builds and runs this.
import additive { Clue, Ends, Rule }
import random
import ../helpers { any_row, far, insist, refuted, solved }

const width = 200
const clue_count = 400

fn try_puzzle(rule: Rule) {
  var rng = random.new(1)
  start = any_row(edit rng, width, rule.prime)
  var clues = List.filled_by(clue_count, _ => {
    (generation, position) = (rng.below(far), rng.below(width))
    Clue(generation, position, rule.jump(start, generation)[position])
  })

  began = Clock.monotonic()
  solutions = solved(rule, width, clues)
  (forced, spare, kept) = (solutions.forced(far), solutions.spare(), solutions.trimmed())
  giveaways = kept.filter(number => number % 2 == 0)
  preferred = solutions.trimmed_avoiding(giveaways)
  row = solutions.pick(any_row(edit rng, solutions.freedom(), rule.prime))
  insist(solutions.get(0) == solutions.example, "index 0 isn't the example")
  insist((solutions.count().to_u64() == 1) == (kept.size == width), "the count is wrong")
  time = Clock.monotonic() - began
  Console.print("{rule.weights} modulo {rule.prime}, {rule.ends}: {kept.size} kept, in {time}")
  insist(time < 10s, "the answers took too long")

  insist(kept.size + solutions.freedom() == width, "the freedom is wrong")
  insist(spare.size >= clue_count - kept.size, "a clue that trimming drops isn't spare")
  fewer = solved(rule, width, preferred.map(number => clues[number]))
  insist(fewer.count() == solutions.count(), "avoiding the giveaways changed the solutions")
  insist(fewer.spare().is_empty(), "avoiding the giveaways left a spare clue")
  insist(preferred != kept, "no giveaway was replaced")
  for clue in clues.last_items(20) + clues.first_items(20) {
    shown = rule.jump_far(row, clue.generation.magnitude)[clue.position]
    insist(shown == clue.value, "a solution doesn't show a clue")
  }

  for at, cell in rule.jump(start, far) {
    insist(forced[at] == cell or forced[at] is none and kept.size < width, "a forced cell is wrong")
  }

  mistake = spare[spare.size - 1]
  real_values = clues.map(clue => clue.value)
  clues[mistake].value = (clues[mistake].value + 1) % rule.prime
  check = refuted(rule, width, clues)
  insist(check.weights[mistake] == 1, "the check doesn't point at the mistake")
  insist(check.passes(real_values), "a real pattern fails the check")
  insist(not check.passes(clues.map(clue => clue.value)), "the mistake passes the check")
}

fn main() {
  for ends in Ends.all {
    try_puzzle(Rule.new([1, 0, 1], 2, ends))
    try_puzzle(Rule.new([3, 1, 4], 1_000_000_007, ends))
  }
}
