import random
import ./additive { Ends }
import ./puzzle { Puzzle }

fn any_puzzle(edit rng: random.Rng) -> Puzzle {
  prime = [2, 3, 5, 9_223_372_036_854_775_783][rng.below(4)]
  weights = List.filled_by(1 + 2 * rng.below(5), _ => rng.below(2) * rng.below(prime))
  Puzzle {
    rule: Rule.new(weights, prime, Ends.all[rng.below(2)]),
    width: 1 + rng.below(16),
    clues: [],
  }
}

test "in its own order, a sweep only has to jump once for each lane" (seed: u64) {
  var rng = random.new(seed)
  (asked, generation) = (any_puzzle(edit rng), big.Nat.from_u64(u64(20 + rng.below(100))))
  var sweep = Sweep.new(asked.rule, asked.width, generation)
  for turn in 0..asked.width {
    position = sweep.position_for(turn)
    expect (sweep.derive(asked.width - 1 - position) is none) == (turn < sweep.frame.lanes)
    expect sweep.probe(position) == asked.probe(generation, position)
  }
}

test "in any order, its probes are those that jumps give" (seed: u64) {
  var rng = random.new(seed)
  (asked, generation) = (any_puzzle(edit rng), big.Nat.from_u64(u64(rng.below(30))))
  var sweep = Sweep.new(asked.rule, asked.width, generation)
  for _ in 0..20 {
    position = rng.below(asked.width)
    expect sweep.probe(position) == asked.probe(generation, position)
  }
}
