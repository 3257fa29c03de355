import random
import ../additive { Ends }
import ../tests/model

fn any_sweep(edit rng: random.Rng, generation: Int) -> Sweep {
  prime = [2, 3, 5, 9_223_372_036_854_775_783][rng.below(4)]
  weights = List.filled_by(1 + 2 * rng.below(5), _ => rng.below(2) * rng.below(prime))
  rule = Rule.new(weights, prime, Ends.all[rng.below(2)])
  Sweep.new(rule, 1 + rng.below(16), big.Nat.from_u64(u64(generation)))
}

fn Sweep.probe_by_jump(self, position: Int) -> List<Int> {
  find_probe(@rule, @width, @generation, position)
}

test "a probe's weights are what each starting cell adds to its cell" (seed: u64) {
  var rng = random.new(seed)
  (rule, width, generation) = (model.any_rule(edit rng), 1 + rng.below(10), rng.below(100))
  position = rng.below(width)
  expect find_probe(rule, width, big.Nat.from_u64(u64(generation)), position)
    == model.matrix(rule, width, generation).map(future => future[position])
}

test "a sweep gives each probe once, and only has to jump once for each lane" (seed: u64) {
  var rng = random.new(seed)
  generation = 20 + rng.below(100)
  var sweep = any_sweep(edit rng, generation)
  var positions = List<Int>()
  for turn in 0..sweep.width {
    before = sweep
    (position, probe) = sweep.next() else panic("the sweep ended early")
    expect (before.derive(mirrored(sweep.width, position)) is none) == (turn < sweep.frame.lanes)
    expect probe == sweep.probe_by_jump(position)
    positions.push(position)
  }

  expect sweep.next() is none and positions.sorted() == List.filled_by(sweep.width, at => at)
}

test "in any order, its probes are those that jumps give" (seed: u64) {
  var rng = random.new(seed)
  generation = rng.below(30)
  var sweep = any_sweep(edit rng, generation)
  for _ in 0..20 {
    position = rng.below(sweep.width)
    expect sweep.probe(position) == sweep.probe_by_jump(position)
  }
}
