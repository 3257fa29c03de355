import ../tests/helpers { any_row }
import ../tests/model

test "a probe always sees its row, though half of the random ones modulo 2 wouldn't" (seed: u64) {
  var rng = random.new(seed)
  for row in model.every_row(3, 2) {
    nonzero = row.find(1) else continue
    expect modular.dot(random_probe(row, nonzero, 2, edit rng), row, 2) == 1
  }
}

test "the recurrence that's learned is as long as the generations are independent" (seed: u64) {
  var rng = random.new(seed)
  rule = model.any_rule(edit rng)
  row = any_row(edit rng, rng.below(14), rule.prime)
  generations = List.filled_by(row.size + 1, count => model.steps(rule, row, count))
  expect learn(rule, row).size == model.rank(generations, rule.prime) + 1
}
