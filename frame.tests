import random
import ./tests/helpers { any_row }
import ./tests/model

test "a rule needs more than one lane only between fixed ends, with neighbors on both sides" {
  expect Frame.new(Rule.new([1, 0, 0, 0, 1], 2, :fixed), 9).lanes == 2
  expect Frame.new(model.two_neighbors(7, 2, :fixed), 9).lanes == 7
  expect Frame.new(Rule.new([1, 0, 0, 0, 1], 2, :wrapping), 9).lanes == 1
  expect Frame.new(Rule.new([1, 0, 1, 0, 0], 2, :fixed), 9).lanes == 1
  expect Frame.new(Rule.new([0, 0, 1, 0, 1], 2, :fixed), 9).lanes == 1
}

test "coordinates stand for their row, and slide when the mover steps" (seed: u64) {
  var rng = random.new(seed)
  rule = model.any_rule(edit rng)
  row = any_row(edit rng, rng.below(14), rule.prime)
  frame = Frame.new(rule, row.size)
  coordinates = frame.coordinates(row)
  expect frame.row(coordinates) == row

  moved = model.step(frame.mover, row)
  expect frame.row(List.filled(frame.lanes, 0) + coordinates) == moved
  expect model.step(rule, moved) == model.step(frame.mover, model.step(rule, row))
}

test "each lane has a blank" (seed: u64) {
  var rng = random.new(seed)
  width = rng.below(14)
  frame = Frame.new(model.any_rule(edit rng), width)
  for lane, list in frame.blanks() {
    expect frame.row(list) == List.filled(width, 0)
    expect list.last() == 1 and (list.size - 1) % frame.lanes == lane
  }
}

test "an empty row has a frame" {
  expect Frame.new(Rule.new([1, 1, 1], 2, :fixed), 0).coordinates([]).is_empty()
}
