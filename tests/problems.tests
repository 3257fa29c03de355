import additive { Clue, Ends, NotAClue, Problem, Rule }

// Returns what a user who printed the call's failure would read.
fn refusal(call: fn() fails Problem) -> Text {
  call() catch problem { return "{problem}" }
  "accepted"
}

test "a refused rule says what's wrong with it" {
  expect refusal(() => { _ = Rule.new([1], 91, :fixed) }) == "91 isn't a prime"
  expect refusal(() => { _ = Rule.new([1], -7, :fixed) }) == "-7 isn't a prime"
  expect refusal(() => { _ = Rule.new([1, 1], 2, :fixed) })
    == "a rule needs an odd number of weights, so pad one side with a 0"
}

test "a refused row names its first bad cell, counting from 0" {
  rule = Rule.new([1, 1, 1], 3, :fixed)
  expect refusal(() => { _ = rule.step([-1, 0, 3]) })
    == "the number at position 0 is negative, or isn't below the prime"
  expect refusal(() => { _ = rule.step([0, 2, 3, -1]) })
    == "the number at position 2 is negative, or isn't below the prime"
}

test "negative generations are named as the reason" {
  rule = Rule.new([1, 1, 1], 3, :fixed)
  generations = each(-1, Int.min_value())
  reason = "the number of generations can't be negative"
  expect refusal(() => { _ = rule.jump([1], generations) }) == reason
  expect refusal(() => { _ = rule.ancestors([1], generations) }) == reason
}

test "a call with two faults is refused for its modulus or its generations" {
  expect refusal(() => { _ = Rule.new([1, 1], 4, :fixed) }) == "4 isn't a prime"

  rule = Rule.new([1, 1, 1], 3, :fixed)
  reason = "the number of generations can't be negative"
  expect refusal(() => { _ = rule.jump([0, 3], -1) }) == reason
  expect refusal(() => { _ = rule.ancestors([0, 3], -1) }) == reason
}

test "a list of the wrong size is told the right one" {
  rule = Rule.new([0], 2, :fixed)
  expect refusal(() => { _ = rule.vanishing(0).pick([1]) })
    == "the list has to have exactly 0 numbers"
  expect refusal(() => { _ = rule.vanishing(1).pick([]) })
    == "the list has to have exactly 1 number"
  expect refusal(() => { _ = rule.vanishing(3).pick([1]) })
    == "the list has to have exactly 3 numbers"
}

test "a width below 0 or above a million is refused, before any clue and any work" {
  rule = Rule.new([1, 1, 1], 3, each(Ends.all))
  width = each(Int.min_value(), -1, 1_000_001, 1_000_000_000_000, 1 << 56, Int.max_value())
  expect rule.vanishing(width) fails :not_a_width(named) and named == width
  expect rule.solve(width, []) fails :not_a_width(named) and named == width
  expect rule.solve(width, [Clue(-1, -1, 0)]) fails :not_a_width(named) and named == width
  expect refusal(() => { _ = rule.vanishing(width) }) == "a row can't have {width} cells"
}

test "a refused clue is named, with its fault" {
  rule = Rule.new([1, 1, 1], 3, :fixed)
  expect refusal(() => { _ = rule.solve(2, [Clue(-1, 0, 0)]) })
    == "clue 0 makes no sense: its generation is negative"
  expect refusal(() => { _ = rule.solve(2, [Clue(0, 0, 0), Clue(0, 2, 0)]) })
    == "clue 1 makes no sense: its position is outside the row"
  expect refusal(() => { _ = rule.solve(2, [Clue(0, 0, 3)]) })
    == "clue 0 makes no sense: its value is negative, or isn't below the prime"
}

test "a refused giveaway is named" {
  refused = NotAClue { number: -1 }
  expect "{refused}" == "giveaway -1 isn't the number of a clue"
}
