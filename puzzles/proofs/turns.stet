// What's kept when the clues take their turns in some order, and what that means for giveaways.

import ../../meaning {
  Numbers, follows_from, follows_in_turn, goes_before, have_same_solutions, is_needed_among,
  is_start, is_trimmed_avoiding, is_trimmed_list, rise_below, shows,
}
import ../puzzle { Puzzle }

pub spec fn are_distinct(numbers: [Int]) -> Bool {
  every at in 0..numbers.size {
    every earlier in 0..at { numbers[earlier] != numbers[at] }
  }
}

// The chosen clues are those of the list that the ones before them don't force, and they force the
// whole list.
pub spec fn trims(chosen: [Int], puzzle: Puzzle, order: [Int]) -> Bool {
  opaque

  are_distinct(chosen)
    and (every number in chosen { order.has(number) })
    and (every number in order { follows_from(puzzle, chosen, number) })
    and every at in 0..order.size {
      chosen.has(order[at]) != follows_from(puzzle, order[..at], order[at])
    }
}

proof fn row_shows_what_follows(puzzle: Puzzle, numbers: [Int], number: Int, row: Numbers) {
  require follows_from(puzzle, numbers, number), is_start(puzzle, row.items)
  require every other in numbers { shows(puzzle, row.items, other) }
  claim shows(puzzle, row.items, number)
}

pub proof fn clue_is_dropped(chosen: [Int], puzzle: Puzzle, done: [Int], number: Int) {
  require trims(chosen, puzzle, done), not done.has(number), follows_from(puzzle, chosen, number)
  claim trims(chosen, puzzle, done + [number])
}

proof fn needed_clue_doesnt_follow(puzzle: Puzzle, chosen: [Int], number: Int) {
  require is_needed_among(puzzle, chosen + [number], number), not chosen.has(number)
  claim not follows_from(puzzle, chosen, number)
}

pub proof fn clue_is_chosen(chosen: [Int], puzzle: Puzzle, done: [Int], number: Int) {
  spec longer = chosen + [number]

  require trims(chosen, puzzle, done), not done.has(number), is_needed_among(puzzle, longer, number)

  claim trims(longer, puzzle, done + [number])

  needed_clue_doesnt_follow(puzzle, chosen, number)
}

// The list has every number below the count, each in its turn.
pub spec fn is_in_turn(order: [Int], count: Int, giveaways: [Int]) -> Bool {
  (every number in order { 0 <= number < count })
    and (every number in 0..count { order.has(number) })
    and every at in 0..order.size {
      every earlier in 0..at { goes_before(giveaways, order[earlier], order[at]) }
    }
}

proof fn earlier_turns_come_first(puzzle: Puzzle, giveaways: [Int], order: [Int], at: Int) {
  require is_in_turn(order, puzzle.clues.size, giveaways), 0 <= at < order.size

  spec number = order[at]
  claim follows_in_turn(puzzle, giveaways, number) == follows_from(puzzle, order[..at], number)
}

proof fn stays_needed(puzzle: Puzzle, all: [Int], part: [Int], number: Int) {
  require is_needed_among(puzzle, all, number), every other in part { all.has(other) }
  claim is_needed_among(puzzle, part, number)
}

pub proof fn giveaways_are_avoided(
  puzzle: Puzzle,
  giveaways: [Int],
  order: [Int],
  chosen: [Int],
  numbers: [Int],
) {
  require is_in_turn(order, puzzle.clues.size, giveaways), trims(chosen, puzzle, order)
  require every number in chosen { is_needed_among(puzzle, chosen, number) }
  require is_permutation(numbers, chosen), numbers.is_sorted()

  claim is_trimmed_avoiding(numbers, puzzle, giveaways) and have_same_solutions(numbers, puzzle)
  claim every number in numbers { is_needed_among(puzzle, numbers, number) }

  prove are_distinct(numbers)
  prove every number in numbers { is_needed_among(puzzle, numbers, number) } by {
    stays_needed(puzzle, chosen, numbers, number)
  }

  prove every at, number in order {
    numbers.has(number) != follows_in_turn(puzzle, giveaways, number)
  } by {
    earlier_turns_come_first(puzzle, giveaways, order, at)
  }

  prove every row: List<Int> {
    if is_start(puzzle, row) and (every number in numbers { shows(puzzle, row, number) }) {
      every number in 0..puzzle.clues.size { shows(puzzle, row, number) }
    }
  } by {
    prove every number in 0..puzzle.clues.size { shows(puzzle, row, number) } by {
      row_shows_what_follows(puzzle, chosen, number, Numbers { items: row })
    }
  }
}

pub proof fn no_giveaways_change_nothing(
  puzzle: Puzzle,
  giveaways: [Int],
  avoiding: [Int],
  plain: [Int],
) {
  require giveaways.size == 0
  require is_trimmed_avoiding(avoiding, puzzle, giveaways), is_trimmed_list(plain, puzzle)
  claim avoiding == plain

  rising_lists_are_equal(avoiding, plain, puzzle.clues.size)
}

proof fn rising_lists_are_equal(a: [Int], b: [Int], limit: Int) {
  require rise_below(a, limit), rise_below(b, limit)
  require every number in 0..limit { a.has(number) == b.has(number) }
  claim a == b

  prove every number in a { b.has(number) }
  prove every number in b { a.has(number) }

  same_members_sorted(a, b, (x, y) => x < y)
}
