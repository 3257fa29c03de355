// Rows of different heights are independent. If there's one for each height that a vanishing row
// can have, they're complete too.

import ../../frame { Frame }
import ../../meaning { Numbers, are_remainders, blank, is_prime_number, leads_to }
import ../../proofs/combinations {
  are_choices, are_rows, combination, generations_of, is_combination,
}
import ../../proofs/heights { height, ranked }
import ../../proofs/lists { cancelling_factor }
import ../../proofs/primality
import ../../proofs/rows { plus }
import ../../proofs/sums
import ./families { are_complete, are_independent }
import ./leaders { last_lane }
import ./progress { Question }
import ./spans { Span }

pub spec fn have_own_heights(frame: Frame, directions: [List<Int>]) -> Bool {
  are_rows(directions, frame.width, frame.mover.prime) and every at, row in directions {
    height(frame, row) > 0
      and every other in 0..at { height(frame, directions[other]) != height(frame, row) }
  }
}

pub spec fn has_height(frame: Frame, directions: [List<Int>], wanted: Int) -> Bool {
  any row in directions { height(frame, row) == wanted }
}

pub proof fn ranks_add(frame: Frame, a: [Int], factor: Int, b: [Int]) {
  require a.size == b.size == frame.width

  spec prime = frame.mover.prime
  claim ranked(frame, plus(a, factor, b, prime))
    == plus(ranked(frame, a), factor, ranked(frame, b), prime)
}

pub proof fn top_cancels(frame: Frame, a: [Int], b: [Int]) {
  spec prime = frame.mover.prime

  require is_prime_number(prime), a.size == b.size == frame.width, are_remainders(b, prime)
  require height(frame, a) == height(frame, b) > 0

  spec factor = cancelling_factor(ranked(frame, a), ranked(frame, b), prime)
  claim height(frame, plus(a, factor, b, prime)) < height(frame, a)

  ranks_add(frame, a, factor, b)
  lists.ends_cancel(ranked(frame, a), ranked(frame, b), prime)
}

proof fn higher_row_shows(frame: Frame, a: [Int], factor: Int, b: [Int]) {
  spec prime = frame.mover.prime

  require is_prime_number(prime), 0 < factor < prime, height(frame, a) != height(frame, b)
  require a.size == b.size == frame.width, are_remainders(a, prime), are_remainders(b, prime)

  spec top = max(height(frame, a), height(frame, b))
  claim height(frame, plus(a, factor, b, prime)) == top

  ranks_add(frame, a, factor, b)
  primality.product_isnt_zero(factor, ranked(frame, b)[top - 1], prime)
}

proof fn some_chosen_row_shows(frame: Frame, directions: [List<Int>], chosen: [Int]) {
  spec prime = frame.mover.prime

  require is_prime_number(prime), have_own_heights(frame, directions)
  require chosen.size >= directions.size, are_remainders(chosen, prime)
  decreases directions.size

  spec top = height(frame, combination(directions, chosen, frame.width, prime))
  claim if top == 0 {
    every at in 0..directions.size { chosen[at] == 0 }
  } else {
    has_height(frame, directions, top)
  }

  if directions.size == 0 { return }
  last = directions.size - 1
  front = combination(directions[..last], chosen, frame.width, prime)
  some_chosen_row_shows(frame, directions[..last], chosen)
  if chosen[last] != 0 {
    higher_row_shows(frame, front, chosen[last], directions[last])
  }
}

pub proof fn stairs_are_independent(frame: Frame, directions: [List<Int>]) {
  spec prime = frame.mover.prime

  require is_prime_number(prime), have_own_heights(frame, directions)

  claim are_independent(directions, frame.width, prime)

  prove every chosen: Numbers {
    if are_choices(chosen.items, directions.size, prime)
        and combination(directions, chosen.items, frame.width, prime) == blank(frame.width) {
      chosen.items == blank(directions.size)
    }
  } by {
    some_chosen_row_shows(frame, directions, chosen.items)
  }
}

pub spec fn vanishes(question: Question, row: [Int]) -> Bool {
  leads_to(question.rule, row, question.generations, blank(question.frame.width))
}

pub spec fn matches_every_height(question: Question, directions: [List<Int>]) -> Bool {
  every row: Numbers {
    top = height(question.frame, row.items)
    if vanishes(question, row.items) and top > 0 { has_height(question.frame, directions, top) }
  }
}

proof fn vanishing_row_climbs_down(question: Question, directions: [List<Int>], row: Numbers) {
  spec frame = question.frame
  spec prime = question.rule.prime

  require is_prime_number(prime),
    matches_every_height(question, directions),
    vanishes(question, row.items)
  require every direction in directions { vanishes(question, direction) }
  decreases height(frame, row.items)

  claim is_combination(directions, row.items, prime)

  top = height(frame, row.items)
  if top == 0 {
    heights.only_blank_is_flat(frame, row.items)
    combinations.blank_is_combination(directions, frame.width, prime)
  } else if directions.find_where(direction => height(frame, direction) == top) is some(at) {
    factor = cancelling_factor(ranked(frame, row.items), ranked(frame, directions[at]), prime)
    lower = Numbers { items: plus(row.items, factor, directions[at], prime) }
    top_cancels(frame, row.items, directions[at])
    rows.steps_are_additive(question.rule, row.items, factor, directions[at], question.generations)
    vanishing_row_climbs_down(question, directions, lower)
    combinations.direction_is_combination(directions, at, frame.width, prime)
    combinations.sum_is_combination(directions, lower.items, -factor, directions[at], prime)
    rows.sum_is_undone(row.items, factor, directions[at], prime)
  }
}

pub proof fn stairs_are_complete(question: Question, directions: [List<Int>]) {
  require is_prime_number(question.rule.prime), matches_every_height(question, directions)
  require every direction in directions { vanishes(question, direction) }
  claim are_complete(directions, question.rule, question.generations, question.frame.width)

  prove every row: Numbers {
    if vanishes(question, row.items) { is_combination(directions, row.items, question.rule.prime) }
  } by {
    vanishing_row_climbs_down(question, directions, row)
  }
}

// The heights of the rows are just those of the first few leaders' slides.
pub spec fn climb_with(frame: Frame, directions: [List<Int>], vanishing: Span, done: Int) -> Bool {
  require vanishing.pairs.size == frame.lanes

  have_own_heights(frame, directions)
    and (every row in directions { last_lane(height(frame, row), frame.lanes) < done })
    and every top in 1..=frame.width {
      lane = last_lane(top, frame.lanes)
      if lane < done and top >= vanishing.pairs[lane].value.size {
        has_height(frame, directions, top)
      }
    }
}

pub proof fn chain_climbs(
  frame: Frame,
  front: [List<Int>],
  vanishing: Span,
  lane: Int,
  first: [Int],
) {
  require vanishing.pairs.size == frame.lanes, 0 <= lane < frame.lanes

  spec start = vanishing.pairs[lane].value.size

  require is_prime_number(frame.mover.prime), climb_with(frame, front, vanishing, lane)
  require first.size == frame.width, are_remainders(first, frame.mover.prime)
  require height(frame, first) == start > 0, last_lane(start, frame.lanes) == lane

  spec chain = generations_of(frame.mover, first, (frame.width - start) / frame.lanes + 1)
  claim climb_with(frame, front + chain, vanishing, lane + 1)

  all = front + chain
  prove every turns, row in chain {
    height(frame, row) == start + turns * frame.lanes
      and last_lane(height(frame, row), frame.lanes) == lane
  } by {
    heights.moves_raise(frame, first, turns)
    sums.rem_ignores_multiples(start - 1, turns, frame.lanes)
  }

  prove have_own_heights(frame, all)
  prove every top in start..=frame.width {
    if last_lane(top, frame.lanes) == lane { has_height(frame, all, top) }
  } by {
    turns = (top - start) / frame.lanes
    prove height(frame, all[front.size + turns]) == top
  }
}
