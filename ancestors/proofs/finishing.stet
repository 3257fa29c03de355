// Once the echelons make every true pair, the search misses no vanishing row and no ancestor.

import ../../frame { Frame }
import ../../meaning { Numbers, are_remainders, is_prime_number, item_at, leads_to }
import ../../proofs/combinations
import ../../proofs/frames { row_of }
import ../../proofs/heights { height, ranked }
import ../../proofs/lists { cancelling_factor, length, negated, plus_slid, unit }
import ../../proofs/movers
import ../../proofs/rows { plus }
import ../../proofs/sums
import ../echelon { Echelon, Pair }
import ../search { Chain }
import ./cancelling { is_in_echelon }
import ./families { directions_of, is_basis, is_unreachable }
import ./leaders { last_lane, opposite }
import ./progress { Echelons, Question }
import ./spans { Sides, sides }
import ./stairs { climb_with, has_height, vanishes }

// The same as `Frame.coordinates`, apart from zeros at the end, but for a proof's own rows.
spec fn coordinates_of(frame: Frame, row: [Int], top: Int) -> [Int] {
  decreases top
  claim result.size == max(top, 0) and are_remainders(result, frame.mover.prime)

  if top <= 0 { return [] }
  (prime, highest) = (frame.mover.prime, row_of(frame, unit(top - 1)))
  factor = if height(frame, row) < top {
    0
  } else {
    cancelling_factor(ranked(frame, row), ranked(frame, highest), prime)
  }

  plus_slid(
    coordinates_of(frame, plus(row, factor, highest, prime), top - 1),
    -factor,
    unit(top - 1),
    0,
    prime,
  )
}

proof fn row_has_coordinates(frame: Frame, row: [Int], top: Int) {
  spec prime = frame.mover.prime

  require is_prime_number(prime), row.size == frame.width, are_remainders(row, prime)
  require height(frame, row) <= top <= frame.width
  decreases top

  claim row_of(frame, coordinates_of(frame, row, top)) == row

  heights.only_blank_is_flat(frame, row)
  if top == 0 { return }
  highest = row_of(frame, unit(top - 1))
  factor = if height(frame, row) < top {
    0
  } else {
    cancelling_factor(ranked(frame, row), ranked(frame, highest), prime)
  }

  lower = plus(row, factor, highest, prime)
  heights.height_is_length(frame, unit(top - 1), 0)
  if height(frame, row) < top {
    prove lower == row
  } else {
    stairs.top_cancels(frame, row, highest)
  }

  row_has_coordinates(frame, lower, top - 1)
  lists.plus_slid_is_sum(coordinates_of(frame, lower, top - 1), -factor, unit(top - 1), 0, prime)
  frames.row_of_sum(
    frame,
    coordinates_of(frame, row, top),
    coordinates_of(frame, lower, top - 1),
    -factor,
    unit(top - 1),
    0,
  )
  rows.sum_is_undone(row, factor, highest, prime)
}

pub spec fn both(reachable: Echelon, vanishing: Echelon) -> Echelons {
  require reachable.prime == vanishing.prime, reachable.leaders.size == vanishing.leaders.size

  Echelons { reachable: reachable.span(), vanishing: vanishing.span() }
}

// What the search has when every seed has jumped.
pub spec data Finish {
  reachable: Echelon,
  vanishing: Echelon,
  blanks: List<List<Int>>,
  images: List<List<Int>>,
} where reachable.prime == vanishing.prime and reachable.leaders.size == vanishing.leaders.size

pub spec fn Finish.settles(self, question: Question) -> Bool {
  question.has_learned(both(@reachable, @vanishing).joined(), @blanks, @images)
    and @images.size == question.frame.lanes
    and @vanishing.has_no_sources()
}

proof fn ancestor_is_made(question: Question, finish: Finish, row: [Int], value: [Int]) {
  spec frame = question.frame
  spec source = coordinates_of(frame, row, frame.width)
  spec joined = both(finish.reachable, finish.vanishing).joined()

  require is_prime_number(question.rule.prime),
    finish.settles(question),
    are_remainders(value, question.rule.prime)
  require leads_to(question.rule, row, question.generations, row_of(frame, value))

  claim joined.makes(Sides { value, source }) and length(source) == height(frame, row)
  claim is_in_echelon(joined)

  row_has_coordinates(frame, row, frame.width)
  heights.height_is_length(frame, source, 0)
  progress.true_pair_is_made(question, joined, finish.blanks, finish.images, Sides {
    value,
    source,
  })

  prove every pair in joined.pairs {
    pair.value.size == 0 or finish.reachable.span().pairs.has(pair)
  }
}

pub proof fn chains_vanish(question: Question, finish: Finish, chains: [Chain]) {
  require finish.settles(question)
  require every chain in chains {
    any leader in finish.vanishing.leaders { chain.first == row_of(question.frame, leader.value) }
  }

  claim every chain in chains { vanishes(question, chain.first) }

  joined = both(finish.reachable, finish.vanishing).joined()
  prove every lane, leader in finish.vanishing.leaders {
    vanishes(question, row_of(question.frame, leader.value))
  } by {
    prove joined.pairs[question.frame.lanes + lane] == sides(leader).flipped()
    unfold question.is_true(sides(leader).flipped())
  }
}

pub proof fn directions_vanish(question: Question, chains: [Chain]) {
  require every chain in chains { vanishes(question, chain.first) }
  decreases chains.size
  claim every row in directions_of(question.frame.mover, chains) { vanishes(question, row) }

  if chains.last() is some(last) {
    mover = question.frame.mover
    directions_vanish(question, chains[..chains.size - 1])
    prove every moves, row in combinations.generations_of(mover, last.first, last.length) {
      vanishes(question, row)
    } by {
      movers.moved_row_vanishes(question.rule, mover, last.first, question.generations, moves)
    }
  }
}

pub proof fn chains_are_a_basis(question: Question, finish: Finish, chains: [Chain]) {
  spec frame = question.frame
  spec directions = directions_of(frame.mover, chains)
  spec lost = finish.vanishing.span()

  require is_prime_number(question.rule.prime), finish.settles(question)
  require climb_with(frame, directions, lost, frame.lanes)
  require every chain in chains { vanishes(question, chain.first) }

  claim is_basis(directions, question.rule, question.generations, frame.width)

  joined = both(finish.reachable, finish.vanishing).joined()
  prove every at, pair in joined.pairs {
    pair.value.size > 0 or at >= frame.lanes and lost.pairs[at - frame.lanes] == pair.flipped()
  }

  prove every row: Numbers {
    if vanishes(question, row.items) and height(frame, row.items) > 0 {
      has_height(frame, directions, height(frame, row.items))
    }
  } by {
    made = Sides { value: [], source: coordinates_of(frame, row.items, frame.width) }
    ancestor_is_made(question, finish, row.items, [])
    cancelling.lost_source_is_made(joined, lost, made)
    cancelling.made_value_has_a_leader(lost, made.flipped())
    prove lost.pairs[last_lane(height(frame, row.items), frame.lanes)].value.size
      <= height(frame, row.items)
  }

  directions_vanish(question, chains)
  stairs.stairs_are_independent(frame, directions)
  stairs.stairs_are_complete(question, directions)
}

// If the value could be made, so could what's left of it, and that would have a leader.
proof fn stuck_value_has_no_ancestor(
  question: Question,
  finish: Finish,
  value: [Int],
  rest: Pair,
  row: [Int],
) {
  spec prime = question.rule.prime

  require is_prime_number(prime), finish.settles(question), are_remainders(value, prime)
  require finish.reachable.leaves(value, rest)

  claim not leads_to(question.rule, row, question.generations, row_of(question.frame, value))

  if not leads_to(question.rule, row, question.generations, row_of(question.frame, value)) {
    return
  }

  (frame, joined) = (question.frame, both(finish.reachable, finish.vanishing).joined())
  (made, gap) = (
    Sides { value, source: coordinates_of(frame, row, frame.width) },
    sides(rest).plus(-1, opposite(value, prime), 0, prime),
  )
  left = gap.plus(-1, made, 0, prime)
  ancestor_is_made(question, finish, row, value)
  spans.covers_its_own(joined, joined)
  progress.joined_has_both(joined, both(finish.reachable, finish.vanishing))
  spans.made_by_larger(joined, finish.reachable.span(), gap, false)
  spans.plus_is_sum(gap, -1, made, 0, prime)
  spans.makes_sum(joined, left, gap, -1, made, 0)
  prove every at in 0..left.value.size { left.value[at] == item_at(rest.value, at) } by {
    sums.rem_of_sum(
      item_at(rest.value, at) - item_at(negated(value, prime), at),
      -1,
      item_at(value, at),
      prime,
    )
    sums.rem_ignores_multiples(item_at(rest.value, at), -1, prime)
  }

  lists.length_is(left.value, rest.value.size)
  cancelling.made_value_has_a_leader(joined, left)
  prove every at, pair in joined.pairs {
    pair.value.size == 0 or at < frame.lanes and pair.value == finish.reachable.leaders[at].value
  }
}

pub proof fn stuck_value_is_unreachable(question: Question, finish: Finish, value: [Int]) {
  spec target = row_of(question.frame, value)

  require is_prime_number(question.rule.prime), finish.settles(question)
  require are_remainders(value, question.rule.prime), finish.reachable.gets_stuck_on(value)

  claim is_unreachable(question.rule, target, question.generations)

  prove every rest: Pair {
    every row: Numbers {
      if finish.reachable.leaves(value, rest) {
        not leads_to(question.rule, row.items, question.generations, target)
      }
    }
  } by {
    stuck_value_has_no_ancestor(question, finish, value, rest, row.items)
  }
}
