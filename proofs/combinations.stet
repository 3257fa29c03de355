// Weighted sums of a list of rows.

import ../additive { Rule }
import ../meaning { Numbers, after, are_remainders, blank, item_at, leads_to }
import ./rows { mix, plus }

// Each row times its choice, added up. Any further choices are ignored.
pub spec fn combination(directions: [List<Int>], choices: [Int], width: Int, prime: Int) -> [Int] {
  decreases directions.size
  claim result.size == max(width, 0) and (prime <= 0 or are_remainders(result, prime))

  if directions.size == 0 { return blank(width) }
  last = directions.size - 1
  plus(
    combination(directions[..last], choices, width, prime),
    item_at(choices, last),
    directions[last],
    prime,
  )
}

pub spec fn are_rows(directions: [List<Int>], width: Int, prime: Int) -> Bool {
  width >= 0
    and prime > 0
    and every row in directions { row.size == width and are_remainders(row, prime) }
}

pub spec fn are_choices(choices: [Int], count: Int, prime: Int) -> Bool {
  choices.size == count and are_remainders(choices, prime)
}

pub spec fn is_combination(directions: [List<Int>], row: [Int], prime: Int) -> Bool {
  opaque

  claim if result and prime > 0 { are_remainders(row, prime) }

  any choices: Numbers {
    are_choices(choices.items, directions.size, prime)
      and combination(directions, choices.items, row.size, prime) == row
  }
}

pub proof fn combined_by(directions: [List<Int>], choices: Numbers, row: [Int], prime: Int) {
  require are_choices(choices.items, directions.size, prime),
    combination(directions, choices.items, row.size, prime) == row
  claim is_combination(directions, row, prime)
}

pub proof fn combinations_add(
  directions: [List<Int>],
  a: [Int],
  factor: Int,
  b: [Int],
  width: Int,
  prime: Int,
) {
  require are_rows(directions, width, prime), a.size >= directions.size
  decreases directions.size
  claim combination(directions, plus(a, factor, b, prime), width, prime) == plus(
    combination(directions, a, width, prime),
    factor,
    combination(directions, b, width, prime),
    prime,
  )

  if directions.size == 0 { return }
  last = directions.size - 1
  (x, y) = (
    combination(directions[..last], a, width, prime),
    combination(directions[..last], b, width, prime),
  )
  combinations_add(directions[..last], a, factor, b, width, prime)
  rows.regroup(
    x,
    factor,
    y,
    directions[last],
    a[last],
    item_at(b, last),
    plus(a, factor, b, prime)[last],
    prime,
  )
}

// If at most one choice is 1 and the rest are 0, the combination is just that row.
pub proof fn lone_choice(directions: [List<Int>], choices: [Int], at: Int, width: Int, prime: Int) {
  require are_rows(directions, width, prime),
    every k in 0..directions.size { item_at(choices, k) == Int(k == at) }
  decreases directions.size
  claim combination(directions, choices, width, prime)
    == if 0 <= at < directions.size { directions[at] } else { blank(width) }

  if directions.size > 0 {
    lone_choice(directions[..directions.size - 1], choices, at, width, prime)
  }
}

pub proof fn blank_is_combination(directions: [List<Int>], width: Int, prime: Int) {
  require are_rows(directions, width, prime)
  claim is_combination(directions, blank(width), prime)

  lone_choice(directions, blank(directions.size), -1, width, prime)
}

pub proof fn direction_is_combination(directions: [List<Int>], at: Int, width: Int, prime: Int) {
  require are_rows(directions, width, prime), 0 <= at < directions.size, prime >= 2
  claim is_combination(directions, directions[at], prime)

  items = rows.lone_one(directions.size, at)
  lone_choice(directions, items, at, width, prime)
}

pub proof fn sum_is_combination(
  directions: [List<Int>],
  a: [Int],
  factor: Int,
  b: [Int],
  prime: Int,
) {
  require are_rows(directions, a.size, prime), a.size == b.size
  require is_combination(directions, a, prime), is_combination(directions, b, prime)

  spec sum = plus(a, factor, b, prime)
  claim is_combination(directions, sum, prime)

  prove every x: Numbers {
    every y: Numbers {
      if x.items.size == directions.size
          and combination(directions, x.items, a.size, prime) == a
          and combination(directions, y.items, a.size, prime) == b {
        is_combination(directions, sum, prime)
      }
    }
  } by {
    combinations_add(directions, x.items, factor, y.items, a.size, prime)
    combined_by(directions, Numbers { items: plus(x.items, factor, y.items, prime) }, sum, prime)
  }
}

pub proof fn combination_vanishes(
  rule: Rule,
  directions: [List<Int>],
  chosen: [Int],
  generations: Int,
  width: Int,
) {
  require width >= 0, every row in directions { leads_to(rule, row, generations, blank(width)) }
  decreases directions.size
  claim leads_to(
    rule,
    combination(directions, chosen, width, rule.prime),
    generations,
    blank(width),
  )

  rows.blank_stays(rule, width, generations)
  if directions.size == 0 { return }
  last = directions.size - 1
  front = combination(directions[..last], chosen, width, rule.prime)
  combination_vanishes(rule, directions[..last], chosen, generations, width)
  rows.steps_are_additive(rule, front, item_at(chosen, last), directions[last], generations)
}

// The first `count` generations of a row.
pub spec fn generations_of(mover: Rule, row: [Int], count: Int) -> [List<Int>] {
  opaque

  claim result.size == max(count, 0)
    and every at in 0..count { result[at] == after(mover, row, at) }

  range_list(0, count).map(at => after(mover, row, at))
}

pub proof fn chain_adds_its_mix(
  front: [List<Int>],
  mover: Rule,
  first: [Int],
  count: Int,
  choices: [Int],
) {
  require count >= 0, front.size + count <= choices.size
  decreases count

  spec prime = mover.prime
  spec start = combination(front, choices, first.size, prime)
  claim combination(front + generations_of(mover, first, count), choices, first.size, prime)
    == plus(start, 1, mix(mover, first, choices[front.size..front.size + count]), prime)

  all = front + generations_of(mover, first, count)
  if count == 0 { return }

  last = front.size + count - 1
  (before, row) = (mix(mover, first, choices[front.size..last]), after(mover, first, count - 1))
  chain_adds_its_mix(front, mover, first, count - 1, choices)
  prove all[..last] == front + generations_of(mover, first, count - 1)
  rows.regroup(start, 1, before, row, 0, choices[last], choices[last], prime)
}
