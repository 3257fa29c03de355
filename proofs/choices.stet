// Weighted sums of a list of rows, and what it takes for those to be each vanishing row just once.

import ../additive { Rule }
import ../meaning { Numbers, after, are_remainders, blank, item_at, leads_to }
import ../search { Chain }
import ./polynomials
import ./rows { mix, plus }

// Each row times its choice, added up. Any further choices are ignored.
pub spec fn combination(directions: [List<Int>], choices: [Int], width: Int, prime: Int) -> [Int] {
  decreases directions.size
  claim result.size == max(width, 0) and (prime <= 0 or are_remainders(result, prime))

  if directions.size == 0 { return blank(width) }
  last = directions.size - 1
  plus(
    combination(directions[..last], choices, width, prime),
    item_at(choices, last),
    directions[last],
    prime,
  )
}

pub spec fn are_rows(directions: [List<Int>], width: Int, prime: Int) -> Bool {
  width >= 0
    and prime > 0
    and every row in directions { row.size == width and are_remainders(row, prime) }
}

pub spec fn are_choices(choices: [Int], count: Int, prime: Int) -> Bool {
  choices.size == count and are_remainders(choices, prime)
}

// The only combination that's blank is that of no rows at all.
pub spec fn are_independent(directions: [List<Int>], width: Int, prime: Int) -> Bool {
  opaque

  every choices: Numbers {
    if are_choices(choices.items, directions.size, prime)
        and combination(directions, choices.items, width, prime) == blank(width) {
      choices.items == blank(directions.size)
    }
  }
}

pub spec fn is_combination(directions: [List<Int>], row: [Int], prime: Int) -> Bool {
  opaque

  claim if result and prime > 0 { are_remainders(row, prime) }

  any choices: Numbers {
    are_choices(choices.items, directions.size, prime)
      and combination(directions, choices.items, row.size, prime) == row
  }
}

// Every row that's blank after that many generations is a combination.
pub spec fn are_complete(
  directions: [List<Int>],
  rule: Rule,
  generations: Int,
  width: Int,
) -> Bool {
  opaque

  every row: Numbers {
    if leads_to(rule, row.items, generations, blank(width)) {
      is_combination(directions, row.items, rule.prime)
    }
  }
}

pub spec fn is_basis(directions: [List<Int>], rule: Rule, generations: Int, width: Int) -> Bool {
  are_rows(directions, width, rule.prime)
    and are_independent(directions, width, rule.prime)
    and are_complete(directions, rule, generations, width)
}

pub spec fn is_unreachable(rule: Rule, target: [Int], generations: Int) -> Bool {
  opaque

  every row: Numbers { not leads_to(rule, row.items, generations, target) }
}

pub proof fn isnt_an_ancestor(rule: Rule, row: Numbers, target: [Int], generations: Int) {
  require is_unreachable(rule, target, generations)
  claim not leads_to(rule, row.items, generations, target)
}

pub proof fn combined_by(directions: [List<Int>], choices: Numbers, row: [Int], prime: Int) {
  require are_choices(choices.items, directions.size, prime),
    combination(directions, choices.items, row.size, prime) == row
  claim is_combination(directions, row, prime)
}

pub proof fn vanishing_row_is_combination(
  directions: [List<Int>],
  rule: Rule,
  generations: Int,
  row: Numbers,
) {
  spec width = row.items.size

  require are_complete(directions, rule, generations, width),
    leads_to(rule, row.items, generations, blank(width))

  claim is_combination(directions, row.items, rule.prime)
}

pub proof fn combinations_add(
  directions: [List<Int>],
  a: [Int],
  factor: Int,
  b: [Int],
  width: Int,
  prime: Int,
) {
  require are_rows(directions, width, prime), a.size >= directions.size
  decreases directions.size
  claim combination(directions, plus(a, factor, b, prime), width, prime) == plus(
    combination(directions, a, width, prime),
    factor,
    combination(directions, b, width, prime),
    prime,
  )

  if directions.size == 0 { return }
  last = directions.size - 1
  (x, y) = (
    combination(directions[..last], a, width, prime),
    combination(directions[..last], b, width, prime),
  )
  combinations_add(directions[..last], a, factor, b, width, prime)
  polynomials.regroup(
    x,
    factor,
    y,
    directions[last],
    a[last],
    item_at(b, last),
    plus(a, factor, b, prime)[last],
    prime,
  )
}

// If at most one choice is 1 and the rest are 0, the combination is just that row.
pub proof fn lone_choice(directions: [List<Int>], choices: [Int], at: Int, width: Int, prime: Int) {
  require are_rows(directions, width, prime),
    every k in 0..directions.size { item_at(choices, k) == Int(k == at) }
  decreases directions.size
  claim combination(directions, choices, width, prime)
    == if 0 <= at < directions.size { directions[at] } else { blank(width) }

  if directions.size > 0 {
    lone_choice(directions[..directions.size - 1], choices, at, width, prime)
  }
}

pub proof fn blank_is_combination(directions: [List<Int>], width: Int, prime: Int) {
  require are_rows(directions, width, prime)
  claim is_combination(directions, blank(width), prime)

  lone_choice(directions, blank(directions.size), -1, width, prime)
}

pub proof fn direction_is_combination(directions: [List<Int>], at: Int, width: Int, prime: Int) {
  require are_rows(directions, width, prime), 0 <= at < directions.size, prime >= 2
  claim is_combination(directions, directions[at], prime)

  items = rows.lone_one(directions.size, at)
  lone_choice(directions, items, at, width, prime)
}

pub proof fn sum_is_combination(
  directions: [List<Int>],
  a: [Int],
  factor: Int,
  b: [Int],
  prime: Int,
) {
  require are_rows(directions, a.size, prime), a.size == b.size
  require is_combination(directions, a, prime), is_combination(directions, b, prime)

  spec sum = plus(a, factor, b, prime)
  claim is_combination(directions, sum, prime)

  prove every x: Numbers {
    every y: Numbers {
      if x.items.size == directions.size
          and combination(directions, x.items, a.size, prime) == a
          and combination(directions, y.items, a.size, prime) == b {
        is_combination(directions, sum, prime)
      }
    }
  } by {
    combinations_add(directions, x.items, factor, y.items, a.size, prime)
    combined_by(directions, Numbers { items: plus(x.items, factor, y.items, prime) }, sum, prime)
  }
}

pub proof fn combination_vanishes(
  rule: Rule,
  directions: [List<Int>],
  chosen: [Int],
  generations: Int,
  width: Int,
) {
  require width >= 0, every row in directions { leads_to(rule, row, generations, blank(width)) }
  decreases directions.size
  claim leads_to(
    rule,
    combination(directions, chosen, width, rule.prime),
    generations,
    blank(width),
  )

  rows.blank_stays(rule, width, generations)
  if directions.size == 0 { return }
  last = directions.size - 1
  front = combination(directions[..last], chosen, width, rule.prime)
  combination_vanishes(rule, directions[..last], chosen, generations, width)
  rows.steps_are_additive(rule, front, item_at(chosen, last), directions[last], generations)
}

pub proof fn choices_are_unique(
  directions: [List<Int>],
  a: [Int],
  b: [Int],
  width: Int,
  prime: Int,
) {
  require are_rows(directions, width, prime), are_independent(directions, width, prime)
  require are_choices(a, directions.size, prime), are_choices(b, directions.size, prime)
  require combination(directions, a, width, prime) == combination(directions, b, width, prime)
  claim a == b

  gap = Numbers { items: plus(a, -1, b, prime) }
  combinations_add(directions, a, -1, b, width, prime)
  unfold are_independent(directions, width, prime)
  prove combination(directions, gap.items, width, prime) == blank(width)
  prove gap.items == blank(directions.size)
}

// The first `count` generations of a row.
pub spec fn generations_of(mover: Rule, row: [Int], count: Int) -> [List<Int>] {
  opaque

  claim result.size == max(count, 0)
    and every at in 0..count { result[at] == after(mover, row, at) }

  range_list(0, count).map(at => after(mover, row, at))
}

// All of the rows that the chains stand for.
pub spec fn directions_of(mover: Rule, chains: [Chain]) -> [List<Int>] {
  decreases chains.size
  claim result.size == chains.sum(chain => chain.length)

  last = chains.last() else return []
  directions_of(mover, chains[..chains.size - 1]) + generations_of(mover, last.first, last.length)
}

pub proof fn chain_adds_its_mix(
  front: [List<Int>],
  mover: Rule,
  first: [Int],
  count: Int,
  choices: [Int],
) {
  require count >= 0, front.size + count <= choices.size
  decreases count

  spec prime = mover.prime
  spec start = combination(front, choices, first.size, prime)
  claim combination(front + generations_of(mover, first, count), choices, first.size, prime)
    == plus(start, 1, mix(mover, first, choices[front.size..front.size + count]), prime)

  all = front + generations_of(mover, first, count)
  if count == 0 { return }

  last = front.size + count - 1
  (before, row) = (mix(mover, first, choices[front.size..last]), after(mover, first, count - 1))
  chain_adds_its_mix(front, mover, first, count - 1, choices)
  prove all[..last] == front + generations_of(mover, first, count - 1)
  polynomials.regroup(start, 1, before, row, 0, choices[last], choices[last], prime)
}
