// A *probe* is a list of weights, and its *reading* of a row is the remainder of their weighted
// sum. Jumps use random probes to learn a recurrence, and puzzles have a probe for each cell.

import ../meaning { is_prime_number, item_at, rem, weighted_sum }
import ./primality { ratio }
import ./rows { plus }
import ./sums

// The one number that a probe sums a row up in.
pub spec fn reading(probe: [Int], row: [Int], prime: Int) -> Int {
  rem(weighted_sum(probe, k => item_at(row, k)), prime)
}

pub proof fn reading_is_mutual(a: [Int], b: [Int], prime: Int) {
  require a.size == b.size
  claim reading(a, b, prime) == reading(b, a, prime)
}

pub proof fn reading_of_sum(probe: [Int], a: [Int], factor: Int, b: [Int], prime: Int) {
  require prime > 0, probe.size == a.size == b.size

  spec sum = plus(a, factor, b, prime)
  claim reading(probe, sum, prime)
    == rem(reading(probe, a, prime) + factor * reading(probe, b, prime), prime)

  sums.same_items(probe, k => item_at(sum, k), k => item_at(a, k) + factor * item_at(b, k), prime)
  sums.items_add(probe, k => item_at(a, k), factor, k => item_at(b, k))
  (x, y) = (weighted_sum(probe, k => item_at(a, k)), weighted_sum(probe, k => item_at(b, k)))
  sums.rem_of_sum(x, factor, y, prime)
}

pub proof fn reading_by_sum(a: [Int], factor: Int, b: [Int], row: [Int], prime: Int) {
  require prime > 0, row.size == a.size == b.size
  claim reading(plus(a, factor, b, prime), row, prime)
    == rem(reading(a, row, prime) + factor * reading(b, row, prime), prime)

  reading_of_sum(row, a, factor, b, prime)
  reading_is_mutual(row, plus(a, factor, b, prime), prime)
}

pub proof fn reads_nothing(probe: [Int], row: [Int], prime: Int) {
  require prime > 0, every at in 0..probe.size { probe[at] == 0 or item_at(row, at) == 0 }
  claim reading(probe, row, prime) == 0
}

pub proof fn reads_the_same(probe: [Int], a: [Int], b: [Int], prime: Int) {
  require every at in 0..probe.size { probe[at] == 0 or item_at(a, at) == item_at(b, at) }
  claim reading(probe, a, prime) == reading(probe, b, prime)

  sums.equal_items(probe, k => item_at(a, k), k => item_at(b, k))
}

pub proof fn reads_one_cell(probe: [Int], at: Int, row: [Int], prime: Int) {
  require 0 <= at < probe.size, every k in 0..probe.size { k == at or probe[k] == 0 }
  claim reading(probe, row, prime) == rem(probe[at] * item_at(row, at), prime)

  sums.one_term(probe, at, k => item_at(row, k))
}

pub proof fn weight_changes(probe: [Int], at: Int, weight: Int, row: [Int], prime: Int) {
  require prime > 0, 0 <= at < probe.size
  claim reading(probe.with_item_at(at, weight), row, prime)
    == rem(reading(probe, row, prime) + (weight - probe[at]) * item_at(row, at), prime)

  sums.one_weight_changes(probe, at, weight, k => item_at(row, k))
  sums.rem_of_sum(
    weighted_sum(probe, k => item_at(row, k)),
    weight - probe[at],
    item_at(row, at),
    prime,
  )
}

pub proof fn cell_changes(probe: [Int], row: [Int], at: Int, value: Int, prime: Int) {
  require prime > 0, 0 <= at < probe.size <= row.size
  claim reading(probe, row.with_item_at(at, value), prime)
    == rem(reading(probe, row, prime) + (value - row[at]) * probe[at], prime)

  cells = row[..probe.size]
  reading_is_mutual(probe, cells.with_item_at(at, value), prime)
  weight_changes(cells, at, value, probe, prime)
}

pub proof fn change_is_seen(probe: [Int], row: [Int], at: Int, value: Int, prime: Int) {
  require is_prime_number(prime), 0 <= at < probe.size <= row.size
  require 0 < probe[at] < prime, 0 <= row[at] < prime, 0 <= value < prime
  claim value == row[at]
    or reading(probe, row.with_item_at(at, value), prime) != reading(probe, row, prime)

  cell_changes(probe, row, at, value, prime)
  primality.product_isnt_zero(value - row[at], probe[at], prime)
}

// What one cell has to become, for the row to have the reading that's wanted.
pub spec fn cell_for(probe: [Int], row: [Int], at: Int, wanted: Int, prime: Int) -> Int {
  rem(
    item_at(row, at) + ratio(wanted - reading(probe, row, prime), item_at(probe, at), prime),
    prime,
  )
}

pub proof fn cell_sets_reading(probe: [Int], row: [Int], at: Int, wanted: Int, prime: Int) {
  require is_prime_number(prime), 0 <= at < probe.size <= row.size
  require 0 < probe[at] < prime, 0 <= wanted < prime

  spec value = cell_for(probe, row, at, wanted, prime)
  claim reading(probe, row.with_item_at(at, value), prime) == wanted

  before = reading(probe, row, prime)
  change = ratio(wanted - before, probe[at], prime)
  cell_changes(probe, row, at, value, prime)
  primality.ratio_cancels(wanted - before, probe[at], prime)
  sums.rem_of_sum(before - row[at] * probe[at], probe[at], row[at] + change, prime)
  sums.same_remainder(wanted, before + change * probe[at], prime)
}

// Adding a multiple to one remainder and taking it from another leaves their sum alone.
pub proof fn share_moves(a: Int, b: Int, share: Int, opposite: Int, item: Int, prime: Int) {
  require prime > 0, share + opposite == 0 or share + opposite == prime
  claim rem(rem(a + opposite * item, prime) + rem(b + share * item, prime), prime)
    == rem(a + b, prime)

  sums.rem_of_sum(a + opposite * item, 1, b + share * item, prime)
  sums.rem_ignores_multiples(a + b, item, prime)
}
