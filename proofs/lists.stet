// Lists of remainders that count as going on with zeros at both ends.

import ../meaning { are_remainders, is_prime_number, item_at, rem }
import ./primality { ratio }
import ./rows { lone_one, plus }

// The list's size without the zeros at its end.
pub spec fn length(list: [Int]) -> Int {
  decreases list.size
  claim 0 <= result <= list.size and (result == 0 or list[result - 1] != 0)
  claim every at in result..list.size { list[at] == 0 }

  if list.size == 0 or list[list.size - 1] != 0 { list.size } else { length(list[..list.size - 1]) }
}

pub proof fn length_is(list: [Int], size: Int) {
  require 0 <= size <= list.size
  require every at in max(size - 1, 0)..list.size { (list[at] == 0) == (at >= size) }
  claim length(list) == size
}

// Apart from multiples of the prime, `total` is `a` plus `factor` times `b` slid up that far.
pub spec fn is_sum(total: [Int], a: [Int], factor: Int, b: [Int], slide: Int, prime: Int) -> Bool {
  opaque

  every at in 0..max(total.size, max(a.size, b.size + slide)) {
    rem(item_at(a, at) + factor * item_at(b, at - slide) - item_at(total, at), prime) == 0
  }
}

pub proof fn sum_at(
  total: [Int],
  a: [Int],
  factor: Int,
  b: [Int],
  slide: Int,
  prime: Int,
  at: Int,
) {
  require prime > 0, slide >= 0, is_sum(total, a, factor, b, slide, prime)
  claim rem(item_at(a, at) + factor * item_at(b, at - slide) - item_at(total, at), prime) == 0
}

pub proof fn sum_from_items(total: [Int], a: [Int], factor: Int, b: [Int], slide: Int, prime: Int) {
  require prime > 0
  require every at in 0..max(total.size, max(a.size, b.size + slide)) {
    item_at(total, at) == rem(item_at(a, at) + factor * item_at(b, at - slide), prime)
  }

  claim is_sum(total, a, factor, b, slide, prime)
}

pub proof fn sum_is_undone(total: [Int], a: [Int], factor: Int, b: [Int], slide: Int, prime: Int) {
  require prime > 0, slide >= 0, is_sum(total, a, factor, b, slide, prime)
  claim is_sum(a, total, -factor, b, slide, prime)
}

pub spec fn plus_slid(a: [Int], factor: Int, b: [Int], slide: Int, prime: Int) -> [Int] {
  opaque

  claim result.size == max(a.size, b.size + slide)
  claim every at in 0..result.size {
    result[at] == rem(item_at(a, at) + factor * item_at(b, at - slide), prime)
  }

  range_list(0, max(a.size, b.size + slide))
    .map(at => rem(item_at(a, at) + factor * item_at(b, at - slide), prime))
}

pub proof fn plus_slid_is_sum(a: [Int], factor: Int, b: [Int], slide: Int, prime: Int) {
  require prime > 0

  spec total = plus_slid(a, factor, b, slide, prime)
  claim is_sum(total, a, factor, b, slide, prime) and are_remainders(total, prime)
}

pub spec fn negated(list: [Int], prime: Int) -> [Int] {
  list.map(item => if item == 0 { 0 } else { prime - item })
}

// A list that ends in a 1 at that position, after nothing but zeros.
pub spec fn unit(at: Int) -> [Int] { lone_one(at + 1, at) }

pub proof fn last_item_cancels(list: [Int], other: [Int], prime: Int) {
  spec size = length(list)

  require prime > 0, 0 < other.size <= size, other[other.size - 1] == 1

  claim length(plus_slid(list, -list[size - 1], other, size - other.size, prime)) < size
}

// How many times `b` has to be added to `a`, to cancel the last item that isn't zero.
pub spec fn cancelling_factor(a: [Int], b: [Int], prime: Int) -> Int {
  -ratio(item_at(a, length(a) - 1), item_at(b, length(a) - 1), prime)
}

pub proof fn ends_cancel(a: [Int], b: [Int], prime: Int) {
  require is_prime_number(prime), are_remainders(b, prime), length(a) == length(b) > 0
  claim length(plus(a, cancelling_factor(a, b, prime), b, prime)) < length(a)

  primality.ratio_cancels(a[length(a) - 1], b[length(a) - 1], prime)
}
