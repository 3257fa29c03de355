// Shortening a pair by some leaders changes nothing about what can be made.

import ../../meaning { are_remainders, item_at, rem }
import ../../proofs/lists { is_sum, length, plus_slid }
import ../../proofs/sums
import ./spans { Sides, Span, is_whole_turns }

// The lane of a list's last coordinate.
pub spec fn last_lane(size: Int, lanes: Int) -> Int { rem(size - 1, lanes) }

pub proof fn same_lane(a: Int, b: Int, lanes: Int) {
  require lanes > 0
  claim (last_lane(a, lanes) == last_lane(b, lanes)) == (rem(a - b, lanes) == 0)
}

// The span makes the difference between the two.
pub spec fn are_linked(span: Span, a: Sides, b: Sides) -> Bool {
  span.makes(a.plus(-1, b, 0, span.prime))
}

pub proof fn linked_to_itself(span: Span, pair: Sides) { claim are_linked(span, pair, pair) }

proof fn difference_grows(
  now: [Int],
  before: [Int],
  factor: Int,
  b: [Int],
  slide: Int,
  start: [Int],
  prime: Int,
) {
  require prime > 0, slide >= 0, is_sum(now, before, factor, b, slide, prime)

  spec grown = plus_slid(now, -1, start, 0, prime)
  spec was = plus_slid(before, -1, start, 0, prime)
  claim is_sum(grown, was, factor, b, slide, prime)

  prove every at in 0..max(grown.size, max(was.size, b.size + slide)) {
    item_at(grown, at) == rem(item_at(was, at) + factor * item_at(b, at - slide), prime)
  } by {
    (x, y) = (item_at(before, at) - item_at(start, at), item_at(now, at) - item_at(start, at))
    sums.same_remainder(x + factor * item_at(b, at - slide), y, prime)
    sums.rem_of_sum(x, factor, item_at(b, at - slide), prime)
  }
}

pub proof fn stays_linked(
  span: Span,
  now: Sides,
  before: Sides,
  factor: Int,
  leader: Sides,
  slide: Int,
  start: Sides,
) {
  spec prime = span.prime

  require are_linked(span, before, start), span.pairs.has(leader), is_whole_turns(slide, span.lanes)
  require now.is_sum(before, factor, leader, slide, prime)

  claim are_linked(span, now, start)

  difference_grows(now.value, before.value, factor, leader.value, slide, start.value, prime)
  difference_grows(now.source, before.source, factor, leader.source, slide, start.source, prime)
  spans.makes_its_own(span, leader)
  spans.makes_sum(
    span,
    now.plus(-1, start, 0, prime),
    before.plus(-1, start, 0, prime),
    factor,
    leader,
    slide,
  )
}

pub proof fn trimmed_stays_linked(span: Span, now: Sides, before: Sides, start: Sides) {
  require are_linked(span, before, start), span.pairs.size > 0
  require now.value == before.value[..length(before.value)], now.source == before.source
  claim are_linked(span, now, start)

  leader = span.pairs[0]
  stays_linked(span, now, before, 0, leader, 0, start)
}

pub spec fn opposite(value: [Int], prime: Int) -> Sides {
  Sides { value: lists.negated(value, prime), source: [] }
}

pub proof fn opposite_is_cancelled(span: Span, value: [Int], source: [Int]) {
  require are_remainders(value, span.prime), are_remainders(source, span.prime)
  require are_linked(span, Sides { value: [], source }, opposite(value, span.prime))

  claim span.makes(Sides { value, source })
}

pub proof fn linked_are_made_together(larger: Span, span: Span, a: Sides, b: Sides) {
  require are_linked(span, a, b), larger.covers(span)
  claim larger.makes(a) == larger.makes(b)

  (prime, gap) = (span.prime, a.plus(-1, b, 0, span.prime))
  spans.made_by_larger(larger, span, gap, false)
  spans.plus_is_sum(a, -1, b, 0, prime)
  if larger.makes(b) { spans.makes_sum(larger, a, gap, 1, b, 0) }
  if larger.makes(a) { spans.makes_sum(larger, b, a, -1, gap, 0) }
}

pub spec fn make_the_same(a: Span, b: Span) -> Bool { a.covers(b) and b.covers(a) }

pub proof fn sameness_passes_on(a: Span, b: Span, c: Span) {
  require make_the_same(a, b), make_the_same(b, c)
  claim make_the_same(a, c)

  spans.covering_passes_on(a, b, c)
}

pub proof fn either_link_will_do(span: Span, a: Sides, b: Sides) {
  require are_linked(span, a, b)
  claim make_the_same(span.with_pair(a), span.with_pair(b))

  spans.covers_its_own(span.with_pair(a), span)
  spans.makes_its_own(span.with_pair(a), a)
  spans.makes_its_own(span.with_pair(b), b)
  linked_are_made_together(span.with_pair(a), span, a, b)
}

pub proof fn swap_changes_nothing(span: Span, lane: Int, spare: Sides) {
  require 0 <= lane < span.pairs.size

  spec swapped =
    Span { ..span, pairs: span.pairs.with_item_at(lane, spare) }.with_pair(span.pairs[lane])
  claim make_the_same(span.with_pair(spare), swapped)

  spans.covers_its_own(span.with_pair(spare), swapped)
}
