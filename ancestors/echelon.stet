// Finds out which lists of coordinates can be made from some given ones, by sliding them along
// their lanes, scaling them and adding them up. With one lane this is Euclid's algorithm for
// polynomials, and with more it's Mulders and Storjohann's for matrices of polynomials.

import ../meaning { are_remainders, item_at, rem }
import ../modular
import ../proofs/lists { is_sum, length }
import ../proofs/sums
import ./proofs/cancelling { is_in_echelon }
import ./proofs/leaders as leading { are_linked, last_lane, make_the_same, opposite }
import ./proofs/spans { Sides, Span, sides }

// The source is whatever the caller wants to track. It's slid, scaled and added with its value.
pub data Pair { value: List<Int>, source: List<Int> }

pub spec fn Pair.is_reduced(self, prime: Int) -> Bool {
  are_remainders(@value, prime) and are_remainders(@source, prime)
}

// A lane's leader is the shortest value that can be made and whose last nonzero coordinate is in
// that lane. Whatever can be made at all can be made from the leaders, in just one way.
pub type Echelon { pub readonly leaders: List<Pair>, pub readonly prime: Int }
  claim @prime >= 2 and @leaders.size >= 1
  claim every lane, leader in @leaders {
    leader.is_reduced(@prime) and ends_in_lane(leader.value, lane, @leaders.size)
  }

pub spec fn ends_in_lane(value: [Int], lane: Int, lanes: Int) -> Bool {
  value.size > 0 and value[value.size - 1] != 0 and last_lane(value.size, lanes) == lane
}

pub spec fn Echelon.span(self) -> Span {
  claim is_in_echelon(result)

  Span { pairs: @leaders.map(leader => sides(leader)), lanes: @leaders.size, prime: @prime }
}

// The value ends in a coordinate that no leader can cancel.
pub spec fn Echelon.is_stuck(self, value: [Int]) -> Bool {
  value.size > 0
    and value[value.size - 1] != 0
    and value.size < @leaders[last_lane(value.size, @leaders.size)].value.size
}

// The leaders can shorten the value's opposite to something that's stuck.
pub spec fn Echelon.gets_stuck_on(self, value: [Int]) -> Bool {
  any rest: Pair { @leaves(value, rest) }
}

pub spec fn Echelon.leaves(self, value: [Int], rest: Pair) -> Bool {
  rest.is_reduced(@prime)
    and @is_stuck(rest.value)
    and are_linked(@span(), sides(rest), opposite(value, @prime))
}

pub spec fn Echelon.has_no_sources(self) -> Bool {
  every leader in @leaders { leader.source.size == 0 }
}

// There has to be one blank for each lane, in order, which ends in that lane. They have no source.
pub fn Echelon.new(blanks: [List<Int>], prime: Int) -> Echelon {
  proved require prime >= 2, blanks.size >= 1
  proved require every lane, blank in blanks {
    are_remainders(blank, prime) and ends_in_lane(blank, lane, blanks.size)
  }

  claim result.prime == prime and result.leaders.size == blanks.size and result.has_no_sources()
  claim every lane, blank in blanks { result.leaders[lane].value == blank }

  Echelon { leaders: blanks.map(blank => Pair { value: blank, source: [] }), prime }
}

// Adds a pair. There are then more pairs than lanes, so some sum of them has a value of zero, and
// this returns its source. Every source with a value of zero can be made from those returned.
pub fn Echelon.add(edit self, take pair: Pair) -> List<Int> {
  proved require pair.is_reduced(@prime)

  spec given = (old self).span().with_pair(sides(old pair))
  spec is_sourceless = (old self).has_no_sources() and old pair.source.size == 0
  claim before modular.not_really_prime(modulus) { modulus == old @prime }
  claim make_the_same(given, @span().with_pair(Sides { value: [], source: result }))
  claim @prime == old @prime
    and @leaders.size == old @leaders.size
    and are_remainders(result, @prime)
  claim if is_sourceless { @has_no_sources() and result.size == 0 }

  var spare = pair
  loop {
    // The leaders and the spare pair always make just what was given.
    invariant make_the_same(given, @span().with_pair(sides(spare)))
    decreases @leaders.sum(leader => leader.value.size)

    spec span = @span()
    spec before = sides(spare)
    @shorten(edit spare)
    spec shorter = sides(spare)
    proof leading.either_link_will_do(span, shorter, before)
    proof leading.sameness_passes_on(given, span.with_pair(before), span.with_pair(shorter))

    if spare.value.is_empty() { return spare.source }
    lane = @lane_of(spare.value)
    swap(edit spare, edit @leaders[lane])

    proof {
      leading.swap_changes_nothing(span, lane, shorter)
      prove @span().pairs == span.pairs.with_item_at(lane, shorter)
    }
  }
}

// Returns a source for the value, or none if the value can't be made.
pub fn Echelon.find_source(self, value: [Int]) -> List<Int>? {
  proved require are_remainders(value, @prime)

  claim if result is some(source) {
    are_remainders(source, @prime) and @span().makes(Sides { value, source })
  }

  claim if result is none { @gets_stuck_on(value) }

  var rest = Pair { value: value.map(n => modular.negative(n, @prime)), source: [] }
  prove sides(rest) == opposite(value, @prime)
  @shorten(edit rest)
  proof if rest.value.size == 0 { leading.opposite_is_cancelled(@span(), value, rest.source) }
  if rest.value.is_empty() { rest.source } else { none }
}

// Cancels the pair's last coordinate until it's empty, or is shorter than its lane's leader.
fn Echelon.shorten(self, edit pair: Pair) {
  proved require pair.is_reduced(@prime)

  spec start = sides(old pair)
  spec is_sourceless = @has_no_sources() and start.source.size == 0
  claim before modular.not_really_prime(modulus) { modulus == @prime }
  claim pair.is_reduced(@prime) and are_linked(@span(), sides(pair), start)
  claim pair.value.size == 0 or @is_stuck(pair.value)
  claim if is_sourceless { pair.source.size == 0 }

  proof leading.linked_to_itself(@span(), start)
  loop {
    invariant pair.is_reduced(@prime) and are_linked(@span(), sides(pair), start)
    decreases length(pair.value)

    spec untrimmed = sides(pair)
    trim(edit pair.value)
    proof leading.trimmed_stays_linked(@span(), sides(pair), untrimmed, start)

    last = pair.value.last() else return
    leader = @leaders[@lane_of(pair.value)]
    slide = pair.value.size - leader.value.size
    if slide < 0 { return }

    ratio = modular.quotient(last, leader.value[leader.value.size - 1], @prime)
    factor = modular.negative(ratio, @prime)
    spec before = sides(pair)
    @add_slid(edit pair.value, factor, leader.value, slide)
    @add_slid(edit pair.source, factor, leader.source, slide)

    proof {
      leading.same_lane(before.value.size, leader.value.size, @leaders.size)
      prove @span().pairs[last_lane(before.value.size, @leaders.size)] == sides(leader)
      leading.stays_linked(@span(), sides(pair), before, factor, sides(leader), slide, start)
      sums.opposite_cancels(last, ratio, leader.value[leader.value.size - 1], @prime)
    }
  }
}

// Removes the zeros at the list's end.
fn trim(edit list: List<Int>) {
  claim list == (old list)[..length(old list)]

  while list.last() == 0 { list.truncate(list.size - 1) }
}

fn Echelon.add_slid(self, edit totals: List<Int>, factor: Int, items: [Int], slide: Size) {
  proved require are_remainders(totals, @prime), are_remainders(items, @prime)
  proved require 0 <= factor < @prime
  claim totals.size
    == if items.size == 0 { old totals.size } else { max(old totals.size, slide + items.size) }
  claim every at in 0..totals.size {
    totals[at] == rem(item_at(old totals, at) + factor * item_at(items, at - slide), @prime)
  }

  claim is_sum(totals, old totals, factor, items, slide, @prime)

  if items.is_empty() { return }
  totals.grow_to(slide + items.size, 0)
  modular.add_multiple(edit totals[slide..slide + items.size], factor, items, @prime)
}

fn Echelon.lane_of(self, value: [Int]) -> Int { (value.size - 1) % @leaders.size }
