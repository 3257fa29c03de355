// Finds out which lists of coordinates can be made from some given ones, by sliding them along
// their lanes, scaling them and adding them up. With one lane this is Euclid's algorithm for
// polynomials, and with more it's Mulders and Storjohann's for matrices of polynomials.

import ./modular
import ./proofs/spans

// The source is whatever the caller wants to track. It's slid, scaled and added with its value.
pub data Pair { value: List<Int>, source: List<Int> }

// A lane's leader is the shortest value that can be made and whose last nonzero coordinate is in
// that lane. Whatever can be made at all can be made from the leaders, in just one way.
pub type Echelon { pub readonly leaders: List<Pair>, prime: Int }

// There has to be one blank for each lane, in order, which ends in that lane. They have no source.
pub fn Echelon.new(blanks: [List<Int>], prime: Int) -> Echelon {
  Echelon { leaders: blanks.map(blank => Pair { value: blank, source: [] }), prime }
}

// Adds a pair. There are then more pairs than lanes, so some sum of them has a value of zero, and
// this returns its source. Every source with a value of zero can be made from those returned.
pub fn Echelon.add(edit self, take pair: Pair) -> List<Int> {
  var spare = pair
  loop {
    @shorten(edit spare)
    if spare.value.is_empty() { return spare.source }
    lane = @lane_of(spare.value)
    swap(edit spare, edit @leaders[lane])
  }
}

// Returns a source for the value, or none if the value can't be made.
pub fn Echelon.find_source(self, value: [Int]) -> List<Int>? {
  var rest = Pair { value: value.map(n => modular.negative(n, @prime)), source: [] }
  @shorten(edit rest)
  if rest.value.is_empty() { rest.source } else { none }
}

// Cancels the pair's last coordinate until it's empty, or is shorter than its lane's leader.
fn Echelon.shorten(self, edit pair: Pair) {
  loop {
    while pair.value.last() == 0 { pair.value.truncate(pair.value.size - 1) }
    last = pair.value.last() else return
    leader = @leaders[@lane_of(pair.value)]
    slide = pair.value.size - leader.value.size
    if slide < 0 { return }

    ratio = modular.quotient(last, leader.value[leader.value.size - 1], @prime)
    factor = modular.negative(ratio, @prime)
    @add_slid(edit pair.value, factor, leader.value, slide)
    @add_slid(edit pair.source, factor, leader.source, slide)
  }
}

fn Echelon.add_slid(self, edit totals: List<Int>, factor: Int, items: [Int], slide: Int) {
  if items.is_empty() { return }
  totals.grow_to(slide + items.size, 0)
  modular.add_multiple(edit totals[slide..slide + items.size], factor, items, @prime)
}

fn Echelon.lane_of(self, value: [Int]) -> Int { (value.size - 1) % @leaders.size }
