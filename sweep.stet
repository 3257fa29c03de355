// Finds the probes for all the cells of one generation, with only a few jumps.
//
// A cell's probe is the future of a lone 1, read backward (see `Puzzle.probe`). A step of the
// rule's mover spreads a lone 1 over nearby cells, and that step can just as well come after the
// jump. So once the futures of all but one of those cells are known, the last is what's left over.

import big
import ./additive { Rule }
import ./frame { Frame }
import ./meaning { after, blank, is_row }
import ./modular
import ./proofs/movers { is_mover }
import ./proofs/rows { lone_one, plus }
import ./proofs/separating { picker }
import ./proofs/sweeping
import ./stepping

// What becomes of a lone 1 at that place.
data Future { place: Int, row: List<Int> }

pub type Sweep {
  pub readonly rule: Rule,
  pub readonly width: Size,
  pub readonly generation: big.Nat,
  pub readonly frame: Frame,

  // The last few futures that were found, oldest first.
  recent: List<Future>,
}
  claim is_mover(@rule, @frame.mover)
  claim every future in @recent {
    0 <= future.place < @width
      and future.row == after(@rule, lone_one(@width, future.place), @generation.value())
  }

pub fn Sweep.new(rule: Rule, width: Size, generation: big.Nat) -> Sweep {
  Sweep { rule, width, generation, frame: Frame.new(rule, width), recent: [] }
}

// Returns the position to ask about on this turn. Any other order would only take more jumps.
pub fn Sweep.position_for(self, turn: Size) -> Int {
  if @frame.kind == :shift_left { turn } else { @width - 1 - turn }
}

// Returns the same weights as `Puzzle.probe`.
pub fn Sweep.probe(edit self, position: Int) -> List<Int> {
  proved require 0 <= position < @width
  claim before modular.not_really_prime(modulus) { modulus == old @rule.prime }
  claim result == after(@rule, picker(@width, position), @generation.value()).reversed()

  place = @width - 1 - position
  row = @derive(place) else @rule.advance(stepping.lone_one(@width, place), @generation)
  probe = row.reversed()

  // Futures are only kept for as many cells as a step spreads over. For a generation that's near,
  // none are, since a jump is then as quick as deriving one, and takes less memory.
  spread = @frame.mover.weights.size
  if @generation.to_u64() is some(count) and count <= 2 * spread { return probe }
  if @recent.size == spread { _ = @recent.remove(0) }
  @recent.push(Future { place, row })
  probe
}

// Returns the future of a lone 1 at that place, if the recent ones are enough to tell it.
fn Sweep.derive(self, place: Int) -> List<Int>? {
  spec steps = @generation.value()
  proved require 0 <= place < @width
  claim before modular.not_really_prime(modulus) { modulus == @rule.prime }
  claim if result is some(row) { row == after(@rule, lone_one(@width, place), steps) }

  (mover, prime) = (@frame.mover, @rule.prime)
  source = try @recent.get(@recent.size - @frame.lanes)
  var start = stepping.step(mover, stepping.lone_one(@width, source.place))
  var end = stepping.step(mover, source.row)
  proof movers.moves_swap(@rule, mover, lone_one(@width, source.place), steps, 1)
  for future in @recent {
    // Each pass clears a cell of the start, and takes that cell's share out of what it becomes.
    invariant is_row(start, @width, prime) and end == after(@rule, start, steps)

    factor = modular.negative(start[future.place], prime)
    spec before = end
    proof sweeping.cell_is_cleared(@rule, start, future.place, factor, steps)
    modular.add_multiple(edit end, factor, future.row, prime)
    prove end == plus(before, factor, future.row, prime)
    start[future.place] = 0
  }

  weight = start[place]
  if weight == 0 or start.count(cell => cell != 0) > 1 { return none }
  var row = List.filled(@width, 0)
  inverse = modular.quotient(1, weight, prime)
  modular.add_multiple(edit row, inverse, end, prime)
  prove row == plus(blank(@width), inverse, end, prime)
  proof sweeping.last_cell_is_scaled(@rule, start, place, inverse, steps)
  row
}
