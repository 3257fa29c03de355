// Finds a cell's *probe*, which is the weights that give that cell from the starting row.
//
// A probe is a row of the jump's matrix, which is its own transpose once both of its axes are
// reversed. So it's the *future* of a lone 1 at the cell's mirror image, read backward. Here a
// `position` is always where the cell is, and a `place` is where a lone 1 is.

import big
import ../additive { Rule }
import ../frame { Frame }
import ../meaning { after, blank, is_row }
import ../modular
import ../proofs/movers { is_mover }
import ../proofs/rows { lone_one, plus }
import ../stepping
import ./proofs/clues { probe_of_cell }
import ./proofs/sweeping

// Returns one cell's probe, which takes a jump. For a whole generation, a Sweep is quicker.
pub fn find_probe(rule: Rule, width: Size, generation: big.Nat, position: Int) -> List<Int> {
  proved require 0 <= position < width
  claim result == probe_of_cell(rule, width, generation.value(), position)

  future_by_jump(rule, width, generation, mirrored(width, position)).reversed()
}

// Turns a cell's position into the place of its lone 1, and back.
fn mirrored(width: Size, at: Int) -> Int {
  proved require 0 <= at < width

  width - 1 - at
}

fn future_by_jump(rule: Rule, width: Size, generation: big.Nat, place: Int) -> List<Int> {
  claim result == after(rule, lone_one(width, place), generation.value())

  rule.advance(stepping.lone_one(width, place), generation)
}

// What becomes of a lone 1 at that place.
data Future { place: Int, row: List<Int> }

// Finds the probes for all the cells of one generation, with only a few jumps.
//
// A step of the rule's mover spreads a lone 1 over nearby places, and that step can just as well
// come after the jump. So once the futures of all but one of those places are known, the last is
// what's left over.
pub type Sweep {
  pub readonly rule: Rule,
  pub readonly width: Size,
  pub readonly generation: big.Nat,

  // How many cells' probes are still to come.
  pub readonly remaining: Size,
  frame: Frame,

  // The last few futures that were found, oldest first.
  recent: List<Future>,
}
  claim @remaining <= @width and is_mover(@rule, @frame.mover)
  claim every future in @recent {
    0 <= future.place < @width
      and future.row == after(@rule, lone_one(@width, future.place), @generation.value())
  }

pub fn Sweep.new(rule: Rule, width: Size, generation: big.Nat) -> Sweep {
  Sweep { rule, width, generation, remaining: width, frame: Frame.new(rule, width), recent: [] }
}

// `next` hasn't yet given this position's probe.
pub spec fn Sweep.still_owes(self, position: Int) -> Bool {
  if @frame.kind == :shift_left { position >= @width - @remaining } else { position < @remaining }
}

// Returns another cell's position and its probe, or none once it has given them all.
pub fn Sweep.next(edit self) -> (Int, List<Int>)? {
  claim (result is none) == (old @remaining == 0) and @remaining == max(old @remaining - 1, 0)
  claim if result is some((position, probe)) {
    0 <= position < @width
      and probe == probe_of_cell(@rule, @width, @generation.value(), position)
      and every other in 0..@width {
        @still_owes(other) == ((old self).still_owes(other) and other != position)
      }
  }

  if @remaining == 0 { return none }

  // The lone 1s go the way that the mover carries them. Any other order would only take more jumps.
  place = if @frame.kind == :shift_left { @remaining - 1 } else { @width - @remaining }
  @remaining -= 1
  position = mirrored(@width, place)
  (position, @probe(position))
}

// Returns the same weights as `find_probe`.
fn Sweep.probe(edit self, position: Int) -> List<Int> {
  proved require 0 <= position < @width
  claim before modular.not_really_prime(modulus) { modulus == old @rule.prime }
  claim result == probe_of_cell(@rule, @width, @generation.value(), position)

  place = mirrored(@width, position)
  row = @derive(place) else future_by_jump(@rule, @width, @generation, place)
  probe = row.reversed()

  // Futures are only kept for as many cells as a step spreads over. For a generation that's near,
  // none are, since a jump is then as quick as deriving one, and takes less memory.
  spread = @frame.mover.weights.size
  if @generation.to_u64() is some(count) and count <= 2 * spread { return probe }
  if @recent.size == spread { _ = @recent.remove(0) }
  @recent.push(Future { place, row })
  probe
}

// Returns the future of a lone 1 at that place, if the recent ones are enough to tell it.
fn Sweep.derive(self, place: Int) -> List<Int>? {
  spec steps = @generation.value()
  proved require 0 <= place < @width
  claim before modular.not_really_prime(modulus) { modulus == @rule.prime }
  claim if result is some(row) { row == after(@rule, lone_one(@width, place), steps) }

  (mover, prime) = (@frame.mover, @rule.prime)

  // A step of the mover carries a lone 1 `lanes` places ahead, and no further. So a step of the one
  // from `lanes` turns ago covers this place, and otherwise only places whose futures are known.
  source = try @recent.get(@recent.size - @frame.lanes)
  var start = stepping.step(mover, stepping.lone_one(@width, source.place))
  var end = stepping.step(mover, source.row)
  proof movers.moves_swap(@rule, mover, lone_one(@width, source.place), steps, 1)
  for future in @recent {
    // Each pass clears a cell of the start, and takes that cell's share out of what it becomes.
    invariant is_row(start, @width, prime) and end == after(@rule, start, steps)

    factor = modular.negative(start[future.place], prime)
    spec before = end
    proof sweeping.cell_is_cleared(@rule, start, future.place, factor, steps)
    modular.add_multiple(edit end, factor, future.row, prime)
    prove end == plus(before, factor, future.row, prime)
    start[future.place] = 0
  }

  weight = start[place]
  if weight == 0 or start.count(cell => cell != 0) > 1 { return none }
  var row = List.filled(@width, 0)
  inverse = modular.quotient(1, weight, prime)
  modular.add_multiple(edit row, inverse, end, prime)
  prove row == plus(blank(@width), inverse, end, prime)
  proof sweeping.last_cell_is_scaled(@rule, start, place, inverse, steps)
  row
}
