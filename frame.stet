// Turns rows into polynomials, so that looking for ancestors becomes a form of division.
//
// Each rule has a *mover*, which is a rule whose steps can be swapped with its own. Every row is a
// weighted sum of a few *seeds* and the mover's generations of them, and those weights are the
// row's *coordinates*. Each seed has a *lane*: coordinate `k * lanes + lane` is for that lane's
// seed after k steps. So a step of the mover just slides the coordinates up by `lanes` places.

import ./additive { Rule }
import ./meaning { are_remainders, blank, rem }
import ./modular
import ./proofs/frames { row_from, row_of }
import ./proofs/heights
import ./proofs/lists
import ./proofs/movers { is_mover }
import ./proofs/rows
import ./proofs/splitting { is_split_of, partly_split, unsplit }
import ./proofs/sums
import ./stepping

pub type Frame {
  pub readonly kind: Kind,
  pub readonly mover: Rule,
  pub readonly lanes: Int,
  pub readonly width: Size,
}
  claim 1 <= @lanes <= max(@width, 1)
  claim match @kind {
    :shift_right => @lanes == 1 and @mover.weights == [1, 0, 0]
    :shift_left => @lanes == 1 and @mover.weights == [0, 0, 1] and @mover.ends == :fixed
    :two_sided => @mover.ends == :fixed and (@lanes >= @width or reaches(@mover, @lanes))
  }

// The furthest neighbor on the left that has a weight is that many cells away.
spec fn reaches(rule: Rule, distance: Int) -> Bool {
  leftmost = rule.weights.size / 2 - distance
  0 <= leftmost < rule.weights.size
    and rule.weights[leftmost] != 0
    and every at in 0..leftmost { rule.weights[at] == 0 }
}

// The mover is a plain shift where it can be. With fixed ends and neighbors on both sides it can't,
// since a shift drops a cell that would have had an effect, so there the rule is its own mover.
pub type Kind = shift_right | shift_left | two_sided

pub fn Frame.new(rule: Rule, width: Size) -> Frame {
  claim is_mover(rule, result.mover) and result.width == width

  middle = rule.weights.size / 2
  if rule.ends == :wrapping or rule.weights[middle + 1..].all(weight => weight == 0) {
    return Frame { kind: :shift_right, mover: rule.with_weights([1, 0, 0]), lanes: 1, width }
  }

  if rule.weights[..middle].find_where(weight => weight != 0) is some(leftmost) {
    // A step reaches `middle - leftmost` cells further right, and the seeds fill in between.
    lanes = min(middle - leftmost, max(width, 1))
    return Frame { kind: :two_sided, mover: rule, lanes, width }
  }

  Frame { kind: :shift_left, mover: rule.with_weights([0, 0, 1]), lanes: 1, width }
}

// Returns the row that has these coordinates. There can be any number of them.
pub fn Frame.row(self, coordinates: [Int]) -> List<Int> {
  proved require are_remainders(coordinates, @mover.prime)
  claim result.size == @width and result == row_of(self, coordinates)

  // This is Horner's method, so the seeds that have furthest to go are put in first.
  start = if @kind == :shift_left { max(@width - 1, 0) } else { 0 }
  var total = List.filled(@width, 0)
  for turn in reverse 0..coordinates.size.ceil_div(@lanes) {
    invariant total.size == @width and total == row_from(self, coordinates, turn * @lanes)

    weights = coordinates[turn * @lanes..].first_items(min(@lanes, @width))
    total = stepping.step(@mover, total)
    modular.add_multiple(edit total[start..start + weights.size], 1, weights, @mover.prime)
    proof frames.peel_seeds(self, coordinates, turn * @lanes)
  }

  total
}

// Returns a row's coordinates, of which there are as many as it has cells.
pub fn Frame.coordinates(self, row: [Int]) -> List<Int> {
  require row.size == @width
  proved require are_remainders(row, @mover.prime)
  claim result.size == @width and are_remainders(result, @mover.prime)
  claim row_of(self, result) == row

  proof if @kind != :two_sided { heights.ranked_cells_are_coordinates(self, row) }
  match @kind {
    :shift_right => copy row
    :shift_left => row.reversed()
    :two_sided => {
      var cells = copy row, done = 0
      spec var turns = 0
      while done < @width - @lanes {
        invariant turns >= 0 and done == turns * @lanes and done <= @width

        // Part coordinates and part cells, the list still stands for the same row.
        invariant partly_split(self, cells, 0, done) == row

        spec before = cells
        @split_off_seeds(edit cells[done..])
        proof splitting.split_keeps_row(self, before, cells, done, turns)
        done += @lanes
        spec turns += 1
      }

      proof splitting.splitting_ends(self, cells, done, turns)
      cells
    }
  }
}

// Every row is a sum of seeds plus one step of a row that's `lanes` cells shorter. This overwrites
// the cells with the seeds' weights and then that shorter row, like one digit of a change of base.
fn Frame.split_off_seeds(self, edit cells: [Int]) {
  proved require @kind == :two_sided, @lanes < @width, are_remainders(cells, @mover.prime)
  claim before modular.not_really_prime(modulus) { modulus == @mover.prime }
  claim are_remainders(cells, @mover.prime) and is_split_of(self, cells, old cells)

  prime = @mover.prime
  weights = @mover.weights[@mover.weights.size / 2 - @lanes..]
  inverse = modular.quotient(1, weights[0], prime)
  for at in reverse 0..cells.size {
    invariant are_remainders(cells, prime) and every k in 0..at { cells[k] == (old cells)[k] }
    invariant every k in at..cells.size {
      unsplit(self, cells[k], cells[k + 1..], k) == (old cells)[k]
    }

    spec before = cells
    proof splitting.share_is_dot(self, cells, at)

    // The shorter row's cells from `from` on are known, so their share of this cell can be removed.
    (from, to) = (max(at + 1, @lanes), min(at + weights.size, cells.size))
    share = if from < to {
      modular.dot(weights[from - at..to - at], cells[from..to], prime)
    } else {
      0
    }

    rest = (cells[at] - share).floor_mod(prime)
    cells[at] = if at < @lanes { rest } else { modular.product(rest, inverse, prime) }

    proof {
      sums.rem_of_sum(0, weights[0], rest * inverse, prime)
      sums.rem_of_sum(0, rest, inverse * weights[0], prime)
      prove every k in at..cells.size { cells[k + 1..] == before[k + 1..] }
      splitting.cell_is_unsplit(self, before[at], cells[at], cells[at + 1..], at)
    }
  }
}

// Returns one list of coordinates for each lane, which ends in a 1 in that lane, just past the
// width. Each stands for the blank row, and every list that does is a sum of slides of these.
pub fn Frame.blanks(self) -> List<List<Int>> {
  claim result.size == @lanes and every lane, list in result { @is_blank_for(list, lane) }

  List.filled_by(@lanes, lane => @blank_for(lane))
}

pub spec fn Frame.is_blank_for(self, coordinates: [Int], lane: Int) -> Bool {
  are_remainders(coordinates, @mover.prime)
    and @width < coordinates.size <= @width + @lanes
    and rem(coordinates.size - 1, @lanes) == lane
    and coordinates[coordinates.size - 1] == 1
    and row_of(self, coordinates) == blank(@width)
}

fn Frame.blank_for(self, lane: Int) -> List<Int> {
  claim if 0 <= lane < @lanes { @is_blank_for(result, lane) }

  last = @width + (lane - @width).floor_mod(@lanes)
  var coordinates = stepping.lone_one(last + 1, last)
  equivalent = @coordinates(@row(coordinates))
  spec before = coordinates
  modular.add_multiple(edit coordinates[..@width], @mover.prime - 1, equivalent, @mover.prime)

  proof {
    sums.rem_of_sum(@width, 1, lane - @width, @lanes)
    lists.sum_from_items(coordinates, before, @mover.prime - 1, equivalent, 0, @mover.prime)
    frames.row_of_sum(self, coordinates, before, @mover.prime - 1, equivalent, 0)
    rows.cancels_itself(row_of(self, before), @mover.prime)
  }

  coordinates
}
