// Solves linear equations that arrive one at a time.
//
// A *probe* is a list of weights, and its *reading* of a row is the remainder of their weighted
// sum. A basis keeps each probe whose reading doesn't follow from those of the probes before it.

import ../meaning { is_row, rise_below }
import ../modular
import ../proofs/lists { unit }
import ../proofs/probes { reading }
import ../proofs/rows { plus }
import ./proofs/levers {
  is_recipe, is_split, misses_levers, pin_rows_down, row_with, sees_nothing_new, settled, spread,
}

// The probe reads its lever as 1, and every earlier probe reads it as 0. So adding some of the
// lever to a row sets this probe's reading, and leaves the earlier ones alone.
pub data Pivot { probe: List<Int>, lever: List<Int> }

// There's exactly one row for any readings of the pivots' probes and any values of the free cells.
pub type Basis {
  pub readonly width: Size,
  pub readonly prime: Int,
  pub readonly pivots: List<Pivot>,

  // The positions, rising, at which every lever is 0.
  pub readonly free: List<Int>,
}
  claim @prime >= 2 and rise_below(@free, @width)
  claim every pivot in @pivots {
    is_row(pivot.probe, @width, @prime) and is_row(pivot.lever, @width, @prime)
  }
  claim every at, pivot in @pivots {
    every other in 0..=at {
      reading(@pivots[other].probe, pivot.lever, @prime) == Int(other == at)
    }
  }
  claim every pivot in @pivots {
    every position in @free { pivot.lever[position] == 0 }
  }
  claim pin_rows_down(@pivots, @free, @width, @prime)

internal fn Basis.new(width: Size, prime: Int) -> Basis {
  proved require prime >= 2
  claim result.width == width and result.prime == prime and result.pivots.size == 0

  Basis { width, prime, pivots: [], free: List.filled_by(width, position => position) }
}

// Keeps the probe if its reading is new. Either way, it returns the probe's *recipe*: the weights
// that make its reading from those of the pivots so far.
internal fn Basis.add(edit self, probe: [Int]) -> List<Int> {
  proved require is_row(probe, @width, @prime)

  spec count = old @pivots.size
  claim before modular.not_really_prime(modulus) { modulus == old @prime }
  claim @width == old @width and @prime == old @prime and is_row(result, @pivots.size, @prime)
  claim if @pivots.size == count {
    self == old self and is_recipe(old self, probe, result)
  } else {
    result == unit(count) and @pivots[..count] == old @pivots and @pivots[count].probe == probe
  }

  (recipe, rest) = @split(probe)
  position = rest.find_where(weight => weight != 0) else return recipe

  var seed = List.filled(@width, 0)
  seed[position] = modular.quotient(1, rest[position], @prime)
  zeros = List.filled(@pivots.size, 0)
  lever = @settle(seed, zeros)
  spec before = self
  spec pivot = Pivot { probe, lever }
  proof {
    prove lever == levers.lever_from(self, position, seed[position])
    levers.lever_is_read(self, probe, recipe, rest, position, seed[position])
  }

  @pivots.push(Pivot { probe, lever })
  @free.retain(other => other != position)
  proof levers.pivot_replaces_cell(before, pivot, @free, position, rest[position])
  zeros + [1]
}

// Returns true if the pivots' readings of a row are enough to tell this probe's.
internal fn Basis.determines(self, probe: [Int]) -> Bool {
  proved require is_row(probe, @width, @prime)
  claim result == sees_nothing_new(self, probe)

  (recipe, rest) = @split(probe)
  proof levers.rest_is_whats_new(self, probe, recipe, rest)
  rest.all(weight => weight == 0)
}

// Returns the row that has these readings, and the choices in its free cells.
internal fn Basis.solve(self, readings: [Int], choices: [Int]) -> List<Int> {
  proved require is_row(readings, @pivots.size, @prime), is_row(choices, @free.size, @prime)
  claim result == row_with(self, readings, choices)

  var row = List.filled(@width, 0)
  for at, position in @free {
    invariant row == spread(self, choices, at)

    row[position] = choices[at]
  }

  @settle(row, readings)
}

// Splits a probe into a weighted sum of the pivots' probes, and a rest that reads every lever as 0.
fn Basis.split(self, probe: [Int]) -> (List<Int>, List<Int>) {
  proved require is_row(probe, @width, @prime)
  claim is_row(result.0, @pivots.size, @prime) and is_row(result.1, @width, @prime)
  claim is_split(self, probe, result.0, result.1) and misses_levers(self, result.1, 0)

  var recipe = List.filled(@pivots.size, 0), rest = copy probe
  for at, pivot in reverse @pivots {
    // The recipe and the rest always add up to the probe, and each pass hides one more lever.
    invariant is_split(self, probe, recipe, rest) and misses_levers(self, rest, at)

    spec before = rest
    proof levers.split_goes_on(self, probe, recipe, rest, at)
    recipe[at] = modular.dot(rest, pivot.lever, @prime)
    modular.add_multiple(edit rest, modular.negative(recipe[at], @prime), pivot.probe, @prime)
    prove rest == plus(before, modular.negative(recipe[at], @prime), pivot.probe, @prime)
  }

  (recipe, rest)
}

// Adds as much of each lever to the row as gives it these readings.
fn Basis.settle(self, start: [Int], readings: [Int]) -> List<Int> {
  proved require is_row(start, @width, @prime), is_row(readings, @pivots.size, @prime)
  claim result == settled(self, start, readings, @pivots.size)

  var row = copy start
  for at, pivot in @pivots {
    invariant row == settled(self, start, readings, at)

    gap = (readings[at] - modular.dot(pivot.probe, row, @prime)).floor_mod(@prime)
    modular.add_multiple(edit row, gap, pivot.lever, @prime)
  }

  row
}
