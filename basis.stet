// Solves linear equations that arrive one at a time.
//
// A *probe* is a list of weights, and its *reading* of a row is the remainder of their weighted
// sum. A basis keeps each probe whose reading doesn't follow from those of the probes before it.

import ./modular

// The probe reads its lever as 1, and every earlier probe reads it as 0. So adding some of the
// lever to a row sets this probe's reading, and leaves the earlier ones alone.
pub data Pivot { probe: List<Int>, lever: List<Int> }

// There's exactly one row for any readings of the pivots' probes and any values of the free cells.
pub type Basis {
  pub readonly width: Size,
  pub readonly prime: Int,
  pub readonly pivots: List<Pivot>,

  // The positions, rising, at which every lever is 0.
  pub readonly free: List<Int>,
}

pub fn Basis.new(width: Size, prime: Int) -> Basis {
  Basis { width, prime, pivots: [], free: List.filled_by(width, position => position) }
}

// Keeps the probe if its reading is new. Either way, it returns the probe's *recipe*: the weights
// that make its reading from those of the pivots so far.
pub fn Basis.add(edit self, probe: [Int]) -> List<Int> {
  (recipe, rest) = @split(probe)
  position = rest.find_where(weight => weight != 0) else return recipe

  var seed = List.filled(@width, 0)
  seed[position] = modular.quotient(1, rest[position], @prime)
  zeros = List.filled(@pivots.size, 0)
  lever = @settle(seed, zeros)
  @pivots.push(Pivot { probe, lever })
  @free.retain(other => other != position)
  zeros + [1]
}

// Returns true if the pivots' readings of a row are enough to tell this probe's.
pub fn Basis.determines(self, probe: [Int]) -> Bool {
  (_, rest) = @split(probe)
  rest.all(weight => weight == 0)
}

// Returns the row that has these readings, and the choices in its free cells.
pub fn Basis.solve(self, readings: [Int], choices: [Int]) -> List<Int> {
  var row = List.filled(@width, 0)
  for at, position in @free { row[position] = choices[at] }
  @settle(row, readings)
}

// Splits a probe into a weighted sum of the pivots' probes, and a rest that reads every lever as 0.
fn Basis.split(self, probe: [Int]) -> (List<Int>, List<Int>) {
  var recipe = List.filled(@pivots.size, 0), rest = copy probe
  for at, pivot in reverse @pivots {
    recipe[at] = modular.dot(rest, pivot.lever, @prime)
    modular.add_multiple(edit rest, modular.negative(recipe[at], @prime), pivot.probe, @prime)
  }

  (recipe, rest)
}

// Adds as much of each lever to the row as gives it these readings.
fn Basis.settle(self, start: [Int], readings: [Int]) -> List<Int> {
  var row = copy start
  for at, pivot in @pivots {
    gap = (readings[at] - modular.dot(pivot.probe, row, @prime)).floor_mod(@prime)
    modular.add_multiple(edit row, gap, pivot.lever, @prime)
  }

  row
}
