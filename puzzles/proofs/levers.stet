// Why a basis has exactly one row for any readings and choices, and keeps just the new probes.

import ../../meaning { Numbers, blank, is_row, item_at, rem }
import ../../proofs/probes { reading }
import ../../proofs/rows { plus }
import ../../proofs/sums
import ../basis { Basis, Pivot }

// The items at those positions.
pub spec fn picked(items: [Int], positions: [Int]) -> [Int] {
  opaque

  claim result.size == positions.size
  claim every at in 0..positions.size { result[at] == item_at(items, positions[at]) }

  positions.map(position => item_at(items, position))
}

pub spec fn readings_of(basis: Basis, row: [Int]) -> [Int] {
  opaque

  claim result.size == basis.pivots.size
  claim every at in 0..result.size {
    result[at] == reading(basis.pivots[at].probe, row, basis.prime)
  }

  basis.pivots.map(pivot => reading(pivot.probe, row, basis.prime))
}

// Every pivot's probe reads the row as 0.
pub spec fn is_hidden(pivots: [Pivot], row: [Int], prime: Int) -> Bool {
  every at in 0..pivots.size { reading(pivots[at].probe, row, prime) == 0 }
}

// Only the blank row is hidden and has 0 in every free cell.
pub spec fn pin_rows_down(pivots: [Pivot], free: [Int], width: Int, prime: Int) -> Bool {
  opaque

  every row: Numbers {
    if is_row(row.items, width, prime)
        and is_hidden(pivots, row.items, prime)
        and (every position in free { item_at(row.items, position) == 0 }) {
      row.items == blank(width)
    }
  }
}

proof fn row_is_blank(basis: Basis, row: Numbers) {
  require is_row(row.items, basis.width, basis.prime),
    is_hidden(basis.pivots, row.items, basis.prime)
  require every position in basis.free { item_at(row.items, position) == 0 }
  claim row.items == blank(basis.width)
}

pub proof fn gap_is_hidden(basis: Basis, a: [Int], b: [Int]) {
  require a.size == b.size == basis.width, readings_of(basis, a) == readings_of(basis, b)

  spec gap = plus(a, -1, b, basis.prime)
  claim is_hidden(basis.pivots, gap, basis.prime)

  prove every at in 0..basis.pivots.size {
    reading(basis.pivots[at].probe, gap, basis.prime) == 0
  } by {
    probes.reading_of_sum(basis.pivots[at].probe, a, -1, b, basis.prime)
  }
}

pub proof fn hidden_row_changes_no_reading(basis: Basis, row: [Int], factor: Int, hidden: [Int]) {
  require row.size == hidden.size == basis.width, is_hidden(basis.pivots, hidden, basis.prime)

  spec sum = plus(row, factor, hidden, basis.prime)
  claim every at in 0..basis.pivots.size {
    reading(basis.pivots[at].probe, sum, basis.prime)
      == reading(basis.pivots[at].probe, row, basis.prime)
  } by {
    probes.reading_of_sum(basis.pivots[at].probe, row, factor, hidden, basis.prime)
  }
}

pub proof fn rows_are_equal(basis: Basis, a: [Int], b: [Int]) {
  require is_row(a, basis.width, basis.prime), is_row(b, basis.width, basis.prime)
  require readings_of(basis, a) == readings_of(basis, b),
    picked(a, basis.free) == picked(b, basis.free)
  claim a == b

  gap_is_hidden(basis, a, b)

  // The rows' difference is also 0 in every free cell.
  row_is_blank(basis, Numbers { items: plus(a, -1, b, basis.prime) })
}

// The row once the first `count` levers have set their readings.
pub spec fn settled(basis: Basis, start: [Int], readings: [Int], count: Int) -> [Int] {
  require 0 <= count <= basis.pivots.size
  decreases count
  claim result.size == start.size
  claim if is_row(start, basis.width, basis.prime) { is_row(result, basis.width, basis.prime) }

  if count == 0 { return start }
  (row, pivot) = (settled(basis, start, readings, count - 1), basis.pivots[count - 1])
  gap = rem(item_at(readings, count - 1) - reading(pivot.probe, row, basis.prime), basis.prime)
  plus(row, gap, pivot.lever, basis.prime)
}

proof fn settling_works(basis: Basis, start: [Int], readings: [Int], count: Int) {
  spec prime = basis.prime

  require 0 <= count <= basis.pivots.size
  require is_row(start, basis.width, prime), is_row(readings, basis.pivots.size, prime)
  decreases count

  spec row = settled(basis, start, readings, count)
  claim every at in 0..count { reading(basis.pivots[at].probe, row, prime) == readings[at] }
  claim every position in basis.free { row[position] == start[position] }

  if count == 0 { return }
  (before, pivot) = (settled(basis, start, readings, count - 1), basis.pivots[count - 1])
  found = reading(pivot.probe, before, prime)
  gap = rem(readings[count - 1] - found, prime)
  settling_works(basis, start, readings, count - 1)
  prove row == plus(before, gap, pivot.lever, prime)
  sums.rem_of_sum(found, 1, readings[count - 1] - found, prime)
  prove every at in 0..count { reading(basis.pivots[at].probe, row, prime) == readings[at] } by {
    probes.reading_of_sum(basis.pivots[at].probe, before, gap, pivot.lever, prime)
    prove reading(basis.pivots[at].probe, pivot.lever, prime) == Int(at == count - 1)
  }
}

// The probe reads every lever from `from` on as 0.
pub spec fn misses_levers(basis: Basis, probe: [Int], from: Int) -> Bool {
  require from >= 0

  every at in from..basis.pivots.size { reading(probe, basis.pivots[at].lever, basis.prime) == 0 }
}

proof fn settling_is_missed(basis: Basis, probe: [Int], start: [Int], readings: [Int], count: Int) {
  require 0 <= count <= basis.pivots.size, probe.size == start.size == basis.width
  require misses_levers(basis, probe, 0)
  decreases count

  spec prime = basis.prime
  claim reading(probe, settled(basis, start, readings, count), prime)
    == reading(probe, start, prime)

  if count == 0 { return }
  (before, pivot) = (settled(basis, start, readings, count - 1), basis.pivots[count - 1])
  gap = rem(item_at(readings, count - 1) - reading(pivot.probe, before, prime), prime)
  settling_is_missed(basis, probe, start, readings, count - 1)
  probes.reading_of_sum(probe, before, gap, pivot.lever, prime)
}

// The row that's blank but for the first `count` choices, which are in their free cells.
pub spec fn spread(basis: Basis, choices: [Int], count: Int) -> [Int] {
  require 0 <= count <= basis.free.size
  decreases count
  claim result.size == basis.width
  claim if is_row(choices, basis.free.size, basis.prime) {
    is_row(result, basis.width, basis.prime)
  }

  claim every at in 0..count { result[basis.free[at]] == item_at(choices, at) }

  if count == 0 { return blank(basis.width) }
  spread(basis, choices, count - 1).with_item_at(basis.free[count - 1], item_at(choices, count - 1))
}

pub spec fn row_with(basis: Basis, readings: [Int], choices: [Int]) -> [Int] {
  opaque

  settled(basis, spread(basis, choices, basis.free.size), readings, basis.pivots.size)
}

pub proof fn row_has_both(basis: Basis, readings: [Int], choices: [Int]) {
  require is_row(readings, basis.pivots.size, basis.prime),
    is_row(choices, basis.free.size, basis.prime)

  spec row = row_with(basis, readings, choices)
  claim is_row(row, basis.width, basis.prime)
  claim readings_of(basis, row) == readings and picked(row, basis.free) == choices

  settling_works(basis, spread(basis, choices, basis.free.size), readings, basis.pivots.size)
}

// What the recipe makes of the pivots' readings of the row, plus the rest's reading.
pub spec fn joined(basis: Basis, recipe: [Int], rest: [Int], row: [Int]) -> Int {
  rem(
    reading(rest, row, basis.prime) + reading(recipe, readings_of(basis, row), basis.prime),
    basis.prime,
  )
}

pub spec fn is_split(basis: Basis, probe: [Int], recipe: [Int], rest: [Int]) -> Bool {
  opaque

  every row: Numbers {
    if row.items.size == basis.width {
      reading(probe, row.items, basis.prime) == joined(basis, recipe, rest, row.items)
    }
  }
}

proof fn split_reads(basis: Basis, probe: [Int], recipe: [Int], rest: [Int], row: Numbers) {
  require is_split(basis, probe, recipe, rest), row.items.size == basis.width
  claim reading(probe, row.items, basis.prime) == joined(basis, recipe, rest, row.items)
}

pub proof fn split_goes_on(basis: Basis, probe: [Int], recipe: [Int], rest: [Int], at: Int) {
  require 0 <= at < recipe.size == basis.pivots.size, recipe[at] == 0, rest.size == basis.width
  require is_split(basis, probe, recipe, rest), misses_levers(basis, rest, at + 1)

  spec prime = basis.prime
  spec pivot = basis.pivots[at]
  spec share = reading(rest, pivot.lever, prime)
  spec opposite = if share == 0 { 0 } else { prime - share }
  spec smaller = plus(rest, opposite, pivot.probe, prime)
  claim is_split(basis, probe, recipe.with_item_at(at, share), smaller)
  claim misses_levers(basis, smaller, at)

  prove every k in at..basis.pivots.size {
    reading(smaller, basis.pivots[k].lever, prime) == 0
  } by {
    probes.reading_by_sum(rest, opposite, pivot.probe, basis.pivots[k].lever, prime)
  }

  prove every row: Numbers {
    if row.items.size == basis.width {
      reading(probe, row.items, prime)
        == joined(basis, recipe.with_item_at(at, share), smaller, row.items)
    }
  } by {
    readings = readings_of(basis, row.items)
    split_reads(basis, probe, recipe, rest, row)
    probes.reading_by_sum(rest, opposite, pivot.probe, row.items, prime)
    probes.weight_changes(recipe, at, share, readings, prime)
    (a, b) = (reading(rest, row.items, prime), reading(recipe, readings, prime))
    probes.share_moves(a, b, share, opposite, readings[at], prime)
  }
}

// The recipe makes the probe's reading of any row from those of the pivots.
pub spec fn is_recipe(basis: Basis, probe: [Int], recipe: [Int]) -> Bool {
  is_split(basis, probe, recipe, blank(basis.width))
}

pub proof fn recipe_reads(basis: Basis, probe: [Int], recipe: [Int], row: [Int]) {
  require is_recipe(basis, probe, recipe), row.size == basis.width
  claim reading(probe, row, basis.prime) == reading(recipe, readings_of(basis, row), basis.prime)

  split_reads(basis, probe, recipe, blank(basis.width), Numbers { items: row })
}

// The hidden row that settles from a lone cell.
pub spec fn lever_from(basis: Basis, position: Int, value: Int) -> [Int] {
  require 0 <= position < basis.width

  seed = blank(basis.width).with_item_at(position, value)
  settled(basis, seed, blank(basis.pivots.size), basis.pivots.size)
}

pub proof fn lever_is_read(
  basis: Basis,
  probe: [Int],
  recipe: [Int],
  rest: [Int],
  position: Int,
  value: Int,
) {
  spec prime = basis.prime

  require 0 <= position < rest.size == basis.width, 0 <= value < prime
  require is_split(basis, probe, recipe, rest), misses_levers(basis, rest, 0)

  spec lever = lever_from(basis, position, value)
  claim is_row(lever, basis.width, prime) and is_hidden(basis.pivots, lever, prime)
  claim every other in basis.free {
    lever[other] == if other == position { value } else { 0 }
  }

  claim reading(probe, lever, prime) == rem(value * rest[position], prime)

  (seed, count) = (blank(basis.width).with_item_at(position, value), basis.pivots.size)
  settling_works(basis, seed, blank(count), count)
  settling_is_missed(basis, rest, seed, blank(count), count)
  probes.reading_is_mutual(rest, seed, prime)
  probes.reads_one_cell(seed, position, rest, prime)
  split_reads(basis, probe, recipe, rest, Numbers { items: lever })
  probes.reads_nothing(recipe, readings_of(basis, lever), prime)
}

// A hidden row whose other free cells are 0 is a multiple of the new lever, which the new probe
// sees.
pub proof fn pivot_replaces_cell(
  basis: Basis,
  pivot: Pivot,
  free: [Int],
  position: Int,
  weight: Int,
) {
  spec prime = basis.prime

  require pivot.probe.size == pivot.lever.size == basis.width, 0 <= position < basis.width
  require is_hidden(basis.pivots, pivot.lever, prime), reading(pivot.probe, pivot.lever, prime) == 1
  require every other in basis.free {
    if other == position {
      rem(pivot.lever[other] * weight, prime) == 1
    } else {
      pivot.lever[other] == 0 and free.has(other)
    }
  }

  spec pivots = basis.pivots + [pivot]
  claim pin_rows_down(pivots, free, basis.width, prime)

  prove every row: Numbers {
    if is_row(row.items, basis.width, prime)
        and is_hidden(pivots, row.items, prime)
        and (every other in free { item_at(row.items, other) == 0 }) {
      row.items == blank(basis.width)
    }
  } by {
    // The row is hidden from the earlier pivots.
    prove every at in 0..basis.pivots.size {
      reading(basis.pivots[at].probe, row.items, prime) == 0
    } by {
      prove pivots[at] == basis.pivots[at]
    }

    // It's hidden from the new one too.
    prove reading(pivot.probe, row.items, prime) == 0 by {
      prove pivots[basis.pivots.size] == pivot
    }

    cell = row.items[position]
    factor = rem(-cell * weight, prime)
    gap = plus(row.items, factor, pivot.lever, prime)

    // That much of the lever clears the one free cell that wasn't known to be 0.
    prove every other in basis.free { item_at(gap, other) == 0 } by {
      if other == position { cell_cancels(cell, pivot.lever[position], weight, prime) }
    }

    hidden_row_changes_no_reading(basis, row.items, factor, pivot.lever)
    row_is_blank(basis, Numbers { items: gap })
    probes.reading_of_sum(pivot.probe, row.items, factor, pivot.lever, prime)
    probes.reads_nothing(pivot.probe, gap, prime)

    // The new probe reads the row and the gap as 0, so none of the lever was added after all.
    prove factor == 0

    // That makes the row the same as the gap, which is blank.
    prove gap == row.items
  }
}

proof fn cell_cancels(cell: Int, value: Int, weight: Int, prime: Int) {
  require prime > 0, rem(value * weight, prime) == 1
  claim rem(cell + rem(-cell * weight, prime) * value, prime) == 0

  sums.rem_of_sum(cell, value, -cell * weight, prime)
  sums.rem_of_sum(cell, -cell, value * weight, prime)
}

// The probe reads every hidden row as 0.
pub spec fn sees_nothing_new(basis: Basis, probe: [Int]) -> Bool {
  opaque

  every row: Numbers {
    if row.items.size == basis.width and is_hidden(basis.pivots, row.items, basis.prime) {
      reading(probe, row.items, basis.prime) == 0
    }
  }
}

pub proof fn rest_is_whats_new(basis: Basis, probe: [Int], recipe: [Int], rest: [Int]) {
  require is_row(rest, basis.width, basis.prime)
  require is_split(basis, probe, recipe, rest), misses_levers(basis, rest, 0)
  claim sees_nothing_new(basis, probe) == rest.all(weight => weight == 0)

  if rest.find_where(weight => weight != 0) is some(position) {
    lever_is_read(basis, probe, recipe, rest, position, 1)
    return
  }

  prove every row: Numbers {
    if row.items.size == basis.width and is_hidden(basis.pivots, row.items, basis.prime) {
      reading(probe, row.items, basis.prime) == 0
    }
  } by {
    recipe_reads(basis, probe, recipe, row.items)
    probes.reads_nothing(recipe, readings_of(basis, row.items), basis.prime)
  }
}
