// Of more rows than each has cells, one is a combination of those before it. That's because each
// row that isn't gives the combinations a new length.

import ../meaning { Numbers, is_prime_number }
import ./combinations { are_choices, are_rows, combination, is_combination }
import ./lists { cancelling_factor, length }
import ./rows { plus }

spec fn is_length_made(directions: [List<Int>], width: Int, prime: Int, size: Int) -> Bool {
  opaque

  any row: Numbers {
    row.items.size == width
      and length(row.items) == size
      and is_combination(directions, row.items, prime)
  }
}

// How many of the lengths from 1 to `size` some combination has.
spec fn lengths_made(directions: [List<Int>], width: Int, prime: Int, size: Int) -> Int {
  decreases size
  claim 0 <= result <= max(size, 0)

  if size <= 0 { return 0 }
  lengths_made(directions, width, prime, size - 1)
    + Int(is_length_made(directions, width, prime, size))
}

proof fn same_choices(directions: [List<Int>], a: [Int], b: [Int], width: Int, prime: Int) {
  require a.size == directions.size, a.is_prefix_of(b)
  decreases directions.size
  claim combination(directions, a, width, prime) == combination(directions, b, width, prime)

  if directions.size > 0 {
    last = directions.size - 1
    same_choices(directions[..last], a[..last], a, width, prime)
    same_choices(directions[..last], a[..last], b, width, prime)
  }
}

proof fn stays_a_combination(directions: [List<Int>], row: [Int], prime: Int) {
  require are_rows(directions, row.size, prime), directions.size > 0

  spec front = directions[..directions.size - 1]

  require is_combination(front, row, prime)

  claim is_combination(directions, row, prime)

  unfold is_combination(front, row, prime)
  prove every chosen: Numbers {
    if are_choices(chosen.items, front.size, prime)
        and combination(front, chosen.items, row.size, prime) == row {
      is_combination(directions, row, prime)
    }
  } by {
    same_choices(front, chosen.items, chosen.items + [0], row.size, prime)
    combinations.combined_by(directions, Numbers { items: chosen.items + [0] }, row, prime)
  }
}

proof fn lengths_stay_made(directions: [List<Int>], width: Int, prime: Int, size: Int, new: Int) {
  require are_rows(directions, width, prime), directions.size > 0, new > 0

  spec front = directions[..directions.size - 1]

  require is_length_made(directions, width, prime, new),
    not is_length_made(front, width, prime, new)
  decreases size

  claim lengths_made(directions, width, prime, size)
    >= lengths_made(front, width, prime, size) + Int(new <= size)

  if size <= 0 { return }
  lengths_stay_made(directions, width, prime, size - 1, new)
  prove every row: Numbers {
    if row.items.size == width
        and length(row.items) == size
        and is_combination(front, row.items, prime) {
      is_length_made(directions, width, prime, size)
    }
  } by {
    stays_a_combination(directions, row.items, prime)
  }
}

// If a new combination's length isn't new, an old one can shorten it, and it's still new.
proof fn new_row_adds_a_length(directions: [List<Int>], row: [Int], prime: Int) {
  spec width = row.size

  require is_prime_number(prime), are_rows(directions, width, prime), directions.size > 0

  spec front = directions[..directions.size - 1]

  require is_combination(directions, row, prime), not is_combination(front, row, prime)
  decreases length(row)

  spec has_grown =
    lengths_made(directions, width, prime, width) > lengths_made(front, width, prime, width)
  claim has_grown

  combinations.blank_is_combination(front, width, prime)
  if not is_length_made(front, width, prime, length(row)) {
    lengths_stay_made(directions, width, prime, width, length(row))
    return
  }

  prove every other: Numbers {
    if other.items.size == width
        and length(other.items) == length(row)
        and is_combination(front, other.items, prime) {
      has_grown
    }
  } by {
    factor = cancelling_factor(row, other.items, prime)
    shorter = plus(row, factor, other.items, prime)
    lists.ends_cancel(row, other.items, prime)
    stays_a_combination(directions, other.items, prime)
    combinations.sum_is_combination(directions, row, factor, other.items, prime)
    rows.sum_is_undone(row, factor, other.items, prime)

    new_row_adds_a_length(directions, shorter, prime)
  }
}

pub spec fn has_nothing_new(directions: [List<Int>], at: Int, prime: Int) -> Bool {
  0 <= at < directions.size and is_combination(directions[..at], directions[at], prime)
}

proof fn new_rows_take_lengths(directions: [List<Int>], width: Int, prime: Int, count: Int) {
  require is_prime_number(prime), are_rows(directions, width, prime), 0 <= count <= directions.size
  require every at in 0..count { not has_nothing_new(directions, at, prime) }
  decreases count
  claim lengths_made(directions[..count], width, prime, width) >= count

  if count == 0 { return }
  new_rows_take_lengths(directions, width, prime, count - 1)
  combinations.direction_is_combination(directions[..count], count - 1, width, prime)
  new_row_adds_a_length(directions[..count], directions[count - 1], prime)
}

pub proof fn too_many_rows(directions: [List<Int>], width: Int, prime: Int) {
  require is_prime_number(prime), are_rows(directions, width, prime), directions.size > width
  claim any at in 0..directions.size { has_nothing_new(directions, at, prime) }

  if every at in 0..directions.size { not has_nothing_new(directions, at, prime) } {
    new_rows_take_lengths(directions, width, prime, directions.size)
  }
}
