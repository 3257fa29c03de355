// A family and a puzzle's solutions both have one row for each list of `freedom` remainders, which
// are called *choices*. A row's index is the number that has its choices for digits.

import big
import ./meaning { digits_of }
import ./proofs/digits { powers_agree }

// Returns how many lists of choices there are.
pub fn count(prime: Int, freedom: Size) -> big.Nat {
  proved require prime >= 2
  claim result.value() == prime.power(freedom)

  proof powers_agree(prime, freedom)
  big.Nat.from_u64(u64(prime)).pow(freedom)
}

// Returns the list of choices that has this index, or none if there aren't that many lists.
pub fn choices_at(index: Int, prime: Int, freedom: Size) -> List<Int>? {
  proved require prime >= 2
  claim (result is not none) == (0 <= index < prime.power(freedom))
  claim if result is some(choices) { choices == digits_of(index, prime, freedom) }

  if index < 0 { return none }
  var digits = List<Int>(), left = index
  for place in 0..freedom {
    spec scale = prime.power(place)

    invariant left >= 0 and left * scale <= index < (left + 1) * scale

    // The digits so far, and then those of what's left, are the index's.
    invariant digits + digits_of(left, prime, freedom - place) == digits_of(index, prime, freedom)

    digits.push(left % prime)
    left /= prime
  }

  if left == 0 { digits } else { none }
}
