// Each number below a power of the base has its own list of digits, and each list has a number.

import big
import ../meaning { are_remainders, digits_of }

pub spec fn number_of(digits: [Int], base: Int) -> Int {
  decreases digits.size

  if digits.size == 0 { 0 } else { digits[0] + base * number_of(digits[1..], base) }
}

pub proof fn digits_give_number_back(number: Int, base: Int, count: Int) {
  require base >= 2, count >= 0, 0 <= number < base.power(count)
  decreases count
  claim number_of(digits_of(number, base, count), base) == number

  if count > 0 { digits_give_number_back(number / base, base, count - 1) }
}

pub proof fn number_gives_digits_back(digits: [Int], base: Int) {
  require base >= 2, are_remainders(digits, base)
  decreases digits.size

  spec number = number_of(digits, base)
  claim 0 <= number < base.power(digits.size) and digits_of(number, base, digits.size) == digits

  if digits.size > 0 { number_gives_digits_back(digits[1..], base) }
}

pub proof fn powers_agree(base: Int, exponent: Int) {
  require exponent >= 0
  decreases exponent
  claim big.power(base, exponent) == base.power(exponent)

  if exponent > 0 { powers_agree(base, exponent - 1) }
}
