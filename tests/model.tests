// A slow and obvious version of the spec, and the inputs that the tests share. It reads a rule's
// fields, and calls nothing else of the package's but `Rule.new`.

import additive { Ends, Rule }
import random

pub fn step(rule: Rule, row: [Int]) -> List<Int> {
  List.filled_by(row.size, cell => {
    var total: i128 = 0
    for at, weight in rule.weights {
      place = cell + at - rule.weights.size / 2
      neighbor = match rule.ends {
        :fixed => row.get(place) else 0
        :wrapping => row[place.floor_mod(row.size)]
      }

      total = (total + i128(weight) * neighbor) % rule.prime
    }

    Int(total)
  })
}

// Small primes come up most, since they give the most rows with many ancestors or none.
const primes = [2, 2, 2, 3, 3, 5, 7, 101, 2_147_483_647, 9_223_372_036_854_775_783]

// Returns a rule that reaches up to three cells each way, and often has weights of 0.
pub fn any_rule(edit rng: random.Rng) -> Rule {
  prime = primes[rng.below(primes.size)]
  size = 1 + 2 * rng.below(4)
  weights = List.filled_by(size, _ => if rng.below(4) == 0 { 0 } else { rng.below(prime) })
  Rule.new(weights, prime, Ends.all[rng.below(2)])
}

pub fn any_row(edit rng: random.Rng, width: Int, prime: Int) -> List<Int> {
  List.filled_by(width, _ => rng.below(prime))
}
