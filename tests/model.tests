// A slow and obvious version of the spec, and the rules that the tests share. It reads a rule's
// fields, and calls nothing else of the package's but `Rule.new`.

import additive { Ends, Rule }
import random

pub fn step(rule: Rule, row: [Int]) -> List<Int> {
  List.filled_by(row.size, cell => {
    var total: i128 = 0
    for at, weight in rule.weights {
      place = cell + at - rule.weights.size / 2
      neighbor = match rule.ends {
        :fixed => row.get(place) else 0
        :wrapping => row[place.floor_mod(row.size)]
      }

      total = (total + i128(weight) * neighbor) % rule.prime
    }

    Int(total)
  })
}

pub fn steps(rule: Rule, row: [Int], generations: Int) -> List<Int> {
  var current = copy row
  for _ in 0..generations { current = step(rule, current) }
  current
}

// Returns the rule's matrix to a power. Its item k is what becomes of a lone 1 in cell k.
pub fn matrix(rule: Rule, width: Int, generations: Int) -> List<List<Int>> {
  if generations <= 1 {
    return List.filled_by(width, at => steps(rule, lone_one(width, at), generations))
  }

  half = matrix(rule, width, generations / 2)
  half.map(image => steps(rule, combine(half, image, rule.prime), generations % 2))
}

pub fn combine(rows: [List<Int>], weights: [Int], prime: Int) -> List<Int> {
  List.filled_by(rows.size, cell => {
    var total: i128 = 0
    for at, weight in weights { total = (total + i128(weight) * rows[at][cell]) % prime }
    Int(total)
  })
}

// Returns how many of the rows are independent, by Gaussian elimination.
pub fn rank(rows: [List<Int>], prime: Int) -> Int {
  var left = copy rows, count = 0
  while left.pop() is some(pivot) {
    column = pivot.find_where(cell => cell != 0) else continue
    count += 1
    left = left.map(row => List.filled_by(row.size, at => {
      Int((i128(row[at]) * pivot[column] - i128(pivot[at]) * row[column]).floor_mod(prime))
    }))
  }

  count
}

pub fn every_row(width: Int, prime: Int) -> List<List<Int>> {
  List.filled_by(prime.pow(width), n => List.filled_by(width, at => n / prime.pow(at) % prime))
}

pub fn lone_one(width: Int, at: Int) -> List<Int> { List.filled_by(width, cell => Int(cell == at)) }

// Small primes come up most, since they give the most rows with many ancestors or none.
const primes = [2, 2, 2, 3, 3, 5, 7, 101, 2_147_483_647, 9_223_372_036_854_775_783]

// Returns a rule that reaches up to three cells each way, and often has weights of 0.
pub fn any_rule(edit rng: random.Rng) -> Rule {
  prime = primes[rng.below(primes.size)]
  size = 1 + 2 * rng.below(4)
  weights = List.filled_by(size, _ => if rng.below(4) == 0 { 0 } else { rng.below(prime) })
  Rule.new(weights, prime, Ends.all[rng.below(2)])
}

// Returns a rule that reaches from 4 to 20 cells each way. A rule like that seldom loses a row by
// chance, so the prime is small, most weights are 0, and half of the rules are symmetric.
pub fn any_wide_rule(edit rng: random.Rng) -> Rule {
  (prime, reach) = ([2, 2, 3, 5][rng.below(4)], 4 + rng.below(17))
  var weights = List.filled_by(2 * reach + 1, _ => Int(rng.below(4) == 0) * rng.below(prime))
  weights[0] = 1 + rng.below(prime - 1)
  if rng.below(2) == 0 { weights = weights[..=reach] + weights[..reach].reversed() }
  if rng.below(2) == 0 { weights.reverse() }
  Rule.new(weights, prime, if rng.below(4) == 0 { :wrapping } else { :fixed })
}

// Returns the rule that adds up the two cells that are `reach` places away.
pub fn two_neighbors(reach: Int, prime: Int, ends: Ends) -> Rule {
  Rule.new(List.filled_by(2 * reach + 1, at => Int(at == 0 or at == 2 * reach)), prime, ends)
}
