// The answers about earlier rows. Each is made from what the search proposes, after a check of it.

import big
import ../additive { Problem, Rule, check_list }
import ../check { Check }
import ../frame { Frame }
import ../meaning {
  after, are_remainders, blank, digits_of, explains_list, is_prime_number, leads_to,
  lists_each_once, passes,
}
import ../modular
import ../numbering
import ../proofs/combinations { combination }
import ../proofs/movers { is_mover }
import ../proofs/pairing
import ../proofs/rows { plus }
import ../stepping
import ./proofs/counting
import ./proofs/families { directions_of, is_basis, is_unreachable }
import ./proofs/separating
import ./search { Chain }

pub type Ancestry = found(Family) | unreachable(Check)

// The answer is about this very question, and if it's a check, that check settles it.
pub spec fn Ancestry.answers(self, rule: Rule, target: [Int], generations: Int) -> Bool {
  match self {
    :found(family) => family.is_for(rule, target, generations)
    :unreachable(check) => check.rules_out(rule, target, generations)
  }
}

// All of the rows that become the target after exactly so many generations. There's at least one.
// There can be far too many to list, so each is made when it's asked for.
pub type Family {
  pub readonly rule: Rule,
  pub readonly target: List<Int>,
  pub readonly generations: big.Nat,

  // One of the rows, for when any will do.
  pub readonly example: List<Int>,
  mover: Rule,
  chains: List<Chain>,
}
  claim leads_to(@rule, @example, @generations.value(), @target)
  claim is_mover(@rule, @mover)
  claim every chain in @chains {
    leads_to(@rule, chain.first, @generations.value(), blank(@target.size))
  }
  claim every row in directions_of(@mover, @chains) {
    leads_to(@rule, row, @generations.value(), blank(@target.size))
  }
  claim directions_of(@mover, @chains).size <= @target.size

  // Each row that becomes blank is a weighted sum of the chains' rows, in exactly one way.
  claim if is_prime_number(@rule.prime) {
    is_basis(directions_of(@mover, @chains), @rule, @generations.value(), @target.size)
  }

pub spec fn Family.is_for(self, rule: Rule, target: [Int], generations: Int) -> Bool {
  @rule == rule and @target == target and @generations.value() == generations
}

// The row is one of those that the family should offer.
pub spec fn Family.is_ancestor(self, row: [Int]) -> Bool {
  leads_to(@rule, row, @generations.value(), @target)
}

// The indexes below `count` give ancestors, all different, and there's no other ancestor.
pub spec fn Family.lists_each_row_once(self, count: Int) -> Bool {
  lists_each_once(count, index => @row_at(index), row => @is_ancestor(row))
}

// What `get` returns, for an index of any size.
pub spec fn Family.row_at(self, index: Int) -> [Int] {
  require index >= 0

  @row_for(digits_of(index, @rule.prime, @directions().size))
}

// The rows that can be added to the example, in any amounts.
pub spec fn Family.directions(self) -> [List<Int>] { directions_of(@mover, @chains) }

// The row that some choices give.
pub spec fn Family.row_for(self, choices: [Int]) -> [Int] {
  plus(@example, 1, combination(@directions(), choices, @target.size, @rule.prime), @rule.prime)
}

// Returns how many remainders can be chosen freely in `pick`.
pub fn Family.freedom(self) -> Size {
  claim terminates
  claim never panics
  claim result == @directions().size

  // The sum can't overflow. The claims don't need this step, but a caller's `must not panic` does.
  prove @chains.sum(chain => chain.length) == @directions().size <= @target.size
  @chains.sum(chain => chain.length)
}

// Returns how many rows there are, which is the prime to the power of `freedom()`.
pub fn Family.count(self) -> big.Nat {
  claim terminates

  // Multiplying big numbers recurses, and no claim can rule out running out of stack there.
  claim never panics except ["deep recursion"]

  // The count is exact.
  claim if is_prime_number(@rule.prime) { @lists_each_row_once(result.value()) }
  claim result.value() == @rule.prime.power(@directions().size)

  proof if is_prime_number(@rule.prime) { counting.count_is_exact(self) }
  numbering.count(@rule.prime, @freedom())
}

// Returns the row for a list of `freedom()` remainders. Each list gives a different row, so random
// choices give every row the same chance.
pub fn Family.pick(self, choices: [Int]) -> List<Int> fails Problem {
  claim terminates
  claim never panics
  claim fails == (choices.size != @directions().size or not are_remainders(choices, @rule.prime))
  claim if fails problem {
    explains_list(problem, choices, @directions().size, @rule.prime)
  }

  claim if succeeds { leads_to(@rule, result, @generations.value(), @target) }
  claim if succeeds { result == @row_for(choices) }

  check_list(choices, @freedom(), @rule.prime)
  @member(choices)
}

// Returns the rows one by one, from index 0, and none if the index isn't from 0 to `count() - 1`.
pub fn Family.get(self, index: Int) -> List<Int>? {
  claim terminates
  claim never panics
  claim (result is not none) == (0 <= index < @rule.prime.power(@directions().size))
  claim if result is some(row) { leads_to(@rule, row, @generations.value(), @target) }
  claim if result is some(row) { row == @row_at(index) }

  @member(try numbering.choices_at(index, @rule.prime, @freedom()))
}

fn Family.member(self, choices: [Int]) -> List<Int> {
  spec steps = @generations.value()
  proved require choices.size == @directions().size, are_remainders(choices, @rule.prime)
  claim never panics
  claim leads_to(@rule, result, steps, @target) and result == @row_for(choices)

  var row = copy @example, used = 0
  for at, chain in @chains {
    spec done = directions_of(@mover, @chains[..at])
    spec offset = combination(done, choices, @target.size, @rule.prime)

    invariant leads_to(@rule, row, steps, @target)
    invariant used == done.size and row == plus(@example, 1, offset, @rule.prime)

    weights = choices[used..used + chain.length]
    change = stepping.sum_of_generations(@mover, chain.first, weights)
    spec before = row
    modular.add_multiple(edit row, 1, change, @rule.prime)
    prove row == plus(before, 1, change, @rule.prime)
    proof movers.mix_vanishes(@rule, @mover, chain.first, steps, weights)
    proof rows.steps_are_additive(@rule, before, 1, change, steps)
    proof combinations.chain_adds_its_mix(done, @mover, chain.first, chain.length, choices)
    proof rows.sums_regroup(@example, offset, change, @rule.prime)
    used += chain.length
  }

  row
}

pub fn find(rule: Rule, target: [Int], generations: big.Nat) -> Ancestry {
  proved require are_remainders(target, rule.prime)
  claim before modular.not_really_prime(modulus) { modulus == rule.prime }
  claim result.answers(rule, target, generations.value())

  frame = Frame.new(rule, target.size)
  proposal = search.propose(rule, frame, target, generations)
  zeros = List.filled(target.size, 0)
  for chain in proposal.chains { confirm(rule, chain.first, generations, zeros) }

  example = proposal.ancestor
    else return :unreachable(find_check(rule, target, generations, frame.mover, proposal.chains))

  confirm(rule, example, generations, target)
  :found(Family { rule, target, generations, example, mover: frame.mover, chains: proposal.chains })
}

// A rule's matrix is its own transpose once both of its axes are reversed. So any row that becomes
// blank, read backward, is a check that all reachable rows pass. Together, those checks let no
// other row through.
fn find_check(
  rule: Rule,
  target: [Int],
  generations: big.Nat,
  mover: Rule,
  chains: [Chain],
) -> Check {
  spec steps = generations.value()
  proved require are_remainders(target, rule.prime), is_mover(rule, mover)
  proved require every chain in chains { leads_to(rule, chain.first, steps, blank(target.size)) }
  proved require if is_prime_number(rule.prime) {
    is_unreachable(rule, target, steps)
      and is_basis(directions_of(mover, chains), rule, steps, target.size)
  }

  claim before modular.not_really_prime(modulus) { modulus == rule.prime }
  claim result.rules_out(rule, target, steps)

  for at, chain in chains {
    invariant every tried in directions_of(mover, chains[..at]) {
      passes(target, tried.reversed(), rule.prime)
    }

    var row = copy chain.first
    for moves in 0..chain.length {
      invariant leads_to(rule, row, steps, blank(target.size))
        and row == after(mover, chain.first, moves)
      invariant every tried in 0..moves {
        passes(target, after(mover, chain.first, tried).reversed(), rule.prime)
      }

      weights = row.reversed()
      if modular.dot(weights, target, rule.prime) != 0 {
        prove every start: List<Int> {
          if start.size == target.size { passes(after(rule, start, steps), weights, rule.prime) }
        } by {
          pairing.reachable_row_passes(rule, row, start, steps)
        }

        return Check.new(weights, rule.prime)
      }

      proof movers.moved_row_vanishes(rule, mover, row, steps, 1)
      row = stepping.step(mover, row)
    }

    prove chains[..at + 1][..at] == chains[..at]
  }

  proof if is_prime_number(rule.prime) {
    separating.some_check_fails(rule, directions_of(mover, chains), target, steps)
  }

  modular.not_really_prime(rule.prime)
}

// The search is proved to pass this. It stays as a second guard on the promise that matters most.
fn confirm(rule: Rule, row: [Int], generations: big.Nat, target: [Int]) {
  proved require leads_to(rule, row, generations.value(), target)

  is_row = row.all(cell => 0 <= cell < rule.prime)
  if not is_row or rule.advance(row, generations) != target {
    panic("the search proposed a row that doesn't lead to its target")
  }
}
