// Looks for the rows that lead to a target.

import big
import ../additive { Rule }
import ../frame { Frame }
import ../meaning { are_remainders, blank, is_prime_number, leads_to }
import ../proofs/frames { row_of }
import ../proofs/heights
import ../proofs/lists { unit }
import ../proofs/movers { is_mover }
import ../stepping
import ./echelon { Echelon, Pair }
import ./proofs/families { directions_of, is_basis, is_unreachable }
import ./proofs/finishing { Finish, both }
import ./proofs/progress { Question }
import ./proofs/spans { Sides }
import ./proofs/stairs { climb_with }

// Stands for `length` rows: the first one, and the mover's next generations of it.
pub data Chain { first: List<Int>, length: Size }

// The chains' rows all become blank, and every row that does is a weighted sum of them in exactly
// one way. So the ancestors are the one that's given, plus each of those sums.
pub data Proposal { ancestor: List<Int>?, chains: List<Chain> }

pub fn propose(rule: Rule, frame: Frame, target: [Int], generations: big.Nat) -> Proposal {
  proved require is_mover(rule, frame.mover),
    frame.width == target.size,
    are_remainders(target, rule.prime)

  spec steps = generations.value()
  claim if result.ancestor is some(row) { leads_to(rule, row, steps, target) }
  claim every chain in result.chains { leads_to(rule, chain.first, steps, blank(target.size)) }
  claim every row in directions_of(frame.mover, result.chains) {
    leads_to(rule, row, steps, blank(target.size))
  }

  claim directions_of(frame.mover, result.chains).size <= target.size
  claim if is_prime_number(rule.prime) {
    is_basis(directions_of(frame.mover, result.chains), rule, steps, target.size)
  }

  claim if is_prime_number(rule.prime) and result.ancestor is none {
    is_unreachable(rule, target, steps)
  }

  spec question = Question { rule, frame, generations: steps }
  blanks = frame.blanks()
  var reachable = Echelon.new(blanks, rule.prime), vanishing = Echelon.new(blanks, rule.prime)
  spec var images: List<List<Int>> = []
  proof progress.search_begins(question, reachable.span(), blanks)

  // Only the seeds have to jump, since what becomes of a moved seed is the same, but moved.
  for lane in 0..frame.lanes {
    invariant reachable.leaders.size == frame.lanes
      and vanishing.leaders.size == frame.lanes
      and vanishing.has_no_sources()
      and images.size == lane
    invariant question.has_learned(both(reachable, vanishing).joined(), blanks, images)

    seed = stepping.lone_one(lane + 1, lane)
    image = frame.coordinates(rule.advance(frame.row(seed), generations))
    spec before = both(reachable, vanishing)
    spec pair = Sides { value: image, source: seed }
    prove seed == unit(lane) and question.is_true(pair)
    lost = reachable.add(Pair { value: image, source: seed })
    spec kept = lost
    _ = vanishing.add(Pair { value: lost, source: [] })
    proof progress.search_learns(
      question,
      both(reachable, vanishing),
      before,
      blanks,
      images,
      pair.value,
      kept,
    )
    spec images += [pair.value]
  }

  spec finish = Finish { reachable, vanishing, blanks, images }
  chains = chains_of(frame, vanishing)
  proof finishing.chains_vanish(question, finish, chains)
  proof finishing.directions_vanish(question, chains)
  proof if is_prime_number(rule.prime) { finishing.chains_are_a_basis(question, finish, chains) }

  value = frame.coordinates(target)
  source = reachable.find_source(value)
  proof if source is some(found) {
    progress.made_is_true(question, reachable.span(), Sides { value, source: found })
  }

  proof if source is none and is_prime_number(rule.prime) {
    finishing.stuck_value_is_unreachable(question, finish, value)
  }

  Proposal { ancestor: source.map(coordinates => frame.row(coordinates)), chains }
}

// A leader gives a new row each time that it slides, until it passes the last coordinate.
fn chains_of(frame: Frame, vanishing: Echelon) -> List<Chain> {
  proved require vanishing.leaders.size == frame.lanes, vanishing.prime == frame.mover.prime
  claim every chain in result {
    any leader in vanishing.leaders { chain.first == row_of(frame, leader.value) }
  }

  claim directions_of(frame.mover, result).size <= frame.width
  claim if is_prime_number(vanishing.prime) {
    climb_with(frame, directions_of(frame.mover, result), vanishing.span(), frame.lanes)
  }

  var chains = List<Chain>()
  for lane, leader in vanishing.leaders {
    spec done = directions_of(frame.mover, chains)

    invariant done.size <= lane * (frame.width / frame.lanes) + min(lane, frame.width % frame.lanes)
    invariant if is_prime_number(vanishing.prime) {
      climb_with(frame, done, vanishing.span(), lane)
    }

    if leader.value.size > frame.width { continue }
    length = (frame.width - leader.value.size) / frame.lanes + 1
    prove leader.value.size > lane
    proof if is_prime_number(vanishing.prime) {
      heights.height_is_length(frame, leader.value, 0)
      stairs.chain_climbs(frame, done, vanishing.span(), lane, row_of(frame, leader.value))
    }

    chains.push(Chain { first: frame.row(leader.value), length })
  }

  chains
}
