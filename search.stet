// Looks for the rows that lead to a target. Nothing that it proposes is taken on trust.

import big
import ./additive { Rule }
import ./echelon { Echelon, Pair }
import ./frame { Frame }
import ./meaning { are_remainders }
import ./proofs/movers { is_mover }

// Stands for `length` rows: the first one, and the mover's next generations of it.
pub data Chain { first: List<Int>, length: Size }

// The chains' rows all become blank, and every row that does is a weighted sum of them in exactly
// one way. So the ancestors are the one that's given, plus each of those sums.
pub data Proposal { ancestor: List<Int>?, chains: List<Chain> }

pub fn propose(rule: Rule, frame: Frame, target: [Int], generations: big.Nat) -> Proposal {
  proved require is_mover(rule, frame.mover),
    frame.width == target.size,
    are_remainders(target, rule.prime)

  blanks = frame.blanks()
  var reachable = Echelon.new(blanks, rule.prime), vanishing = Echelon.new(blanks, rule.prime)

  // Only the seeds have to jump, since what becomes of a moved seed is the same, but moved.
  for lane in 0..frame.lanes {
    invariant reachable.prime == rule.prime and vanishing.prime == rule.prime

    seed = List.filled_by(lane + 1, at => Int(at == lane))
    image = frame.coordinates(rule.advance(frame.row(seed), generations))
    lost = reachable.add(Pair { value: image, source: seed })
    _ = vanishing.add(Pair { value: lost, source: [] })
  }

  // A leader gives a new row each time that it slides, until it passes the last coordinate.
  chains = vanishing.leaders
    .filter(leader => leader.value.size <= target.size)
    .map(leader => Chain {
      first: frame.row(leader.value),
      length: (target.size - leader.value.size) / frame.lanes + 1,
    })

  source = reachable.find_source(frame.coordinates(target))
  Proposal { ancestor: source.map(coordinates => frame.row(coordinates)), chains }
}
