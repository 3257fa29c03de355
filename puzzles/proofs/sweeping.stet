// Why the future of one lone 1 can be worked out from those of its neighbors.

import ../../additive { Rule }
import ../../meaning { after, are_remainders, blank, rem }
import ../../proofs/rows { lone_one, plus }

pub proof fn cell_is_cleared(rule: Rule, start: [Int], place: Int, factor: Int, steps: Int) {
  require are_remainders(start, rule.prime), 0 <= place < start.size
  require start[place] + factor == 0 or start[place] + factor == rule.prime

  spec lone = lone_one(start.size, place)
  claim after(rule, start.with_item_at(place, 0), steps)
    == plus(after(rule, start, steps), factor, after(rule, lone, steps), rule.prime)

  prove start.with_item_at(place, 0) == plus(start, factor, lone, rule.prime)
  rows.steps_are_additive(rule, start, factor, lone, steps)
}

pub proof fn last_cell_is_scaled(rule: Rule, start: [Int], place: Int, inverse: Int, steps: Int) {
  require 0 <= place < start.size, rem(inverse * start[place], rule.prime) == 1
  require every at, cell in start { at == place or cell == 0 }

  spec lone = lone_one(start.size, place)
  spec zeros = blank(start.size)
  claim after(rule, lone, steps) == plus(zeros, inverse, after(rule, start, steps), rule.prime)

  prove lone == plus(zeros, inverse, start, rule.prime)
  rows.steps_are_additive(rule, zeros, inverse, start, steps)
  rows.blank_stays(rule, start.size, steps)
}
