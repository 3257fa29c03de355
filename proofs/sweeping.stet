// Why the future of one lone 1 can be worked out from those of its neighbors.

import ../additive { Rule }
import ../meaning { after, are_remainders, blank, rem }
import ./rows { plus }
import ./separating { picker }

pub proof fn cell_is_cleared(rule: Rule, start: [Int], position: Int, factor: Int, steps: Int) {
  spec place = start.size - 1 - position

  require are_remainders(start, rule.prime), 0 <= position < start.size
  require start[place] + factor == 0 or start[place] + factor == rule.prime

  spec lone = picker(start.size, position)
  claim after(rule, start.with_item_at(place, 0), steps)
    == plus(after(rule, start, steps), factor, after(rule, lone, steps), rule.prime)

  prove start.with_item_at(place, 0) == plus(start, factor, lone, rule.prime)
  rows.steps_are_additive(rule, start, factor, lone, steps)
}

pub proof fn last_cell_is_scaled(
  rule: Rule,
  start: [Int],
  position: Int,
  inverse: Int,
  steps: Int,
) {
  spec place = start.size - 1 - position

  require 0 <= position < start.size, rem(inverse * start[place], rule.prime) == 1
  require every at, cell in start { at == place or cell == 0 }

  spec lone = picker(start.size, position)
  spec zeros = blank(start.size)
  claim after(rule, lone, steps) == plus(zeros, inverse, after(rule, start, steps), rule.prime)

  prove lone == plus(zeros, inverse, start, rule.prime)
  rows.steps_are_additive(rule, zeros, inverse, start, steps)
  rows.blank_stays(rule, start.size, steps)
}
