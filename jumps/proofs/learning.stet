// Why learning a row's recurrence ends. Some generation within the row's width is a combination of
// the earlier ones, and each pass brings that generation nearer, by the degree of its factor.

import ../../additive { Rule }
import ../../meaning {
  Numbers, after, are_remainders, blank, is_prime_number, item_at, rem, weighted_sum,
}
import ../../proofs/combinations { are_choices, combination, generations_of, is_combination }
import ../../proofs/dimensions
import ../../proofs/probes { reading }
import ../../proofs/rows { mix, plus }
import ../../proofs/sums
import ./polynomials { plus_at }
import ./recurrences { fits, is_shortest, run_sum }

pub spec fn repeats_at(rule: Rule, row: [Int], generations: Int) -> Bool {
  is_combination(generations_of(rule, row, generations), after(rule, row, generations), rule.prime)
}

pub spec fn repeats_within(rule: Rule, row: [Int], limit: Int) -> Bool {
  opaque

  any generations in 0..=limit { repeats_at(rule, row, generations) }
}

pub proof fn repeats_within_its_width(rule: Rule, row: [Int]) {
  require is_prime_number(rule.prime), are_remainders(row, rule.prime)
  claim repeats_within(rule, row, row.size)

  all = generations_of(rule, row, row.size + 1)
  dimensions.too_many_rows(all, row.size, rule.prime)
}

pub proof fn only_blank_repeats_at_once(rule: Rule, row: [Int], limit: Int) {
  require repeats_within(rule, row, limit), limit <= 0
  claim row == blank(row.size)
}

pub spec fn readings(rule: Rule, probe: [Int], row: [Int], count: Int) -> [Int] {
  opaque

  claim result.size == max(count, 0)
  claim every at in 0..count {
    result[at] == reading(probe, after(rule, row, at), rule.prime)
  }

  range_list(0, count).map(at => reading(probe, after(rule, row, at), rule.prime))
}

pub proof fn nudge_is_read(probe: [Int], row: [Int], at: Int, prime: Int) {
  require prime > 0, 0 <= at < probe.size

  spec nudged = probe.with_item_at(at, rem(probe[at] + 1, prime))
  claim reading(nudged, row, prime) == rem(reading(probe, row, prime) + item_at(row, at), prime)

  item = item_at(row, at)
  sums.one_weight_changes(probe, at, rem(probe[at] + 1, prime), k => item_at(row, k))
  sums.rem_of_sum(
    weighted_sum(probe, k => item_at(row, k)) - probe[at] * item,
    item,
    probe[at] + 1,
    prime,
  )
  sums.rem_of_sum(weighted_sum(probe, k => item_at(row, k)), 1, item, prime)
}

proof fn readings_add(rule: Rule, probe: [Int], a: [Int], factor: Int, b: [Int], generations: Int) {
  require a.size == b.size

  spec prime = rule.prime
  spec x = after(rule, a, generations)
  spec y = after(rule, b, generations)
  spec sum = after(rule, plus(a, factor, b, prime), generations)
  claim reading(probe, sum, prime)
    == rem(reading(probe, x, prime) + factor * reading(probe, y, prime), prime)

  rows.steps_are_additive(rule, a, factor, b, generations)
  sums.same_items(probe, k => item_at(sum, k), k => item_at(x, k) + factor * item_at(y, k), prime)
  sums.items_add(probe, k => item_at(x, k), factor, k => item_at(y, k))
  sums.rem_of_sum(
    weighted_sum(probe, k => item_at(x, k)),
    factor,
    weighted_sum(probe, k => item_at(y, k)),
    prime,
  )
}

// The probe reads 0 from the row's first `count` generations.
spec fn is_unseen(rule: Rule, probe: [Int], row: [Int], count: Int) -> Bool {
  every at in 0..count { reading(probe, after(rule, row, at), rule.prime) == 0 }
}

proof fn blank_is_unseen(rule: Rule, probe: [Int], width: Int, count: Int) {
  require width >= 0
  claim is_unseen(rule, probe, blank(width), count)

  prove every at in 0..count { after(rule, blank(width), at) == blank(width) } by {
    rows.blank_stays(rule, width, at)
  }
}

proof fn run_is_a_reading(
  rule: Rule,
  probe: [Int],
  row: [Int],
  weights: [Int],
  count: Int,
  from: Int,
) {
  require 0 <= from <= count - weights.size
  decreases weights.size

  spec terms = readings(rule, probe, row, count)
  claim rem(run_sum(weights, terms, from), rule.prime)
    == reading(probe, after(rule, mix(rule, row, weights), from), rule.prime)

  if weights.size == 0 {
    blank_is_unseen(rule, probe, row.size, from + 1)
    return
  }

  last = weights.size - 1
  run_is_a_reading(rule, probe, row, weights[..last], count, from)
  readings_add(
    rule,
    probe,
    mix(rule, row, weights[..last]),
    weights[last],
    after(rule, row, last),
    from,
  )
  rows.steps_add(rule, row, last, from)
  sums.next_term(weights, last, k => item_at(terms, from + k), rule.prime)
}

proof fn fitting_is_hiding(
  rule: Rule,
  probe: [Int],
  row: [Int],
  weights: [Int],
  count: Int,
  used: Int,
) {
  require used <= count

  spec terms = readings(rule, probe, row, count)
  spec mixed = mix(rule, row, weights)
  claim fits(weights, terms, used, rule.prime)
    == is_unseen(rule, probe, mixed, used - weights.size + 1)

  prove every from in 0..=used - weights.size {
    rem(run_sum(weights, terms, from), rule.prime)
      == reading(probe, after(rule, mixed, from), rule.prime)
  } by {
    run_is_a_reading(rule, probe, row, weights, count, from)
  }
}

// One pass: a probe, the row that it's read from, and the recurrence of the first `count` readings.
pub spec data Pass { rule: Rule, probe: List<Int>, row: List<Int>, count: Int, factor: List<Int> }

pub spec fn Pass.is_right(self) -> Bool {
  terms = readings(@rule, @probe, @row, @count)
  is_prime_number(@rule.prime)
    and @count >= 0
    and are_remainders(@row, @rule.prime)
    and @factor.last() == 1
    and fits(@factor, terms, @count, @rule.prime)
    and is_shortest(@factor.size, terms, @rule.prime)
}

pub spec fn Pass.rest(self) -> [Int] { mix(@rule, @row, @factor) }

// If a short enough rival makes the row blank, the factor goes on fitting forever.
proof fn rest_stays_unseen(pass: Pass, rival: [Int], count: Int) {
  require pass.is_right(),
    recurrences.has_top(rival, pass.rule.prime),
    mix(pass.rule, pass.row, rival) == blank(pass.row.size)
  require pass.factor.size + rival.size <= pass.count + 2
  decreases count
  claim is_unseen(pass.rule, pass.probe, pass.rest(), count)

  (rule, end) = (pass.rule, count + pass.factor.size - 1)
  if count <= 0 { return }
  if end <= pass.count {
    fitting_is_hiding(rule, pass.probe, pass.row, pass.factor, pass.count, pass.count)
    return
  }

  terms = readings(rule, pass.probe, pass.row, end)
  error = rem(run_sum(pass.factor, terms, count - 1), rule.prime)
  rest_stays_unseen(pass, rival, count - 1)
  run_is_a_reading(rule, pass.probe, pass.row, pass.factor, end, count - 1)
  fitting_is_hiding(rule, pass.probe, pass.row, pass.factor, end, end - 1)
  blank_is_unseen(rule, pass.probe, pass.row.size, end)
  fitting_is_hiding(rule, pass.probe, pass.row, rival, end, end)
  if error != 0 {
    recurrences.rival_is_long(pass.factor, rival, terms, end, error, rule.prime)
  }
}

// One step of long division by the factor.
spec fn Pass.shortened(self, weights: [Int]) -> [Int] {
  require 0 < @factor.size <= weights.size

  last = weights.size - 1
  plus_at(weights, weights.size - @factor.size, -weights[last], @factor, @rule.prime)[..last]
}

proof fn shortening_is_unseen(pass: Pass, weights: [Int]) {
  spec rule = pass.rule
  spec at = weights.size - pass.factor.size

  require pass.is_right(), at >= 0, is_unseen(rule, pass.probe, pass.rest(), pass.count + at)
  require is_unseen(rule, pass.probe, mix(rule, pass.row, weights), pass.count)

  spec top = weights[weights.size - 1]
  spec shorter = mix(rule, pass.row, pass.shortened(weights))
  claim shorter
    == plus(mix(rule, pass.row, weights), -top, after(rule, pass.rest(), at), rule.prime)
  claim is_unseen(rule, pass.probe, shorter, pass.count)

  sum = plus_at(weights, at, -top, pass.factor, rule.prime)
  polynomials.mix_of_sum(rule, pass.row, weights, at, -top, pass.factor, weights.size)
  rows.future_of_mix(rule, pass.row, pass.factor, at)
  prove sum[sum.size - 1] == 0
  prove shorter == mix(rule, pass.row, sum)
  prove shorter
    == plus(mix(rule, pass.row, weights), -top, after(rule, pass.rest(), at), rule.prime)
  prove every k in 0..pass.count {
    reading(pass.probe, after(rule, shorter, k), rule.prime) == 0
  } by {
    readings_add(
      rule,
      pass.probe,
      mix(rule, pass.row, weights),
      -top,
      after(rule, pass.rest(), at),
      k,
    )
    rows.steps_add(rule, pass.rest(), at, k)
  }
}

// The factor divides whatever the probe can't see, since a remainder would be a shorter recurrence.
proof fn unseen_mix_is_divided(pass: Pass, weights: [Int], count: Int) {
  spec rule = pass.rule
  spec mixed = mix(rule, pass.row, weights)

  require pass.is_right(),
    are_remainders(weights, rule.prime),
    weights.size - pass.factor.size < count
  require is_unseen(rule, pass.probe, pass.rest(), pass.count + count),
    is_unseen(rule, pass.probe, mixed, pass.count)
  decreases weights.size

  spec directions = generations_of(rule, pass.rest(), count)
  claim is_combination(directions, mixed, rule.prime)

  (last, at) = (weights.size - 1, weights.size - pass.factor.size)
  if weights.size == 0 {
    combinations.blank_is_combination(directions, pass.row.size, rule.prime)
  } else if weights[last] == 0 {
    prove mix(rule, pass.row, weights[..last]) == mixed
    unseen_mix_is_divided(pass, weights[..last], count)
  } else {
    fitting_is_hiding(rule, pass.probe, pass.row, weights, pass.count, pass.count)

    // These weights fit the readings, so they're no shorter than the factor.
    recurrences.none_is_shorter(
      pass.factor.size,
      readings(rule, pass.probe, pass.row, pass.count),
      Numbers { items: weights },
      rule.prime,
    )
    shortening_is_unseen(pass, weights)
    unseen_mix_is_divided(pass, pass.shortened(weights), count)
    combinations.direction_is_combination(directions, at, pass.row.size, rule.prime)
    combinations.sum_is_combination(
      directions,
      mix(rule, pass.row, pass.shortened(weights)),
      weights[last],
      directions[at],
      rule.prime,
    )
    rows.sum_is_undone(mixed, -weights[last], directions[at], rule.prime)
  }
}

proof fn repeat_comes_sooner(pass: Pass, chosen: [Int]) {
  spec rule = pass.rule
  spec sooner = chosen.size + 1 - pass.factor.size

  require pass.is_right(), 2 * chosen.size <= pass.count, are_remainders(chosen, rule.prime)
  require combination(
    generations_of(rule, pass.row, chosen.size),
    chosen,
    pass.row.size,
    rule.prime,
  ) == after(rule, pass.row, chosen.size)

  claim sooner >= 0 and repeats_at(rule, pass.rest(), sooner)

  (rival, repeat) = (chosen + [rule.prime - 1], after(rule, pass.row, chosen.size))
  combinations.chain_adds_its_mix([], rule, pass.row, chosen.size, chosen)
  prove mix(rule, pass.row, chosen) == repeat
  rows.cancels_itself(repeat, rule.prime)

  blank_is_unseen(rule, pass.probe, pass.row.size, pass.count)
  fitting_is_hiding(rule, pass.probe, pass.row, rival, pass.count, pass.count)
  rest_stays_unseen(pass, rival, pass.count + sooner)
  shortening_is_unseen(pass, rival)
  unseen_mix_is_divided(pass, pass.shortened(rival), sooner)
  (shorter, later) = (mix(rule, pass.row, pass.shortened(rival)), after(rule, pass.rest(), sooner))
  prove every at in 0..pass.row.size { shorter[at] == later[at] } by {
    sums.rem_ignores_multiples(later[at], -later[at], rule.prime)
  }
}

pub proof fn pass_makes_progress(pass: Pass, limit: Int) {
  spec rule = pass.rule

  require pass.is_right(), repeats_within(rule, pass.row, limit), pass.count == 2 * limit

  spec is_nearer = repeats_within(rule, pass.rest(), limit + 1 - pass.factor.size)
  claim is_nearer

  prove every at in 0..=limit {
    if repeats_at(rule, pass.row, at) { is_nearer }
  } by {
    (directions, repeat) = (generations_of(rule, pass.row, at), after(rule, pass.row, at))
    prove every chosen: Numbers {
      if are_choices(chosen.items, at, rule.prime)
          and combination(directions, chosen.items, pass.row.size, rule.prime) == repeat {
        is_nearer
      }
    } by {
      repeat_comes_sooner(pass, chosen.items)
    }
  }
}
