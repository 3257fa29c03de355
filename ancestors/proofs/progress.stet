// What the search knows as it goes. A pair is *true* if its source's row leads to its value's row.
// The two echelons only ever hold true pairs, and in the end they make all of them.

import ../../additive { Rule }
import ../../frame { Frame }
import ../../meaning { after, are_remainders, is_prime_number, rem }
import ../../proofs/frames { row_of }
import ../../proofs/heights
import ../../proofs/lists { length, unit }
import ../../proofs/movers { is_mover }
import ../../proofs/rows
import ./leaders { make_the_same }
import ./spans { Recipe, Sides, Span, Term, adds_up_to, is_whole_turns, less_last }

pub spec data Question { rule: Rule, frame: Frame, generations: Int }
  where is_mover(rule, frame.mover)

pub spec fn Question.is_true(self, pair: Sides) -> Bool {
  opaque

  after(@rule, row_of(@frame, pair.source), @generations) == row_of(@frame, pair.value)
}

pub spec fn Question.holds_for(self, span: Span) -> Bool {
  span.lanes == @frame.lanes
    and span.prime == @rule.prime
    and every pair in span.pairs { @is_true(pair) }
}

proof fn sum_is_true(question: Question, made: Sides, a: Sides, factor: Int, b: Sides, slide: Int) {
  require question.is_true(a), question.is_true(b), is_whole_turns(slide, question.frame.lanes)
  require made.is_sum(a, factor, b, slide, question.rule.prime)
  claim question.is_true(made)

  (rule, frame, generations) = (question.rule, question.frame, question.generations)
  (start, turns) = (row_of(frame, b.source), slide / frame.lanes)
  frames.row_of_sum(frame, made.value, a.value, factor, b.value, slide)
  frames.row_of_sum(frame, made.source, a.source, factor, b.source, slide)
  rows.steps_are_additive(
    rule,
    row_of(frame, a.source),
    factor,
    after(frame.mover, start, turns),
    generations,
  )
  movers.moves_swap(rule, frame.mover, start, generations, turns)
}

proof fn total_is_true(question: Question, span: Span, terms: [Term], made: Sides) {
  require question.holds_for(span), span.allows(terms), adds_up_to(terms, made, span.prime)
  decreases terms.size
  claim question.is_true(made)

  if terms.size == 0 {
    nothing = Sides { value: [], source: [] }
    spans.empty_sum(made, span.prime)
    rows.blank_stays(question.rule, question.frame.width, question.generations)
    sum_is_true(question, made, nothing, 0, nothing, 0)
    return
  }

  (last, rest) = (terms[terms.size - 1], less_last(terms, made, span.prime))
  spans.peel_last(terms, made, span.prime)
  total_is_true(question, span, terms[..terms.size - 1], rest)
  sum_is_true(question, made, rest, last.factor, last.pair, last.slide)
}

pub proof fn made_is_true(question: Question, span: Span, made: Sides) {
  require question.holds_for(span), span.makes(made)
  claim question.is_true(made)

  prove every recipe: Recipe {
    if span.allows(recipe.terms) and adds_up_to(recipe.terms, made, span.prime) {
      question.is_true(made)
    }
  } by {
    total_is_true(question, span, recipe.terms, made)
  }
}

pub spec data Echelons { reachable: Span, vanishing: Span }
  where reachable.lanes == vanishing.lanes and reachable.prime == vanishing.prime

// Both echelons as one span. The values that vanish are sources of nothing.
pub spec fn Echelons.joined(self) -> Span {
  Span { ..@reachable, pairs: @reachable.pairs + @vanishing.pairs.map(pair => pair.flipped()) }
}

// The pair was added to one echelon, and the source that it gave back was added to the other.
pub spec fn Echelons.follow(self, before: Echelons, pair: Sides, lost: [Int]) -> Bool {
  (kept, nothing) = (Sides { value: lost, source: [] }, Sides { value: [], source: [] })
  make_the_same(before.reachable.with_pair(pair), @reachable.with_pair(kept.flipped()))
    and make_the_same(before.vanishing.with_pair(kept), @vanishing.with_pair(nothing))
}

pub proof fn joined_has_both(larger: Span, both: Echelons) {
  claim larger.covers(both.joined())
    == (larger.covers(both.reachable)
      and every pair in both.vanishing.pairs { larger.makes(pair.flipped()) })
}

proof fn adding_keeps_what_is_made(
  larger: Span,
  now: Echelons,
  before: Echelons,
  pair: Sides,
  lost: [Int],
) {
  require now.follow(before, pair, lost)
  claim (larger.covers(before.joined()) and larger.makes(pair)) == larger.covers(now.joined())

  (kept, nothing) = (Sides { value: lost, source: [] }, Sides { value: [], source: [] })
  (given, got) = (before.reachable.with_pair(pair), now.reachable.with_pair(kept.flipped()))
  (given_lost, got_lost) = (before.vanishing.with_pair(kept), now.vanishing.with_pair(nothing))
  joined_has_both(larger, before)
  joined_has_both(larger, now)
  spans.makes_nothing(larger, nothing)
  spans.covers_one_more(larger, before.reachable, pair)
  spans.covers_one_more(larger, now.reachable, kept.flipped())
  if larger.covers(before.joined()) and larger.makes(pair) {
    spans.covering_passes_on(larger, given, got)
    prove every leader in now.vanishing.pairs { larger.makes(leader.flipped()) } by {
      spans.made_by_larger(larger, given_lost, leader, true)
    }
  }

  if larger.covers(now.joined()) {
    prove every leader in before.vanishing.pairs { larger.makes(leader.flipped()) } by {
      spans.made_by_larger(larger, got_lost, leader, true)
    }

    spans.made_by_larger(larger, got_lost, kept, true)
  }
}

// All that the span holds is true, and it makes the blanks and the first few seeds' images.
pub spec fn Question.has_learned(
  self,
  span: Span,
  blanks: [List<Int>],
  images: [List<Int>],
) -> Bool {
  @holds_for(span)
    and blanks.size == @frame.lanes
    and (every lane, value in blanks {
      @frame.is_blank_for(value, lane) and span.makes(Sides { value, source: [] })
    })
    and every lane, value in images { span.makes(Sides { value, source: unit(lane) }) }
}

pub proof fn search_begins(question: Question, span: Span, blanks: [List<Int>]) {
  require span.lanes == question.frame.lanes, span.prime == question.rule.prime
  require span.pairs.size == blanks.size == span.lanes
  require every lane, value in blanks {
    question.frame.is_blank_for(value, lane) and span.pairs[lane] == Sides { value, source: [] }
  }

  spec echelons = Echelons { reachable: span, vanishing: span }
  claim question.has_learned(echelons.joined(), blanks, [])

  both = echelons.joined()
  rows.blank_stays(question.rule, question.frame.width, question.generations)
  prove every pair in both.pairs { question.is_true(pair) }
  spans.covers_its_own(both, both)
}

pub proof fn search_learns(
  question: Question,
  now: Echelons,
  before: Echelons,
  blanks: [List<Int>],
  images: [List<Int>],
  image: [Int],
  lost: [Int],
) {
  spec pair = Sides { value: image, source: unit(images.size) }

  require question.has_learned(before.joined(), blanks, images), question.is_true(pair)
  require now.follow(before, pair, lost)

  claim question.has_learned(now.joined(), blanks, images + [image])

  (earlier, later) = (before.joined(), now.joined())
  given = earlier.with_pair(pair)
  spans.covers_its_own(given, given)
  spans.covers_its_own(later, later)
  adding_keeps_what_is_made(given, now, before, pair, lost)
  adding_keeps_what_is_made(later, now, before, pair, lost)
  prove every made in later.pairs { question.is_true(made) } by {
    made_is_true(question, given, made)
  }

  prove every value in blanks { later.makes(Sides { value, source: [] }) } by {
    spans.made_by_larger(later, earlier, Sides { value, source: [] }, false)
  }

  prove every lane, value in images { later.makes(Sides { value, source: unit(lane) }) } by {
    spans.made_by_larger(later, earlier, Sides { value, source: unit(lane) }, false)
  }
}

// Taking away slides of the seeds' pairs empties the source. What's left of the value then stands
// for the blank row, and taking away slides of the blanks empties that.
pub proof fn true_pair_is_made(
  question: Question,
  span: Span,
  blanks: [List<Int>],
  images: [List<Int>],
  made: Sides,
) {
  spec prime = span.prime

  require is_prime_number(prime),
    question.has_learned(span, blanks, images),
    images.size == span.lanes
  require question.is_true(made),
    are_remainders(made.value, prime),
    are_remainders(made.source, prime)
  decreases (length(made.source), length(made.value))

  claim span.makes(made)

  (frame, has_source) = (question.frame, length(made.source) > 0)
  if not has_source and length(made.value) <= frame.width {
    heights.height_is_length(frame, made.source, 0)
    heights.height_is_length(frame, made.value, 0)
    heights.only_blank_is_flat(frame, row_of(frame, made.source))
    rows.blank_stays(question.rule, frame.width, question.generations)
    spans.makes_nothing(span, made)
    return
  }

  list = if has_source { made.source } else { made.value }
  lane = rem(length(list) - 1, span.lanes)
  known = if has_source {
    Sides { value: images[lane], source: unit(lane) }
  } else {
    Sides { value: blanks[lane], source: [] }
  }

  ending = if has_source { known.source } else { known.value }
  (slide, factor) = (length(list) - ending.size, list[length(list) - 1])
  leaders.same_lane(length(list), ending.size, span.lanes)

  rest = made.plus(-factor, known, slide, prime)
  spans.plus_is_sum(made, -factor, known, slide, prime)
  made_is_true(question, span, known)
  sum_is_true(question, rest, made, -factor, known, slide)
  lists.last_item_cancels(list, ending, prime)
  prove has_source or length(rest.source) == 0
  true_pair_is_made(question, span, blanks, images, rest)
  spans.makes_sum(span, made, rest, factor, known, slide)
}
