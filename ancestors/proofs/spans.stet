// What can be made from some pairs, by sliding them along their lanes, scaling them and adding up.

import ../../meaning { item_at, rem }
import ../../proofs/lists { is_sum, length, plus_slid }
import ../../proofs/sums
import ../echelon { Pair }

// A Pair without code's limits on its size.
pub spec data Sides { value: List<Int>, source: List<Int> }

pub spec fn sides(pair: Pair) -> Sides { Sides { value: pair.value, source: pair.source } }

pub spec fn Sides.flipped(self) -> Sides { Sides { value: @source, source: @value } }

pub spec fn Sides.item(self, place: Place) -> Int {
  item_at(if place.is_source { @source } else { @value }, place.at)
}

pub spec fn Sides.plus(self, factor: Int, other: Sides, slide: Int, prime: Int) -> Sides {
  Sides {
    value: plus_slid(@value, factor, other.value, slide, prime),
    source: plus_slid(@source, factor, other.source, slide, prime),
  }
}

pub spec fn Sides.is_sum(self, a: Sides, factor: Int, b: Sides, slide: Int, prime: Int) -> Bool {
  is_sum(@value, a.value, factor, b.value, slide, prime)
    and is_sum(@source, a.source, factor, b.source, slide, prime)
}

pub spec data Place { is_source: Bool, at: Int }

pub spec fn Place.back(self, slide: Int) -> Place { Place { ..self, at: @at - slide } }

// One of the pairs, slid and scaled.
pub spec data Term { pair: Sides, slide: Int, factor: Int }
pub spec data Recipe { terms: List<Term> }

pub spec fn total(terms: [Term], place: Place) -> Int {
  terms.sum(term => term.factor * term.pair.item(place.back(term.slide)))
}

pub spec fn adds_up_to(terms: [Term], made: Sides, prime: Int) -> Bool {
  opaque

  every place: Place { rem(total(terms, place) - made.item(place), prime) == 0 }
}

pub spec fn is_whole_turns(slide: Int, lanes: Int) -> Bool { slide >= 0 and rem(slide, lanes) == 0 }

pub spec data Span { pairs: List<Sides>, lanes: Int, prime: Int } where lanes >= 1 and prime >= 2

pub spec fn Span.with_pair(self, pair: Sides) -> Span { Span { ..self, pairs: @pairs + [pair] } }

pub spec fn Span.allows(self, terms: [Term]) -> Bool {
  every term in terms { @pairs.has(term.pair) and is_whole_turns(term.slide, @lanes) }
}

pub spec fn Span.makes(self, made: Sides) -> Bool {
  opaque

  any recipe: Recipe {
    @allows(recipe.terms) and adds_up_to(recipe.terms, made, @prime)
  }
}

pub spec fn Span.covers(self, other: Span) -> Bool {
  @lanes == other.lanes and @prime == other.prime and every pair in other.pairs { @makes(pair) }
}

pub proof fn total_at(terms: [Term], made: Sides, prime: Int, place: Place) {
  require adds_up_to(terms, made, prime)
  claim rem(total(terms, place) - made.item(place), prime) == 0
}

pub proof fn made_by(span: Span, recipe: Recipe, made: Sides) {
  require span.allows(recipe.terms)
  require every place: Place {
    rem(total(recipe.terms, place) - made.item(place), span.prime) == 0
  }

  claim span.makes(made)
}

pub proof fn makes_nothing(span: Span, made: Sides) {
  require length(made.value) == 0, length(made.source) == 0
  claim span.makes(made)
}

pub proof fn makes_its_own(span: Span, pair: Sides) {
  require span.pairs.has(pair)
  claim span.makes(pair)

  made_by(span, Recipe { terms: [Term { pair, slide: 0, factor: 1 }] }, pair)
}

pub proof fn sum_at(
  made: Sides,
  a: Sides,
  factor: Int,
  b: Sides,
  slide: Int,
  prime: Int,
  place: Place,
) {
  require prime > 0, slide >= 0, made.is_sum(a, factor, b, slide, prime)
  claim rem(a.item(place) + factor * b.item(place.back(slide)) - made.item(place), prime) == 0

  lists.sum_at(made.value, a.value, factor, b.value, slide, prime, place.at)
  lists.sum_at(made.source, a.source, factor, b.source, slide, prime, place.at)
}

pub proof fn plus_is_sum(a: Sides, factor: Int, b: Sides, slide: Int, prime: Int) {
  require prime > 0, slide >= 0

  spec made = a.plus(factor, b, slide, prime)
  claim made.is_sum(a, factor, b, slide, prime) and a.is_sum(made, -factor, b, slide, prime)

  lists.plus_slid_is_sum(a.value, factor, b.value, slide, prime)
}

spec fn moved(terms: [Term], factor: Int, slide: Int) -> [Term] {
  terms.map(term => Term { ..term, slide: term.slide + slide, factor: term.factor * factor })
}

proof fn total_of_moved(terms: [Term], factor: Int, slide: Int, place: Place) {
  decreases terms.size
  claim total(moved(terms, factor, slide), place) == factor * total(terms, place.back(slide))

  if terms.size > 0 {
    total_of_moved(terms[..terms.size - 1], factor, slide, place)
  }
}

proof fn recipes_add(
  span: Span,
  first: [Term],
  second: [Term],
  made: Sides,
  a: Sides,
  factor: Int,
  b: Sides,
  slide: Int,
) {
  spec prime = span.prime

  require span.allows(first),
    adds_up_to(first, a, prime),
    span.allows(second),
    adds_up_to(second, b, prime)
  require is_whole_turns(slide, span.lanes), made.is_sum(a, factor, b, slide, prime)

  claim span.makes(made)

  terms = first + moved(second, factor, slide)
  prove every term in second { is_whole_turns(term.slide + slide, span.lanes) }

  prove every place: Place { rem(total(terms, place) - made.item(place), prime) == 0 } by {
    from = place.back(slide)
    (x, y) = (total(first, place) - a.item(place), total(second, from) - b.item(from))
    total_of_moved(second, factor, slide, place)
    total_at(first, a, prime, place)
    total_at(second, b, prime, from)
    sums.multiples_add(
      x + factor * y,
      1,
      a.item(place) + factor * b.item(from) - made.item(place),
      prime,
    )
  }
}

pub proof fn makes_sum(span: Span, made: Sides, a: Sides, factor: Int, b: Sides, slide: Int) {
  require span.makes(a), span.makes(b), is_whole_turns(slide, span.lanes)
  require made.is_sum(a, factor, b, slide, span.prime)
  claim span.makes(made)

  prove every first: Recipe {
    every second: Recipe {
      if span.allows(first.terms)
          and adds_up_to(first.terms, a, span.prime)
          and span.allows(second.terms)
          and adds_up_to(second.terms, b, span.prime) {
        span.makes(made)
      }
    }
  } by {
    recipes_add(span, first.terms, second.terms, made, a, factor, b, slide)
  }
}

// What's left of a sum without its last term.
pub spec fn less_last(terms: [Term], made: Sides, prime: Int) -> Sides {
  require terms.size > 0

  last = terms[terms.size - 1]
  made.plus(-last.factor, last.pair, last.slide, prime)
}

pub proof fn peel_last(terms: [Term], made: Sides, prime: Int) {
  require prime > 0,
    terms.size > 0,
    terms[terms.size - 1].slide >= 0,
    adds_up_to(terms, made, prime)

  spec last = terms[terms.size - 1]
  spec front = terms[..terms.size - 1]
  spec rest = less_last(terms, made, prime)
  claim adds_up_to(front, rest, prime)
    and made.is_sum(rest, last.factor, last.pair, last.slide, prime)

  plus_is_sum(made, -last.factor, last.pair, last.slide, prime)
  prove every place: Place { rem(total(front, place) - rest.item(place), prime) == 0 } by {
    sum_at(rest, made, -last.factor, last.pair, last.slide, prime, place)
  }
}

pub proof fn empty_sum(made: Sides, prime: Int) {
  require prime > 0, adds_up_to([], made, prime)
  claim made.is_sum(Sides { value: [], source: [] }, 0, Sides { value: [], source: [] }, 0, prime)

  prove every at in 0..made.value.size { rem(-made.value[at], prime) == 0 } by {
    total_at([], made, prime, Place { is_source: false, at })
  }

  prove every at in 0..made.source.size { rem(-made.source[at], prime) == 0 } by {
    total_at([], made, prime, Place { is_source: true, at })
  }

  unfold is_sum(made.value, [], 0, [], 0, prime)
  unfold is_sum(made.source, [], 0, [], 0, prime)
}

pub spec fn Sides.turned(self, is_flipped: Bool) -> Sides {
  if is_flipped { @flipped() } else { self }
}

// A span that makes each of a sum's pairs makes the sum. So it does with all their sides swapped.
pub proof fn makes_total(span: Span, terms: [Term], made: Sides, is_flipped: Bool) {
  require adds_up_to(terms, made, span.prime)
  require every term in terms {
    span.makes(term.pair.turned(is_flipped)) and is_whole_turns(term.slide, span.lanes)
  }

  decreases terms.size
  claim span.makes(made.turned(is_flipped))

  if terms.size == 0 {
    empty_sum(made, span.prime)
    return
  }

  (last, rest) = (terms[terms.size - 1], less_last(terms, made, span.prime))
  peel_last(terms, made, span.prime)
  makes_total(span, terms[..terms.size - 1], rest, is_flipped)
  makes_sum(
    span,
    made.turned(is_flipped),
    rest.turned(is_flipped),
    last.factor,
    last.pair.turned(is_flipped),
    last.slide,
  )
}

pub proof fn made_by_larger(larger: Span, span: Span, made: Sides, is_flipped: Bool) {
  require larger.lanes == span.lanes, larger.prime == span.prime, span.makes(made)
  require every pair in span.pairs { larger.makes(pair.turned(is_flipped)) }
  claim larger.makes(made.turned(is_flipped))

  prove every recipe: Recipe {
    if span.allows(recipe.terms) and adds_up_to(recipe.terms, made, span.prime) {
      larger.makes(made.turned(is_flipped))
    }
  } by {
    makes_total(larger, recipe.terms, made, is_flipped)
  }
}

pub proof fn covering_passes_on(a: Span, b: Span, c: Span) {
  require a.covers(b), b.covers(c)
  claim a.covers(c)

  prove every pair in c.pairs { a.makes(pair) } by { made_by_larger(a, b, pair, false) }
}

pub proof fn covers_one_more(larger: Span, span: Span, pair: Sides) {
  claim larger.covers(span.with_pair(pair)) == (larger.covers(span) and larger.makes(pair))
}

pub proof fn covers_its_own(span: Span, part: Span) {
  require span.lanes == part.lanes, span.prime == part.prime
  require every pair in part.pairs { span.pairs.has(pair) }
  claim span.covers(part)

  prove every pair in part.pairs { span.makes(pair) } by { makes_its_own(span, pair) }
}
