// Leaders end in different lanes, so their slides can't cancel each other's last coordinates.
// That's why no shorter value than a lane's leader can be made.

import ../../meaning { are_remainders, is_prime_number, rem }
import ../../proofs/lists { length }
import ../../proofs/primality
import ../../proofs/sums
import ./leaders { last_lane }
import ./spans { Place, Recipe, Sides, Span, Term, adds_up_to, total }

// Any pair that has a value is the only one that ends in its lane.
pub spec fn is_in_echelon(span: Span) -> Bool {
  every a in span.pairs {
    are_remainders(a.value, span.prime)
      and length(a.value) == a.value.size
      and every b in span.pairs {
        a == b
          or a.value.size == 0
          or b.value.size == 0
          or last_lane(a.value.size, span.lanes) != last_lane(b.value.size, span.lanes)
      }
  }
}

spec fn reach(term: Term) -> Int {
  if term.pair.value.size == 0 { 0 } else { term.pair.value.size + term.slide }
}

spec fn furthest_reach(terms: [Term]) -> Int {
  decreases terms.size
  claim every term in terms { reach(term) <= result }

  last = terms.last() else return 0
  max(furthest_reach(terms[..terms.size - 1]), reach(last))
}

spec fn up_to(terms: [Term], size: Int) -> [Term] { terms.filter(term => reach(term) <= size) }

spec fn weight_at(terms: [Term], size: Int) -> Int {
  terms.sum(term => if reach(term) == size { term.factor } else { 0 })
}

proof fn like_terms_add(terms: [Term], top: Term, place: Place) {
  spec size = reach(top)

  require every term in terms {
    reach(term) != size or term.pair == top.pair and term.slide == top.slide
  }

  decreases terms.size

  claim total(up_to(terms, size), place)
    == total(up_to(terms, size - 1), place)
      + weight_at(terms, size) * top.pair.item(place.back(top.slide))

  if terms.size > 0 { like_terms_add(terms[..terms.size - 1], top, place) }
}

proof fn nothing_beyond(terms: [Term], size: Int, at: Int) {
  require size <= at
  decreases terms.size
  claim total(up_to(terms, size), Place { is_source: false, at }) == 0

  if terms.size > 0 { nothing_beyond(terms[..terms.size - 1], size, at) }
}

// The terms that reach furthest add up to nothing, unless they show in the value.
proof fn furthest_terms_cancel(span: Span, terms: [Term], made: Sides, top: Term) {
  spec prime = span.prime
  spec size = reach(top)

  require is_prime_number(prime), is_in_echelon(span), span.allows(terms), terms.has(top)
  require size > length(made.value), adds_up_to(up_to(terms, size), made, prime)

  claim adds_up_to(up_to(terms, size - 1), made, prime)

  prove every term in terms {
    reach(term) != size or term.pair == top.pair and term.slide == top.slide
  } by {
    sums.multiples_add(top.slide, -1, term.slide, span.lanes)
    leaders.same_lane(term.pair.value.size, top.pair.value.size, span.lanes)
  }

  (end, weight) = (Place { is_source: false, at: size - 1 }, weight_at(terms, size))
  like_terms_add(terms, top, end)
  nothing_beyond(terms, size - 1, size - 1)
  spans.total_at(up_to(terms, size), made, prime, end)
  primality.product_isnt_zero(weight, top.pair.item(end.back(top.slide)), prime)
  prove rem(weight, prime) == 0
  prove every place: Place {
    rem(total(up_to(terms, size - 1), place) - made.item(place), prime) == 0
  } by {
    like_terms_add(terms, top, place)
    spans.total_at(up_to(terms, size), made, prime, place)
  }
}

proof fn longer_terms_cancel(span: Span, terms: [Term], made: Sides, size: Int) {
  require is_prime_number(span.prime), is_in_echelon(span), span.allows(terms)
  require size >= length(made.value), adds_up_to(terms, made, span.prime)
  decreases furthest_reach(terms) - size
  claim adds_up_to(up_to(terms, size), made, span.prime)

  if size >= furthest_reach(terms) {
    prove up_to(terms, size) == terms
    return
  }

  longer_terms_cancel(span, terms, made, size + 1)
  if terms.find_where(term => reach(term) == size + 1) is some(at) {
    furthest_terms_cancel(span, terms, made, terms[at])
  } else {
    prove up_to(terms, size) == up_to(terms, size + 1)
  }
}

pub spec fn has_leader_for(span: Span, size: Int) -> Bool {
  any pair in span.pairs {
    0 < pair.value.size <= size
      and last_lane(pair.value.size, span.lanes) == last_lane(size, span.lanes)
  }
}

proof fn last_coordinate_has_a_term(span: Span, terms: [Term], made: Sides) {
  spec size = length(made.value)

  require is_prime_number(span.prime), is_in_echelon(span), span.allows(terms)
  require size > 0, are_remainders(made.value, span.prime), adds_up_to(terms, made, span.prime)

  claim has_leader_for(span, size)

  if terms.find_where(term => reach(term) == size) is some(at) {
    leaders.same_lane(size, terms[at].pair.value.size, span.lanes)
  } else {
    longer_terms_cancel(span, terms, made, size)
    nothing_beyond(terms, size - 1, size - 1)
    spans.total_at(up_to(terms, size), made, span.prime, Place { is_source: false, at: size - 1 })
  }
}

pub proof fn made_value_has_a_leader(span: Span, made: Sides) {
  require is_prime_number(span.prime), is_in_echelon(span), span.makes(made)
  require length(made.value) > 0, are_remainders(made.value, span.prime)
  claim has_leader_for(span, length(made.value))

  prove every recipe: Recipe {
    if span.allows(recipe.terms) and adds_up_to(recipe.terms, made, span.prime) {
      has_leader_for(span, length(made.value))
    }
  } by {
    last_coordinate_has_a_term(span, recipe.terms, made)
  }
}

// A pair with no value is made from the others that have none. `lost` has those, flipped.
pub proof fn lost_source_is_made(span: Span, lost: Span, made: Sides) {
  require is_prime_number(span.prime), is_in_echelon(span), span.makes(made), made.value.size == 0
  require lost.lanes == span.lanes, lost.prime == span.prime
  require every pair in span.pairs { pair.value.size > 0 or lost.pairs.has(pair.flipped()) }
  claim lost.makes(made.flipped())

  prove every recipe: Recipe {
    if span.allows(recipe.terms) and adds_up_to(recipe.terms, made, span.prime) {
      lost.makes(made.flipped())
    }
  } by {
    longer_terms_cancel(span, recipe.terms, made, 0)
    prove every term in up_to(recipe.terms, 0) { lost.makes(term.pair.flipped()) } by {
      spans.makes_its_own(lost, term.pair.flipped())
    }

    spans.makes_total(lost, up_to(recipe.terms, 0), made, true)
  }
}
