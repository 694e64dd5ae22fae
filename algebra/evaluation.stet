// What the claims mean by a polynomial's value and its roots. None of this is ever run.
//
// A polynomial is a list of exact numbers, from its lowest coefficient.

import ./field { Element }
import ./modular { mod }
import ./primality

pub spec fn numbers_of(terms: [Element]) -> [Int] { terms.map(term => term.number()) }

pub spec fn value_at(terms: [Int], x: Int) -> Int {
  if terms.is_empty() { 0 } else { terms[0] + x * value_at(terms[1..], x) }
}

pub spec fn is_root(terms: [Int], x: Int) -> Bool { mod(value_at(terms, x)) == 0 }

// Whether the polynomial has those roots and no others.
pub spec fn has_just_roots(terms: [Int], roots: [Int]) -> Bool {
  every x in 0..field.prime { is_root(terms, x) == roots.has(x) }
}

// The product of x - root, over all the roots.
pub spec fn product_at(roots: [Int], x: Int) -> Int {
  last = roots.last() else return 1
  product_at(roots[..roots.size - 1], x) * (x - last)
}

pub proof fn product_vanishes_at_roots(roots: [Int], x: Int) {
  require 0 <= x < field.prime, every root in roots { 0 <= root < field.prime }
  claim (mod(product_at(roots, x)) == 0) == roots.has(x)

  if roots.last() is some(last) {
    product_vanishes_at_roots(roots[..roots.size - 1], x)
    primality.no_zero_divisors(product_at(roots[..roots.size - 1], x), x - last)
    modular.same_difference(x, last)
  }
}
