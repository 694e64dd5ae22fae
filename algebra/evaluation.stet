// What the claims mean by a polynomial's value and its roots. None of this is ever run.
//
// A polynomial is a list of exact numbers, from its lowest coefficient.

part proofs/evaluation

import ./field { Element }
import ./modular { mod }
import ./primality

pub spec fn numbers_of(terms: [Element]) -> [Int] { terms.map(term => term.number()) }

pub spec fn value_at(terms: [Int], x: Int) -> Int {
  if terms.is_empty() { 0 } else { terms[0] + x * value_at(terms[1..], x) }
}

// Terms past either end are zero.
pub spec fn term_of(terms: [Int], k: Int) -> Int {
  if 0 <= k < terms.size { terms[k] } else { 0 }
}

// The sum of a[i] * b[k - i], for each i from `start` up to `end`.
pub spec fn convolved(a: [Int], b: [Int], k: Int, start: Int, end: Int) -> Int {
  decreases end - start

  if end <= start { return 0 }
  convolved(a, b, k, start, end - 1) + term_of(a, end - 1) * term_of(b, k - end + 1)
}

// The kth term of the product of two polynomials.
pub spec fn product_term(a: [Int], b: [Int], k: Int) -> Int { convolved(a, b, k, 0, a.size) }

pub spec fn is_root(terms: [Int], x: Int) -> Bool { mod(value_at(terms, x)) == 0 }

// Whether the polynomial has those roots and no others.
pub spec fn has_just_roots(terms: [Int], roots: [Int]) -> Bool {
  every x in 0..field.prime { is_root(terms, x) == roots.has(x) }
}

pub spec fn roots_of(terms: [Int]) -> [Int] {
  opaque

  claim is_distinct(result)
  claim every x in result { 0 <= x < field.prime and is_root(terms, x) }
  claim every x in 0..field.prime {
    if is_root(terms, x) { result.has(x) }
  }

  range_list(0, field.prime).filter(x => is_root(terms, x))
}

pub spec fn is_distinct(numbers: [Int]) -> Bool { numbers.all_distinct(number => number) }

// The product of x - root, over all the roots.
pub spec fn product_at(roots: [Int], x: Int) -> Int {
  last = roots.last() else return 1
  product_at(roots[..roots.size - 1], x) * (x - last)
}

pub proof fn product_vanishes_at_roots(roots: [Int], x: Int) {
  require 0 <= x < field.prime, every root in roots { 0 <= root < field.prime }
  claim (mod(product_at(roots, x)) == 0) == roots.has(x)

  if roots.last() is some(last) {
    product_vanishes_at_roots(roots[..roots.size - 1], x)
    primality.no_zero_divisors(product_at(roots[..roots.size - 1], x), x - last)
  }
}
