// Finds which numbers were subtracted, from the power sums of some numbers less those of others.
//
// On such sums, Newton's identities give the first terms of a quotient. It's the polynomial whose
// roots were added, over the one whose roots were subtracted. Past its whole part, a quotient's
// terms follow a recurrence whose coefficients are the divisor's, as a fraction's digits repeat.

part proofs/signed_sums

import ./evaluation { has_just_roots, is_distinct, is_root, numbers_of, product_at, value_at }
import ./field { Element, dot, one, prime, zero }
import ./modular { mod, multiply_mod, subtract_mod }
import ./power_sums { are_signed_sums, quotient_term }
import ./primality

// Whether they're all below the prime, and none is subtracted twice, or added and subtracted.
pub spec fn are_apart(added: [Int], subtracted: [Int]) -> Bool {
  is_distinct(subtracted)
    and (every number in added { 0 <= number < prime })
    and every number in subtracted { 0 <= number < prime and not added.has(number) }
}

// Returns the monic polynomial whose roots are the numbers that were subtracted. `surplus` is how
// many more were added than subtracted. The answer means nothing unless the numbers are all
// different, and there are no more of them than there are sums.
pub fn divisor(sums: [Element], surplus: Int) -> List<Element> {
  require -sums.size <= surplus <= sums.size

  claim result.last() == one
  claim every added: List<Int> {
    every subtracted: List<Int> {
      if are_signed_sums(sums, added, subtracted)
          and are_apart(added, subtracted)
          and surplus == added.size - subtracted.size
          and added.size + subtracted.size <= sums.size {
        result.size == subtracted.size + 1 and has_just_roots(numbers_of(result), subtracted)
      }
    }
  }

  // The quotient is listed from its lowest term, so its fraction is the first `count`, backward.
  // With a negative surplus, the fraction starts with zeros that lie above the quotient's top.
  quotient = power_sums.polynomial(sums)
  count = sums.size - surplus
  shortest_recurrence(List.filled_by(count, i => term_at(quotient, count - 1 - i)))
}

// Returns the shortest monic polynomial whose dot product with every window on the terms is zero,
// by the Berlekamp-Massey algorithm.
fn shortest_recurrence(terms: [Element]) -> List<Element> {
  claim result.last() == one
  claim every added: List<Int> {
    every subtracted: List<Int> {
      if is_fraction(terms, added, subtracted)
          and are_apart(added, subtracted)
          and 2 * subtracted.size <= terms.size {
        result.size == subtracted.size + 1 and has_just_roots(numbers_of(result), subtracted)
      }
    }
  }

  proof field.constants()

  var recurrence: List<Element> = [one], corrector = List<Element>()
  for k in 0..terms.size {
    // The recurrence fits every window that ends before term k.
    invariant is_zero_before(recurrence, terms, k + 1 - recurrence.size)

    // The corrector gives zero for the first `degree - 1` windows, and one for the next.
    invariant is_corrector(corrector, terms, recurrence.size - 1)

    degree = recurrence.size - 1
    start = k - degree
    error = dot(recurrence, terms[start..k + 1])
    proof dot_is_window(recurrence, terms, start, recurrence.size)
    if error == zero { continue }

    // One of the two is raised, so that the corrector's one lines up with the error.
    (growth, offset) = (max(start + 1 - degree, 0), max(degree - 1 - start, 0))
    corrected = List.filled_by(
      recurrence.size + growth,
      i => term_at(recurrence, i - growth).minus(error.times(term_at(corrector, i - offset))),
    )
    proof error_is_cancelled(corrected, recurrence, corrector, terms, start, error)
    if growth > 0 {
      inverse = field.inverses([error])[0]
      corrector = recurrence.map(term => term.times(inverse))
      proof next_corrector(corrector, recurrence, terms, start, error, inverse)
    }

    recurrence = corrected
  }

  prove every added: List<Int> {
    every subtracted: List<Int> {
      if is_fraction(terms, added, subtracted)
          and are_apart(added, subtracted)
          and 2 * subtracted.size <= terms.size {
        recurrence.size == subtracted.size + 1
          and has_just_roots(numbers_of(recurrence), subtracted)
      }
    }
  } by {
    recurrence_is_the_divisor(recurrence, corrector, terms, added, subtracted)
  }

  recurrence
}

// A polynomial's terms past either end are zero.
inline fn term_at(polynomial: [Element], at: Int) -> Element { polynomial.get(at) else zero }
