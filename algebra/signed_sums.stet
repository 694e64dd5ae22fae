// Finds which numbers were subtracted, from the power sums of some numbers less those of others.
//
// On such sums, Newton's identities give the first terms of a quotient. It's the polynomial whose
// roots were added, over the one whose roots were subtracted. Past its whole part, a quotient's
// terms follow a recurrence whose coefficients are the divisor's, as a fraction's digits repeat.

import ./field { Element, dot, one, zero }
import ./power_sums

// Returns the monic polynomial whose roots are the numbers that were subtracted. `surplus` is how
// many more were added than subtracted. The answer means nothing unless the numbers are all
// different, and there are no more of them than there are sums.
pub fn divisor(sums: [Element], surplus: Int) -> List<Element> {
  require -sums.size <= surplus <= sums.size

  claim result.last() == one

  // This lists the terms from the last. With a negative surplus, the fraction starts with zeros.
  quotient = power_sums.polynomial(sums)
  count = sums.size - surplus
  shortest_recurrence(List.filled_by(count, i => term_at(quotient, count - 1 - i)))
}

// Returns the shortest monic polynomial whose dot product with every window on the terms is zero,
// by the Berlekamp-Massey algorithm.
fn shortest_recurrence(terms: [Element]) -> List<Element> {
  claim result.last() == one

  // The corrector's dot product is zero with the first `degree - 1` windows, and one with the next.
  var recurrence: List<Element> = [one], corrector = List<Element>()
  for k in 0..terms.size {
    invariant recurrence.last() == one and recurrence.size <= k + 1
    invariant recurrence.size + corrector.size <= k + 2

    degree = recurrence.size - 1
    start = k - degree
    error = dot(recurrence, terms[start..k + 1])
    if error == zero { continue }

    // One of the two is raised, so that the corrector's one lines up with the error.
    (growth, offset) = (max(start + 1 - degree, 0), max(degree - 1 - start, 0))
    corrected = List.filled_by(
      recurrence.size + growth,
      i => term_at(recurrence, i - growth).minus(error.times(term_at(corrector, i - offset))),
    )
    if growth > 0 {
      inverse = field.inverses([error])[0]
      corrector = recurrence.map(term => term.times(inverse))
    }

    recurrence = corrected
  }

  recurrence
}

// A polynomial's terms past either end are zero.
inline fn term_at(polynomial: [Element], at: Int) -> Element { polynomial.get(at) else zero }
