// Arithmetic on polynomials. Each is a list of its coefficients, from the lowest.

import ./field { Element, dot, element, one, zero }

// Returns the derivative, with a zero on top so that it's as long as the polynomial.
pub fn derivative(polynomial: [Element]) -> List<Element> {
  var terms = List.filled(polynomial.size, zero)
  for k in 1..polynomial.size { terms[k - 1] = polynomial[k].times(element(k)) }
  terms
}

// Turns f(x) into f(x + amount), which lowers each root by that amount.
pub fn shift(edit polynomial: [Element], amount: Element) {
  // Each pass only reads what the pass before it wrote, so its products can overlap.
  for start in reverse 0..polynomial.size - 1 {
    for k in start..polynomial.size - 1 {
      polynomial[k] = polynomial[k].plus(polynomial[k + 1].times(amount))
    }
  }
}

// Divides by x - root.
pub fn remove_root(edit polynomial: List<Element>, root: Element) {
  var carry = zero
  for edit term in reverse polynomial { (term, carry) = (carry, term.plus(carry.times(root))) }
  if carry != zero { panic("a number that was taken for a root isn't one") }
  _ = polynomial.pop()
}

// Whether a monic polynomial has as many different roots as its degree. That's so exactly when it
// divides x^prime - x, which has each number as a root once.
pub fn has_all_its_roots(monic: [Element]) -> Bool {
  require monic.size >= 2

  x = remainder([zero, one], monic)
  var power = x
  for bit in reverse 0..u64(field.prime).bit_width() - 1 {
    var next = square(power)
    if (field.prime >> bit) & 1 == 1 { next.insert(0, zero) }
    power = remainder(next, monic)
  }

  power == x
}

fn square(polynomial: [Element]) -> List<Element> {
  require not polynomial.is_empty()

  degree = polynomial.size - 1
  mirrored = polynomial.reversed()
  List.filled_by(2 * degree + 1, k => {
    low = max(k - degree, 0)
    end = min(k, degree) + 1
    dot(polynomial[low..end], mirrored[degree - k + low..degree - k + end])
  })
}

// The result has one term fewer than the divisor, even if the top ones are zero.
fn remainder(take terms: List<Element>, monic: [Element]) -> List<Element> {
  require monic.size >= 2

  degree = monic.size - 1
  mirrored = monic.reversed()
  terms.grow_to(degree + 1, zero)

  // This is long division, by columns. It leaves the quotient in the terms from `degree` up.
  for k in reverse 0..terms.size {
    low = max(k - degree + 1, 0)
    end = min(k + 1, terms.size - degree)
    quotient = terms[degree + low..degree + end]
    subtracted = dot(quotient, mirrored[degree - k + low..degree - k + end])
    terms[k] = terms[k].minus(subtracted)
  }

  terms.truncate(degree)
  terms
}
