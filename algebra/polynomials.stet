// Arithmetic on polynomials. Each is a list of its coefficients, from the lowest.

part proofs/polynomials

import ./evaluation { convolved, is_root, numbers_of, product_term, roots_of, term_of, value_at }
import ./field { Element, dot, element, one, prime, zero }
import ./modular { add_mod, mod, multiply_mod, subtract_mod }
import ./primality

// Returns the derivative, with a zero on top so that it's as long as the polynomial.
pub fn derivative(polynomial: [Element]) -> List<Element> {
  claim result.size == polynomial.size

  var terms = List.filled(polynomial.size, zero)
  for k in 1..polynomial.size { terms[k - 1] = polynomial[k].times(element(k)) }
  terms
}

// Turns f(x) into f(x + amount), which lowers each root by that amount.
pub fn shift(edit polynomial: [Element], amount: Element) {
  require polynomial.size > 0

  claim polynomial[polynomial.size - 1] == (old polynomial)[polynomial.size - 1]
  claim is_shifted(polynomial, old polynomial, amount)

  // Each pass only reads what the pass before it wrote, so its products can overlap.
  proof constant_is_shifted(polynomial[polynomial.size - 1..], amount)
  for start in reverse 0..polynomial.size - 1 {
    invariant polynomial[..start] == (old polynomial)[..start]

    spec before = polynomial
    for k in start..polynomial.size - 1 {
      polynomial[k] = polynomial[k].plus(polynomial[k + 1].times(amount))
    }

    proof one_more_pass(polynomial, before, old polynomial, start, amount)
  }
}

pub spec fn is_shifted(polynomial: [Element], before: [Element], amount: Element) -> Bool {
  opaque

  every x in 0..prime {
    mod(value_at(numbers_of(polynomial), x))
      == mod(value_at(numbers_of(before), x + amount.number()))
  }
}

// Divides by x - root.
pub fn remove_root(edit polynomial: List<Element>, root: Element) {
  proved require polynomial.last() == one
  claim polynomial.size == (old polynomial).size - 1 and polynomial.size > 0
  claim polynomial.last() == one
  claim every x in 0..prime {
    is_root(numbers_of(old polynomial), x)
      == (x == root.number() or is_root(numbers_of(polynomial), x))
  } by {
    roots_of_quotient(polynomial, old polynomial, root, x)
  }

  proof field.constants()
  var carry = zero
  for k, edit term in reverse polynomial {
    invariant carry.number() == mod(value_at(numbers_of(old polynomial)[k..], root.number()))
    invariant every i in k..polynomial.size {
      polynomial[i].number() == mod(value_at(numbers_of(old polynomial)[i + 1..], root.number()))
    }

    proof horner_step(old polynomial, k, root.number())
    (term, carry) = (carry, term.plus(carry.times(root)))
  }

  if carry != zero { panic("a number that was taken for a root isn't one") }
  proof field.same_element(polynomial[polynomial.size - 2], one)
  _ = polynomial.pop()
}

const prime_bits = u64(prime).bit_width()

// Whether a monic polynomial has as many different roots as its degree. That's so exactly when it
// divides x^prime - x, which has each number as a root once.
pub fn has_all_its_roots(monic: [Element]) -> Bool {
  require monic.size >= 2

  proved require monic[monic.size - 1] == one
  claim if roots_of(numbers_of(monic)).size >= monic.size - 1 { result }

  x = remainder([zero, one], monic)
  proof first_power(x, monic)
  var power = x
  for bit in reverse 0..prime_bits - 1 {
    spec before = power
    var next = square(power)
    spec squared = next
    if (prime >> bit) & 1 == 1 { next.insert(0, zero) }
    spec unreduced = next
    power = remainder(next, monic)
    proof next_power(power, unreduced, squared, before, monic, bit)
  }

  proof last_power(power, x, monic)
  power == x
}

fn square(polynomial: [Element]) -> List<Element> {
  require not polynomial.is_empty()

  claim is_square(result, polynomial)

  mirrored = polynomial.reversed()
  List.filled_by(2 * polynomial.size - 1, k => term_of_product(polynomial, mirrored, k))
}

// Returns the kth term of a product. The second polynomial is listed from its highest term.
inline fn term_of_product(terms: [Element], mirrored: [Element], k: Size) -> Element {
  require mirrored.size > 0, k < terms.size + mirrored.size

  spec a = numbers_of(terms)
  spec b = numbers_of(mirrored.reversed())
  claim result.number() == mod(product_term(a, b, k))

  degree = mirrored.size - 1
  (low, end) = (max(k - degree, 0), min(k + 1, terms.size))
  (left, right) = (terms[low..end], mirrored[degree - k + low..degree - k + end])
  proof evaluation.products_convolve(left, right, a, b, k, low, end - low)
  proof evaluation.product_window(a, b, k, low, end)
  dot(left, right)
}

// The result has one term fewer than the divisor, even if the top ones are zero.
fn remainder(take terms: List<Element>, monic: [Element]) -> List<Element> {
  require monic.size >= 2

  proved require monic[monic.size - 1] == one
  claim result.size == monic.size - 1 and agree_at_roots(result, terms, monic)

  degree = monic.size - 1
  mirrored = monic[..degree].reversed()
  spec given = terms
  terms.grow_to(degree + 1, zero)
  spec dividend = terms

  // This is long division, by columns. It leaves the quotient in the terms from `degree` up.
  for k in reverse 0..terms.size {
    spec before = terms
    prove mirrored.reversed() == monic[..degree]
    terms[k] = terms[k].minus(term_of_product(terms[degree..], mirrored, k))
    proof one_more_column(terms, before, dividend, monic[..degree], k)
  }

  proof division_is_done(terms, dividend, given, monic)
  terms.truncate(degree)
  terms
}
