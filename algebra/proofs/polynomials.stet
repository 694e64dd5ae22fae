// Why shifting and dividing polynomials do what they should to their roots.

part of polynomials

spec fn is_stepped(next: Element, term: Element, above: Element, amount: Element) -> Bool {
  next.number() == add_mod(term.number(), multiply_mod(above.number(), amount.number()))
}

proof fn constant_is_shifted(constant: [Element], amount: Element) {
  require constant.size == 1
  claim is_shifted(constant, constant, amount)
}

// A pass is a step of Horner's rule, with x + amount in place of x.
proof fn one_more_pass(
  terms: [Element],
  before: [Element],
  given: [Element],
  start: Int,
  amount: Element,
) {
  require terms.size == before.size == given.size, 0 <= start < terms.size - 1
  require before[start] == given[start], terms[terms.size - 1] == before[terms.size - 1]
  require is_shifted(before[start + 1..], given[start + 1..], amount)
  require every i in start..terms.size - 1 {
    is_stepped(terms[i], before[i], before[i + 1], amount)
  }

  claim is_shifted(terms[start..], given[start..], amount)

  (c, a, b) =
    (numbers_of(terms[start..]), numbers_of(before[start..]), numbers_of(before[start + 1..]))
  (whole, higher, d) = (numbers_of(given[start..]), numbers_of(given[start + 1..]), amount.number())
  prove every k in 0..c.size {
    mod(term_of(c, k)) == mod(1 * term_of(a, k) + d * term_of(b, k))
  } by {
    if k < c.size - 1 {
      prove is_stepped(terms[start + k], before[start + k], before[start + k + 1], amount)
    }
  }

  prove every x in 0..prime { mod(value_at(c, x)) == mod(value_at(whole, x + d)) } by {
    evaluation.value_of_combination(c, 1, a, d, b, x)
    modular.substitute(a[0], x + d, value_at(b, x), value_at(higher, x + d))
  }
}

pub proof fn horner_step(terms: [Element], k: Int, x: Int) {
  require 0 <= k < terms.size, mod(x) == x

  spec higher = value_at(numbers_of(terms)[k + 1..], x)
  claim mod(value_at(numbers_of(terms)[k..], x))
    == add_mod(terms[k].number(), multiply_mod(mod(higher), x))
  claim if k == terms.size - 1 {
    mod(value_at(numbers_of(terms)[k..], x)) == terms[k].number()
  }

  modular.product_of_remainders(higher, x)
}

proof fn roots_of_quotient(quotient: [Element], dividend: [Element], root: Element, x: Int) {
  spec (q, whole, r) = (numbers_of(quotient), numbers_of(dividend), root.number())

  require quotient.size == dividend.size - 1, is_root(whole, r), 0 <= x < prime
  require every i in 0..quotient.size { quotient[i].number() == mod(value_at(whole[i + 1..], r)) }

  claim is_root(whole, x) == (x == r or is_root(q, x))

  prove every k in 0..whole.size {
    mod(term_of(whole, k)) == mod(1 * term_of([0] + q, k) + -r * term_of(q, k))
  } by {
    (here, higher) = (value_at(whole[k..], r), value_at(whole[k + 1..], r))
    modular.substitute(here, -r, higher, term_of(q, k))
    modular.substitute(-r * term_of(q, k), 1, here, term_of([0] + q, k))
  }

  evaluation.value_of_combination(whole, 1, [0] + q, -r, q, x)
  primality.no_zero_divisors(x - r, value_at(q, x))
}

spec fn is_square(squared: [Element], terms: [Element]) -> Bool {
  squared.size == 2 * terms.size - 1 and every k in 0..squared.size {
    squared[k].number() == mod(product_term(numbers_of(terms), numbers_of(terms), k))
  }
}

spec fn agree_at_roots(a: [Element], b: [Element], monic: [Element]) -> Bool {
  every x in roots_of(numbers_of(monic)) {
    mod(value_at(numbers_of(a), x)) == mod(value_at(numbers_of(b), x))
  }
}

// Whether long division has done the columns from `start` up. `lower` is the divisor without its
// top.
spec fn is_divided_from(
  terms: [Element],
  dividend: [Element],
  lower: [Element],
  start: Int,
) -> Bool {
  terms.size == dividend.size and terms.size >= lower.size and every k in 0..terms.size {
    if k < start {
      terms[k] == dividend[k]
    } else {
      terms[k].number() == mod(
        dividend[k].number() - product_term(numbers_of(terms[lower.size..]), numbers_of(lower), k)
      )
    }
  }
}

proof fn only_higher_terms_matter(a: [Int], changed: [Int], b: [Int], k: Int, end: Int) {
  require a.size == changed.size, every i in 0..a.size { i <= k - b.size or a[i] == changed[i] }
  decreases end
  claim convolved(a, b, k, 0, end) == convolved(changed, b, k, 0, end)

  if end > 0 { only_higher_terms_matter(a, changed, b, k, end - 1) }
}

proof fn one_more_column(
  terms: [Element],
  before: [Element],
  dividend: [Element],
  lower: [Element],
  at: Int,
) {
  require 0 <= at < terms.size,
    terms.size == before.size,
    is_divided_from(before, dividend, lower, at + 1)

  spec (earlier, b) = (numbers_of(before[lower.size..]), numbers_of(lower))

  require every k in 0..terms.size { k == at or terms[k] == before[k] }
  require terms[at].number() == subtract_mod(before[at].number(), mod(product_term(earlier, b, at)))

  claim is_divided_from(terms, dividend, lower, at)

  q = numbers_of(terms[lower.size..])
  modular.difference_of_remainders(before[at].number(), product_term(earlier, b, at))
  prove every k in at..terms.size { product_term(q, b, k) == product_term(earlier, b, k) } by {
    only_higher_terms_matter(q, earlier, b, k, q.size)
  }
}

proof fn division_is_done(
  terms: [Element],
  dividend: [Element],
  given: [Element],
  monic: [Element],
) {
  spec degree = monic.size - 1

  require degree >= 1, monic[degree] == one, is_divided_from(terms, dividend, monic[..degree], 0)
  require given.size <= dividend.size,
    every k in 0..dividend.size { dividend[k] == (given.get(k) else zero) }

  claim agree_at_roots(terms[..degree], given, monic)

  field.constants()
  (left, q, b) =
    (numbers_of(terms[..degree]), numbers_of(terms[degree..]), numbers_of(monic[..degree]))
  product = evaluation.product_terms(q, b, terms.size)
  prove numbers_of(terms) == left + q and numbers_of(monic) == b + [1]
  prove every k in 0..terms.size {
    mod(term_of(numbers_of(terms), k))
      == mod(1 * term_of(numbers_of(given), k) + -1 * term_of(product, k))
  }

  prove every x in roots_of(numbers_of(monic)) {
    mod(value_at(left, x)) == mod(value_at(numbers_of(given), x))
  } by {
    evaluation.value_of_combination(numbers_of(terms), 1, numbers_of(given), -1, product, x)
    evaluation.value_of_product(product, q, b, x)
    evaluation.value_of_joined(left, q, x)
    evaluation.value_of_joined(b, [1], x)
    remainder_at_root(
      value_at(numbers_of(given), x),
      value_at(left, x),
      value_at(q, x),
      value_at(b, x),
      x.power(degree),
      value_at(product, x),
    )
  }
}

proof fn remainder_at_root(
  whole: Int,
  left: Int,
  quotient: Int,
  lower: Int,
  top: Int,
  product: Int,
) {
  require mod(left + top * quotient) == mod(whole - product), mod(product) == mod(quotient * lower)
  require mod(lower + top) == 0
  claim mod(left) == mod(whole)

  modular.substitute(left, quotient, lower + top, 0)
}

spec fn is_power_at_roots(terms: [Element], monic: [Element], exponent: Int) -> Bool {
  opaque

  every x in roots_of(numbers_of(monic)) {
    mod(value_at(numbers_of(terms), x)) == mod(x.power(exponent))
  }
}

proof fn first_power(terms: [Element], monic: [Element]) {
  require agree_at_roots(terms, [zero, one], monic)
  claim is_power_at_roots(terms, monic, 1)

  prove every x in roots_of(numbers_of(monic)) { value_at([0, 1], x) == x.power(1) }
}

proof fn next_power(
  power: [Element],
  unreduced: [Element],
  squared: [Element],
  before: [Element],
  monic: [Element],
  bit: Int,
) {
  require 0 <= bit < 60,
    is_power_at_roots(before, monic, prime >> (bit + 1)),
    is_square(squared, before)
  require unreduced == if (prime >> bit) & 1 == 1 { [zero] + squared } else { squared }
  require agree_at_roots(power, unreduced, monic)
  claim is_power_at_roots(power, monic, prime >> bit)

  (half, is_odd) = (prime >> (bit + 1), (prime >> bit) & 1 == 1)
  prove half >= 0 and prime >> bit == 2 * half + Int(is_odd)
  prove every x in roots_of(numbers_of(monic)) {
    mod(value_at(numbers_of(unreduced), x)) == mod(x.power(prime >> bit))
  } by {
    value = value_at(numbers_of(before), x)
    evaluation.value_of_product(numbers_of(squared), numbers_of(before), numbers_of(before), x)
    modular.product_of_remainders(value, value)
    modular.product_of_powers(x, half, half)
    if is_odd {
      prove numbers_of(unreduced) == [0] + numbers_of(squared)
      modular.substitute(0, x, value_at(numbers_of(squared), x), x.power(2 * half))
    }
  }
}

// By Fermat's theorem, x^prime and x agree at every root.
proof fn last_power(power: [Element], first: [Element], monic: [Element]) {
  require is_power_at_roots(power, monic, prime),
    is_power_at_roots(first, monic, 1),
    power.size == first.size

  spec roots = roots_of(numbers_of(monic))
  claim if roots.size >= power.size { power == first }

  if roots.size >= power.size {
    unfold is_power_at_roots(first, monic, 1)
    prove every x in roots {
      mod(value_at(numbers_of(power), x)) == mod(value_at(numbers_of(first), x))
    } by {
      primality.power_of_the_prime(x)
    }

    evaluation.same_terms(numbers_of(power), numbers_of(first), roots)
    prove every k in 0..power.size { power[k] == first[k] } by {
      field.same_element(power[k], first[k])
    }
  }
}
