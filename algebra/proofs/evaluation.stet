// The laws of polynomials modulo the prime.

part of evaluation

// Whether c is u * a + v * b.
pub spec fn is_combination(c: [Int], u: Int, a: [Int], v: Int, b: [Int]) -> Bool {
  every k in 0..max(c.size, max(a.size, b.size)) {
    mod(term_of(c, k)) == mod(u * term_of(a, k) + v * term_of(b, k))
  }
}

pub spec fn higher_terms(terms: [Int]) -> [Int] { terms[min(1, terms.size)..] }

pub proof fn value_of_combination(c: [Int], u: Int, a: [Int], v: Int, b: [Int], x: Int) {
  require is_combination(c, u, a, v, b)
  decreases c.size + a.size + b.size
  claim mod(value_at(c, x)) == mod(u * value_at(a, x) + v * value_at(b, x))

  if c.size + a.size + b.size > 0 {
    (c1, a1, b1) = (higher_terms(c), higher_terms(a), higher_terms(b))
    prove is_combination(c1, u, a1, v, b1) by { higher_combination(c, u, a, v, b) }
    value_of_combination(c1, u, a1, v, b1, x)
    lowest_term_apart(c, x)
    higher = u * value_at(a1, x) + v * value_at(b1, x)
    modular.substitute(term_of(c, 0), x, value_at(c1, x), higher)
    modular.substitute(x * higher, 1, term_of(c, 0), u * term_of(a, 0) + v * term_of(b, 0))
  }
}

proof fn higher_combination(c: [Int], u: Int, a: [Int], v: Int, b: [Int]) {
  require is_combination(c, u, a, v, b)

  spec (c1, a1, b1) = (higher_terms(c), higher_terms(a), higher_terms(b))
  claim every k in 0..max(c1.size, max(a1.size, b1.size)) {
    mod(term_of(c1, k)) == mod(u * term_of(a1, k) + v * term_of(b1, k))
  }
}

pub proof fn lowest_term_apart(terms: [Int], x: Int) {
  claim value_at(terms, x) == term_of(terms, 0) + x * value_at(higher_terms(terms), x)
}

pub proof fn value_of_joined(low: [Int], high: [Int], x: Int) {
  decreases low.size
  claim value_at(low + high, x) == value_at(low, x) + x.power(low.size) * value_at(high, x)

  if low.size > 0 { value_of_joined(low[1..], high, x) }
}

pub proof fn value_at_same_point(terms: [Int], x: Int, y: Int) {
  require mod(x) == mod(y)
  decreases terms.size
  claim mod(value_at(terms, x)) == mod(value_at(terms, y))

  if terms.size > 0 {
    value_at_same_point(terms[1..], x, y)
    modular.substitute(terms[0], x, value_at(terms[1..], x), value_at(terms[1..], y))
    modular.substitute(terms[0], value_at(terms[1..], y), x, y)
  }
}

// A product's term only needs the pairs where both polynomials have one.
pub proof fn product_window(a: [Int], b: [Int], k: Int, start: Int, end: Int) {
  require 0 <= start <= max(k - b.size + 1, 0), min(a.size, k + 1) <= end
  claim product_term(a, b, k) == convolved(a, b, k, start, end)
}

pub proof fn first_factor_apart(a: [Int], b: [Int], k: Int, end: Int) {
  require end >= 1
  decreases end
  claim convolved(a, b, k, 0, end)
    == term_of(a, 0) * term_of(b, k) + convolved(higher_terms(a), b, k - 1, 0, end - 1)

  if end > 1 { first_factor_apart(a, b, k, end - 1) }
}

pub spec fn product_terms(a: [Int], b: [Int], count: Int) -> [Int] {
  range_list(0, count).map(k => product_term(a, b, k))
}

pub proof fn value_of_product(c: [Int], a: [Int], b: [Int], x: Int) {
  require c.size >= a.size + b.size - 1
  require every k in 0..c.size { mod(c[k]) == mod(product_term(a, b, k)) }
  decreases a.size
  claim mod(value_at(c, x)) == mod(value_at(a, x) * value_at(b, x))

  if a.is_empty() {
    value_of_combination(c, 0, [], 0, [], x)
  } else if c.size > 0 {
    rest = product_terms(a[1..], b, c.size - 1)
    value_of_product(rest, a[1..], b, x)
    prove every k in 0..c.size {
      mod(term_of(c, k)) == mod(a[0] * term_of(b, k) + 1 * term_of([0] + rest, k))
    } by {
      first_factor_apart(a, b, k, a.size)
      product_window(a[1..], b, -1, 0, 0)
    }

    value_of_combination(c, a[0], b, 1, [0] + rest, x)
    modular.substitute(
      a[0] * value_at(b, x),
      x,
      value_at(rest, x),
      value_at(a[1..], x) * value_at(b, x),
    )
  }
}

// Dividing by x - point leaves this, and a remainder of the value at that point.
spec fn quotient(terms: [Int], point: Int) -> [Int] {
  claim result.size == max(terms.size - 1, 0)

  if terms.size <= 1 { [] } else { [value_at(terms[1..], point)] + quotient(terms[1..], point) }
}

proof fn division_by_factor(terms: [Int], point: Int, x: Int) {
  decreases terms.size
  claim value_at(terms, x)
    == value_at(terms, point) + (x - point) * value_at(quotient(terms, point), x)

  if terms.size > 1 { division_by_factor(terms[1..], point, x) }
}

pub spec fn is_zero(terms: [Int]) -> Bool {
  every term in terms { mod(term) == 0 }
}

proof fn zero_quotient(terms: [Int], point: Int) {
  require is_root(terms, point), is_zero(quotient(terms, point))
  decreases terms.size
  claim is_zero(terms)

  if terms.size > 1 { zero_quotient(terms[1..], point) }
}

pub proof fn too_many_roots(terms: [Int], points: [Int]) {
  require is_distinct(points), points.size >= terms.size
  require every x in points { 0 <= x < field.prime and is_root(terms, x) }
  decreases terms.size
  claim is_zero(terms)

  if terms.size > 0 {
    (others, last) = (points[..points.size - 1], points[points.size - 1])
    prove every x in others { is_root(quotient(terms, last), x) } by {
      division_by_factor(terms, last, x)
      primality.no_zero_divisors(x - last, value_at(quotient(terms, last), x))
    }

    too_many_roots(quotient(terms, last), others)
    zero_quotient(terms, last)
  }
}

// Two polynomials of n terms are the same if they agree at n points.
pub proof fn same_terms(a: [Int], b: [Int], points: [Int]) {
  require a.size == b.size, is_distinct(points), points.size >= a.size
  require every x in points {
    0 <= x < field.prime and mod(value_at(a, x)) == mod(value_at(b, x))
  }

  claim every k in 0..a.size { mod(a[k]) == mod(b[k]) }

  difference = range_list(0, a.size).map(k => term_of(a, k) - term_of(b, k))
  prove every x in points { is_root(difference, x) } by {
    value_of_combination(difference, 1, a, -1, b, x)
  }

  too_many_roots(difference, points)
}

// A dot product with a mirrored polynomial gives a term of a product.
pub proof fn products_convolve(
  left: [Element],
  right: [Element],
  a: [Int],
  b: [Int],
  k: Int,
  start: Int,
  count: Int,
) {
  require 0 <= count <= left.size, left.size == right.size
  require every i in 0..left.size {
    left[i].number() == term_of(a, start + i) and right[i].number() == term_of(b, k - start - i)
  }

  decreases count
  claim field.products(left, right, count) == convolved(a, b, k, start, start + count)

  if count > 0 { products_convolve(left, right, a, b, k, start, count - 1) }
}

pub proof fn value_of_multiple(c: [Int], factor: Int, a: [Int], x: Int) {
  require c.size == a.size, every k in 0..c.size { c[k] == modular.multiply_mod(a[k], factor) }
  claim mod(value_at(c, x)) == mod(factor * value_at(a, x))

  value_of_combination(c, factor, a, 0, [], x)
}

pub proof fn lowest_factor_apart(a: [Int], b: [Int], k: Int) {
  claim product_term(a, b, k)
    == term_of(a, 0) * term_of(b, k) + product_term(higher_terms(a), b, k - 1)
  claim product_term(a, b, -1) == 0
}

// Whether c is u * a + v * b, as far as the kth term.
pub spec fn combines_to(k: Int, c: [Int], u: Int, a: [Int], v: Int, b: [Int]) -> Bool {
  every i in 0..k + 1 {
    mod(term_of(c, i)) == mod(u * term_of(a, i) + v * term_of(b, i))
  }
}

// A product is linear in each factor.
pub proof fn product_of_combination(
  k: Int,
  c: [Int],
  u: Int,
  a: [Int],
  v: Int,
  b: [Int],
  other: [Int],
) {
  require k >= 0, combines_to(k, c, u, a, v, b)
  claim mod(product_term(c, other, k))
    == mod(u * product_term(a, other, k) + v * product_term(b, other, k))
  claim mod(product_term(other, c, k))
    == mod(u * product_term(other, a, k) + v * product_term(other, b, k))

  first_factor_combines(k, c, u, a, v, b, other, k + 1)
  second_factor_combines(k, c, u, a, v, b, other, other.size)
  product_window(c, other, k, 0, k + 1)
}

proof fn first_factor_combines(
  k: Int,
  c: [Int],
  u: Int,
  a: [Int],
  v: Int,
  b: [Int],
  other: [Int],
  end: Int,
) {
  require combines_to(k, c, u, a, v, b), 0 <= end <= k + 1
  decreases end
  claim mod(convolved(c, other, k, 0, end))
    == mod(u * convolved(a, other, k, 0, end) + v * convolved(b, other, k, 0, end))

  if end > 0 {
    i = end - 1
    first_factor_combines(k, c, u, a, v, b, other, i)
    modular.add_multiples(
      convolved(c, other, k, 0, i),
      u * convolved(a, other, k, 0, i) + v * convolved(b, other, k, 0, i),
      term_of(other, k - i),
      term_of(c, i),
      u * term_of(a, i) + v * term_of(b, i),
    )
  }
}

proof fn second_factor_combines(
  k: Int,
  c: [Int],
  u: Int,
  a: [Int],
  v: Int,
  b: [Int],
  other: [Int],
  end: Int,
) {
  require combines_to(k, c, u, a, v, b), 0 <= end
  decreases end
  claim mod(convolved(other, c, k, 0, end))
    == mod(u * convolved(other, a, k, 0, end) + v * convolved(other, b, k, 0, end))

  if end > 0 {
    i = end - 1
    second_factor_combines(k, c, u, a, v, b, other, i)
    modular.add_multiples(
      convolved(other, c, k, 0, i),
      u * convolved(other, a, k, 0, i) + v * convolved(other, b, k, 0, i),
      term_of(other, i),
      term_of(c, k - i),
      u * term_of(a, k - i) + v * term_of(b, k - i),
    )
  }
}

pub spec fn is_product_to(k: Int, c: [Int], a: [Int], b: [Int]) -> Bool {
  every i in 0..k + 1 { mod(term_of(c, i)) == mod(product_term(a, b, i)) }
}

pub proof fn products_associate(k: Int, a: [Int], b: [Int], c: [Int], ab: [Int], bc: [Int]) {
  require k >= -1, is_product_to(k, ab, a, b), is_product_to(k, bc, b, c)
  decreases k + 1
  claim mod(product_term(ab, c, k)) == mod(product_term(a, bc, k))

  lowest_factor_apart(a, bc, k)
  if k >= 0 {
    (lowest, rest) = (term_of(a, 0), product_terms(higher_terms(a), b, k))
    products_associate(k - 1, higher_terms(a), b, c, rest, bc)
    prove every i in 0..k + 1 {
      mod(term_of(ab, i)) == mod(lowest * term_of(b, i) + 1 * term_of([0] + rest, i))
    } by {
      lowest_factor_apart(a, b, i)
      lowest_factor_apart(higher_terms(a), b, 0)
    }

    product_of_combination(k, ab, lowest, b, 1, [0] + rest, c)
    lowest_factor_apart([0] + rest, c, k)
    modular.add_multiples(
      product_term(rest, c, k - 1),
      product_term(higher_terms(a), bc, k - 1),
      lowest,
      product_term(b, c, k),
      term_of(bc, k),
    )
  }
}

// Multiplying by 1 changes nothing.
pub proof fn product_with_one(k: Int, b: [Int]) { claim product_term([1], b, k) == term_of(b, k) }
