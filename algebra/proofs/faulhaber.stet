// Why the formula gives a run's power sums.

part of faulhaber

spec fn are_factorials(values: [Element], count: Int) -> Bool {
  0 < count <= values.size and values[0].number() == 1 and every n in 1..count {
    values[n].number() == multiply_mod(values[n - 1].number(), n)
  }
}

pub spec fn factorial(n: Int) -> Int {
  opaque

  claim mod(result) == result

  term_of(numbers_of(factorials.values), n)
}

pub spec fn inverse_factorial(n: Int) -> Int {
  opaque

  claim mod(result) == result

  term_of(numbers_of(factorials.inverses), n)
}

pub proof fn table_entries(n: Int) {
  require 0 <= n < factorial_count
  claim factorials.values[n].number() == factorial(n)
    and factorials.inverses[n].number() == inverse_factorial(n)
  claim mod(factorial(n) * inverse_factorial(n)) == 1
}

proof fn inverse_factorial_step(n: Int) {
  require 0 <= n < factorial_count
  claim if n == 0 {
    inverse_factorial(0) == 1
  } else {
    mod(n * inverse_factorial(n)) == mod(inverse_factorial(n - 1))
  }

  table_entries(n)
  if n > 0 {
    table_entries(n - 1)
    prove factorial(n) == multiply_mod(factorial(n - 1), n)
    unfold multiply_mod(factorial(n - 1), n)
    primality.cancel(n * inverse_factorial(n), inverse_factorial(n - 1), factorial(n - 1))
  }
}

proof fn half_is_right() { claim mod(2 * half.number()) == 1 }

// The terms of 2 sinh(x/2) / x in x^0, x^2 and so on.
spec fn sinh_terms() -> [Int] {
  opaque

  claim result.size == series_size
  claim every j in 0..series_size {
    result[j] == mod(half.number().power(2 * j) * inverse_factorial(2 * j + 1))
  }

  range_list(0, series_size)
    .map(j => mod(half.number().power(2 * j) * inverse_factorial(2 * j + 1)))
}

spec fn inverts_sinh(terms: [Element], count: Int) -> Bool {
  every j in 0..count {
    mod(convolved(numbers_of(terms), sinh_terms(), j, 0, j + 1)) == Int(j == 0)
  }
}

proof fn first_term_inverts(terms: [Element]) {
  require terms.size > 0, terms[0].number() == 1
  claim inverts_sinh(terms, 1) and sinh_terms()[0] == 1

  inverse_factorial_step(0)
  inverse_factorial_step(1)
}

proof fn only_lower_terms_matter(a: [Int], changed: [Int], b: [Int], k: Int, end: Int) {
  require every i in 0..end { term_of(a, i) == term_of(changed, i) }
  decreases end
  claim convolved(a, b, k, 0, end) == convolved(changed, b, k, 0, end)

  if end > 0 { only_lower_terms_matter(a, changed, b, k, end - 1) }
}

proof fn next_term_inverts(terms: [Element], before: [Element], j: Int) {
  require 0 < j < terms.size, terms.size == before.size, inverts_sinh(before, j)

  spec lower = convolved(numbers_of(before), sinh_terms(), j, 0, j)

  require terms[j].number() == mod(-mod(lower)), every i in 0..j { terms[i] == before[i] }

  claim inverts_sinh(terms, j + 1)

  (now, was) = (numbers_of(terms), numbers_of(before))
  prove every k in 0..j {
    convolved(now, sinh_terms(), k, 0, k + 1) == convolved(was, sinh_terms(), k, 0, k + 1)
  } by {
    only_lower_terms_matter(now, was, sinh_terms(), k, k + 1)
  }

  only_lower_terms_matter(now, was, sinh_terms(), j, j)
  inverse_factorial_step(0)
  inverse_factorial_step(1)
  prove convolved(now, sinh_terms(), j, 0, j + 1) == lower + mod(-mod(lower))
}

// A series in x^2, as one in x.
spec fn spaced(terms: [Int]) -> [Int] {
  range_list(0, 2 * terms.size).map(k => if k % 2 == 0 { term_of(terms, k / 2) } else { 0 })
}

// The terms of x / (2 sinh(x/2)).
pub spec fn formula_terms() -> [Int] {
  opaque

  claim result.size == 2 * series_size
  claim every k in 0..2 * series_size {
    result[k] == if k % 2 == 0 { series.terms[k / 2].number() } else { 0 }
  }

  spaced(numbers_of(series.terms))
}

proof fn product_of_spaced(a: [Int], b: [Int], k: Int, end: Int) {
  require end >= 0
  decreases end
  claim convolved(spaced(a), spaced(b), k, 0, 2 * end)
    == if k % 2 == 0 { convolved(a, b, k / 2, 0, end) } else { 0 }

  if end > 0 {
    i = end - 1
    product_of_spaced(a, b, k, i)
    prove term_of(spaced(a), 2 * i) == term_of(a, i) and term_of(spaced(a), 2 * i + 1) == 0
    prove term_of(spaced(b), k - 2 * i) == if k % 2 == 0 { term_of(b, k / 2 - i) } else { 0 }
  }
}

proof fn series_inverts_sinh(k: Int) {
  require 0 <= k <= max_power
  claim mod(product_term(formula_terms(), spaced(sinh_terms()), k)) == Int(k == 0)

  unfold formula_terms()
  product_of_spaced(numbers_of(series.terms), sinh_terms(), k, k / 2 + 1)
  evaluation.product_window(formula_terms(), spaced(sinh_terms()), k, 0, 2 * (k / 2 + 1))
}

// The terms of e^(yx).
spec fn exponential(y: Int) -> [Int] {
  opaque

  claim result.size == max_power + 2
  claim every n in 0..max_power + 2 { result[n] == y.power(n) * inverse_factorial(n) }

  range_list(0, max_power + 2).map(n => y.power(n) * inverse_factorial(n))
}

proof fn derivative_of_exponential(y: Int, n: Int) {
  require 0 <= n <= max_power + 1
  claim mod(n * term_of(exponential(y), n)) == mod(y * term_of(exponential(y), n - 1))

  if n > 0 {
    inverse_factorial_step(n)
    modular.substitute(0, y.power(n), n * inverse_factorial(n), inverse_factorial(n - 1))
  }
}

proof fn derivative_of_product(y: Int, z: Int, n: Int, end: Int) {
  require 0 <= end <= n + 1, n <= max_power + 1
  decreases end

  spec (a, b) = (exponential(y), exponential(z))
  claim mod(n * convolved(a, b, n, 0, end))
    == mod(y * convolved(a, b, n - 1, 0, end - 1) + z * convolved(a, b, n - 1, 0, end))

  if end > 0 {
    i = end - 1
    derivative_of_product(y, z, n, i)
    derivative_of_exponential(y, i)
    derivative_of_exponential(z, n - i)
    (earlier, now) = (convolved(a, b, n - 1, 0, i - 1), convolved(a, b, n - 1, 0, i))
    sum = n * convolved(a, b, n, 0, i)
    modular.add_multiples(
      sum,
      y * earlier + z * now,
      term_of(b, n - i),
      i * term_of(a, i),
      y * term_of(a, i - 1),
    )
    modular.add_multiples(
      sum + term_of(b, n - i) * (i * term_of(a, i)),
      y * now + z * now,
      term_of(a, i),
      (n - i) * term_of(b, n - i),
      z * term_of(b, n - i - 1),
    )
  }
}

// The binomial theorem, as e^(yx) * e^(zx) = e^((y + z)x).
proof fn product_of_exponentials(y: Int, z: Int, n: Int) {
  require 0 <= n <= max_power + 1
  decreases n

  spec (a, b) = (exponential(y), exponential(z))
  claim mod(product_term(a, b, n)) == mod(term_of(exponential(y + z), n))

  evaluation.product_window(a, b, n, 0, n + 1)
  if n == 0 {
    inverse_factorial_step(0)
  } else {
    product_of_exponentials(y, z, n - 1)
    derivative_of_product(y, z, n, n + 1)
    derivative_of_exponential(y + z, n)
    modular.substitute(0, y + z, product_term(a, b, n - 1), term_of(exponential(y + z), n - 1))
    primality.cancel(product_term(a, b, n), term_of(exponential(y + z), n), n)
  }
}

// Its term in x^k is y^n / n!, for n = k + 1.
pub spec fn edge_terms(y: Int) -> [Int] {
  opaque

  claim result.size == max_power + 1
  claim every k in 0..max_power + 1 { result[k] == y.power(k + 1) * inverse_factorial(k + 1) }

  higher_terms(exponential(y))
}

proof fn power_of_negative(y: Int, n: Int) {
  require n >= 0
  claim (-y).power(n) == if n % 2 == 0 { y.power(n) } else { -y.power(n) }

  if n > 0 { power_of_negative(y, n - 1) }
}

proof fn sinh_from_edges(k: Int) {
  require 0 <= k <= max_power

  spec h = half.number()
  claim mod(term_of(spaced(sinh_terms()), k))
    == mod(1 * term_of(edge_terms(h), k) + -1 * term_of(edge_terms(-h), k))

  half_is_right()
  power_of_negative(h, k + 1)
  prove h.power(k + 1) == h * h.power(k)
  modular.substitute(0, h.power(k) * inverse_factorial(k + 1), 2 * h, 1)
}

proof fn edges_of_one_number(x: Int, k: Int) {
  require 0 <= k <= max_power

  spec h = half.number()
  claim mod(product_term(spaced(sinh_terms()), exponential(x), k))
    == mod(term_of(edge_terms(x + h), k) - term_of(edge_terms(x - h), k))

  prove every i in 0..k + 1 {
    mod(term_of(spaced(sinh_terms()), i))
      == mod(1 * term_of(edge_terms(h), i) + -1 * term_of(edge_terms(-h), i))
  } by {
    sinh_from_edges(i)
  }

  evaluation.product_of_combination(
    k,
    spaced(sinh_terms()),
    1,
    edge_terms(h),
    -1,
    edge_terms(-h),
    exponential(x),
  )
  evaluation.lowest_factor_apart(exponential(h), exponential(x), k + 1)
  evaluation.lowest_factor_apart(exponential(-h), exponential(x), k + 1)
  product_of_exponentials(h, x, k + 1)
  product_of_exponentials(-h, x, k + 1)
  prove term_of(exponential(h), 0) == term_of(exponential(-h), 0)
  prove term_of(exponential(h + x), k + 1) == term_of(edge_terms(x + h), k)
  prove term_of(exponential(-h + x), k + 1) == term_of(edge_terms(x - h), k)
  modular.add_multiples(
    product_term(exponential(h), exponential(x), k + 1),
    term_of(edge_terms(x + h), k),
    -1,
    product_term(exponential(-h), exponential(x), k + 1),
    term_of(edge_terms(x - h), k),
  )
}

// One edge's part of the kth power sum, over k!.
pub spec fn formula_at(y: Int, k: Int) -> Int {
  opaque

  product_term(formula_terms(), edge_terms(y), k)
}

proof fn formula_for_one_number(x: Int, k: Int) {
  require 0 <= k <= max_power

  spec h = half.number()
  claim mod(formula_at(x + h, k) - formula_at(x - h, k)) == mod(x.power(k) * inverse_factorial(k))

  sinh = spaced(sinh_terms())
  difference = product_terms(sinh, exponential(x), k + 1)
  prove every i in 0..k + 1 {
    mod(term_of(difference, i))
      == mod(1 * term_of(edge_terms(x + h), i) + -1 * term_of(edge_terms(x - h), i))
  } by {
    edges_of_one_number(x, i)
  }

  evaluation.product_of_combination(
    k,
    difference,
    1,
    edge_terms(x + h),
    -1,
    edge_terms(x - h),
    formula_terms(),
  )
  prove every i in 0..k + 1 {
    mod(term_of([1], i)) == mod(product_term(formula_terms(), sinh, i))
  } by {
    series_inverts_sinh(i)
  }

  evaluation.products_associate(k, formula_terms(), sinh, exponential(x), [1], difference)
  evaluation.product_with_one(k, exponential(x))
}

// One number's upper edge is the next one's lower edge.
proof fn edges_meet(x: Int, k: Int) {
  require 0 <= k <= max_power

  spec h = half.number()
  claim mod(formula_at(x - 1 + h, k)) == mod(formula_at(x - h, k))

  (upper, lower) = (edge_terms(x - 1 + h), edge_terms(x - h))
  prove every i in 0..k + 1 {
    mod(term_of(upper, i)) == mod(1 * term_of(lower, i) + 0 * term_of(lower, i))
  } by {
    modular.power_of_same(x - 1 + h, x - h, i + 1)
    modular.substitute(0, inverse_factorial(i + 1), (x - 1 + h).power(i + 1), (x - h).power(i + 1))
  }

  evaluation.product_of_combination(k, upper, 1, lower, 0, lower, formula_terms())
}

pub proof fn formula_sums_a_run(first: Int, last: Int, k: Int) {
  require first <= last, 0 <= k <= max_power
  decreases last - first

  spec h = half.number()
  claim mod(formula_at(last + h, k) - formula_at(first - h, k))
    == mod(power_sum(range_list(first, last + 1), k) * inverse_factorial(k))

  formula_for_one_number(last, k)
  lower = power_sum(range_list(first, last), k)
  prove power_sum(range_list(first, last + 1), k) == lower + last.power(k)
  if first < last {
    formula_sums_a_run(first, last - 1, k)
    edges_meet(last, k)
    modular.substitute(
      -formula_at(first - h, k),
      1,
      formula_at(last - 1 + h, k),
      formula_at(last - h, k),
    )
    modular.add_multiples(
      formula_at(last - h, k) - formula_at(first - h, k),
      lower * inverse_factorial(k),
      1,
      formula_at(last + h, k) - formula_at(last - h, k),
      last.power(k) * inverse_factorial(k),
    )
  }
}
