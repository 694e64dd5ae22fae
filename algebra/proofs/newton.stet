// Why Newton's identities give the polynomial whose roots are the numbers that were summed.

part of power_sums

spec fn are_newton_factors(factors: [Element]) -> Bool {
  every i in 0..factors.size { multiply_mod(factors[i].number(), mod(-(i + 1))) == 1 }
}

// The item that stands for the kth power, counting from 1.
spec fn nth(items: [Element], k: Int) -> Int {
  if 1 <= k <= items.size { items[k - 1].number() } else { 0 }
}

// The kth coefficient below the top one, as the identities give it.
spec fn newton_term(sums: [Element], factors: [Element], k: Int) -> Int {
  decreases (k, k + 1)

  if k <= 0 { 1 } else { newton_sum(sums, factors, k, k) * nth(factors, k) }
}

// The sum of c(j) * s(k - j), for each j below the count.
spec fn newton_sum(sums: [Element], factors: [Element], k: Int, count: Int) -> Int {
  decreases (k, count)

  if count <= 0 or count > k { return 0 }
  newton_sum(sums, factors, k, count - 1)
    + newton_term(sums, factors, count - 1) * nth(sums, k - count + 1)
}

spec fn has_top_terms(terms: [Element], sums: [Element], factors: [Element], done: Int) -> Bool {
  terms.size == sums.size + 1
    and 0 <= done <= sums.size
    and every i in sums.size - done..terms.size {
      terms[i].number() == mod(newton_term(sums, factors, sums.size - i))
    }
}

spec fn has_newton_sums(
  row: Row,
  sums: [Element],
  factors: [Element],
  done: Int,
  count: Int,
) -> Bool {
  every i in 0..width {
    unscaled(row[i]) == mod(newton_sum(sums, factors, done + i + 1, count))
  }
}

proof fn next_newton_sums(
  next: Row,
  row: Row,
  sums: [Element],
  factors: [Element],
  done: Int,
  j: Int,
) {
  require 1 <= j <= done, has_newton_sums(row, sums, factors, done, j)

  spec term = newton_term(sums, factors, j)

  require every i in 0..width {
    unscaled(next[i])
      == add_mod(unscaled(row[i]), multiply_mod(nth(sums, done - j + i + 1), mod(term)))
  }

  claim has_newton_sums(next, sums, factors, done, j + 1)

  prove every i in 0..width {
    unscaled(next[i]) == mod(newton_sum(sums, factors, done + i + 1, j + 1))
  } by {
    sum = nth(sums, done - j + i + 1)
    modular.product_of_remainders(sum, term)
    modular.sum_of_remainders(newton_sum(sums, factors, done + i + 1, j), sum * term)
  }
}

// The latest terms' part of the sum is a dot product.
proof fn latest_products(
  sums: [Element],
  factors: [Element],
  k: Int,
  latest: [Element],
  count: Int,
) {
  require 0 <= count <= latest.size < k <= sums.size
  require every i in 0..latest.size {
    latest[i].number() == mod(newton_term(sums, factors, k - 1 - i))
  }

  decreases count
  claim mod(
    newton_sum(sums, factors, k, k - count) + field.products(sums[..latest.size], latest, count)
  ) == mod(newton_sum(sums, factors, k, k))

  if count > 0 {
    latest_products(sums, factors, k, latest, count - 1)
    modular.substitute(
      newton_sum(sums, factors, k, k - count)
        + field.products(sums[..latest.size], latest, count - 1),
      sums[count - 1].number(),
      latest[count - 1].number(),
      newton_term(sums, factors, k - count),
    )
  }
}

proof fn next_term(sums: [Element], factors: [Element], k: Int, earlier: Int, latest: [Element]) {
  require latest.size < k <= sums.size, factors.size == sums.size
  require earlier == mod(newton_sum(sums, factors, k, k - latest.size))
  require every i in 0..latest.size {
    latest[i].number() == mod(newton_term(sums, factors, k - 1 - i))
  }

  spec products = field.products(sums[..latest.size], latest, latest.size)
  claim multiply_mod(add_mod(earlier, mod(products)), factors[k - 1].number())
    == mod(newton_term(sums, factors, k))

  latest_products(sums, factors, k, latest, latest.size)
  modular.sum_of_remainders(newton_sum(sums, factors, k, k - latest.size), products)
  modular.product_of_remainders(newton_sum(sums, factors, k, k), nth(factors, k))
}

// The kth coefficient below the top one, in the product of x - root over all the roots.
spec fn true_term(roots: [Int], k: Int) -> Int {
  last = roots.last() else return Int(k == 0)
  true_term(roots[..roots.size - 1], k) - last * true_term(roots[..roots.size - 1], k - 1)
}

spec fn true_sum(roots: [Int], k: Int, count: Int) -> Int {
  if count <= 0 { return 0 }
  true_sum(roots, k, count - 1) + true_term(roots, count - 1) * power_sum(roots, k - count + 1)
}

proof fn outer_terms(roots: [Int], k: Int) {
  decreases roots.size
  claim true_term(roots, 0) == 1
  claim if k < 0 or k > roots.size { true_term(roots, k) == 0 }

  if roots.size > 0 {
    outer_terms(roots[..roots.size - 1], k)
    outer_terms(roots[..roots.size - 1], k - 1)
    outer_terms(roots[..roots.size - 1], -1)
  }
}

proof fn sum_with_last_root(roots: [Int], k: Int, count: Int) {
  require roots.size > 0, 0 <= count <= k
  decreases count

  spec (others, last) = (roots[..roots.size - 1], roots[roots.size - 1])
  claim true_sum(roots, k, count)
    == true_sum(others, k, count)
      - last * true_sum(others, k - 1, count - 1)
      + true_term(others, count - 1) * last.power(k - count + 1)

  outer_terms(others, -1)
  if count > 0 { sum_with_last_root(roots, k, count - 1) }
}

proof fn newtons_identity(roots: [Int], k: Int) {
  require k >= 0
  decreases roots.size
  claim true_sum(roots, k, k) == -k * true_term(roots, k)

  // With no roots, or with k = 0, both sides are zero.
  if roots.size > 0 and k > 0 {
    newtons_identity(roots[..roots.size - 1], k)
    newtons_identity(roots[..roots.size - 1], k - 1)
    sum_with_last_root(roots, k, k)
  }
}

proof fn sums_are_true(
  sums: [Element],
  factors: [Element],
  added: [Int],
  subtracted: [Int],
  k: Int,
  count: Int,
) {
  require are_signed_sums(sums, added, subtracted), 0 <= count <= k <= sums.size
  require every j in 0..k {
    mod(newton_term(sums, factors, j)) == mod(quotient_term(added, subtracted, j))
  }

  decreases count
  claim mod(newton_sum(sums, factors, k, count)) == mod(quotient_sum(added, subtracted, k, count))

  if count > 0 {
    j = count - 1
    sums_are_true(sums, factors, added, subtracted, k, j)
    modular.product_of_remainders(newton_term(sums, factors, j), nth(sums, k - j))
    modular.product_of_remainders(
      quotient_term(added, subtracted, j),
      power_sum(added, k - j) - power_sum(subtracted, k - j),
    )
  }
}

proof fn terms_are_true(
  sums: [Element],
  factors: [Element],
  added: [Int],
  subtracted: [Int],
  k: Int,
) {
  require are_signed_sums(sums, added, subtracted), are_newton_factors(factors)
  require 0 <= k <= sums.size <= factors.size
  decreases k
  claim every j in 0..k + 1 {
    mod(newton_term(sums, factors, j)) == mod(quotient_term(added, subtracted, j))
  }

  top_of_quotient(added, subtracted)
  if k > 0 {
    terms_are_true(sums, factors, added, subtracted, k - 1)
    sums_are_true(sums, factors, added, subtracted, k, k)
    identity_for_quotients(added, subtracted, k)
    factor = factors[k - 1].number()
    modular.product_of_remainders(factor, -k)
    modular.substitute(
      0,
      factor,
      newton_sum(sums, factors, k, k),
      quotient_sum(added, subtracted, k, k),
    )
    modular.substitute(0, quotient_term(added, subtracted, k), factor * -k, 1)
  }
}

// Horner's rule on the top few of the true terms.
spec fn top_value(roots: [Int], count: Int, x: Int) -> Int {
  if count <= 0 {
    0
  } else {
    true_term(roots, count - 1) + x * top_value(roots, count - 1, x)
  }
}

proof fn value_with_last_root(roots: [Int], count: Int, x: Int) {
  require roots.size > 0
  decreases count

  spec (others, last) = (roots[..roots.size - 1], roots[roots.size - 1])
  claim top_value(roots, count, x)
    == top_value(others, count, x) - last * top_value(others, count - 1, x)

  outer_terms(others, -1)
  if count > 0 { value_with_last_root(roots, count - 1, x) }
}

proof fn true_terms_make_the_product(roots: [Int], x: Int) {
  decreases roots.size
  claim top_value(roots, roots.size + 1, x) == product_at(roots, x)

  if roots.size > 0 {
    true_terms_make_the_product(roots[..roots.size - 1], x)
    value_with_last_root(roots, roots.size + 1, x)
    outer_terms(roots[..roots.size - 1], roots.size)
  }
}

proof fn value_of_true_terms(terms: [Int], roots: [Int], x: Int) {
  require every i in 0..terms.size { mod(terms[i]) == mod(true_term(roots, terms.size - 1 - i)) }
  decreases terms.size
  claim mod(value_at(terms, x)) == mod(top_value(roots, terms.size, x))

  if terms.size > 0 {
    value_of_true_terms(terms[1..], roots, x)
    modular.substitute(terms[0], x, value_at(terms[1..], x), top_value(roots, terms.size - 1, x))
  }
}

proof fn newton_gives_the_roots(
  terms: [Element],
  sums: [Element],
  factors: [Element],
  roots: [Residue],
) {
  require has_top_terms(terms, sums, factors, sums.size),
    are_newton_factors(factors),
    factors.size == sums.size
  require roots.size == sums.size, are_sums_of(sums, roots)
  claim has_just_roots(numbers_of(terms), roots)

  terms_are_true(sums, factors, roots, [], sums.size)
  prove every x in 0..field.prime { evaluation.is_root(numbers_of(terms), x) == roots.has(x) } by {
    value_of_true_terms(numbers_of(terms), roots, x)
    true_terms_make_the_product(roots, x)
    evaluation.product_vanishes_at_roots(roots, x)
  }
}
