// Why the shortest recurrence of a quotient's fraction is its divisor.

part of signed_sums

spec fn number_at(terms: [Element], at: Int) -> Int {
  if 0 <= at < terms.size { terms[at].number() } else { 0 }
}

// The dot product of a polynomial's first few coefficients with the terms from `start` on.
spec fn window(polynomial: [Element], terms: [Element], start: Int, count: Int) -> Int {
  if count <= 0 { return 0 }
  window(polynomial, terms, start, count - 1)
    + number_at(polynomial, count - 1) * number_at(terms, start + count - 1)
}

spec fn is_zero_before(polynomial: [Element], terms: [Element], end: Int) -> Bool {
  every start in 0..end { mod(window(polynomial, terms, start, polynomial.size)) == 0 }
}

spec fn is_corrector(polynomial: [Element], terms: [Element], degree: Int) -> Bool {
  is_zero_before(polynomial, terms, degree - 1)
    and (degree == 0 or mod(window(polynomial, terms, degree - 1, polynomial.size)) == 1)
}

proof fn dot_is_window(polynomial: [Element], terms: [Element], start: Int, count: Int) {
  require 0 <= start, start + polynomial.size <= terms.size, 0 <= count <= polynomial.size
  decreases count
  claim field.products(polynomial, terms[start..start + polynomial.size], count)
    == window(polynomial, terms, start, count)

  if count > 0 { dot_is_window(polynomial, terms, start, count - 1) }
}

proof fn window_past_the_top(polynomial: [Element], terms: [Element], start: Int, count: Int) {
  require count >= polynomial.size
  decreases count
  claim window(polynomial, terms, start, count) == window(polynomial, terms, start, polynomial.size)

  if count > polynomial.size { window_past_the_top(polynomial, terms, start, count - 1) }
}

// A window is linear in its polynomial, and raising that by a power of x moves the window along.
proof fn window_of_combination(
  sum: [Element],
  first: [Element],
  growth: Int,
  factor: Int,
  second: [Element],
  offset: Int,
  terms: [Element],
  start: Int,
  count: Int,
) {
  require growth >= 0, offset >= 0, count <= sum.size
  require every i in 0..sum.size {
    sum[i].number() == mod(number_at(first, i - growth) + factor * number_at(second, i - offset))
  }

  decreases count
  claim mod(window(sum, terms, start, count)) == mod(
    window(first, terms, start + growth, count - growth)
      + factor * window(second, terms, start + offset, count - offset)
  )

  if count > 0 {
    i = count - 1
    window_of_combination(sum, first, growth, factor, second, offset, terms, start, i)
    modular.add_multiples(
      window(sum, terms, start, i),
      window(first, terms, start + growth, i - growth)
        + factor * window(second, terms, start + offset, i - offset),
      number_at(terms, start + i),
      number_at(sum, i),
      number_at(first, i - growth) + factor * number_at(second, i - offset),
    )
  }
}

proof fn error_is_cancelled(
  corrected: [Element],
  recurrence: [Element],
  corrector: [Element],
  terms: [Element],
  start: Int,
  error: Element,
) {
  spec degree = recurrence.size - 1
  spec (growth, offset) = (max(start + 1 - degree, 0), max(degree - 1 - start, 0))

  require degree >= 0, corrector.size <= start + 1, corrected.size == recurrence.size + growth
  require is_zero_before(recurrence, terms, start), is_corrector(corrector, terms, degree)
  require error.number() == mod(window(recurrence, terms, start, recurrence.size))
  require every i in 0..corrected.size {
    corrected[i].number() == subtract_mod(
      number_at(recurrence, i - growth),
      multiply_mod(error.number(), number_at(corrector, i - offset)),
    )
  }

  claim is_zero_before(corrected, terms, start + 1 - growth)
  claim corrected[corrected.size - 1] == recurrence[degree] by {
    field.same_element(corrected[corrected.size - 1], recurrence[degree])
  }

  (e, size) = (error.number(), corrected.size)
  prove every i in 0..size {
    corrected[i].number()
      == mod(number_at(recurrence, i - growth) + -e * number_at(corrector, i - offset))
  } by {
    modular.difference_of_remainders(
      number_at(recurrence, i - growth),
      e * number_at(corrector, i - offset),
    )
  }

  prove every at in 0..start + 1 - growth { mod(window(corrected, terms, at, size)) == 0 } by {
    window_of_combination(corrected, recurrence, growth, -e, corrector, offset, terms, at, size)
    window_past_the_top(corrector, terms, at + offset, size - offset)
    own = window(recurrence, terms, at + growth, recurrence.size)
    correction = window(corrector, terms, at + offset, corrector.size)
    if at + growth == start {
      modular.add_multiples(own, e, -e, correction, 1)
    } else {
      modular.add_multiples(own, 0, -e, correction, 0)
    }
  }
}

proof fn next_corrector(
  corrector: [Element],
  recurrence: [Element],
  terms: [Element],
  start: Int,
  error: Element,
  inverse: Element,
) {
  require start >= 0, corrector.size == recurrence.size, is_zero_before(recurrence, terms, start)
  require error.number() == mod(window(recurrence, terms, start, recurrence.size))
  require multiply_mod(inverse.number(), error.number()) == 1
  require every i in 0..corrector.size {
    corrector[i].number() == multiply_mod(recurrence[i].number(), inverse.number())
  }

  claim is_corrector(corrector, terms, start + 1)

  (factor, size) = (inverse.number(), corrector.size)
  prove every at in 0..start + 1 {
    mod(window(corrector, terms, at, size)) == Int(at == start)
  } by {
    window_of_combination(corrector, [], size, factor, recurrence, 0, terms, at, size)
    own = window(recurrence, terms, at, size)
    modular.substitute(0, factor, own, mod(own))
  }
}

// Where the whole part of the quotient ends.
spec fn fraction_start(added: [Int], subtracted: [Int]) -> Int { added.size - subtracted.size + 1 }

spec fn is_fraction(terms: [Element], added: [Int], subtracted: [Int]) -> Bool {
  every i in 0..terms.size {
    terms[i].number()
      == mod(quotient_term(added, subtracted, fraction_start(added, subtracted) + i))
  }
}

// A window on the quotient's exact terms, which have no end.
spec fn exact_window(
  polynomial: [Element],
  added: [Int],
  subtracted: [Int],
  start: Int,
  count: Int,
) -> Int {
  if count <= 0 { return 0 }
  exact_window(polynomial, added, subtracted, start, count - 1)
    + number_at(polynomial, count - 1) * quotient_term(added, subtracted, start + count - 1)
}

// Whether the fraction's first few windows are zero.
spec fn cancels(polynomial: [Element], added: [Int], subtracted: [Int], windows: Int) -> Bool {
  every start in fraction_start(added, subtracted)..fraction_start(added, subtracted) + windows {
    mod(exact_window(polynomial, added, subtracted, start, polynomial.size)) == 0
  }
}

proof fn window_is_exact(
  polynomial: [Element],
  terms: [Element],
  added: [Int],
  subtracted: [Int],
  start: Int,
  count: Int,
) {
  require is_fraction(terms, added, subtracted), 0 <= start, start + count <= terms.size
  decreases count

  spec k = fraction_start(added, subtracted) + start
  claim mod(window(polynomial, terms, start, count))
    == mod(exact_window(polynomial, added, subtracted, k, count))

  if count > 0 {
    i = count - 1
    window_is_exact(polynomial, terms, added, subtracted, start, i)
    modular.add_multiples(
      window(polynomial, terms, start, i),
      exact_window(polynomial, added, subtracted, k, i),
      number_at(polynomial, i),
      number_at(terms, start + i),
      quotient_term(added, subtracted, k + i),
    )
  }
}

// Whether `others` is the subtracted numbers without this one, which is the first or the last.
spec fn is_one_fewer(others: [Int], subtracted: [Int], root: Int) -> Bool {
  subtracted.size > 0
    and (others == subtracted[1..] and root == subtracted[0]
      or others == subtracted[..subtracted.size - 1] and root == subtracted[subtracted.size - 1])
}

proof fn window_with_one_fewer(
  polynomial: [Element],
  added: [Int],
  subtracted: [Int],
  others: [Int],
  root: Int,
  start: Int,
  count: Int,
) {
  require is_one_fewer(others, subtracted, root)
  decreases count
  claim exact_window(polynomial, added, others, start, count)
    == exact_window(polynomial, added, subtracted, start, count)
      - root * exact_window(polynomial, added, subtracted, start - 1, count)

  if count > 0 {
    window_with_one_fewer(polynomial, added, subtracted, others, root, start, count - 1)
    power_sums.first_root_apart(added, subtracted, start + count - 1)
  }
}

proof fn cancels_with_one_fewer(
  polynomial: [Element],
  added: [Int],
  subtracted: [Int],
  others: [Int],
  root: Int,
  windows: Int,
) {
  require is_one_fewer(others, subtracted, root), cancels(polynomial, added, subtracted, windows)
  claim cancels(polynomial, added, others, windows - 1)

  (first, size) = (fraction_start(added, subtracted), polynomial.size)
  prove every start in first + 1..first + windows {
    mod(exact_window(polynomial, added, others, start, size)) == 0
  } by {
    window_with_one_fewer(polynomial, added, subtracted, others, root, start, size)
  }
}

proof fn window_with_no_divisor(polynomial: [Element], added: [Int], start: Int, count: Int) {
  require start > added.size
  decreases count
  claim exact_window(polynomial, added, [], start, count) == 0

  if count > 0 {
    window_with_no_divisor(polynomial, added, start, count - 1)
    power_sums.whole_quotient_ends(added, start + count - 1)
  }
}

// Once as many windows are zero as the divisor has roots, so is the next.
proof fn next_window_is_zero(polynomial: [Element], added: [Int], subtracted: [Int], windows: Int) {
  require windows >= subtracted.size, cancels(polynomial, added, subtracted, windows)
  decreases subtracted.size

  spec (start, size) = (fraction_start(added, subtracted) + windows, polynomial.size)
  claim mod(exact_window(polynomial, added, subtracted, start, size)) == 0

  if subtracted.is_empty() {
    window_with_no_divisor(polynomial, added, start, size)
  } else {
    (root, others) = (subtracted[0], subtracted[1..])
    cancels_with_one_fewer(polynomial, added, subtracted, others, root, windows)
    next_window_is_zero(polynomial, added, others, windows - 1)
    window_with_one_fewer(polynomial, added, subtracted, others, root, start, size)
  }
}

// With one root, each term of the fraction is that root times the one before.
proof fn window_with_one_root(polynomial: [Element], added: [Int], root: Int, count: Int) {
  require 0 <= count <= polynomial.size
  decreases count

  spec coefficients = numbers_of(polynomial)
  claim exact_window(polynomial, added, [root], added.size, count)
      + value_at(coefficients[count..], root) * quotient_term(added, [root], added.size + count)
    == value_at(coefficients, root) * quotient_term(added, [root], added.size)

  if count > 0 {
    window_with_one_root(polynomial, added, root, count - 1)
    power_sums.whole_quotient_ends(added, added.size + count)
  }
}

proof fn subtracted_is_root(polynomial: [Element], added: [Int], subtracted: [Int], at: Int) {
  require 0 <= at < subtracted.size, mod(product_at(added, subtracted[at])) != 0
  require cancels(polynomial, added, subtracted, subtracted.size)
  decreases subtracted.size
  claim is_root(numbers_of(polynomial), subtracted[at])

  size = subtracted.size
  if at > 0 {
    cancels_with_one_fewer(polynomial, added, subtracted, subtracted[1..], subtracted[0], size)
    subtracted_is_root(polynomial, added, subtracted[1..], at - 1)
  } else if size > 1 {
    others = subtracted[..size - 1]
    cancels_with_one_fewer(polynomial, added, subtracted, others, subtracted[size - 1], size)
    subtracted_is_root(polynomial, added, others, at)
  } else {
    root = subtracted[0]
    window_with_one_root(polynomial, added, root, polynomial.size)
    power_sums.remainder_by_one_root(added, root)
    primality.no_zero_divisors(value_at(numbers_of(polynomial), root), product_at(added, root))
  }
}

proof fn zero_windows_cancel(
  polynomial: [Element],
  terms: [Element],
  added: [Int],
  subtracted: [Int],
  windows: Int,
) {
  require is_fraction(terms, added, subtracted), is_zero_before(polynomial, terms, windows)
  require windows + polynomial.size <= terms.size + 1
  claim cancels(polynomial, added, subtracted, windows)

  (first, size) = (fraction_start(added, subtracted), polynomial.size)
  prove every start in first..first + windows {
    mod(exact_window(polynomial, added, subtracted, start, size)) == 0
  } by {
    window_is_exact(polynomial, terms, added, subtracted, start - first, size)
  }
}

proof fn recurrence_is_the_divisor(
  recurrence: [Element],
  corrector: [Element],
  terms: [Element],
  added: [Int],
  subtracted: [Int],
) {
  spec degree = recurrence.size - 1

  require recurrence.last() == one, degree + corrector.size <= terms.size + 1
  require is_zero_before(recurrence, terms, terms.size - degree)
  require is_corrector(corrector, terms, degree)
  require is_fraction(terms, added, subtracted), are_apart(added, subtracted)
  require 2 * subtracted.size <= terms.size

  claim degree == subtracted.size and has_just_roots(numbers_of(recurrence), subtracted)

  // The corrector's one couldn't come after as many zeros as the divisor has roots.
  if degree > subtracted.size {
    zero_windows_cancel(corrector, terms, added, subtracted, degree - 1)
    next_window_is_zero(corrector, added, subtracted, degree - 1)
    window_is_exact(corrector, terms, added, subtracted, degree - 1, corrector.size)
  }

  zero_windows_cancel(recurrence, terms, added, subtracted, subtracted.size)
  coefficients = numbers_of(recurrence)
  prove every at in 0..subtracted.size { is_root(coefficients, subtracted[at]) } by {
    evaluation.product_vanishes_at_roots(added, subtracted[at])
    subtracted_is_root(recurrence, added, subtracted, at)
  }

  field.constants()
  if degree < subtracted.size { evaluation.too_many_roots(coefficients, subtracted) }
  prove every x in 0..prime { subtracted.has(x) or not is_root(coefficients, x) } by {
    if is_root(coefficients, x) and not subtracted.has(x) {
      evaluation.too_many_roots(coefficients, subtracted + [x])
    }
  }
}
