// Why both ways of applying Faulhaber's formula give the plain sums.

part of run_sums

// The numbers in the long runs, or in the short ones.
spec fn members_of_kind(runs: [Run], is_long_kind: Bool) -> [Int] {
  run = runs.last() else return []
  members_of_kind(runs[..runs.size - 1], is_long_kind)
    + if is_long(run) == is_long_kind { range_list(run.first, run.last + 1) } else { [] }
}

proof fn sum_of_both_kinds(runs: [Run], k: Int) {
  decreases runs.size
  claim power_sum(members(runs), k)
    == power_sum(members_of_kind(runs, true), k) + power_sum(members_of_kind(runs, false), k)

  if runs.size > 0 { sum_of_both_kinds(runs[..runs.size - 1], k) }
}

proof fn both_kinds_added(sums: [Element], between: [Element], before: [Element], runs: [Run]) {
  spec (long, short) = (members_of_kind(runs, true), members_of_kind(runs, false))

  require has_gained(between, before, long), has_gained(sums, between, short)

  claim has_gained(sums, before, members(runs))

  prove every k in 0..sums.size {
    sums[k].number() == mod(before[k].number() + power_sum(members(runs), k + 1))
  } by {
    sum_of_both_kinds(runs, k + 1)
  }
}

// u^n - v^n.
spec fn edge_power(run: Run, n: Int) -> Int {
  opaque

  (run.last + half.number()).power(n) - (run.first - half.number()).power(n)
}

proof fn edge_power_by_remainders(run: Run, n: Int) {
  spec (u, v) = (run.last + half.number(), run.first - half.number())
  claim mod(edge_power(run, n)) == subtract_mod(mod(mod(u).power(n)), mod(mod(v).power(n)))

  modular.power_of_same(u, mod(u), n)
  modular.power_of_same(v, mod(v), n)
}

spec fn edge_sum(runs: [Run], n: Int) -> Int {
  run = runs.last() else return 0
  edge_sum(runs[..runs.size - 1], n) + if is_long(run) { edge_power(run, n) } else { 0 }
}

spec fn edge_term(runs: [Run], k: Int) -> Int { edge_sum(runs, k + 1) * inverse_factorial(k + 1) }

spec fn edge_series(runs: [Run]) -> [Int] {
  opaque

  claim result.size == max_power + 1
    and every k in 0..max_power + 1 { result[k] == edge_term(runs, k) }

  range_list(0, max_power + 1).map(k => edge_term(runs, k))
}

proof fn formula_sums_runs(runs: [Run], k: Int) {
  require 0 <= k <= max_power
  decreases runs.size
  claim mod(product_term(formula_terms(), edge_series(runs), k))
    == mod(power_sum(members_of_kind(runs, true), k) * inverse_factorial(k))

  if runs.last() is some(run) {
    earlier = runs[..runs.size - 1]
    (u, v) = (run.last + half.number(), run.first - half.number())
    own = range_list(0, max_power + 1).map(i => edge_power(run, i + 1) * inverse_factorial(i + 1))

    evaluation.product_of_combination(
      k,
      own,
      1,
      faulhaber.edge_terms(u),
      -1,
      faulhaber.edge_terms(v),
      formula_terms(),
    )
    faulhaber.formula_sums_a_run(run.first, run.last, k)
    share = Int(is_long(run))
    prove every i in 0..k + 1 {
      edge_series(runs)[i] == edge_series(earlier)[i] + share * own[i]
    }

    evaluation.product_of_combination(
      k,
      edge_series(runs),
      1,
      edge_series(earlier),
      share,
      own,
      formula_terms(),
    )
    formula_sums_runs(earlier, k)
    modular.add_multiples(
      product_term(formula_terms(), edge_series(earlier), k),
      power_sum(members_of_kind(earlier, true), k) * inverse_factorial(k),
      share,
      product_term(formula_terms(), own, k),
      power_sum(range_list(run.first, run.last + 1), k) * inverse_factorial(k),
    )
  } else {
    evaluation.product_of_combination(k, edge_series(runs), 0, [], 0, [], formula_terms())
  }
}

proof fn formula_times_factorial(runs: [Run], k: Int) {
  require 0 <= k <= max_power

  spec sum = power_sum(members_of_kind(runs, true), k)
  claim mod(factorial(k) * product_term(formula_terms(), edge_series(runs), k)) == mod(sum)

  formula_sums_runs(runs, k)
  faulhaber.table_entries(k)
  modular.substitute(
    0,
    factorial(k),
    product_term(formula_terms(), edge_series(runs), k),
    sum * inverse_factorial(k),
  )
  modular.substitute(0, sum, factorial(k) * inverse_factorial(k), 1)
}

spec fn has_gained_below(sums: [Element], before: [Element], runs: [Run], end: Int) -> Bool {
  sums.size == before.size and every k in 0..sums.size {
    sums[k].number()
      == if k < end {
        mod(before[k].number() + power_sum(members_of_kind(runs, true), k + 1))
      } else {
        before[k].number()
      }
  }
}

proof fn one_more_row(
  sums: [Element],
  earlier: [Element],
  before: [Element],
  row: Row,
  runs: [Run],
  at: Int,
) {
  require 0 <= at <= sums.size,
    sums.size == earlier.size,
    has_gained_below(earlier, before, runs, at)
  require every k in 0..sums.size {
    sums[k].number()
      == if at <= k < at + width {
        add_mod(earlier[k].number(), unscaled(row[k - at]))
      } else {
        earlier[k].number()
      }
  }

  spec long = members_of_kind(runs, true)

  require every lane in 0..min(width, sums.size - at) {
    unscaled(row[lane]) == mod(power_sum(long, at + lane + 1))
  }

  claim has_gained_below(sums, before, runs, at + width)

  prove every k in at..min(at + width, sums.size) {
    sums[k].number() == mod(before[k].number() + power_sum(long, k + 1))
  }
}

spec fn exact_weight(k: Int, j: Int) -> Int {
  if 2 * j > k { return 0 }
  factorial(k) * term_of(formula_terms(), 2 * j) * inverse_factorial(k + 1 - 2 * j)
}

spec fn are_weights(factors: [Row], r: Int) -> Bool {
  factors.size == width * (r + 1) / 2 + 1 and every j, row in factors {
    every lane in 0..width {
      unscaled(row[lane]) == mod(exact_weight(width * r + lane + 1, j))
    }
  }
}

// The formula's first few terms for the kth sum.
spec fn weighted_sum(runs: [Run], k: Int, count: Int) -> Int {
  factorial(k) * convolved(formula_terms(), edge_series(runs), k, 0, 2 * count)
}

spec fn has_weighted_sums(total: Row, runs: [Run], r: Int, count: Int) -> Bool {
  opaque

  every lane in 0..width {
    unscaled(total[lane]) == mod(weighted_sum(runs, width * r + lane + 1, count))
  }
}

proof fn no_weights_yet(total: Row, runs: [Run], r: Int) {
  require every lane in 0..width { total[lane] == 0 }
  claim has_weighted_sums(total, runs, r, 0)
}

proof fn next_weighted_sum(runs: [Run], k: Int, j: Int) {
  require 0 <= k <= max_power, 0 <= j
  claim weighted_sum(runs, k, j + 1)
    == weighted_sum(runs, k, j) + edge_sum(runs, k + 1 - 2 * j) * exact_weight(k, j)

  prove term_of(formula_terms(), 2 * j + 1) == 0
  prove convolved(formula_terms(), edge_series(runs), k, 0, 2 * j + 2)
    == convolved(formula_terms(), edge_series(runs), k, 0, 2 * j)
      + term_of(formula_terms(), 2 * j) * term_of(edge_series(runs), k - 2 * j)
}

proof fn one_more_weight(
  next: Row,
  total: Row,
  powers: Row,
  factors: Row,
  runs: [Run],
  r: Int,
  j: Int,
) {
  require 0 <= r < most_weighted / width, 0 <= j, has_weighted_sums(total, runs, r, j)
  require every lane in 0..width {
    k = width * r + lane + 1
    unscaled(next[lane]) == add_mod(
      unscaled(total[lane]),
      multiply_mod(unscaled(powers[lane]), unscaled(factors[lane])),
    )
      and unscaled(factors[lane]) == mod(exact_weight(k, j))
      and (2 * j > k or unscaled(powers[lane]) == mod(edge_sum(runs, k + 1 - 2 * j)))
  }

  claim has_weighted_sums(next, runs, r, j + 1)

  prove every lane in 0..width {
    unscaled(next[lane]) == mod(weighted_sum(runs, width * r + lane + 1, j + 1))
  } by {
    k = width * r + lane + 1
    next_weighted_sum(runs, k, j)
    modular.product_of_remainders(edge_sum(runs, k + 1 - 2 * j), exact_weight(k, j))
    modular.sum_of_remainders(
      weighted_sum(runs, k, j),
      edge_sum(runs, k + 1 - 2 * j) * exact_weight(k, j),
    )
  }
}

proof fn all_weights(total: Row, runs: [Run], r: Int) {
  spec count = width * (r + 1) / 2 + 1

  require 0 <= r < most_weighted / width, has_weighted_sums(total, runs, r, count)

  claim every lane in 0..width {
    unscaled(total[lane]) == mod(power_sum(members_of_kind(runs, true), width * r + lane + 1))
  } by {
    evaluation.product_window(
      formula_terms(),
      edge_series(runs),
      width * r + lane + 1,
      0,
      2 * count,
    )
    formula_times_factorial(runs, width * r + lane + 1)
  }
}

spec fn series_for(row_count: Int) -> [Int] {
  opaque

  claim result.size == max(width * row_count, 0)
  claim every k in 0..result.size {
    result[k] == if 2 * k <= width * row_count { term_of(formula_terms(), k) } else { 0 }
  }

  claim every term in result { 0 <= term < field.prime }

  range_list(0, width * row_count)
    .map(k => if 2 * k <= width * row_count { term_of(formula_terms(), k) } else { 0 })
}

spec fn is_sum_over_factorial(term: Lane, runs: [Run], k: Int) -> Bool {
  multiply_mod(unscaled(term), factorial(k)) == mod(power_sum(members_of_kind(runs, true), k))
}

proof fn no_terms_that_high(a: [Int], b: [Int], k: Int, half_size: Int, end: Int) {
  require k > 2 * half_size, every i in 0..a.size { i <= half_size or a[i] == 0 }
  require every i in 0..b.size { i <= half_size or b[i] == 0 }
  decreases end
  claim convolved(a, b, k, 0, end) == 0

  if end > 0 { no_terms_that_high(a, b, k, half_size, end - 1) }
}

proof fn product_has_the_sums(
  terms: [Lane],
  given: [Lane],
  runs: [Run],
  count: Int,
  row_count: Int,
) {
  spec (factor, edges) = (series_for(row_count), rows.numbers_in(given))

  require 0 < count <= max_power,
    2 * count <= terms.size,
    terms.size == given.size == width * row_count
  require every i in 0..count + 1 { unscaled(given[i]) == mod(edge_term(runs, i)) }
  require every i in count + 1..given.size { given[i] == 0 }
  require every k in 0..terms.size {
    unscaled(terms[k])
      == mod(product_term(factor, edges, k) + product_term(factor, edges, k + terms.size))
  }

  claim every k in 1..count + 1 { is_sum_over_factorial(terms[k], runs, k) } by {
    no_terms_that_high(factor, edges, k + terms.size, terms.size / 2, factor.size)
    evaluation.product_of_combination(k, factor, 1, formula_terms(), 0, [], edges)
    evaluation.product_of_combination(k, edges, 1, edge_series(runs), 0, [], formula_terms())
    formula_times_factorial(runs, k)
    modular.product_of_remainders(product_term(formula_terms(), edge_series(runs), k), factorial(k))
  }
}

pub proof fn size_of_runs(runs: [Run]) {
  decreases runs.size
  claim members(runs).size == runs.sum(run => run.size())

  if runs.size > 0 { size_of_runs(runs[..runs.size - 1]) }
}
