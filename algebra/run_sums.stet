// Power sums of runs of consecutive numbers, in a time that doesn't depend on their lengths.
//
// Faulhaber's formula is linear in the powers of a run's edges, so those are added up for all the
// runs first.

part proofs/run_sums

import ./convolution { Kernel, most_rows }
import ./evaluation { convolved, product_term, term_of }
import ./faulhaber {
  factorial, factorials, formula_terms, half, inverse_factorial, max_power, series,
}
import ./field { Element, Residue, element, unscaled, zero }
import ./modular { add_mod, mod, multiply_mod, subtract_mod }
import ./power_sums { has_gained, power_sum }
import ./rows { Lane, Row, has_powers, minus, narrow, plus, repeated, times, widen, width }

// It includes both ends.
pub data Run { first: Residue, last: Residue } where first <= last

pub inline fn Run.size(self) -> Int { @last - @first + 1 }

// Every number of every run, in order.
pub spec fn members(runs: [Run]) -> [Int] {
  claim every number in result { 0 <= number < field.prime }

  run = runs.last() else return []
  members(runs[..runs.size - 1]) + range_list(run.first, run.last + 1)
}

// A shorter run is quicker to sum number by number.
const shortest_for_formula = 8

// Up to this many sums, it's quickest to apply the formula as it stands.
const most_weighted = 48

// by_row[r][j] has the jth factor of the formula for each sum in row r.
type Weights { by_row: List<List<Row>> } where by_row.size == most_weighted / width
  claim every r, factors in @by_row { are_weights(factors, r) }

// The transform of the formula's series, for each power of two from the fewest rows that are ever
// needed. Each has as much of the series as it has room for.
type Kernels { by_size: [Kernel; 5] }
  claim @by_size[4].row_count() == most_rows
  claim every kernel in @by_size { kernel.is_for(series_for(kernel.row_count())) }

const weights = Weights.new()
const kernels = Kernels.new()

// Adds the powers of each number in the runs.
pub fn add(edit sums: [Element], runs: [Run]) {
  claim has_gained(sums, old sums, members(runs))

  // More sums than the tables cover are made number by number.
  has_formula = sums.size <= max_power
  var loose = List<Residue>(), has_long_run = false
  for at, run in runs {
    invariant loose
      == if has_formula { members_of_kind(runs[..at], false) } else { members(runs[..at]) }
    invariant if has_long_run { has_formula } else { loose == members(runs[..at]) }

    if has_formula and is_long(run) { has_long_run = true } else { push_numbers(edit loose, run) }
  }

  if has_long_run {
    if sums.size <= most_weighted {
      add_by_weights(edit sums, runs)
    } else {
      add_by_transform(edit sums, runs)
    }
  }

  spec between = sums
  if not loose.is_empty() { power_sums.add_all(edit sums, loose) }
  proof if has_long_run { both_kinds_added(sums, between, old sums, runs) }
}

pub fn numbers_in(runs: [Run]) -> List<Residue> {
  proved require members(runs).size <= field.prime
  claim result == members(runs)

  proof size_of_runs(runs)
  var numbers = List<Residue>()
  numbers.reserve_exact(runs.sum(run => run.size()))
  for at, run in runs {
    invariant numbers == members(runs[..at])

    prove runs[..at + 1][..at] == runs[..at]
    push_numbers(edit numbers, run)
  }

  numbers
}

inline fn push_numbers(edit numbers: List<Residue>, run: Run) {
  claim numbers == old numbers + range_list(run.first, run.last + 1)

  for number in run.first..run.last + 1 { numbers.push(number) }
}

inline fn is_long(run: Run) -> Bool { run.size() >= shortest_for_formula }

inline fn Run.edges(self) -> (Element, Element) {
  claim result.0.number() == mod(@last + half.number())
  claim result.1.number() == mod(@first - half.number())

  (element(@last).plus(half), element(@first).minus(half))
}

// Adds the long runs, with a product for each term of the formula.
simd fn add_by_weights(edit sums: [Element], runs: [Run]) {
  require sums.size <= most_weighted

  claim has_gained(sums, old sums, members_of_kind(runs, true))

  // Lane width + n - 1 has u^n - v^n, and the zeros below stand for the terms that a sum lacks.
  var edges: [Lane; most_weighted + 2 * width] = [0; most_weighted + 2 * width]
  used = sums.size.ceil_div(width)
  add_edges(edit edges[width..width * (used + 2)], runs)

  for r in 0..used {
    var total = rows.zeros
    proof no_weights_yet(total, runs, r)
    for j in 0..width * (r + 1) / 2 + 1 {
      spec before = total
      (powers, factors) =
        (rows.load_lanes(edges, width * (r + 1) + 1 - 2 * j), weights.by_row[r][j])
      total = narrow(plus(total, times(widen(powers), factors)))
      proof one_more_weight(total, before, powers, factors, runs, r, j)
    }

    proof all_weights(total, runs, r)
    spec earlier = sums
    rows.add_to(edit sums[width * r..], total)
    proof one_more_row(sums, earlier, old sums, total, runs, width * r)
  }
}

// Adds the long runs, with one product of two series for all the sums.
simd fn add_by_transform(edit sums: [Element], runs: [Run]) {
  require width <= sums.size <= max_power

  claim has_gained(sums, old sums, members_of_kind(runs, true))

  // Only the product's last term wraps around, and it lands on the sum for k = 0, which isn't used.
  kernel =
    kernels.by_size.first_where(kernel => width * kernel.row_count() >= 2 * sums.size) else never

  // The term in x^k is (u^n - v^n) / n! for n = k + 1, and then it's the kth sum over k!.
  var terms: List<Lane> = List.filled(width * kernel.row_count(), 0)
  end = (sums.size + 1).round_up(width)
  add_edges(edit terms[..end], runs)
  divide_by_factorials(edit terms[..end], proof_only(runs))

  // Terms past the last sum could wrap around onto those that are wanted.
  terms[sums.size + 1..end].fill(0)
  spec given = terms
  kernel.multiply(edit terms, proof_only(series_for(kernel.row_count())))
  proof product_has_the_sums(terms, given, runs, sums.size, kernel.row_count())
  add_times_factorials(edit sums, terms, proof_only(runs))
}

inline fn divide_by_factorials(edit terms: [Lane], runs: ProofOnly<List<Run>>) {
  require terms.size % width == 0, terms.size <= max_power + width

  proved require every i in 0..terms.size { unscaled(terms[i]) == mod(edge_sum(runs, i + 1)) }
  claim every i in 0..terms.size { unscaled(terms[i]) == mod(edge_term(runs, i)) }

  for at in 0..terms.size by width {
    invariant every i in at..terms.size { terms[i] == (old terms)[i] }

    row = times(widen(rows.load_lanes(terms, at)), faulhaber.inverse_factorials_from(at + 1))
    prove every lane in 0..width { unscaled(row[lane]) == mod(edge_term(runs, at + lane)) } by {
      modular.product_of_remainders(edge_sum(runs, at + lane + 1), inverse_factorial(at + lane + 1))
    }

    rows.store(edit terms, at, row)
  }
}

inline fn add_times_factorials(edit sums: [Element], terms: [Lane], runs: ProofOnly<List<Run>>) {
  require sums.size <= max_power, sums.size + width <= terms.size

  proved require every k in 1..sums.size + 1 { is_sum_over_factorial(terms[k], runs, k) }
  claim has_gained(sums, old sums, members_of_kind(runs, true))

  for at in 0..sums.size by width {
    row = times(widen(rows.load_lanes(terms, at + 1)), faulhaber.factorials_from(at + 1))

    spec earlier = sums
    rows.add_to(edit sums[at..], row)
    proof one_more_row(sums, earlier, old sums, row, runs, at)
  }
}

// Puts u^n - v^n in lane n - 1, added up over the long runs. The lanes have to start as zeros.
inline fn add_edges(edit terms: [Lane], runs: [Run]) {
  require terms.size % width == 0

  proved require every term in terms { term == 0 }
  claim every i in 0..terms.size { unscaled(terms[i]) == mod(edge_sum(runs, i + 1)) }

  for at, run in runs {
    spec before = terms
    if is_long(run) { add_edge_powers(edit terms, run) }
    prove every i in 0..terms.size {
      unscaled(terms[i]) == mod(edge_sum(runs[..at + 1], i + 1))
    } by {
      modular.sum_of_remainders(edge_sum(runs[..at], i + 1), edge_power(run, i + 1))
    }
  }
}

inline fn add_edge_powers(edit terms: [Lane], run: Run) {
  require terms.size % width == 0

  claim every i in 0..terms.size {
    unscaled(terms[i]) == add_mod(unscaled((old terms)[i]), mod(edge_power(run, i + 1)))
  }

  (u, v) = run.edges()
  (u_powers, v_powers) = (rows.powers(u), rows.powers(v))
  var u_row = rows.load(u_powers, 0), v_row = rows.load(v_powers, 0)
  (u_step, v_step) = (repeated(u_powers[width - 1]), repeated(v_powers[width - 1]))
  for at in 0..terms.size by width {
    invariant has_powers(u_row, u.number(), max(at - width, 0))
    invariant has_powers(v_row, v.number(), max(at - width, 0))
    invariant every i in at..terms.size { terms[i] == (old terms)[i] }

    if at > 0 {
      spec (u_before, v_before) = (u_row, v_row)
      (u_row, v_row) = (times(widen(u_row), u_step), times(widen(v_row), v_step))
      proof rows.next_powers(u_row, u_before, u.number(), at)
      proof rows.next_powers(v_row, v_before, v.number(), at)
    }

    differences = narrow(minus(u_row, v_row))
    prove every lane in 0..width {
      unscaled(differences[lane]) == mod(edge_power(run, at + lane + 1))
    } by {
      edge_power_by_remainders(run, at + lane + 1)
    }

    rows.store(edit terms, at, narrow(plus(rows.load_lanes(terms, at), differences)))
  }
}

fn Weights.new() -> Weights {
  Weights { by_row: List.filled_by(most_weighted / width, r => weights_for(r)) }
}

fn weights_for(r: Size) -> List<Row> {
  require r < most_weighted / width

  claim are_weights(result, r)

  List.filled_by(width * (r + 1) / 2 + 1, j => rows.row_of(lane => weight(width * r + lane + 1, j)))
}

fn weight(k: Size, j: Size) -> Element {
  require k <= most_weighted

  claim result.number() == mod(exact_weight(k, j))

  if 2 * j > k { return zero }
  proof {
    faulhaber.table_entries(k)
    faulhaber.table_entries(k + 1 - 2 * j)
    modular.product_of_remainders(factorial(k), series.terms[j].number())
    modular.product_of_remainders(
      factorial(k) * series.terms[j].number(),
      inverse_factorial(k + 1 - 2 * j),
    )
  }

  factorials.values[k].times(series.terms[j]).times(factorials.inverses[k + 1 - 2 * j])
}

fn Kernels.new() -> Kernels {
  Kernels {
    by_size: [
      kernel_for(16),
      kernel_for(32),
      kernel_for(64),
      kernel_for(128),
      kernel_for(most_rows),
    ],
  }
}

fn kernel_for(row_count: Size) -> Kernel {
  require row_count is 16 | 32 | 64 | 128 | 256

  claim result.row_count() == row_count and result.is_for(series_for(row_count))

  even_terms = series.terms[..=width * row_count / 4]
  prove convolution.spread(even_terms, width * row_count) == series_for(row_count)
  Kernel.of(even_terms, row_count)
}
