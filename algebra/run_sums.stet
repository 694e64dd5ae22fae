// Power sums of runs of consecutive numbers, in a time that doesn't depend on their lengths.
//
// Faulhaber's formula is linear in the powers of a run's edges, so those are added up for all the
// runs first.

import ./convolution { Kernel }
import ./faulhaber { factorials, half, max_power, series }
import ./field { Element, Residue, element, zero }
import ./power_sums
import ./rows { Lane, Row, minus, narrow, plus, repeated, times, widen, width }

// It includes both ends.
pub data Run { first: Residue, last: Residue } where first <= last

pub inline fn Run.size(self) -> Int { @last - @first + 1 }

// A shorter run is quicker to sum number by number.
const shortest_for_formula = 8

// Up to this many sums, it's quickest to apply the formula as it stands.
const most_weighted = 48

// weights[r][j] has the jth factor of the formula for each sum in row r.
const weights: List<List<Row>> = List.filled_by(most_weighted / width, r => {
  List.filled_by(width * (r + 1) / 2 + 1, j => rows.row_of(lane => weight(width * r + lane + 1, j)))
})

// The transform of as much of the series as its rows have room for.
type SeriesKernel { kernel: Kernel }
  claim @kernel.is_for(series_for(@kernel.row_count()))

spec fn series_for(row_count: Int) -> [Int] {
  convolution.spread(
    series.terms[..min(max(width * row_count / 4 + 1, 0), series.terms.size)],
    width * row_count,
  )
}

fn SeriesKernel.of(row_count: Size) -> SeriesKernel {
  require row_count is 16 | 32 | 64 | 128 | 256

  SeriesKernel { kernel: Kernel.of(series.terms[..=width * row_count / 4], row_count) }
}

// One for each power of two, from the fewest rows that are ever needed.
const kernels: List<SeriesKernel> = [
  SeriesKernel.of(16),
  SeriesKernel.of(32),
  SeriesKernel.of(64),
  SeriesKernel.of(128),
  SeriesKernel.of(256),
]

// Adds the powers of each number in the runs.
pub fn add(edit sums: [Element], runs: [Run]) {
  // More sums than the tables cover are made number by number.
  has_formula = sums.size <= max_power
  var loose = List<Residue>(), has_long_run = false
  for run in runs {
    if has_formula and is_long(run) { has_long_run = true } else { push_numbers(edit loose, run) }
  }

  if has_long_run {
    if sums.size <= most_weighted {
      add_by_weights(edit sums, runs)
    } else {
      add_by_transform(edit sums, runs)
    }
  }

  if not loose.is_empty() { power_sums.add_all(edit sums, loose) }
}

pub fn numbers_in(runs: [Run]) -> List<Residue> {
  var numbers = List<Residue>()
  numbers.reserve_exact(runs.sum(run => run.size()))
  for run in runs { push_numbers(edit numbers, run) }
  numbers
}

inline fn push_numbers(edit numbers: List<Residue>, run: Run) {
  for number in run.first..=run.last { numbers.push(number) }
}

inline fn is_long(run: Run) -> Bool { run.size() >= shortest_for_formula }

inline fn Run.edges(self) -> (Element, Element) {
  (element(@last).plus(half), element(@first).minus(half))
}

// Adds the long runs, with a product for each term of the formula.
simd fn add_by_weights(edit sums: [Element], runs: [Run]) {
  require sums.size <= most_weighted

  // Lane width + n - 1 has u^n - v^n, and the zeros below stand for the terms that a sum lacks.
  var edges: [Lane; most_weighted + 2 * width] = [0; most_weighted + 2 * width]
  used = sums.size.ceil_div(width)
  for run in runs {
    if is_long(run) { add_edge_powers(edit edges[width..width * (used + 2)], run) }
  }

  for r in 0..used {
    var total = rows.zeros
    for j, factors in weights[r] {
      total = narrow(
        plus(total, times(widen(rows.load_lanes(edges, width * (r + 1) + 1 - 2 * j)), factors))
      )
    }

    rows.add_to(edit sums[width * r..], total)
  }
}

// Adds the long runs, with one product of two series for all the sums.
simd fn add_by_transform(edit sums: [Element], runs: [Run]) {
  // Only the product's last term wraps around, and it lands on the sum for k = 0, which isn't used.
  found = kernels.first_where(each => width * each.kernel.row_count() >= 2 * sums.size)
    else panic("too many sums for any kernel")
  kernel = found.kernel

  // The term in x^k is (u^n - v^n) / n! for n = k + 1, and then it's the kth sum over k!.
  var terms: List<Lane> = List.filled(width * kernel.row_count(), 0)
  end = (sums.size + 1).round_up(width)
  for run in runs {
    if is_long(run) { add_edge_powers(edit terms[..end], run) }
  }

  for at in 0..end by width {
    rows.store(
      edit terms,
      at,
      times(widen(rows.load_lanes(terms, at)), rows.load(factorials.inverses, at + 1)),
    )
  }

  // Terms past the last sum could wrap around onto those that are wanted.
  terms[sums.size + 1..end].fill(0)
  kernel.multiply(edit terms, proof_only(series_for(kernel.row_count())))
  for at in 0..sums.size by width {
    rows.add_to(
      edit sums[at..],
      times(widen(rows.load_lanes(terms, at + 1)), rows.load(factorials.values, at + 1)),
    )
  }
}

inline fn add_edge_powers(edit terms: [Lane], run: Run) {
  (u, v) = run.edges()
  (u_powers, v_powers) = (rows.powers(u), rows.powers(v))
  var u_row = rows.load(u_powers, 0), v_row = rows.load(v_powers, 0)
  (u_step, v_step) = (repeated(u_powers[width - 1]), repeated(v_powers[width - 1]))
  for at in 0..=terms.size - width by width {
    if at > 0 {
      (u_row, v_row) = (times(widen(u_row), u_step), times(widen(v_row), v_step))
    }

    rows.store(
      edit terms,
      at,
      narrow(plus(rows.load_lanes(terms, at), narrow(minus(u_row, v_row)))),
    )
  }
}

fn weight(k: Size, j: Size) -> Element {
  if 2 * j > k { return zero }
  factorials.values[k].times(series.terms[j]).times(factorials.inverses[k + 1 - 2 * j])
}
