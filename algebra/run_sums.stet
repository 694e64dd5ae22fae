// Power sums of runs of consecutive numbers, in a time that doesn't depend on their lengths.
//
// This is Faulhaber's formula, taken at midpoints. A run's edges are u = last + 1/2 and
// v = first - 1/2, and its sum of e^(tx) is (e^(ux) - e^(vx)) / (2 sinh(x/2)). Comparing the terms
// in x^k, its kth power sum is
//
//   k! * the sum over j of b(j) * (u^n - v^n) / n!, where n = k + 1 - 2j
//
// and b(j) is the term in x^(2j) of x / (2 sinh(x/2)). That's linear in the powers of the edges, so
// those are added up for all the runs first.

import ./convolution { Kernel }
import ./field { Element, Residue, dot, element, one, zero }
import ./power_sums
import ./rows { Row, minus, narrow, plus, repeated, times, widen, width }

// It includes both ends.
pub data Run { first: Residue, last: Residue } where first <= last

pub inline fn Run.size(self) -> Int { @last - @first + 1 }

// A shorter run is quicker to sum number by number.
const shortest_for_formula = 8

// The most sums that `weights` covers, and the most edge powers of one parity that those need.
const most_weighted = 63
const most_terms = most_weighted / 2 + 1

// The most that the kernels cover. More sums than this are made number by number.
const most_transformed = width * convolution.most_rows / 2

const half = element((field.prime + 1) / 2)

const factorials = factorials_to(most_transformed + width)
const inverse_factorials = field.inverses(factorials)
const series = reciprocal_series(most_transformed / 2 + 1)

// Row k - 1 has the formula's factors for the kth sum, from the lowest n.
const weights: List<[Element; most_terms]> =
  List.filled_by(most_weighted, row => weights_for(row + 1))

// One for each power of two, from the fewest rows that are ever needed.
const kernels: List<Kernel> =
  [16, 32, 64, 128, 256].map(row_count => Kernel.of(series[..=width * row_count / 4], row_count))

// Adds the powers of each number in the runs.
pub fn add(edit sums: [Element], runs: [Run]) {
  has_formula = sums.size <= most_transformed
  var loose = List<Residue>(), has_long_run = false
  for run in runs {
    if has_formula and is_long(run) { has_long_run = true } else { push_numbers(edit loose, run) }
  }

  if has_long_run {
    if sums.size <= most_weighted {
      add_by_weights(edit sums, runs)
    } else {
      add_by_transform(edit sums, runs)
    }
  }

  if not loose.is_empty() { power_sums.add_all(edit sums, loose) }
}

pub fn numbers_in(runs: [Run]) -> List<Residue> {
  var numbers = List<Residue>()
  for run in runs { push_numbers(edit numbers, run) }
  numbers
}

inline fn push_numbers(edit numbers: List<Residue>, run: Run) {
  for number in run.first..=run.last { numbers.push(number) }
}

inline fn is_long(run: Run) -> Bool { run.size() >= shortest_for_formula }

inline fn Run.edges(self) -> (Element, Element) {
  (element(@last).plus(half), element(@first).minus(half))
}

// Adds the long runs, with a dot product for each sum.
simd fn add_by_weights(edit sums: [Element], runs: [Run]) {
  require sums.size <= most_weighted

  // These have u^n - v^n for n = 1, 3, 5 and so on, and for n = 2, 4, 6 and so on.
  var odd = [zero; most_terms], even = [zero; most_terms]
  for run in runs {
    if not is_long(run) { continue }
    (u, v) = run.edges()
    (u_squared, v_squared) = (u.times(u), v.times(v))
    var u_odd = u, v_odd = v, u_even = u_squared, v_even = v_squared
    for i in 0..=sums.size / 2 {
      odd[i] = odd[i].plus(u_odd.minus(v_odd))
      even[i] = even[i].plus(u_even.minus(v_even))
      (u_odd, u_even) = (u_odd.times(u_squared), u_even.times(u_squared))
      (v_odd, v_even) = (v_odd.times(v_squared), v_even.times(v_squared))
    }
  }

  for row, edit sum in sums {
    terms = (row + 1) / 2 + 1
    edges = if row % 2 == 0 { even[..terms] } else { odd[..terms] }
    sum = sum.plus(dot(weights[row][..terms], edges))
  }
}

// Adds the long runs, with one product of two series for all the sums.
simd fn add_by_transform(edit sums: [Element], runs: [Run]) {
  // Only the product's last term wraps around, and it lands on the sum for k = 0, which isn't used.
  kernel = kernels.first_where(kernel => width * kernel.row_count() >= 2 * sums.size)
    else panic("too many sums for any kernel")

  // The term in x^k is (u^n - v^n) / n! for n = k + 1, and then it's the kth sum over k!.
  var terms = List.filled(kernel.row_count(), rows.zeros)
  used = sums.size / width + 1
  for run in runs {
    if is_long(run) { add_edge_powers(edit terms[..used], run) }
  }

  for at, edit row in terms[..used] {
    row = times(widen(row), rows.load(inverse_factorials, width * at + 1))
  }

  // Terms past the last sum could wrap around onto those that are wanted.
  terms[used - 1][sums.size % width + 1..].fill(0)
  kernel.multiply(edit terms)
  for at, edit row in terms[..used] { row = times(widen(row), rows.load(factorials, width * at)) }
  for k in 1..=sums.size {
    sums[k - 1] = sums[k - 1].plus(rows.to_element(terms[k / width][k % width]))
  }
}

inline fn add_edge_powers(edit terms: [Row], run: Run) {
  (u, v) = run.edges()
  (u_powers, v_powers) = (rows.powers(u), rows.powers(v))
  var u_row = rows.load(u_powers, 0), v_row = rows.load(v_powers, 0)
  (u_step, v_step) = (repeated(u_powers[width - 1]), repeated(v_powers[width - 1]))
  for edit row in terms {
    row = narrow(plus(row, narrow(minus(u_row, v_row))))
    (u_row, v_row) = (times(widen(u_row), u_step), times(widen(v_row), v_step))
  }
}

fn weights_for(k: Size) -> [Element; most_terms] {
  var row = [zero; most_terms]
  for j in 0..=k / 2 {
    row[k / 2 - j] = factorials[k].times(series[j]).times(inverse_factorials[k + 1 - 2 * j])
  }

  row
}

fn factorials_to(last: Size) -> List<Element> {
  var products = List.filled(last + 1, one)
  for n in 1..=last { products[n] = products[n - 1].times(element(n)) }
  products
}

// Returns b(0), b(1) and so on. They invert 2 sinh(x/2) / x, whose terms are 1 / (4^j * (2j + 1)!).
fn reciprocal_series(count: Size) -> List<Element> {
  mirrored = List
    .filled_by(count, j => half.power(u64(2 * j)).times(inverse_factorials[2 * j + 1]))
    .reversed()
  var terms = List.filled(count, one)
  for j in 1..count {
    terms[j] = dot(terms[..j], mirrored[count - 1 - j..count - 1]).negated()
  }

  terms
}
