// The constants of Faulhaber's formula, which gives the power sums of a run of consecutive numbers.
//
// It's taken at midpoints. A run's edges are u = last + 1/2 and v = first - 1/2, and its sum of
// e^(tx) is (e^(ux) - e^(vx)) / (2 sinh(x/2)). Comparing the terms in x^k, its kth power sum is
//
//   k! * the sum over j of b(j) * (u^n - v^n) / n!, where n = k + 1 - 2j
//
// and b(j) is the term in x^(2j) of x / (2 sinh(x/2)).

part proofs/faulhaber

import ./convolution { spread }
import ./evaluation { convolved, higher_terms, numbers_of, product_term, product_terms, term_of }
import ./field { Element, dot, element, one, unscaled, zero }
import ./modular { mod, multiply_mod }
import ./power_sums { power_sum }
import ./primality
import ./rows { Row, width }

// The highest power that the tables cover, which is the most that a transform has room for.
pub const max_power = width * convolution.most_rows / 2

// There's a row to spare, so that one can be loaded from any power.
pub const factorial_count = max_power + width + 1
pub const series_size = max_power / 2 + 1

pub const half = element((field.prime + 1) / 2)

pub type Factorials { pub readonly values: List<Element>, pub readonly inverses: List<Element> }
  where values.size == factorial_count, inverses.size == factorial_count
  claim are_factorials(@values, factorial_count)
  claim every n, value in @values { multiply_mod(@inverses[n].number(), value.number()) == 1 }

// Its terms are b(0), b(1) and so on.
pub type Series { pub readonly terms: List<Element> } where terms.size == series_size
  claim inverts_sinh(@terms, series_size)

pub const factorials = Factorials.new()
pub const series = Series.new()

fn Factorials.new() -> Factorials {
  proof field.constants()
  var values = List.filled(factorial_count, one)
  for n in 1..factorial_count {
    values[n] = values[n - 1].times(element(n))
    proof primality.no_zero_divisors(values[n - 1].number(), n)
    proof field.same_element(values[n - 1], zero)
  }

  Factorials { inverses: field.inverses(values), values }
}

// The series inverts 2 sinh(x/2) / x.
fn Series.new() -> Series {
  mirrored = List.filled_by(series_size, j => sinh_term(series_size - 1 - j))
  var terms = List.filled(series_size, one)
  proof first_term_inverts(terms)
  for j in 1..series_size {
    spec before = terms
    row = mirrored[series_size - 1 - j..series_size - 1]
    proof evaluation.products_convolve(terms[..j], row, numbers_of(terms), sinh_terms(), j, 0, j)
    terms[j] = dot(terms[..j], row).negated()
    proof next_term_inverts(terms, before, j)
  }

  Series { terms }
}

// Returns 1 / (4^j * (2j + 1)!).
fn sinh_term(j: Size) -> Element {
  require j < series_size

  claim result.number() == mod(sinh_terms()[j]) by {
    modular.product_of_remainders(half.number().power(2 * j), inverse_factorial(2 * j + 1))
  }

  half.power(u64(2 * j)).times(factorials.inverses[2 * j + 1])
}

// Returns n! and the seven factorials after it.
pub inline fn factorials_from(n: Size) -> Row {
  require n + width <= factorial_count

  claim every k in 0..width { unscaled(result[k]) == factorial(n + k) }

  row = rows.load(factorials.values, n)

  row
}

// Returns their inverses.
pub inline fn inverse_factorials_from(n: Size) -> Row {
  require n + width <= factorial_count

  claim every k in 0..width { unscaled(result[k]) == inverse_factorial(n + k) }

  row = rows.load(factorials.inverses, n)

  row
}
