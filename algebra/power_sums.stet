// Power sums, and the way back from them to a polynomial.
//
// In a list of sums, the item at index k is the sum of the numbers raised to the power k + 1.

import ./field { Element, Residue, dot, element, one, zero }
import ./rows { narrow, plus, repeated, times, widen, width }

// With fewer numbers than this, most of a row would be idle.
const fewest_for_rows = 3

// Working these out takes longer than all the rest of a small polynomial.
const known_factors = newton_factors(1024)

// Adds the powers of one number.
pub simd fn add(edit sums: [Element], number: Residue) {
  powers = rows.powers(element(number))
  var row = rows.load(powers, 0)
  step = repeated(powers[width - 1])
  for at in 0..sums.size by width {
    if at > 0 { row = times(widen(row), step) }
    rows.add_to(edit sums[at..], row)
  }
}

// Adds the powers of many numbers, faster than `add` would.
pub simd fn add_all(edit sums: [Element], numbers: [Residue]) {
  for group in numbers.chunks(4 * width) {
    if group.size < fewest_for_rows {
      for number in group { add(edit sums, number) }
      continue
    }

    match group.size.ceil_div(width) {
      1 => add_group<1>(edit sums, group)
      2 => add_group<2>(edit sums, group)
      3 => add_group<3>(edit sums, group)
      else => add_group<4>(edit sums, group)
    }
  }
}

// Each number has a lane in one of n rows. Lanes that are left over have zeros, which add nothing.
inline fn add_group<n>(edit sums: [Element], group: [Residue]) {
  var bases = [rows.zeros; n]
  for r in 0..n { bases[r] = rows.of_numbers(group[width * r..]) }
  var powers = copy bases
  for edit sum in sums {
    var total = powers[0]
    for r in 1..n { total = narrow(plus(total, powers[r])) }
    sum = sum.plus(rows.sum_of_lanes(total))
    for r in 0..n { powers[r] = times(widen(powers[r]), bases[r]) }
  }
}

// Given the first n power sums of n numbers, returns the monic polynomial that has those numbers as
// its roots, lowest coefficient first.
pub fn polynomial(sums: [Element]) -> List<Element> {
  if sums.size <= known_factors.size { return solve_newton(sums, known_factors[..sums.size]) }
  solve_newton(sums, newton_factors(sums.size))
}

// Returns -1/k for each k from 1 to count.
fn newton_factors(count: Size) -> List<Element> {
  field.inverses(List.filled_by(count, k => element(k + 1).negated()))
}

// With c(k) as the kth coefficient below the top one, Newton's identities say that c(k) is -1/k
// times the sum of c(j) * s(k - j), for each j below k.
simd fn solve_newton(sums: [Element], factors: [Element]) -> List<Element> {
  require factors.size == sums.size

  degree = sums.size
  var coefficients = List.filled(degree + 1, one)

  // The coefficients come a row at a time, after a first few that don't fill one.
  var done = degree % width
  for i in 0..done {
    total = sums[i].plus(dot(sums[..i], coefficients[degree - i..degree]))
    coefficients[degree - i - 1] = total.times(factors[i])
  }

  while done < degree {
    var from_earlier = rows.load(sums, done)
    for j in 1..=done {
      product = times(widen(rows.load(sums, done - j)), repeated(coefficients[degree - j]))
      from_earlier = narrow(plus(from_earlier, product))
    }

    // This row's own coefficients depend on each other, so they come one by one, from the top.
    var own = [zero; width]
    for i in 0..width {
      total = rows.to_element(from_earlier[i]).plus(dot(sums[..i], own[width - i..]))
      own[width - i - 1] = total.times(factors[done + i])
    }

    done += width
    coefficients[degree - done..degree - done + width].copy_from(own)
  }

  coefficients
}
