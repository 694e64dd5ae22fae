// Power sums, and the way back from them to a polynomial.
//
// In a list of sums, the item at index k is the sum of the numbers raised to the power k + 1.

part proofs/power_sums, proofs/newton, proofs/quotients

import ./evaluation { has_just_roots, numbers_of, product_at, value_at }
import ./field { Element, Residue, dot, element, one, unscaled, zero }
import ./modular { add_mod, mod, multiply_mod }
import ./primality
import ./rows { Row, narrow, plus, repeated, times, widen, width }

// With fewer numbers than this, most of a row would be idle.
const fewest_for_rows = 3

// -1/k for each k from 1 up.
type NewtonFactors { items: List<Element> }
  claim are_newton_factors(@items)

// Working these out takes longer than all the rest of a small polynomial.
const known_factors = newton_factors(1024)

pub spec fn power_sum(numbers: [Int], exponent: Int) -> Int {
  numbers.sum(number => number.power(exponent))
}

// Whether the sums are those from before, with the powers of the numbers added.
pub spec fn has_gained(sums: [Element], before: [Element], numbers: [Int]) -> Bool {
  sums.size == before.size and every k in 0..sums.size {
    sums[k].number() == mod(before[k].number() + power_sum(numbers, k + 1))
  }
}

pub spec fn are_sums_of(sums: [Element], numbers: [Int]) -> Bool {
  every k in 0..sums.size { sums[k].number() == mod(power_sum(numbers, k + 1)) }
}

pub spec fn are_signed_sums(sums: [Element], added: [Int], subtracted: [Int]) -> Bool {
  every k in 0..sums.size {
    sums[k].number() == mod(power_sum(added, k + 1) - power_sum(subtracted, k + 1))
  }
}

// The kth term from the top, when the polynomial whose roots were added is divided by the one whose
// roots were subtracted. The division goes on past the whole part.
pub spec fn quotient_term(added: [Int], subtracted: [Int], k: Int) -> Int {
  decreases (subtracted.size, max(k + 1, 0))

  if k < 0 { return 0 }
  last = subtracted.last() else return true_term(added, k)
  quotient_term(added, subtracted[..subtracted.size - 1], k)
    + last * quotient_term(added, subtracted, k - 1)
}

pub spec fn is_top_of_quotient(terms: [Element], added: [Int], subtracted: [Int]) -> Bool {
  every i in 0..terms.size {
    terms[i].number() == mod(quotient_term(added, subtracted, terms.size - 1 - i))
  }
}

// Adds the powers of one number.
pub simd fn add(edit sums: [Element], number: Residue) {
  claim has_gained(sums, old sums, [number])

  powers = rows.powers(element(number))
  var row = rows.load(powers, 0)
  step = repeated(powers[width - 1])
  for at in 0..sums.size by width {
    invariant rows.has_powers(row, number, max(at - width, 0))
    invariant every k in 0..sums.size {
      sums[k].number()
        == if k < at {
          add_mod((old sums)[k].number(), mod(number.power(k + 1)))
        } else {
          (old sums)[k].number()
        }
    }

    if at > 0 { row = times(widen(row), step) }
    prove every k in 0..width { unscaled(row[k]) == mod(number.power(at + k + 1)) } by {
      if at > 0 { modular.product_of_powers(number, at - width + k + 1, width) }
    }

    rows.add_to(edit sums[at..], row)
  }
}

// Adds the powers of many numbers, faster than `add` would.
pub simd fn add_all(edit sums: [Element], numbers: [Residue]) {
  claim has_gained(sums, old sums, numbers)

  for at in 0..numbers.size by 4 * width {
    invariant has_gained(sums, old sums, numbers[..at])

    end = min(at + 4 * width, numbers.size)
    add_few(edit sums, numbers[at..end])
  }
}

inline fn add_few(edit sums: [Element], group: [Residue]) {
  require group.size <= 4 * width

  claim has_gained(sums, old sums, group)

  if group.size < fewest_for_rows {
    for at, number in group {
      invariant has_gained(sums, old sums, group[..at])

      add(edit sums, number)
    }

    return
  }

  match group.size.ceil_div(width) {
    1 => add_group<1>(edit sums, group)
    2 => add_group<2>(edit sums, group)
    3 => add_group<3>(edit sums, group)
    else => add_group<4>(edit sums, group)
  }
}

// Each number has a lane in one of n rows. Lanes that are left over have zeros, which add nothing.
inline fn add_group<n>(edit sums: [Element], group: [Residue]) {
  require width * (n - 1) <= group.size <= width * n

  claim has_gained(sums, old sums, group)

  var bases = [rows.zeros; n]
  for r in 0..n {
    invariant every i in 0..r { has_lane_powers(bases[i], group, i, 1) }

    bases[r] = rows.of_numbers(group[width * r..])
  }

  var powers = copy bases
  for k, edit sum in sums {
    invariant every i in 0..n { has_lane_powers(powers[i], group, i, k + 1) }
    invariant every i in 0..sums.size {
      sums[i].number()
        == if i < k {
          mod((old sums)[i].number() + power_sum(group, i + 1))
        } else {
          (old sums)[i].number()
        }
    }

    var total = powers[0]
    for r in 1..n {
      invariant has_lane_sums(total, group, r, k + 1)

      spec before = total
      total = narrow(plus(total, powers[r]))
      proof next_lane_sums(total, before, powers[r], group, r, k + 1)
    }

    proof all_lanes(total, group, n, k + 1)
    sum = sum.plus(rows.sum_of_lanes(total))
    prove sum.number() == mod((old sums)[k].number() + power_sum(group, k + 1)) by {
      modular.sum_of_remainders((old sums)[k].number(), power_sum(group, k + 1))
    }

    for r in 0..n {
      invariant every i in 0..n {
        has_lane_powers(powers[i], group, i, if i < r { k + 2 } else { k + 1 })
      }

      spec before = powers[r]
      powers[r] = times(widen(powers[r]), bases[r])
      proof next_lane_powers(powers[r], before, bases[r], group, r, k + 1)
    }
  }
}

// Given the first n power sums of n numbers, returns the monic polynomial that has those numbers as
// its roots, lowest coefficient first.
pub fn polynomial(sums: [Element]) -> List<Element> {
  claim result.size == sums.size + 1 and result[sums.size] == one
  claim every numbers: List<Residue> {
    if numbers.size == sums.size and are_sums_of(sums, numbers) {
      has_just_roots(numbers_of(result), numbers)
    }
  }

  claim every added: List<Int> {
    every subtracted: List<Int> {
      if are_signed_sums(sums, added, subtracted) { is_top_of_quotient(result, added, subtracted) }
    }
  }

  if sums.size <= known_factors.items.size {
    return solve_newton(sums, known_factors.items[..sums.size])
  }

  solve_newton(sums, newton_factors(sums.size).items)
}

fn newton_factors(count: Size) -> NewtonFactors {
  claim result.items.size == count

  NewtonFactors { items: field.inverses(List.filled_by(count, k => element(k + 1).negated())) }
}

// With c(k) as the kth coefficient below the top one, Newton's identities say that c(k) is -1/k
// times the sum of c(j) * s(k - j), for each j below k.
simd fn solve_newton(sums: [Element], factors: [Element]) -> List<Element> {
  require factors.size == sums.size

  proved require are_newton_factors(factors)
  claim result.size == sums.size + 1 and result[sums.size] == one
  claim every numbers: List<Residue> {
    if numbers.size == sums.size and are_sums_of(sums, numbers) {
      has_just_roots(numbers_of(result), numbers)
    }
  } by {
    if numbers.size == sums.size and are_sums_of(sums, numbers) {
      newton_gives_the_roots(result, sums, factors, numbers)
    }
  }

  claim every added: List<Int> {
    every subtracted: List<Int> {
      if are_signed_sums(sums, added, subtracted) { is_top_of_quotient(result, added, subtracted) }
    }
  } by {
    terms_are_true(sums, factors, added, subtracted, sums.size)
  }

  degree = sums.size
  var coefficients = List.filled(degree + 1, one)

  // The coefficients come a row at a time, after a first few that don't fill one.
  var done = degree % width
  for i in 0..done {
    invariant coefficients[degree] == one and has_top_terms(coefficients, sums, factors, i)

    proof next_term(sums, factors, i + 1, sums[i].number(), coefficients[degree - i..degree])
    total = sums[i].plus(dot(sums[..i], coefficients[degree - i..degree]))
    coefficients[degree - i - 1] = total.times(factors[i])
  }

  while done < degree {
    own = next_row(coefficients, sums, factors, done)
    done += width
    coefficients[degree - done..degree - done + width].copy_from(own)
  }

  coefficients
}

// Returns the row of coefficients below those that are done.
inline fn next_row(
  coefficients: [Element],
  sums: [Element],
  factors: [Element],
  done: Size,
) -> [Element; width] {
  require done + width <= sums.size, factors.size == sums.size, coefficients.size == sums.size + 1

  proved require has_top_terms(coefficients, sums, factors, done)
  claim every i in 0..width {
    result[i].number() == mod(newton_term(sums, factors, done + width - i))
  }

  var from_earlier = rows.load(sums, done)
  for j in 1..done + 1 {
    spec before = from_earlier
    product = times(widen(rows.load(sums, done - j)), repeated(coefficients[sums.size - j]))
    from_earlier = narrow(plus(from_earlier, product))
    proof next_newton_sums(from_earlier, before, sums, factors, done, j)
  }

  // This row's own coefficients depend on each other, so they come one by one, from the top.
  var own = [zero; width]
  for i in 0..width {
    proof next_term(sums, factors, done + i + 1, unscaled(from_earlier[i]), own[width - i..])
    total = rows.to_element(from_earlier[i]).plus(dot(sums[..i], own[width - i..]))
    own[width - i - 1] = total.times(factors[done + i])
  }

  own
}
