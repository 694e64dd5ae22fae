// Finds the roots of a polynomial by the tangent Graeffe method (Grenet, van der Hoeven and Lecerf,
// 2015).
//
// A Graeffe step turns a polynomial into one whose roots are the squares of its roots. Since
// prime - 1 is 27 * 2^56, some fifty steps drive every root but 0 into a small group of roots of
// unity, whose members can all be tried. A second polynomial, the tangent, starts as the derivative
// and follows along, and its value at such a member tells which root landed there.
//
// Roots that land on the same member hide each other. They're left for another round, which shifts
// them first so that they land somewhere else.

part proofs/roots

import ./evaluation { has_just_roots, is_root, numbers_of, roots_of, value_at }
import ./field { Element, Residue, dot, element, generator, one, prime, unscaled, zero }
import ./modular { add_mod, mod, multiply_mod }
import ./polynomials
import ./rows { Row, WideRow, width }

// prime - 1 is odd_factor * 2^max_steps.
const odd_factor = 27
const max_steps = 56

// Far more than any summary has room for. It keeps the group's size within bounds.
const max_degree = 1 << 32

const generator_inverse = field.inverses([generator])[0]

// With this many members for each root, a round finds over three quarters of the roots on average.
const members_per_root = 4

// Any number but zero would do. Its multiples run through every possible shift, and while the group
// is larger than the degree, some shift leaves a root by itself. So the rounds come to an end.
const shift_per_round = element(0x13c6_ef37_2fe9_4f82)

// Returns the roots of a monic polynomial, in no particular order. Returns none unless it has as
// many different roots as its degree. It takes about 45 * degree^2 products.
pub fn find(monic: [Element]) -> List<Element>? {
  require monic.size > 0, monic.size - 1 <= max_degree

  proved require monic.last() == one
  claim if result is some(roots) {
    roots.size == monic.size - 1 and has_just_roots(numbers_of(monic), numbers_of(roots))
  }

  claim if roots_of(numbers_of(monic)).size >= monic.size - 1 { result is not none }

  proof nothing_found_yet(monic)

  // The roots of `rest` are those that haven't been found, each lowered by `shift`.
  var rest = copy monic, shift = zero, found = List<Element>()
  while rest.size > 2 {
    invariant 0 < rest.size <= monic.size and rest.last() == one

    isolated = isolated_roots(rest)
    proof no_more_roots(monic, found, rest, shift)
    if isolated.is_empty() and not polynomials.has_all_its_roots(rest) { return none }
    for root in isolated {
      spec before = rest
      polynomials.remove_root(edit rest, root)
      proof one_more_found(monic, found, before, rest, shift, root)
      found.push(root.plus(shift))
    }

    spec before = rest
    polynomials.shift(edit rest, shift_per_round)
    proof shifted_again(monic, found, before, rest, shift, shift_per_round)
    shift = shift.plus(shift_per_round)
  }

  proof all_found(monic, found, rest, shift)
  if rest.size == 2 { found.push(shift.minus(rest[0])) }
  found
}

// Divides the candidates into those that are roots and those that aren't, and keeps their order.
// It takes one product for each candidate and term, in vectors.
pub simd fn among(monic: [Element], candidates: [Residue]) -> (List<Residue>, List<Residue>) {
  require monic.size > 0

  proved require monic.last() == one
  claim result.0 == roots_among(monic, candidates) and result.1 == others_among(monic, candidates)

  var found = List<Residue>(), others = List<Residue>()
  found.reserve_exact(candidates.size)
  for at in 0..candidates.size by 4 * width {
    invariant others == others_among(monic, candidates[..at])

    group = candidates[at..min(at + 4 * width, candidates.size)]
    bits = roots_in_group(monic, group)
    for i, candidate in group {
      invariant found == roots_among(monic, candidates[..at + i])
      invariant others == others_among(monic, candidates[..at + i])

      if (bits >> i) & 1 == 1 { found.push(candidate) } else { others.push(candidate) }
    }
  }

  (found, others)
}

pub spec fn roots_among(monic: [Element], candidates: [Residue]) -> [Residue] {
  candidates.filter(x => is_root(numbers_of(monic), x))
}

pub spec fn others_among(monic: [Element], candidates: [Residue]) -> [Residue] {
  candidates.filter(x => not is_root(numbers_of(monic), x))
}

inline fn roots_in_group(monic: [Element], group: [Residue]) -> u32 {
  require monic.size > 0, 0 < group.size <= 4 * width

  proved require monic.last() == one
  claim marks_roots(result, monic, group)

  var bits: u32 = 0
  match group.size.ceil_div(width) {
    1 => bits = roots_in<1>(monic, group)
    2 => bits = roots_in<2>(monic, group)
    3 => bits = roots_in<3>(monic, group)
    else => bits = roots_in<4>(monic, group)
  }

  bits
}

// Returns a bit for each candidate, by Horner's rule on n rows side by side.
inline fn roots_in<n>(monic: [Element], group: [Residue]) -> u32 {
  require monic.size > 0, width * (n - 1) <= group.size <= width * n

  proved require monic.last() == one
  claim marks_roots(result, monic, group)

  var points = [rows.zeros; n], values = [rows.widen(rows.repeated(one)); n]
  for r in 0..n {
    invariant every i in 0..r { has_points(points[i], group, i) }

    points[r] = rows.of_numbers(group[width * r..])
  }

  for k, term in reverse monic[..monic.size - 1] {
    invariant every r in 0..n { has_values(values[r], monic, k, group, r) }

    for r in 0..n {
      invariant every i in 0..n {
        has_values(values[i], monic, if i < r { k } else { k + 1 }, group, i)
      }

      spec before = values[r]
      values[r] = rows.plus(rows.times(values[r], points[r]), rows.repeated(term))
      proof next_values(values[r], before, points[r], monic, k, group, r)
    }
  }

  var bits: u32 = 0
  for r in 0..n {
    zeros = rows.zero_lanes(rows.narrow(values[r]))
    proof one_more_row(bits, zeros, values[r], monic, group, r)
    bits |= u32(zeros) << (width * r)
  }

  bits
}

// Returns the roots that land on a member of the group by themselves.
fn isolated_roots(monic: [Element]) -> List<Element> {
  require 2 <= monic.size - 1 <= max_degree

  var steps = max_steps, group_size = odd_factor
  while group_size < members_per_root * (monic.size - 1) {
    invariant 0 <= steps <= max_steps and group_size == odd_factor << (max_steps - steps)
    invariant group_size <= 2 * members_per_root * max_degree

    steps -= 1
    group_size *= 2
  }

  var image = Image { terms: copy monic, tangent: polynomials.derivative(monic) }
  image.take_graeffe_steps(steps)
  image.original_roots(steps, group_size)
}

// A polynomial and its tangent, after some Graeffe steps. Each step leaves out a factor of 2 from
// the tangent, which would only cancel in `original_roots`.
type Image { terms: List<Element>, tangent: List<Element> }
  where tangent.size == terms.size, terms.size - 1 <= max_degree

// Each step replaces f(x) by the even terms of f(-x) * f(x), and the tangent t(x)
// by those of f(-x) * t(x).
fn Image.take_graeffe_steps(edit self, steps: Int) {
  var mirrored = copy @terms, next = copy self
  degree = @terms.size - 1
  for _ in 0..steps {
    // This is f(-x) from its highest term down, so that each new term is a dot product.
    for k, term in @terms {
      mirrored[degree - k] = if k % 2 == 0 { term } else { term.negated() }
    }

    for k in 0..=degree {
      reach = min(k, degree - k)
      row = mirrored[degree - k - reach..degree - k + reach + 1]
      next.tangent[k] = dot(row, @tangent[k - reach..k + reach + 1])

      // The products on the two sides of the middle one are the same.
      side = dot(row[..reach], @terms[k - reach..k])
      next.terms[k] = side.plus(side).plus(row[reach].times(@terms[k]))
    }

    swap(edit self, edit next)
  }
}

// Tries each member m of the group. If it's a simple root of f, the root that it came from is
// m * f'(m) / tangent(m). If it's a repeated one, tangent(m) is zero.
//
// With w as the group's generator and T(n) = n(n - 1)/2, w^(ik) is w^T(i + k) / w^T(i) / w^T(k).
// So once term k is divided by w^T(k), a value at w^i is a dot product with a window on one table
// (Bluestein's trick). That leaves a factor of w^T(i), which cancels in the quotient.
fn Image.original_roots(take self, steps: Int, group_size: Size) -> List<Element> {
  require 0 <= steps <= max_steps, group_size <= 2 * members_per_root * max_degree

  size = @terms.size
  table = triangular_powers(generator.power(u64(1) << steps), group_size + size)
  weights = triangular_powers(generator_inverse.power(u64(1) << steps), size)
  terms = List.filled_by(size, k => @terms[k].times(weights[k]))
  tangent = List.filled_by(size, k => @tangent[k].times(weights[k]))
  slope = List.filled_by(size, k => terms[k].times(element(k)))

  var numerators = List<Element>(), denominators = List<Element>()
  for i in 0..group_size {
    window = table[i..i + size]
    if dot(terms, window) != zero { continue }
    denominator = dot(tangent, window)
    if denominator == zero { continue }
    numerators.push(dot(slope, window))
    denominators.push(denominator)
  }

  for i, inverse in field.inverses(denominators) { numerators[i] = numerators[i].times(inverse) }
  numerators
}

// Returns base^(n(n - 1)/2) for each n below count.
fn triangular_powers(base: Element, count: Size) -> List<Element> {
  claim result.size == count

  var powers = List.filled(count, one), ratio = one
  for n in 1..count {
    powers[n] = powers[n - 1].times(ratio)
    ratio = ratio.times(base)
  }

  powers
}
