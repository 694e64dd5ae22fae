// Power sums, and the way back from them to a polynomial.
//
// In a list of sums, the item at index k is the sum of the numbers raised to the power k + 1.

import ./field { Element, Residue, dot, element, one, zero }

// How many numbers `add_all` works on side by side.
const block_size = 32

// Adds the powers of one number.
pub fn add(edit sums: [Element], number: Residue) {
  first = element(number)
  second = first.times(first)
  fourth = second.times(second)

  // With four chains of products, the processor doesn't have to wait for each one's result.
  var powers = [first, second, second.times(first), fourth]
  whole = sums.size - sums.size % 4
  for start in 0..whole by 4 {
    for lane in 0..4 {
      sums[start + lane] = sums[start + lane].plus(powers[lane])
      powers[lane] = powers[lane].times(fourth)
    }
  }

  for k in whole..sums.size { sums[k] = sums[k].plus(powers[k - whole]) }
}

// Adds the powers of many numbers, faster than `add` would.
//
// Each power is a low one, up to `stride`, times a high one, whose exponent is a multiple of
// `stride`. So only those need to be worked out, and each sum is a dot product of two rows.
pub fn add_all(edit sums: [Element], numbers: [Residue]) {
  stride = max(sums.size.isqrt(), 1)
  var low = List.filled(stride, [zero; block_size])
  for block in numbers.chunks(block_size) {
    size = block.size
    for i, number in block { low[0][i] = element(number) }
    for row in 1..stride {
      for i in 0..size { low[row][i] = low[row - 1][i].times(low[0][i]) }
    }

    var high = [one; block_size]
    for start in 0..sums.size by stride {
      for row, edit sum in sums[start..min(start + stride, sums.size)] {
        sum = sum.plus(dot(low[row][..size], high[..size]))
      }

      for i in 0..size { high[i] = high[i].times(low[stride - 1][i]) }
    }
  }
}

// Given the first n power sums of n numbers, returns the monic polynomial that has those numbers as
// its roots, lowest coefficient first. It uses Newton's identities.
pub fn polynomial(sums: [Element]) -> List<Element> {
  degree = sums.size
  reciprocals = field.inverses(List.filled_by(degree, k => element(k + 1)))
  var coefficients = List.filled(degree + 1, one)
  for k in 1..=degree {
    total = dot(sums[..k], coefficients[degree - k + 1..])
    coefficients[degree - k] = total.times(reciprocals[k - 1]).negated()
  }

  coefficients
}
