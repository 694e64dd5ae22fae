// Slow and obvious versions for the tests to compare against. They call none of the package's code.

const prime = 1_945_555_039_024_054_273

// Returns the sums of the numbers raised to the powers 1 to count.
pub fn power_sums(numbers: [Int], count: Size) -> List<Int> {
  var sums = List.filled(count, 0)
  for number in numbers {
    var power = i128(1)
    for edit sum in sums {
      power = power * number % prime
      sum = Int((sum + power) % prime)
    }
  }

  sums
}

// Multiplies two polynomials, whose coefficients are listed from the lowest.
pub fn product(left: [Int], right: [Int]) -> List<Int> {
  var terms = List.filled(left.size + right.size - 1, 0)
  for i, a in left {
    for j, b in right {
      terms[i + j] = Int((terms[i + j] + i128(a) * b).floor_mod(prime))
    }
  }

  terms
}

pub fn polynomial_with_roots(roots: [Int]) -> List<Int> {
  var terms: List<Int> = [1]
  for root in roots { terms = product(terms, [-root, 1]) }
  terms
}
