import random

const edges: List<Residue> = [0, 1, 2, 1 << 32, 1 << 56, prime / 2, prime - 2, prime - 1]

fn agrees_with_plain_arithmetic(a: Residue, b: Residue) -> Bool {
  element(a).value() == a
    and element(a).plus(element(b)).value() == (a + b) % prime
    and element(a).minus(element(b)).value() == (a - b).floor_mod(prime)
    and element(a).times(element(b)).value() == i128(a) * b % prime
}

test "arithmetic agrees with plain remainders" (seed: Int) {
  var rng = random.new(seed)
  expect agrees_with_plain_arithmetic(rng.below(prime), rng.below(prime))
}

test "arithmetic is right at the edges" {
  for a in edges {
    for b in edges { expect agrees_with_plain_arithmetic(a, b) }
  }
}

// By Lucas's test, since 2 and 3 are the only primes that divide prime - 1.
test "the prime is prime" {
  expect element(5).power(modulus - 1) == one
  expect element(5).power((modulus - 1) / 2) != one
  expect element(5).power((modulus - 1) / 3) != one
}

test "a number times its inverse is one" (numbers: List<Residue>) {
  nonzero = numbers.filter(n => n != 0).map(n => element(n))
  for i, inverse in inverses(nonzero) { expect inverse.times(nonzero[i]) == one }
}

test "a dot product agrees with a plain sum" (seed: Int, size: u8) {
  var rng = random.new(seed)
  left = List.filled_by(size, _ => element(rng.below(prime)))
  right = List.filled_by(size, _ => element(rng.below(prime)))
  var expected = i128(0)
  for i in 0..size {
    expected = (expected + i128(left[i].value()) * right[i].value()) % prime
  }

  expect dot(left, right).value() == expected
}

test "a dot product of the largest stored numbers doesn't overflow" {
  largest = Element { scaled: modulus - 1 }
  for size in 0..=100 {
    row = List.filled(size, largest)
    expect dot(row, row) == largest.times(largest).times(element(size))
  }
}
