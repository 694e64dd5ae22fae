// What the claims mean by arithmetic modulo the prime. None of this is ever run.
//
// Proofs work with exact numbers, and only take the remainder at the end. The lemmas that have an
// `about` move each `mod` outward, so that no proof has to.

import ./field { prime }

pub spec fn mod(n: Int) -> Int {
  opaque

  claim 0 <= result < prime
  claim if 0 <= n < prime { result == n }

  n.floor_mod(prime)
}

pub spec fn add_mod(a: Int, b: Int) -> Int {
  opaque

  mod(a + b)
}

pub spec fn subtract_mod(a: Int, b: Int) -> Int {
  opaque

  mod(a - b)
}

pub spec fn multiply_mod(a: Int, b: Int) -> Int {
  opaque

  mod(a * b)
}

pub proof fn same_remainder(a: Int, b: Int) { claim (mod(a) == mod(b)) == ((a - b) % prime == 0) }

pub proof fn differ_by_multiple(a: Int, b: Int, times: Int) {
  require a == b + times * prime
  claim mod(a) == mod(b) by { same_remainder(a, b) }
}

pub proof fn sum_of_remainders(a: Int, b: Int) {
  about add_mod(mod(a), mod(b))
  claim add_mod(mod(a), mod(b)) == mod(a + b)

  differ_by_multiple(a + b, mod(a) + mod(b), a.floor_div(prime) + b.floor_div(prime))
}

pub proof fn difference_of_remainders(a: Int, b: Int) {
  about subtract_mod(mod(a), mod(b))
  claim subtract_mod(mod(a), mod(b)) == mod(a - b)
}

pub proof fn product_of_remainders(a: Int, b: Int) {
  about multiply_mod(mod(a), mod(b))
  claim multiply_mod(mod(a), mod(b)) == mod(a * b)

  (i, j) = (a.floor_div(prime), b.floor_div(prime))
  prove a == mod(a) + i * prime
  prove b == mod(b) + j * prime
}

pub proof fn product_of_powers(x: Int, i: Int, j: Int) {
  require i >= 0, j >= 0
  claim multiply_mod(mod(x.power(i)), mod(x.power(j))) == mod(x.power(i + j))

  power_of_sum(x, i, j)
}

// A number can be replaced by any other that has the same remainder.
pub proof fn substitute(rest: Int, factor: Int, a: Int, b: Int) {
  require mod(a) == mod(b)
  claim mod(rest + factor * a) == mod(rest + factor * b)
}

pub proof fn power_of_same(a: Int, b: Int, exponent: Int) {
  require mod(a) == mod(b)
  decreases exponent
  claim mod(a.power(exponent)) == mod(b.power(exponent))

  if exponent > 0 {
    power_of_same(a, b, exponent - 1)
    product_of_remainders(a, a.power(exponent - 1))
    product_of_remainders(b, b.power(exponent - 1))
  }
}

pub proof fn add_multiples(sum: Int, same_sum: Int, factor: Int, a: Int, b: Int) {
  require mod(sum) == mod(same_sum), mod(a) == mod(b)
  claim mod(sum + factor * a) == mod(same_sum + factor * b)

  substitute(sum, factor, a, b)
}
