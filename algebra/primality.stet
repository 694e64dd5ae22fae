// Proves that the prime is prime, and what follows from that. None of this is ever run.
//
// This is Proth's test. Some number's 2^55th power is -1 modulo the prime, and so modulo each of
// its divisors. That number's first 2^56 powers then all leave different remainders, so no divisor
// but 1 is below 2^56, and two that large would make too large a product.

import ./field { prime }
import ./modular { mod }

// It's 5^27.
const witness = Int(5).pow(27) % prime

pub proof fn no_zero_divisors(a: Int, b: Int) {
  claim (mod(a * b) == 0) == (mod(a) == 0 or mod(b) == 0)

  if mod(a) > 0 and mod(b) > 0 { product_is_not_a_multiple(mod(a), mod(b)) }
}

pub proof fn cancel(a: Int, b: Int, factor: Int) {
  require mod(a * factor) == mod(b * factor), mod(factor) != 0
  claim mod(a) == mod(b)

  no_zero_divisors(a - b, factor)
}

// Fermat's little theorem.
pub proof fn power_of_the_prime(x: Int) {
  require x >= 0
  decreases x
  claim mod(x.power(prime)) == mod(x)

  if x > 0 {
    power_of_the_prime(x - 1)
    binomial_theorem(x - 1, prime)
    inner_terms_vanish(x - 1, prime)
    top_choice(prime)
  }
}

// The numbers whose (2^level)th power is 1. There are that many of them.
pub spec fn roots_of_one(level: Int) -> [Int] {
  require 1 <= level <= 56

  range_list(0, 1 << level).map(i => power_modulo(witness.power(1 << (56 - level)), i, prime))
}

pub proof fn roots_of_one_differ(level: Int) {
  require 1 <= level <= 56

  spec roots = roots_of_one(level)
  claim roots.size == 1 << level and roots.all_distinct(x => x)
  claim every x in roots { 0 <= x < prime and mod(x.power(1 << level)) == 1 }

  base = witness.power(1 << (56 - level))
  witness_is_right()
  squares_are_powers(witness, 55)
  shift_of_sum(56 - level, level - 1)
  shift_of_sum(level - 1, 1)
  powers_differ(base, level - 1, prime)
  remainder_of_power(base, 1 << (level - 1), 1 << (level - 1), prime)
  prove every i, x in roots { 0 <= x < prime and mod(x.power(1 << level)) == 1 } by {
    power_of_remainder(base.power(i), 1 << level, prime)
    power_of_power(base, i, 1 << level)
    power_of_power(base, 1 << level, i)
    power_of_remainder(base.power(1 << level), i, prime)
    power_of_one(i)
  }
}

// If a * b were a multiple of the prime, (prime % a) * b would be a smaller one.
proof fn product_is_not_a_multiple(a: Int, b: Int) {
  require 0 < a < prime, 0 < b < prime
  decreases a
  claim a * b % prime != 0

  if a > 1 and a * b % prime == 0 {
    if prime % a == 0 {
      divisor_is_large(a, prime / a)
      divisor_is_large(prime / a, a)
    } else {
      product_is_not_a_multiple(prime % a, b)
    }
  }
}

proof fn divisor_is_large(divisor: Int, cofactor: Int) {
  require divisor > 1, divisor * cofactor == prime
  claim divisor >= 1 << 56

  squares_are_powers(witness, 55)
  powers_differ(witness, 55, divisor)
  pigeonhole_in_range(range_list(0, 1 << 56), i => power_modulo(witness, i, divisor), 0, divisor)
}

spec fn squared(base: Int, times: Int) -> Int {
  if times <= 0 { base } else { squared(base * base % prime, times - 1) }
}

proof fn witness_is_right() { claim squared(witness, 55) == prime - 1 }

proof fn squares_are_powers(base: Int, times: Int) {
  require 0 <= base < prime, 0 <= times
  decreases times
  claim squared(base, times) == base.power(1 << times) % prime

  if times > 0 {
    squares_are_powers(base * base % prime, times - 1)
    power_of_remainder(base * base, 1 << (times - 1), prime)
    power_of_square(base, times)
  }
}

proof fn power_of_square(base: Int, level: Int) {
  require level > 0
  claim (base * base).power(1 << (level - 1)) == base.power(1 << level)

  power_of_product(base, base, 1 << (level - 1))
  power_of_sum(base, 1 << (level - 1), 1 << (level - 1))
}

spec fn power_modulo(base: Int, exponent: Int, modulus: Int) -> Int {
  if modulus > 0 { base.power(exponent) % modulus } else { 0 }
}

// If a number's (2^level)th power is -1, then twice that many of its powers are all different.
proof fn powers_differ(base: Int, level: Int, modulus: Int) {
  require base >= 0, level >= 0, modulus > 2, base.power(1 << level) % modulus == modulus - 1

  spec order = 2 * (1 << level)
  claim range_list(0, order).all_distinct(i => power_modulo(base, i, modulus))

  prove every j in 0..order {
    every i in 0..j { base.power(i) % modulus != base.power(j) % modulus }
  } by {
    two_powers_differ(base, level, modulus, i, j)
  }
}

proof fn two_powers_differ(base: Int, level: Int, modulus: Int, i: Int, j: Int) {
  require base >= 0, level >= 0, modulus > 2, base.power(1 << level) % modulus == modulus - 1
  require 0 <= i < j < 2 * (1 << level)
  claim base.power(i) % modulus != base.power(j) % modulus

  rest = 2 * (1 << level) - j
  remainder_of_power(base, i, rest, modulus)
  remainder_of_power(base, j, rest, modulus)
  remainder_of_power(base, 1 << level, 1 << level, modulus)
  power_is_not_one(base, level, modulus, i + rest)
}

proof fn power_is_not_one(base: Int, level: Int, modulus: Int, exponent: Int) {
  require base >= 0, level >= 0, modulus > 2, base.power(1 << level) % modulus == modulus - 1
  require 0 < exponent < 2 * (1 << level)
  decreases level
  claim base.power(exponent) % modulus != 1

  if exponent % 2 == 0 {
    power_of_square(base, level)
    power_is_not_one(base * base, level - 1, modulus, exponent / 2)
    power_of_product(base, base, exponent / 2)
    power_of_sum(base, exponent / 2, exponent / 2)
  } else {
    power_of_power(base, exponent, 1 << level)
    power_of_remainder(base.power(exponent), 1 << level, modulus)
    power_of_remainder(base.power(1 << level), exponent, modulus)
    odd_power_of_minus_one(modulus, exponent)
    power_of_one(1 << level)
  }
}

proof fn odd_power_of_minus_one(modulus: Int, exponent: Int) {
  require modulus > 2, exponent >= 0
  claim (modulus - 1).power(exponent) % modulus == if exponent % 2 == 0 { 1 } else { modulus - 1 }

  if exponent > 0 { odd_power_of_minus_one(modulus, exponent - 1) }
}

pub proof fn power_of_one(exponent: Int) { claim Int(1).power(exponent) == 1 }

proof fn remainder_of_power(base: Int, i: Int, j: Int, modulus: Int) {
  require base >= 0, i >= 0, j >= 0, modulus > 0

  spec (a, b) = (base.power(i), base.power(j))
  claim base.power(i + j) % modulus == (a % modulus) * (b % modulus) % modulus

  power_of_sum(base, i, j)
}

// Pascal's triangle.
pub spec fn choose(n: Int, k: Int) -> Int {
  decreases n

  if k < 0 or k > n { 0 } else if n == 0 { 1 } else { choose(n - 1, k - 1) + choose(n - 1, k) }
}

proof fn top_choice(n: Int) {
  require n >= 0
  claim choose(n, 0) == 1 and choose(n, n) == 1
}

proof fn choosing_one_first(n: Int, k: Int) {
  require n >= 1
  decreases n
  claim k * choose(n, k) == n * choose(n - 1, k - 1)

  if n > 1 {
    choosing_one_first(n - 1, k)
    choosing_one_first(n - 1, k - 1)
  }
}

// The first few terms of (x + 1)^n.
spec fn binomial_terms(x: Int, n: Int, count: Int) -> Int {
  if count <= 0 { return 0 }
  binomial_terms(x, n, count - 1) + choose(n, count - 1) * x.power(count - 1)
}

proof fn next_row(x: Int, n: Int, count: Int) {
  require n >= 1
  decreases count
  claim binomial_terms(x, n, count)
    == binomial_terms(x, n - 1, count) + x * binomial_terms(x, n - 1, count - 1)

  if count > 0 { next_row(x, n, count - 1) }
}

proof fn binomial_theorem(x: Int, n: Int) {
  require n >= 0
  decreases n
  claim (x + 1).power(n) == binomial_terms(x, n, n + 1)

  if n > 0 {
    binomial_theorem(x, n - 1)
    next_row(x, n, n + 1)
  }
}

proof fn inner_terms_vanish(x: Int, count: Int) {
  require 1 <= count <= prime
  decreases count
  claim (binomial_terms(x, prime, count) - 1) % prime == 0

  top_choice(prime)
  if count > 1 {
    k = count - 1
    inner_terms_vanish(x, k)
    choosing_one_first(prime, k)
    no_zero_divisors(k, choose(prime, k))
  }
}
