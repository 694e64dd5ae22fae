// Why arithmetic in Montgomery form is arithmetic modulo the prime.

part of field

pub proof fn constants() {
  claim zero.number() == 0 and one.number() == 1 and mod(0) == 0 and mod(1) == 1
}

proof fn scaling_again(n: Int) {
  claim multiply_mod(unscaled(n), mod(radix)) == mod(n)

  modular.product_of_remainders(n * radix_inverse, radix)
  differ_by_multiple(n * radix_inverse * radix, n, n * (radix * radix_inverse / prime))
}

// Each number has only one Element.
pub proof fn same_element(a: Element, b: Element) {
  claim (a.number() == b.number()) == (a == b)

  scaling_again(a.scaled)
}

internal proof fn same_number(a: Int, b: Int) {
  require (a - b) % prime == 0
  claim unscaled(a) == unscaled(b)

  differ_by_multiple(a * radix_inverse, b * radix_inverse, (a - b) / prime * radix_inverse)
}

internal proof fn unscaled_sum(a: Int, b: Int, sum: Int) {
  require (a + b - sum) % prime == 0
  claim unscaled(sum) == add_mod(unscaled(a), unscaled(b))

  same_number(a + b, sum)
  modular.sum_of_remainders(a * radix_inverse, b * radix_inverse)
}

internal proof fn unscaled_difference(a: Int, b: Int, difference: Int) {
  require (a - b - difference) % prime == 0
  claim unscaled(difference) == subtract_mod(unscaled(a), unscaled(b))

  same_number(a - b, difference)
  modular.difference_of_remainders(a * radix_inverse, b * radix_inverse)
}

// A product has the factor of 2^64 twice.
internal proof fn unscaled_product(a: Int, b: Int) {
  claim unscaled(unscaled(a * b)) == multiply_mod(unscaled(a), unscaled(b))

  modular.product_of_remainders(a * radix_inverse, b * radix_inverse)
  modular.product_of_remainders(a * b * radix_inverse, radix_inverse)
}

internal proof fn entering_the_form(n: Residue) {
  claim multiply_mod(unscaled(n), radix_squared.number()) == n

  scaling_again(n)
}

proof fn one_more_product(total: Int, a: Int, b: Int) {
  claim unscaled(unscaled(total + a * b))
    == add_mod(unscaled(unscaled(total)), multiply_mod(unscaled(a), unscaled(b)))

  unscaled_product(a, b)
  unscaled_sum(unscaled(total), unscaled(a * b), unscaled(total + a * b))
}

proof fn products_of_slices(left: [Element], right: [Element], start: Int, end: Int, count: Int) {
  require 0 <= start <= end <= left.size, end <= right.size, 0 <= count <= end - start
  claim products(left, right, start + count)
    == products(left, right, start) + products(left[start..end], right[start..end], count)
}

proof fn one_more_bit(base: Int, exponent: u64, bit: Int) {
  require 0 <= bit < 64

  spec low = Int(exponent) % (1 << bit)
  spec square = mod(base.power(1 << bit))
  claim mod(base.power(1 << (bit + 1))) == multiply_mod(square, square)
  claim mod(base.power(Int(exponent) % (1 << (bit + 1))))
    == if (exponent >> bit) & 1 == 1 {
      multiply_mod(mod(base.power(low)), square)
    } else {
      mod(base.power(low))
    }

  modular.product_of_powers(base, 1 << bit, 1 << bit)
  modular.product_of_powers(base, low, 1 << bit)
  prove Int(exponent) % (1 << (bit + 1))
    == low + if (exponent >> bit) & 1 == 1 { 1 << bit } else { 0 }
}

internal proof fn divided_by_radix(n: Int, quotient: Int, multiple: Int) {
  require quotient * (1 << 64) == n + multiple * prime
  claim unscaled(n) == mod(quotient) and mod(quotient) == quotient.floor_mod(prime)

  same_number(n, quotient * (1 << 64))
  differ_by_multiple(
    quotient * (1 << 64) * radix_inverse,
    quotient,
    quotient * ((1 << 64) * radix_inverse / prime),
  )
}

// The product of the first few numbers.
spec fn product_of(numbers: [Element], count: Int) -> Int {
  require count <= numbers.size

  if count <= 0 { 1 } else { product_of(numbers, count - 1) * numbers[count - 1].number() }
}

proof fn inverse_by_power(n: Int) {
  require mod(n) != 0
  claim mod(mod(mod(n).power(prime - 2)) * n) == 1

  x = mod(n)
  primality.power_of_the_prime(x)
  primality.cancel(x.power(prime - 2) * x, 1, x)
}

proof fn one_more_inverse(inverse: Int, before: Int, number: Int) {
  require mod(inverse) == inverse, mod(number) == number, mod(inverse * (before * number)) == 1
  claim multiply_mod(multiply_mod(mod(before), inverse), number) == 1
  claim mod(multiply_mod(inverse, number) * before) == 1

  modular.product_of_remainders(before, inverse)
  modular.product_of_remainders(before * inverse, number)
}

// A test of a product that the prover can work out on constants.
internal spec fn is_scaled_product(a: Int, b: Int, product: Int) -> Bool {
  (a * b - product * (1 << 64)) % prime == 0
}

internal proof fn scaled_product(a: Int, b: Int, product: Int) {
  require is_scaled_product(a, b, product)
  claim mod(unscaled(a) * unscaled(b)) == unscaled(product)

  divided_by_radix(a * b, product, (product * (1 << 64) - a * b) / prime)
  same_number(mod(product), product)
  unscaled_product(a, b)
}
