// Arithmetic modulo the prime 27 * 2^56 + 1.
//
// The prime is above every number of 18 digits, and small enough that 32 products can be added up
// in an i128 before they're reduced. The large power of two in it is what makes roots quick to
// find.

part proofs/field

import ./modular { add_mod, differ_by_multiple, mod, multiply_mod, subtract_mod }
import ./primality

pub const prime = 27 * (1 << 56) + 1

// A number as it's written outside this module.
pub type Residue = Int where 0 <= it < prime

// A number in Montgomery form: it's stored times 2^64, so that a product needs no division.
pub type Element { internal scaled: Reduced }

pub Element is Equal

internal type Reduced = u64 where it < modulus

internal const modulus: u64 = prime

// The prime's inverse modulo 2^64, since (1 + x)(1 - x) is 1 - x^2, and here x^2 wraps to 0.
const modulus_inverse: u64 = 2 -% modulus

const radix = (i128(1) << 64) % prime
internal const radix_squared = Element { scaled: Reduced(radix * radix % prime) }

// How many products `dot` adds up between reductions.
const lazy_terms = 32
const largest_product = i128(prime - 1) * (prime - 1)

pub const zero = Element { scaled: 0 }
pub const one = Element { scaled: Reduced(radix) }

// Its powers are all the numbers but zero.
pub const generator = element(5)

// The inverse of 2^64.
const radix_inverse = 27 * 27 * (1 << 48)

// The number that's meant by one in Montgomery form, however far that's been reduced.
pub spec fn unscaled(scaled: Int) -> Int {
  opaque

  claim 0 <= result < prime and mod(result) == result

  mod(scaled * radix_inverse)
}

pub spec fn Element.number(self) -> Int { unscaled(@scaled) }

pub inline fn element(n: Residue) -> Element {
  claim result.number() == n by { entering_the_form(n) }

  Element { scaled: Reduced(n) }.times(radix_squared)
}

pub fn Element.value(self) -> Residue {
  claim result == @number()

  Residue(reduce(0, @scaled).scaled)
}

pub inline fn Element.plus(self, other: Element) -> Element {
  claim result.number() == add_mod(@number(), other.number())

  Element { scaled: subtract_once(@scaled + other.scaled, modulus) }
}

pub inline fn Element.minus(self, other: Element) -> Element {
  claim result.number() == subtract_mod(@number(), other.number())

  Element { scaled: subtract_once(@scaled + modulus - other.scaled, modulus) }
}

pub inline fn Element.negated(self) -> Element {
  claim result.number() == mod(-@number())

  zero.minus(self)
}

pub inline fn Element.times(self, other: Element) -> Element {
  claim result.number() == multiply_mod(@number(), other.number()) by {
    unscaled_product(@scaled, other.scaled)
  }

  product = wide_product(self, other)
  reduce(u64(product >> 64), u64.wrap(product))
}

inline fn wide_product(left: Element, right: Element) -> i128 {
  claim 0 <= result <= largest_product

  i128(left.scaled) * i128(right.scaled)
}

pub fn Element.power(self, exponent: u64) -> Element {
  claim result.number() == mod(@number().power(exponent))

  var product = one, square = self
  for bit in 0..exponent.bit_width() {
    invariant product.number() == mod(@number().power(Int(exponent) % (1 << bit)))
    invariant square.number() == mod(@number().power(1 << bit))

    proof one_more_bit(@number(), exponent, bit)
    if (exponent >> bit) & 1 == 1 { product = product.times(square) }
    square = square.times(square)
  }

  product
}

// Returns the inverse of each number, for one exponentiation in all and three products each.
pub fn inverses(numbers: [Element]) -> List<Element> {
  proved require not numbers.has(zero)
  claim result.size == numbers.size
  claim every i, number in numbers { multiply_mod(result[i].number(), number.number()) == 1 }

  // Each slot first holds the product of the numbers before it.
  proof constants()
  var slots = List.filled(numbers.size, one), product = one
  for i, number in numbers {
    invariant product.number() == mod(product_of(numbers, i)) and product.number() != 0
    invariant every j in 0..i { slots[j].number() == mod(product_of(numbers, j)) }

    proof same_element(number, zero)
    proof modular.product_of_remainders(product_of(numbers, i), number.number())
    proof primality.no_zero_divisors(product_of(numbers, i), number.number())
    slots[i] = product
    product = product.times(number)
  }

  var inverse = product.power(modulus - 2)
  proof inverse_by_power(product_of(numbers, numbers.size))
  for i, number in reverse numbers {
    invariant mod(inverse.number() * product_of(numbers, i)) == 1
    invariant every j in i..numbers.size {
      multiply_mod(slots[j].number(), numbers[j].number()) == 1
    }

    proof one_more_inverse(inverse.number(), product_of(numbers, i), number.number())
    slots[i] = slots[i].times(inverse)
    inverse = inverse.times(number)
  }

  slots
}

// The sum of left[i] * right[i], for each i below the count.
pub spec fn products(left: [Element], right: [Element], count: Int) -> Int {
  require count <= left.size, count <= right.size

  if count <= 0 { return 0 }
  products(left, right, count - 1) + left[count - 1].number() * right[count - 1].number()
}

// Returns the sum of left[i] * right[i]. It's several times as fast as `times` and `plus` would be,
// so the hot loops are all arranged to go through it.
pub inline fn dot(left: [Element], right: [Element]) -> Element {
  require left.size == right.size

  claim result.number() == mod(products(left, right, left.size))

  if left.size <= lazy_terms { return short_dot(left, right) }

  var total = zero
  for start in 0..left.size by lazy_terms {
    invariant total.number() == mod(products(left, right, start))

    end = min(start + lazy_terms, left.size)
    proof products_of_slices(left, right, start, end, end - start)
    total = total.plus(short_dot(left[start..end], right[start..end]))
  }

  total
}

inline fn short_dot(left: [Element], right: [Element]) -> Element {
  require left.size == right.size, left.size <= lazy_terms

  claim result.number() == mod(products(left, right, left.size))

  var total = i128(0)
  for i in 0..left.size {
    invariant 0 <= total <= i * largest_product
    invariant unscaled(unscaled(total)) == mod(products(left, right, i))

    proof one_more_product(total, left[i].scaled, right[i].scaled)
    total += wide_product(left[i], right[i])
  }

  reduce_sum(total)
}

inline fn reduce_sum(total: i128) -> Element {
  require 0 <= total <= lazy_terms * largest_product

  claim result.scaled == unscaled(total)

  // The high half is below four times the prime.
  high = subtract_once(u64(total >> 64), 2 * modulus)
  proof same_number(total, Int(subtract_once(high, modulus)) * (1 << 64) + u64.wrap(total))
  reduce(subtract_once(high, modulus), u64.wrap(total))
}

// Divides high * 2^64 + low by 2^64, by subtracting the multiple of the prime that clears `low`.
inline fn reduce(high: Reduced, low: u64) -> Element {
  claim result.scaled == unscaled(Int(high) * (1 << 64) + low)

  multiple_high = (low *% modulus_inverse).mul_high(modulus)
  Element { scaled: subtract_once(high + modulus - multiple_high, modulus) }
}

// Subtracts the limit if n has reached it. Otherwise the difference wraps to more than n, so `min`
// makes the choice without a branch, which would be mispredicted half the time.
internal inline fn subtract_once(n: u64, limit: u64) -> u64 {
  claim result == if n < limit { n } else { n - limit }

  min(n, n -% limit)
}
