// Arithmetic modulo the prime 27 * 2^56 + 1.
//
// The prime is above every number of 18 digits, and small enough that 32 products can be added up
// in an i128 before they're reduced. The large power of two in it is what makes roots quick to
// find.

pub const prime = 27 * (1 << 56) + 1

// A number as it's written outside this module.
pub type Residue = Int where 0 <= it < prime

// A number in Montgomery form: it's stored times 2^64, so that a product needs no division.
pub type Element { internal scaled: Reduced }

pub Element is Equal

internal type Reduced = u64 where it < modulus

internal const modulus: u64 = prime

// The prime's inverse modulo 2^64, since (1 + x)(1 - x) is 1 - x^2, and here x^2 wraps to 0.
const modulus_inverse: u64 = 2 -% modulus

const radix = (i128(1) << 64) % prime
internal const radix_squared = Element { scaled: Reduced(radix * radix % prime) }

// How many products `dot` adds up between reductions.
const lazy_terms = 32
const largest_product = i128(prime - 1) * (prime - 1)

pub const zero = Element { scaled: 0 }
pub const one = Element { scaled: Reduced(radix) }

// Its powers are all the numbers but zero.
pub const generator = element(5)

pub inline fn element(n: Residue) -> Element { Element { scaled: Reduced(n) }.times(radix_squared) }

pub fn Element.value(self) -> Residue { Residue(reduce(0, @scaled).scaled) }

pub inline fn Element.plus(self, other: Element) -> Element {
  Element { scaled: subtract_once(@scaled + other.scaled, modulus) }
}

pub inline fn Element.minus(self, other: Element) -> Element {
  Element { scaled: subtract_once(@scaled + modulus - other.scaled, modulus) }
}

pub inline fn Element.negated(self) -> Element { zero.minus(self) }

pub inline fn Element.times(self, other: Element) -> Element {
  product = i128(@scaled) * i128(other.scaled)
  reduce(u64(product >> 64), u64.wrap(product))
}

pub fn Element.power(self, exponent: u64) -> Element {
  var product = one, square = self
  for bit in 0..exponent.bit_width() {
    if (exponent >> bit) & 1 == 1 { product = product.times(square) }
    square = square.times(square)
  }

  product
}

// Returns the inverse of each number, for one exponentiation in all and three products each.
pub fn inverses(numbers: [Element]) -> List<Element> {
  require not numbers.has(zero)

  // Each slot first holds the product of the numbers before it.
  var slots = List.filled(numbers.size, one), product = one
  for i, number in numbers {
    slots[i] = product
    product = product.times(number)
  }

  var inverse = product.power(modulus - 2)
  for i, number in reverse numbers {
    slots[i] = slots[i].times(inverse)
    inverse = inverse.times(number)
  }

  slots
}

// Returns the sum of left[i] * right[i]. It's several times as fast as `times` and `plus` would be,
// so the hot loops are all arranged to go through it.
pub inline fn dot(left: [Element], right: [Element]) -> Element {
  require left.size == right.size

  if left.size <= lazy_terms { return short_dot(left, right) }

  var total = zero
  for start in 0..left.size by lazy_terms {
    end = min(start + lazy_terms, left.size)
    total = total.plus(short_dot(left[start..end], right[start..end]))
  }

  total
}

inline fn short_dot(left: [Element], right: [Element]) -> Element {
  require left.size == right.size, left.size <= lazy_terms

  var total = i128(0)
  for i in 0..left.size {
    invariant 0 <= total <= i * largest_product

    total += i128(left[i].scaled) * i128(right[i].scaled)
  }

  // The high half is below four times the prime.
  high = subtract_once(u64(total >> 64), 2 * modulus)
  reduce(subtract_once(high, modulus), u64.wrap(total))
}

// Divides high * 2^64 + low by 2^64, by subtracting the multiple of the prime that clears `low`.
inline fn reduce(high: Reduced, low: u64) -> Element {
  multiple_high = (low *% modulus_inverse).mul_high(modulus)
  Element { scaled: subtract_once(high + modulus - multiple_high, modulus) }
}

// Subtracts the limit if n has reached it. Otherwise the difference wraps to more than n, so `min`
// makes the choice without a branch, which would be mispredicted half the time.
internal inline fn subtract_once(n: u64, limit: u64) -> u64 { min(n, n -% limit) }
