// Arithmetic on eight numbers at once, in vector registers.
//
// Vectors can only multiply 32 bits by 32. But the prime's low half is 1, so a Montgomery product
// takes just six of those. Nothing is reduced further than the next step needs.

import ./field { Element, Reduced, Residue, modulus, subtract_once, unscaled }
import ./modular { add_mod, mod, multiply_mod, subtract_mod }

pub const width = 8

// Each lane has a number in Montgomery form, as an Element does, but it may be too large by the
// prime. In a WideRow, it may be too large by up to three times the prime.
pub type Row = [Lane; width]
pub type WideRow = [WideLane; width]

pub type Lane = u64 where it < 2 * modulus
pub type WideLane = u64 where it < 4 * modulus

const modulus_high = modulus >> 32

pub spec fn numbers_in(lanes: [Lane]) -> [Int] { lanes.map(lane => unscaled(lane)) }

pub const zeros: Row = [0; width]

pub inline fn row_of(item: fn(Int) -> Element) -> Row {
  var row = zeros
  for k in 0..width { row[k] = item(k).scaled }
  row
}

pub inline fn load(items: [Element], at: Size) -> Row {
  require at + width <= items.size

  claim every k in 0..width { result[k] == items[at + k].scaled }

  row_of(k => items[at + k])
}

pub inline fn load_lanes(lanes: [Lane], at: Size) -> Row {
  require at + width <= lanes.size

  claim every k in 0..width { result[k] == lanes[at + k] }

  var row = zeros
  for k in 0..width { row[k] = lanes[at + k] }
  row
}

pub inline fn store(edit lanes: [Lane], at: Size, row: Row) {
  require at + width <= lanes.size

  claim every i in 0..lanes.size {
    lanes[i] == if at <= i < at + width { row[i - at] } else { (old lanes)[i] }
  }

  for k in 0..width { lanes[at + k] = row[k] }
}

pub inline fn store_elements(edit items: [Element], at: Size, row: Row) {
  require at + width <= items.size

  claim every k in 0..width { items[at + k].number() == unscaled(row[k]) }
  claim every i in 0..items.size { at <= i < at + width or items[i] == (old items)[i] }

  numbers = reduced(row)
  for k in 0..width { items[at + k] = Element { scaled: numbers[k] } }
}

// Adds the row to the first eight items, or to all of them if there are fewer.
pub inline fn add_to(edit items: [Element], row: Row) {
  claim every k in 0..items.size {
    items[k].number()
      == if k < width {
        add_mod((old items)[k].number(), unscaled(row[k]))
      } else {
        (old items)[k].number()
      }
  }

  if items.size >= width {
    store_elements(edit items, 0, narrow(plus(load(items, 0), row)))
  } else {
    for k, edit item in items { item = item.plus(to_element(row[k])) }
  }
}

// Converts the first eight numbers, and fills any lanes past their end with zeros.
pub inline fn of_numbers(numbers: [Residue]) -> Row {
  claim every k in 0..width { unscaled(result[k]) == (numbers.get(k) else 0) } by {
    field.entering_the_form(numbers.get(k) else 0)
  }

  var row: WideRow = [0; width]
  for k in 0..width {
    row[k] = if k < numbers.size { u64(numbers[k]) } else { 0 }
  }

  times(row, repeated(field.radix_squared))
}

// Converts eight numbers from outside. Returns none unless they're all below the prime.
pub inline fn of_values(numbers: [u64; width]) -> Row? {
  claim (result is none) == any k in 0..width { numbers[k] >= modulus }
  claim if result is some(row) {
    every k in 0..width { unscaled(row[k]) == numbers[k] }
  }

  var row: WideRow = [0; width], too_large: u8 = 0
  for k in 0..width {
    too_large |= if numbers[k] >= modulus { u8(1) << k } else { 0 }
  }

  if too_large != 0 { return none }
  for k in 0..width { row[k] = numbers[k] }
  prove every k in 0..width {
    multiply_mod(unscaled(row[k]), field.radix_squared.number()) == numbers[k]
  } by {
    field.entering_the_form(Residue(numbers[k]))
  }

  times(row, repeated(field.radix_squared))
}

// Returns each lane's `Element.value`.
pub inline fn values(row: Row) -> [u64; width] {
  claim every k in 0..width { result[k] == unscaled(row[k]) }

  var numbers = [u64(0); width]
  for k in 0..width { numbers[k] = to_element(product(row[k], 1)).scaled }
  numbers
}

// The sum of the numbers in the first few lanes.
pub spec fn lane_total(row: Row, count: Int) -> Int {
  require count <= width

  if count <= 0 { 0 } else { lane_total(row, count - 1) + unscaled(row[count - 1]) }
}

pub inline fn sum_of_lanes(row: Row) -> Element {
  claim result.number() == mod(lane_total(row, width))

  numbers = reduced(row)
  var total = u64(0)
  for k in 0..width {
    invariant total <= u64(k) * (modulus - 1)
    invariant unscaled(total) == mod(lane_total(row, k))

    proof field.unscaled_sum(total, numbers[k], total + numbers[k])
    total += numbers[k]
  }

  proof field.same_number(total, subtract_once(subtract_once(total, 4 * modulus), 2 * modulus))
  to_element(subtract_once(subtract_once(total, 4 * modulus), 2 * modulus))
}

// Returns a bit for each lane whose number is zero.
pub inline fn zero_lanes(row: Row) -> u8 {
  claim every k in 0..width { ((result >> k) & 1 == 1) == (unscaled(row[k]) == 0) } by {
    field.same_element(to_element(row[k]), field.zero)
  }

  var bits: u8 = 0
  for k in 0..width {
    bits |= if to_element(row[k]).scaled == 0 { u8(1) << k } else { 0 }
  }

  bits
}

pub inline fn repeated(item: Element) -> Row {
  claim every k in 0..width { result[k] == item.scaled }

  row_of(_ => item)
}

pub inline fn to_element(lane: Lane) -> Element {
  claim result.number() == unscaled(lane)

  Element { scaled: subtract_once(lane, modulus) }
}

// A loop that makes Elements isn't vectorized, so this has a loop of its own.
inline fn reduced(row: Row) -> [Reduced; width] {
  claim every k in 0..width { unscaled(result[k]) == unscaled(row[k]) }

  var numbers: [Reduced; width] = [0; width]
  for k in 0..width { numbers[k] = subtract_once(row[k], modulus) }
  numbers
}

pub inline fn widen(row: Row) -> WideRow {
  claim every k in 0..width { result[k] == row[k] }

  var wide: WideRow = [0; width]
  for k in 0..width { wide[k] = row[k] }
  wide
}

pub inline fn narrow(wide: WideRow) -> Row {
  claim every k in 0..width { unscaled(result[k]) == unscaled(wide[k]) }

  var row = zeros
  for k in 0..width { row[k] = subtract_once(wide[k], 2 * modulus) }
  row
}

pub inline fn plus(left: Row, right: Row) -> WideRow {
  claim every k in 0..width {
    unscaled(result[k]) == add_mod(unscaled(left[k]), unscaled(right[k]))
  }

  var row: WideRow = [0; width]
  for k in 0..width { row[k] = left[k] + right[k] }
  row
}

pub inline fn minus(left: Row, right: Row) -> WideRow {
  claim every k in 0..width {
    unscaled(result[k]) == subtract_mod(unscaled(left[k]), unscaled(right[k]))
  } by {
    field.unscaled_difference(left[k], right[k], result[k])
  }

  var row: WideRow = [0; width]
  for k in 0..width { row[k] = left[k] + 2 * modulus - right[k] }
  row
}

pub inline fn times(left: WideRow, right: Row) -> Row {
  claim every k in 0..width {
    unscaled(result[k]) == multiply_mod(unscaled(left[k]), unscaled(right[k]))
  }

  var row = zeros
  for k in 0..width { row[k] = product(left[k], right[k]) }
  row
}

// Divides the product by 2^32 twice, each time by subtracting the multiple of the prime that clears
// its low half. The prime is added first, so that nothing is negative.
inline fn product(a: WideLane, b: Lane) -> Lane {
  claim to_element(result).scaled == unscaled(a * b)
  claim unscaled(result) == multiply_mod(unscaled(a), unscaled(b)) by {
    field.unscaled_product(a, b)
  }

  bottom = low(a) * low(b)
  crossed = low(a) * (b >> 32) + (a >> 32) * low(b)
  middle = crossed + modulus + (bottom >> 32) - low(bottom) * modulus_high
  top = (a >> 32) * (b >> 32) + modulus + (middle >> 32) - low(middle) * modulus_high
  proof field.divided_by_radix(
    a * b,
    top,
    (1 << 64) + (1 << 32) - low(bottom) - low(middle) * (1 << 32),
  )
  top
}

inline fn low(n: u64) -> u64 { n & 0xffff_ffff }

// Whether the row has the next eight powers of a number, after skipping some.
pub spec fn has_powers(row: Row, number: Int, skipped: Int) -> Bool {
  every k in 0..width { unscaled(row[k]) == mod(number.power(skipped + k + 1)) }
}

pub proof fn next_powers(next: Row, row: Row, number: Int, skipped: Int) {
  require skipped >= width, has_powers(row, number, skipped - width)
  require every k in 0..width {
    unscaled(next[k]) == multiply_mod(unscaled(row[k]), mod(number.power(width)))
  }

  claim every k in 0..width { unscaled(next[k]) == mod(number.power(skipped + k + 1)) } by {
    modular.product_of_powers(number, skipped - width + k + 1, width)
  }
}

// Returns the powers of a number from the first to the eighth.
pub inline fn powers(first: Element) -> [Element; width] {
  claim every k in 0..width { result[k].number() == mod(first.number().power(k + 1)) }

  proof {
    x = first.number()
    prove x == mod(x.power(1))
    prove every i in 1..5 {
      every j in 1..5 {
        multiply_mod(mod(x.power(i)), mod(x.power(j))) == mod(x.power(i + j))
      }
    } by {
      modular.product_of_powers(x, i, j)
    }
  }

  second = first.times(first)
  (third, fourth) = (second.times(first), second.times(second))
  [
    first,
    second,
    third,
    fourth,
    fourth.times(first),
    fourth.times(second),
    fourth.times(third),
    fourth.times(fourth),
  ]
}
