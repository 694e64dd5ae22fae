// Why the transform multiplies series.
//
// At each level, block b holds the series modulo x^size - y(b). So the two have the same value
// wherever x^size is y(b), and that's all that these lemmas keep track of.

part of convolution

// A product's exact terms don't fit in a list of Ints.
spec data Target { terms: List<Int> }

spec fn y_of(block: Int) -> Int {
  root = (roots.get(block / 2) else zero).number()
  if block % 2 == 0 { root } else { mod(-root) }
}

proof fn root_is_right(block: Int) {
  require 0 <= block < most_rows / 2

  spec root = roots[block].number()
  claim mod(root * root) == y_of(block) and mod(root * inverse_roots[block].number()) == 1
  claim y_of(2 * block) == root and y_of(2 * block + 1) == mod(-root)
  claim if block == 0 { root == 1 and inverse_roots[block].number() == 1 }

  (scaled, parent) = (roots[block].scaled, roots[block / 2].scaled)
  square = if block % 2 == 0 { Int(parent) } else { -Int(parent) }
  prove field.is_scaled_product(scaled, inverse_roots[block].scaled, one.scaled)
  field.scaled_product(scaled, scaled, square)
  field.constants()
}

spec fn is_level(size: Int, blocks: Int, total: Int) -> Bool {
  1 <= blocks <= most_rows
    and width <= size <= width * most_rows
    and size % width == 0
    and is_row_count(blocks)
    and is_row_count(size / width)
    and size * blocks == total
}

spec fn block_of(series: [Lane], size: Int, block: Int) -> [Int] {
  if size < 0 or block < 0 or size * block + size > series.size { return [] }
  numbers_in(series[size * block..size * block + size])
}

spec fn agrees(terms: [Int], block: Int, weight: Int, target: [Int]) -> Bool {
  opaque

  every x in 0..prime {
    if mod(x.power(terms.size)) == y_of(block) {
      mod(weight * value_at(terms, x)) == mod(value_at(target, x))
    }
  }
}

spec fn all_agree(series: [Lane], size: Int, blocks: Int, weight: Int, target: [Int]) -> Bool {
  every b in 0..blocks { agrees(block_of(series, size, b), b, weight, target) }
}

proof fn whole_agrees(series: [Lane]) {
  claim all_agree(series, series.size, 1, 1, numbers_in(series))
}

spec fn is_sum_and_difference(sum: Lane, difference: Lane, low: Lane, high: Lane) -> Bool {
  unscaled(sum) == add_mod(unscaled(low), unscaled(high))
    and unscaled(difference) == subtract_mod(unscaled(low), unscaled(high))
}

spec fn is_split(sum: Lane, difference: Lane, low: Lane, high: Lane, root: Int) -> Bool {
  unscaled(sum) == add_mod(unscaled(low), multiply_mod(unscaled(high), root))
    and unscaled(difference) == subtract_mod(unscaled(low), multiply_mod(unscaled(high), root))
}

spec fn is_joined(sum: Lane, difference: Lane, low: Lane, high: Lane, inverse: Int) -> Bool {
  unscaled(sum) == add_mod(unscaled(low), unscaled(high))
    and unscaled(difference) == multiply_mod(subtract_mod(unscaled(low), unscaled(high)), inverse)
}

// Whether the blocks below `done` have been split in two, and the others have yet to be.
spec fn is_split_below(series: [Lane], half: Int, blocks: Int, done: Int, target: [Int]) -> Bool {
  (every b in 0..2 * done { agrees(block_of(series, half, b), b, 1, target) })
    and every b in done..blocks { agrees(block_of(series, 2 * half, b), b, 1, target) }
}

spec fn is_joined_below(series: [Lane], half: Int, blocks: Int, done: Int, target: [Int]) -> Bool {
  (every b in 0..done { agrees(block_of(series, 2 * half, b), b, blocks, target) })
    and every b in 2 * done..2 * blocks { agrees(block_of(series, half, b), b, 2 * blocks, target) }
}

spec fn differs_only_in(series: [Lane], before: [Lane], start: Int, end: Int) -> Bool {
  series.size == before.size
    and every i in 0..series.size { start <= i < end or series[i] == before[i] }
}

proof fn other_block_is_kept(
  series: [Lane],
  before: [Lane],
  size: Int,
  first: Int,
  end: Int,
  b: Int,
) {
  require size > 0, differs_only_in(series, before, size * first, size * end), b < first or b >= end
  claim block_of(series, size, b) == block_of(before, size, b)
}

proof fn halves_of_block(series: [Lane], half: Int, blocks: Int, block: Int) {
  require half > 0, 0 <= block < blocks, series.size == 2 * half * blocks

  spec start = 2 * half * block
  claim 0 <= start and start + 2 * half <= series.size
  claim block_of(series, half, 2 * block) == numbers_in(series[start..start + half])
  claim block_of(series, half, 2 * block + 1) == numbers_in(series[start + half..start + 2 * half])
  claim block_of(series, 2 * half, block)
    == block_of(series, half, 2 * block) + block_of(series, half, 2 * block + 1)
}

proof fn half_agrees(
  terms: [Int],
  lows: [Int],
  highs: [Int],
  parent: Int,
  child: Int,
  root: Int,
  target: [Int],
) {
  require terms.size == lows.size == highs.size, agrees(lows + highs, parent, 1, target)
  require mod(root) == y_of(child), mod(root * root) == y_of(parent)
  require every i in 0..terms.size { mod(terms[i]) == mod(lows[i] + root * highs[i]) }
  claim agrees(terms, child, 1, target)

  prove every x in 0..prime {
    if mod(x.power(terms.size)) == y_of(child) {
      mod(value_at(terms, x)) == mod(value_at(target, x))
    }
  } by {
    modular.product_of_powers(x, terms.size, terms.size)
    modular.product_of_remainders(root, root)
    evaluation.value_of_joined(lows, highs, x)
    evaluation.value_of_combination(terms, 1, lows, root, highs, x)
    modular.substitute(value_at(lows, x), value_at(highs, x), x.power(terms.size), root)
  }
}

proof fn one_more_split(
  series: [Lane],
  before: [Lane],
  half: Int,
  blocks: Int,
  block: Int,
  target: [Int],
) {
  spec start = 2 * half * block

  require half > 0, 0 <= block < blocks <= most_rows / 2, series.size == 2 * half * blocks
  require 0 <= start, start + 2 * half <= series.size
  require is_split_below(before, half, blocks, block, target),
    differs_only_in(series, before, start, start + 2 * half)
  require every i in start..start + half {
    is_split(series[i], series[i + half], before[i], before[i + half], roots[block].number())
  }

  claim is_split_below(series, half, blocks, block + 1, target)

  root_is_right(block)
  halves_of_block(before, half, blocks, block)
  (lows, highs) = (block_of(before, half, 2 * block), block_of(before, half, 2 * block + 1))
  (sums, differences) = (block_of(series, half, 2 * block), block_of(series, half, 2 * block + 1))
  root = roots[block].number()
  prove every i in 0..half {
    mod(sums[i]) == mod(lows[i] + root * highs[i])
      and mod(differences[i]) == mod(lows[i] + -root * highs[i])
  } by {
    prove is_split(
      series[start + i],
      series[start + i + half],
      before[start + i],
      before[start + i + half],
      root,
    )
    modular.sum_of_remainders(lows[i], highs[i] * root)
    modular.difference_of_remainders(lows[i], highs[i] * root)
  }

  half_agrees(sums, lows, highs, block, 2 * block, root, target)
  half_agrees(differences, lows, highs, block, 2 * block + 1, -root, target)
  prove every b in 0..2 * block { block_of(series, half, b) == block_of(before, half, b) } by {
    other_block_is_kept(series, before, half, 2 * block, 2 * block + 2, b)
  }
}

spec fn has_first_butterflies(series: [Lane], before: [Lane], half: Int) -> Bool {
  0 < 2 * half <= series.size
    and differs_only_in(series, before, 0, 2 * half)
    and every i in 0..half {
      is_sum_and_difference(series[i], series[i + half], before[i], before[i + half])
    }
}

proof fn first_block_split(series: [Lane], before: [Lane], half: Int, blocks: Int, target: [Int]) {
  require 0 < blocks <= most_rows / 2, series.size == 2 * half * blocks
  require has_first_butterflies(series, before, half),
    all_agree(before, 2 * half, blocks, 1, target)
  claim is_split_below(series, half, blocks, 1, target)

  one_more_split(series, before, half, blocks, 0, target)
}

proof fn joined_value(
  low: Int,
  high: Int,
  power: Int,
  root: Int,
  inverse: Int,
  sum: Int,
  difference: Int,
) {
  require mod(root * inverse) == 1, mod(power) == mod(root)
  require mod(sum) == mod(low + high), mod(difference) == mod(inverse * (low - high))
  claim mod(sum + power * difference) == mod(2 * low)

  modular.substitute(power * difference, 1, sum, low + high)
  modular.substitute(low + high, difference, power, root)
  modular.substitute(low + high, root, difference, inverse * (low - high))
  modular.substitute(low + high, low - high, root * inverse, 1)
}

proof fn square_roots(a: Int, b: Int) {
  require mod(a * a) == mod(b * b)
  claim mod(a) == mod(b) or mod(a) == mod(-b)

  primality.no_zero_divisors(a - b, a + b)
}

proof fn whole_block_agrees(
  sums: [Int],
  differences: [Int],
  lows: [Int],
  highs: [Int],
  block: Int,
  weight: Int,
  target: [Int],
) {
  require 0 <= block < most_rows / 2, sums.size == differences.size == lows.size == highs.size
  require agrees(lows, 2 * block, 2 * weight, target),
    agrees(highs, 2 * block + 1, 2 * weight, target)

  spec inverse = inverse_roots[block].number()

  require evaluation.is_combination(sums, 1, lows, 1, highs)
  require evaluation.is_combination(differences, inverse, lows, -inverse, highs)

  claim agrees(sums + differences, block, weight, target)

  root_is_right(block)
  root = roots[block].number()
  prove every x in 0..prime {
    if mod(x.power(2 * lows.size)) == y_of(block) {
      mod(weight * value_at(sums + differences, x)) == mod(value_at(target, x))
    }
  } by {
    (power, low, high) = (x.power(lows.size), value_at(lows, x), value_at(highs, x))
    power_of_sum(x, lows.size, lows.size)
    square_roots(power, root)
    evaluation.value_of_joined(sums, differences, x)
    evaluation.value_of_combination(sums, 1, lows, 1, highs, x)
    evaluation.value_of_combination(differences, inverse, lows, -inverse, highs, x)
    if mod(power) == mod(root) {
      joined_value(low, high, power, root, inverse, value_at(sums, x), value_at(differences, x))
      modular.substitute(0, weight, value_at(sums + differences, x), 2 * low)
    } else {
      joined_value(high, low, power, -root, -inverse, value_at(sums, x), value_at(differences, x))
      modular.substitute(0, weight, value_at(sums + differences, x), 2 * high)
    }
  }
}

proof fn one_more_joined(
  series: [Lane],
  before: [Lane],
  half: Int,
  blocks: Int,
  block: Int,
  target: [Int],
) {
  spec start = 2 * half * block

  require half > 0, 0 <= block < blocks <= most_rows / 2, series.size == 2 * half * blocks
  require 0 <= start, start + 2 * half <= series.size
  require is_joined_below(before, half, blocks, block, target),
    differs_only_in(series, before, start, start + 2 * half)
  require every i in start..start + half {
    is_joined(
      series[i],
      series[i + half],
      before[i],
      before[i + half],
      inverse_roots[block].number(),
    )
  }

  claim is_joined_below(series, half, blocks, block + 1, target)

  halves_of_block(before, half, blocks, block)
  (lows, highs) = (block_of(before, half, 2 * block), block_of(before, half, 2 * block + 1))
  (sums, differences) = (block_of(series, half, 2 * block), block_of(series, half, 2 * block + 1))
  inverse = inverse_roots[block].number()
  prove every i in 0..half {
    mod(sums[i]) == mod(lows[i] + highs[i])
      and mod(differences[i]) == mod(inverse * lows[i] + -inverse * highs[i])
  } by {
    prove is_joined(
      series[start + i],
      series[start + i + half],
      before[start + i],
      before[start + i + half],
      inverse,
    )
    modular.product_of_remainders(lows[i] - highs[i], inverse)
  }

  whole_block_agrees(sums, differences, lows, highs, block, blocks, target)
}

proof fn first_block_joined(series: [Lane], before: [Lane], half: Int, blocks: Int, target: [Int]) {
  require 0 < blocks <= most_rows / 2, series.size == 2 * half * blocks
  require has_first_butterflies(series, before, half),
    all_agree(before, half, 2 * blocks, 2 * blocks, target)
  claim is_joined_below(series, half, blocks, 1, target)

  one_more_joined(series, before, half, blocks, 0, target)
}

spec fn wraps_by(point: Point, y: Int) -> Bool {
  mod(y) == y and every j in 0..4 {
    point.wrapped[j].number() == multiply_mod(point.terms[j].number(), y)
  }
}

spec fn is_point_of(point: Point, at: Int, row_count: Int, factor: [Int]) -> Bool {
  wraps_by(point, y_of(at)) and agrees(spread(point.terms, width), at, row_count, factor)
}

spec fn is_rotation(rotated: Row, row: Row, point: Point, j: Int) -> Bool {
  0 <= j < 4 and every k in 0..width {
    unscaled(rotated[k])
      == if k < 2 * j {
        multiply_mod(unscaled(row[k + width - 2 * j]), point.wrapped[j].number())
      } else {
        multiply_mod(unscaled(row[k - 2 * j]), point.terms[j].number())
      }
  }
}

proof fn value_of_rotation(rotated: Row, row: Row, point: Point, j: Int, y: Int, x: Int) {
  require is_rotation(rotated, row, point, j), wraps_by(point, y), mod(x.power(width)) == y
  claim mod(value_at(numbers_in(rotated), x))
    == mod(point.terms[j].number() * x.power(2 * j) * value_at(numbers_in(row), x))

  (term, wrapped) = (point.terms[j].number(), point.wrapped[j].number())
  (low, high) = (numbers_in(row)[..width - 2 * j], numbers_in(row)[width - 2 * j..])
  (came_round, moved_up) = (numbers_in(rotated)[..2 * j], numbers_in(rotated)[2 * j..])
  prove numbers_in(row) == low + high and numbers_in(rotated) == came_round + moved_up
  evaluation.value_of_multiple(came_round, wrapped, high, x)
  evaluation.value_of_multiple(moved_up, term, low, x)
  evaluation.value_of_joined(low, high, x)
  evaluation.value_of_joined(came_round, moved_up, x)
  power_of_sum(x, 2 * j, width - 2 * j)
  modular.product_of_remainders(term, x.power(width))
  modular.substitute(
    value_at(came_round, x),
    x.power(2 * j),
    value_at(moved_up, x),
    term * value_at(low, x),
  )
  rest = x.power(2 * j) * term * value_at(low, x)
  modular.substitute(rest, 1, value_at(came_round, x), wrapped * value_at(high, x))
  modular.substitute(
    rest,
    value_at(high, x),
    wrapped,
    term * (x.power(2 * j) * x.power(width - 2 * j)),
  )
}

spec fn is_multiple(product: [Int], terms: [Int], y: Int, factor: [Int]) -> Bool {
  opaque

  every x in 0..prime {
    if mod(x.power(width)) == y {
      mod(value_at(product, x)) == mod(value_at(factor, x) * value_at(terms, x))
    }
  }
}

spec fn is_row_sum(total: Row, left: Row, right: Row) -> Bool {
  every k in 0..width {
    unscaled(total[k]) == add_mod(unscaled(left[k]), unscaled(right[k]))
  }
}

proof fn value_of_row_sum(total: Row, left: Row, right: Row, x: Int, a: Int, b: Int) {
  require is_row_sum(total, left, right)
  require mod(value_at(numbers_in(left), x)) == mod(a),
    mod(value_at(numbers_in(right), x)) == mod(b)
  claim mod(value_at(numbers_in(total), x)) == mod(a + b)

  prove every k in 0..width {
    mod(unscaled(total[k])) == mod(unscaled(left[k]) + unscaled(right[k]))
  }

  evaluation.value_of_combination(numbers_in(total), 1, numbers_in(left), 1, numbers_in(right), x)
}

spec fn term_at(point: Point, j: Int, x: Int) -> Int {
  require 0 <= j < 4

  point.terms[j].number() * x.power(2 * j)
}

proof fn value_of_point(point: Point, x: Int) {
  claim value_at(spread(point.terms, width), x)
    == term_at(point, 0, x) + term_at(point, 1, x) + term_at(point, 2, x) + term_at(point, 3, x)

  (a, b, c, d) = (
    point.terms[0].number(),
    point.terms[1].number(),
    point.terms[2].number(),
    point.terms[3].number(),
  )
  prove spread(point.terms, width) == [a, 0, b, 0, c, 0, d, 0]
  unfold value_at([a, 0, b, 0, c, 0, d, 0], x) 9
}

proof fn sum_of_rotations(
  total: Row,
  low: Row,
  high: Row,
  parts: [Row; 4],
  row: Row,
  point: Point,
  y: Int,
) {
  require wraps_by(point, y), every j in 0..4 { is_rotation(parts[j], row, point, j) }
  require is_row_sum(low, parts[0], parts[1]),
    is_row_sum(high, parts[2], parts[3]),
    is_row_sum(total, low, high)
  claim is_multiple(numbers_in(total), numbers_in(row), y, spread(point.terms, width))

  prove every x in 0..prime {
    if mod(x.power(width)) == y {
      mod(value_at(numbers_in(total), x))
        == mod(value_at(spread(point.terms, width), x) * value_at(numbers_in(row), x))
    }
  } by {
    value = value_at(numbers_in(row), x)
    prove every j in 0..4 {
      mod(value_at(numbers_in(parts[j]), x)) == mod(term_at(point, j, x) * value)
    } by {
      value_of_rotation(parts[j], row, point, j, y, x)
    }

    (a, b) = (term_at(point, 0, x) * value, term_at(point, 1, x) * value)
    (c, d) = (term_at(point, 2, x) * value, term_at(point, 3, x) * value)
    value_of_row_sum(low, parts[0], parts[1], x, a, b)
    value_of_row_sum(high, parts[2], parts[3], x, c, d)
    value_of_row_sum(total, low, high, x, a + b, c + d)
    value_of_point(point, x)
  }
}

proof fn multiplied_row(
  product: [Int],
  terms: [Int],
  point: Point,
  at: Int,
  row_count: Int,
  factor: [Int],
  given: [Int],
) {
  require product.size == terms.size == width, factor.size == given.size
  require is_point_of(point, at, row_count, factor), agrees(terms, at, 1, given)

  spec small = spread(point.terms, width)
  spec target = product_terms(factor, given, 2 * given.size)

  require is_multiple(product, terms, y_of(at), small)

  claim agrees(product, at, row_count, target)

  prove every x in 0..prime {
    if mod(x.power(width)) == y_of(at) {
      mod(row_count * value_at(product, x)) == mod(value_at(target, x))
    }
  } by {
    evaluation.value_of_product(target, factor, given, x)
    modular.substitute(0, row_count, value_at(product, x), value_at(small, x) * value_at(terms, x))
    modular.product_of_remainders(row_count * value_at(small, x), value_at(terms, x))
    modular.product_of_remainders(value_at(factor, x), value_at(given, x))
  }
}

// There are as many numbers with x^size = 1 as there are terms, so their values decide the terms.
proof fn wrapped_around(terms: [Int], product: [Int], row_count: Int) {
  require 1 <= row_count <= most_rows, is_row_count(row_count), terms.size == width * row_count
  require product.size == 2 * terms.size, agrees(terms, 0, 1, product)
  claim every k in 0..terms.size { mod(terms[k]) == mod(product[k] + product[k + terms.size]) }

  level = u64(terms.size).trailing_zeros()
  prove 1 <= level <= 56 and 1 << level == terms.size
  (low, high) = (product[..terms.size], product[terms.size..])
  folded = range_list(0, terms.size).map(k => term_of(low, k) + term_of(high, k))
  root_is_right(0)
  primality.roots_of_one_differ(level)
  unfold agrees(terms, 0, 1, product)
  prove every x in primality.roots_of_one(level) {
    mod(value_at(terms, x)) == mod(value_at(folded, x))
  } by {
    evaluation.value_of_joined(low, high, x)
    evaluation.value_of_combination(folded, 1, low, 1, high, x)
    modular.substitute(value_at(low, x), value_at(high, x), x.power(terms.size), 1)
  }

  evaluation.same_terms(terms, folded, primality.roots_of_one(level))
}

spec fn even_part(terms: [Int], first: Int) -> [Int] {
  range_list(0, terms.size).map(k => if (first + k) % 2 == 0 { term_of(terms, k) } else { 0 })
}

proof fn value_of_even_part(terms: [Int], x: Int) {
  decreases terms.size
  claim 2 * value_at(even_part(terms, 0), x) == value_at(terms, x) + value_at(terms, -x)
  claim 2 * value_at(even_part(terms, 1), x) == value_at(terms, x) - value_at(terms, -x)

  if terms.size > 0 {
    value_of_even_part(terms[1..], x)
    prove even_part(terms, 0)[1..] == even_part(terms[1..], 1)
    prove even_part(terms, 1)[1..] == even_part(terms[1..], 0)
  }
}

spec fn is_scaled_down(scaled: [Int], factor: [Int], row_count: Int) -> Bool {
  even_part(factor, 0) == factor and evaluation.is_combination(factor, row_count, scaled, 0, [])
}

proof fn scaled_evenly(scaled: [Int], even_terms: [Element], scale: Int, row_count: Int) {
  require scaled.size == width * row_count,
    0 < row_count < prime,
    multiply_mod(scale, row_count) == 1,
    mod(scale) == scale
  require every k in 0..scaled.size {
    scaled[k]
      == if k % 2 == 0 and k < 2 * even_terms.size {
        multiply_mod(even_terms[k / 2].number(), scale)
      } else {
        0
      }
  }

  spec factor = spread(even_terms, scaled.size)
  claim is_scaled_down(scaled, factor, row_count)

  prove every k in 0..scaled.size { mod(factor[k]) == mod(row_count * scaled[k]) } by {
    modular.substitute(0, row_count, scaled[k], factor[k] * scale)
  }
}

// The series has the same value at x and -x, and so does a row that agrees with it.
proof fn even_lanes_suffice(
  point: Point,
  row: [Int],
  at: Int,
  row_count: Int,
  scaled: [Int],
  factor: [Int],
) {
  require row.size == width, agrees(row, at, 1, scaled), is_scaled_down(scaled, factor, row_count)
  require every j in 0..4 { point.terms[j].number() == row[2 * j] }

  spec even = spread(point.terms, width)
  claim agrees(even, at, row_count, factor)

  prove even == even_part(row, 0)
  prove every x in 0..prime {
    if mod(x.power(width)) == y_of(at) {
      mod(row_count * value_at(even, x)) == mod(value_at(factor, x))
    }
  } by {
    power_of_product(-1, x, width)
    row_agrees_at(row, at, row_count, scaled, factor, x)
    row_agrees_at(row, at, row_count, scaled, factor, -x)
    value_of_even_part(row, x)
    value_of_even_part(factor, x)
    modular.sum_of_remainders(row_count * value_at(row, x), row_count * value_at(row, -x))
    modular.sum_of_remainders(value_at(factor, x), value_at(factor, -x))
    primality.cancel(row_count * value_at(even, x), value_at(factor, x), 2)
  }
}

proof fn row_agrees_at(row: [Int], at: Int, row_count: Int, scaled: [Int], factor: [Int], x: Int) {
  require row.size == width, agrees(row, at, 1, scaled), is_scaled_down(scaled, factor, row_count)
  require mod(x.power(width)) == y_of(at)
  claim mod(row_count * value_at(row, x)) == mod(value_at(factor, x))

  modular.power_of_same(x, mod(x), width)
  evaluation.value_at_same_point(row, x, mod(x))
  evaluation.value_at_same_point(scaled, x, mod(x))
  evaluation.value_of_combination(factor, row_count, scaled, 0, [], x)
  modular.substitute(0, row_count, value_at(row, x), value_at(scaled, x))
}
