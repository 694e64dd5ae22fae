// Multiplies a long series by a fixed one that has only even terms, with a number-theoretic
// transform.
//
// A series is listed from its lowest term. Taken in rows, it is a polynomial in y = x^8, whose
// coefficients are rows. Only y is transformed, so the lanes never mix until the products, which
// are each of two polynomials in x, modulo x^8 - y.

part proofs/convolution

import ./evaluation { numbers_of, product_term, product_terms, term_of, value_at }
import ./field { Element, element, one, prime, unscaled, zero }
import ./modular { add_mod, mod, multiply_mod, subtract_mod }
import ./primality
import ./rows {
  Lane, Row, load_lanes, minus, narrow, numbers_in, plus, repeated, store, times, widen, width,
  zeros,
}

pub const most_rows = 256

// Block b of each level is split by roots[b], so they're roots of unity in bit-reversed order.
const roots = roots_of_unity(most_rows)
const inverse_roots = field.inverses(roots)

// The transform of a fixed series, for one number of rows.
pub type Kernel { points: List<Point> } where is_row_count(points.size)

pub spec fn Kernel.is_for(self, factor: [Int]) -> Bool {
  factor.size == width * @points.size
    and every at, point in @points { is_point_of(point, at, @points.size, factor) }
}

// The series' terms in x^0, x^2, x^4 and x^6 at one value of y, and those terms times y.
type Point { terms: [Element; 4], wrapped: [Element; 4] }

inline fn is_row_count(count: Int) -> Bool { count is 1 | 2 | 4 | 8 | 16 | 32 | 64 | 128 | 256 }

// The first few terms of the series whose term in x^(2j) is even_terms[j].
pub spec fn spread(even_terms: [Element], count: Int) -> [Int] {
  range_list(0, count).map(k => if k % 2 == 0 { term_of(numbers_of(even_terms), k / 2) } else { 0 })
}

// Prepares the series whose term in x^(2j) is even_terms[j].
pub fn Kernel.of(even_terms: [Element], row_count: Size) -> Kernel {
  require is_row_count(row_count), 2 * even_terms.size <= width * row_count

  claim result.row_count() == row_count and result.is_for(spread(even_terms, width * row_count))

  // Going there and back multiplies by the number of rows.
  scale = field.inverses([element(row_count)])[0]
  proof field.constants()
  var series: List<Lane> = List.filled(width * row_count, 0)
  for j, term in even_terms { series[2 * j] = term.times(scale).scaled }

  spec factor = spread(even_terms, width * row_count)
  spec scaled = numbers_in(series)
  proof scaled_evenly(scaled, even_terms, scale.number(), row_count)
  transform(edit series)

  points = List.filled_by(row_count, at => Point.of(load_lanes(series, width * at), at))
  prove every at, point in points { is_point_of(point, at, row_count, factor) } by {
    even_lanes_suffice(point, block_of(series, width, at), at, row_count, scaled, factor)
  }

  Kernel { points }
}

fn Point.of(row: Row, at: Size) -> Point {
  require at < most_rows

  claim wraps_by(result, y_of(at))
  claim every j in 0..4 { result.terms[j].number() == unscaled(row[2 * j]) }

  y = if at % 2 == 0 { roots[at / 2] } else { roots[at / 2].negated() }
  var point = Point { terms: [zero; 4], wrapped: [zero; 4] }
  for j in 0..4 {
    point.terms[j] = rows.to_element(row[2 * j])
    point.wrapped[j] = point.terms[j].times(y)
  }

  point
}

pub fn Kernel.row_count(self) -> Size { @points.size }

// Multiplies the series by the kernel's. Terms past the last row wrap around to the first.
pub simd fn Kernel.multiply(self, edit series: [Lane], factor: ProofOnly<List<Int>>) {
  require series.size == width * @row_count()

  proved require @is_for(factor)
  spec given = numbers_in(old series)
  claim every k in 0..series.size {
    unscaled(series[k])
      == mod(product_term(factor, given, k) + product_term(factor, given, k + series.size))
  }

  spec product = product_terms(factor, given, 2 * series.size)
  transform(edit series)
  spec transformed = series
  for at, point in @points {
    invariant every i in width * at..series.size { series[i] == transformed[i] }
    invariant every b in 0..at { agrees(block_of(series, width, b), b, @points.size, product) }

    row = load_lanes(series, width * at)
    multiplied = point.times(row, proof_only(y_of(at)))
    store(edit series, width * at, multiplied)
    prove block_of(transformed, width, at) == numbers_in(row)
      and block_of(series, width, at) == numbers_in(multiplied)
    proof multiplied_row(
      numbers_in(multiplied),
      numbers_in(row),
      point,
      at,
      @points.size,
      factor,
      given,
    )
  }

  transform_back(edit series, proof_only(Target { terms: product }))
  proof wrapped_around(numbers_in(series), product, @points.size)
}

inline fn Point.times(self, row: Row, y: ProofOnly<Int>) -> Row {
  proved require wraps_by(self, y)
  claim is_multiple(numbers_in(result), numbers_in(row), y, spread(@terms, width))

  parts = [@term_times(0, row), @term_times(1, row), @term_times(2, row), @term_times(3, row)]
  low = narrow(plus(parts[0], parts[1]))
  high = narrow(plus(parts[2], parts[3]))
  total = narrow(plus(low, high))
  proof sum_of_rotations(total, low, high, parts, row, self, y)
  total
}

// Multiplying by x^(2j) moves each lane up, and those that pass the top come round times y.
inline fn Point.term_times(self, j: Size, row: Row) -> Row {
  require j < 4

  claim is_rotation(result, row, self, j)

  var moved = zeros
  for k in 0..width { moved[k] = row[(k + width - 2 * j) % width] }
  (term, wrapped) = (@terms[j], @wrapped[j])
  times(widen(moved), rows.row_of(k => if k < 2 * j { wrapped } else { term }))
}

// Evaluates the polynomial at each root of unity, by Cooley and Tukey's butterflies.
inline fn transform(edit series: [Lane]) {
  require series.size % width == 0, is_row_count(series.size / width)

  spec given = numbers_in(old series)
  claim all_agree(series, width, series.size / width, 1, given)

  proof whole_agrees(series)
  var size = series.size, blocks = 1
  while size > width {
    invariant is_level(size, blocks, series.size) and all_agree(series, size, blocks, 1, given)

    half = size / 2
    spec level = series
    add_and_subtract(edit series[..half], edit series[half..size])
    proof first_block_split(series, level, half, blocks, given)
    for block in 1..blocks {
      invariant is_split_below(series, half, blocks, block, given)

      spec before = series
      start = size * block
      split_block(
        edit series[start..start + half],
        edit series[start + half..start + size],
        roots[block],
      )
      proof one_more_split(series, before, half, blocks, block, given)
    }

    (size, blocks) = (half, blocks * 2)
  }
}

// Undoes `transform`, apart from a factor of the number of rows.
inline fn transform_back(edit series: [Lane], target: ProofOnly<Target>) {
  require series.size % width == 0, is_row_count(series.size / width)

  proved require all_agree(series, width, series.size / width, series.size / width, target.terms)
  claim agrees(numbers_in(series), 0, 1, target.terms)

  var half = width, halves = series.size / width
  while halves > 1 {
    invariant is_level(half, halves, series.size)
      and all_agree(series, half, halves, halves, target.terms)

    (size, blocks) = (2 * half, halves / 2)
    spec level = series
    add_and_subtract(edit series[..half], edit series[half..size])
    proof first_block_joined(series, level, half, blocks, target.terms)
    for block in 1..blocks {
      spec before = series
      start = size * block
      join_block(
        edit series[start..start + half],
        edit series[start + half..start + size],
        inverse_roots[block],
      )
      proof one_more_joined(series, before, half, blocks, block, target.terms)
    }

    (half, halves) = (size, blocks)
  }
}

inline fn split_block(edit lows: [Lane], edit highs: [Lane], root: Element) {
  require lows.size == highs.size, lows.size % width == 0

  claim every i in 0..lows.size {
    is_split(lows[i], highs[i], (old lows)[i], (old highs)[i], root.number())
  }

  factor = repeated(root)
  for at in 0..lows.size by width {
    invariant every i in at..lows.size { lows[i] == (old lows)[i] and highs[i] == (old highs)[i] }
    invariant every i in 0..at {
      is_split(lows[i], highs[i], (old lows)[i], (old highs)[i], root.number())
    }

    (low, high) = (load_lanes(lows, at), times(widen(load_lanes(highs, at)), factor))
    store(edit lows, at, narrow(plus(low, high)))
    store(edit highs, at, narrow(minus(low, high)))
  }
}

inline fn join_block(edit lows: [Lane], edit highs: [Lane], inverse: Element) {
  require lows.size == highs.size, lows.size % width == 0

  claim every i in 0..lows.size {
    is_joined(lows[i], highs[i], (old lows)[i], (old highs)[i], inverse.number())
  }

  factor = repeated(inverse)
  for at in 0..lows.size by width {
    invariant every i in at..lows.size { lows[i] == (old lows)[i] and highs[i] == (old highs)[i] }
    invariant every i in 0..at {
      is_joined(lows[i], highs[i], (old lows)[i], (old highs)[i], inverse.number())
    }

    (low, high) = (load_lanes(lows, at), load_lanes(highs, at))
    store(edit lows, at, narrow(plus(low, high)))
    store(edit highs, at, times(minus(low, high), factor))
  }
}

// The root for a level's first block is 1, so it needs no products.
inline fn add_and_subtract(edit lows: [Lane], edit highs: [Lane]) {
  require lows.size == highs.size, lows.size % width == 0

  claim every i in 0..lows.size {
    is_sum_and_difference(lows[i], highs[i], (old lows)[i], (old highs)[i])
  }

  for at in 0..lows.size by width {
    invariant every i in at..lows.size { lows[i] == (old lows)[i] and highs[i] == (old highs)[i] }

    (low, high) = (load_lanes(lows, at), load_lanes(highs, at))
    store(edit lows, at, narrow(plus(low, high)))
    store(edit highs, at, narrow(minus(low, high)))
  }
}

// Returns half of the roots of that order. The others are their negatives.
fn roots_of_unity(order: Size) -> List<Element> {
  var found: List<Element> = [one]
  while 2 * found.size < order {
    next = field.generator.power(u64((field.prime - 1) / (4 * found.size)))
    found.append(found.map(root => root.times(next)))
  }

  found
}
