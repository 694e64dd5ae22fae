// Multiplies a long series by a fixed one that has only even terms, with a number-theoretic
// transform.
//
// A series is listed from its lowest term. Taken in rows, it is a polynomial in y = x^8, whose
// coefficients are rows. Only y is transformed, so the lanes never mix until the products, which
// are each of two polynomials in x, modulo x^8 - y.

import ./field { Element, element, one, zero }
import ./rows {
  Lane, Row, load_lanes, minus, narrow, plus, repeated, store, times, widen, width, zeros,
}

pub const most_rows = 256

// Block b of each level is split by roots[b], so they're roots of unity in bit-reversed order.
const roots = roots_of_unity(most_rows)
const inverse_roots = field.inverses(roots)

// The transform of a fixed series, for one number of rows.
pub type Kernel { points: List<Point> }

// The series' terms in x^0, x^2, x^4 and x^6 at one value of y, and those terms times y.
type Point { terms: [Element; 4], wrapped: [Element; 4] }

// Prepares the series whose term in x^(2j) is even_terms[j].
pub fn Kernel.of(even_terms: [Element], row_count: Size) -> Kernel {
  require row_count.is_power_of_two(),
    2 <= row_count <= most_rows,
    2 * even_terms.size <= width * row_count

  // Going there and back multiplies by the number of rows.
  scale = field.inverses([element(row_count)])[0]
  var series: List<Lane> = List.filled(width * row_count, 0)
  for j, term in even_terms { series[2 * j] = term.times(scale).scaled }
  transform(edit series)

  points = List.filled_by(row_count, at => {
    y = if at % 2 == 0 { roots[at / 2] } else { roots[at / 2].negated() }
    var point = Point { terms: [zero; 4], wrapped: [zero; 4] }
    for j in 0..4 {
      point.terms[j] = rows.to_element(series[width * at + 2 * j])
      point.wrapped[j] = point.terms[j].times(y)
    }

    point
  })

  Kernel { points }
}

pub fn Kernel.row_count(self) -> Size { @points.size }

// Multiplies the series by the kernel's. Terms past the last row wrap around to the first.
pub simd fn Kernel.multiply(self, edit series: [Lane]) {
  require series.size == width * @points.size

  transform(edit series)
  for at, point in @points {
    store(edit series, width * at, point.times(load_lanes(series, width * at)))
  }

  transform_back(edit series)
}

inline fn Point.times(self, row: Row) -> Row {
  low = narrow(plus(@term_times(0, row), @term_times(1, row)))
  high = narrow(plus(@term_times(2, row), @term_times(3, row)))
  narrow(plus(low, high))
}

// Multiplying by x^(2j) moves each lane up, and those that pass the top come round times y.
inline fn Point.term_times(self, j: Size, row: Row) -> Row {
  require j < 4

  var moved = zeros
  for k in 0..width { moved[k] = row[(k + width - 2 * j) % width] }
  (term, wrapped) = (@terms[j], @wrapped[j])
  times(widen(moved), rows.row_of(k => if k < 2 * j { wrapped } else { term }))
}

// Evaluates the polynomial at each root of unity, by Cooley and Tukey's butterflies.
inline fn transform(edit series: [Lane]) {
  var half = series.size / 2, blocks = 1
  while half >= width {
    add_and_subtract(edit series[..half], edit series[half..2 * half])
    for block in 1..blocks {
      root = repeated(roots[block])
      start = 2 * half * block
      for at in start..start + half by width {
        (low, high) = (load_lanes(series, at), times(widen(load_lanes(series, at + half)), root))
        store(edit series, at, narrow(plus(low, high)))
        store(edit series, at + half, narrow(minus(low, high)))
      }
    }

    (half, blocks) = (half / 2, blocks * 2)
  }
}

// Undoes `transform`, apart from a factor of the number of rows.
inline fn transform_back(edit series: [Lane]) {
  var half = width, blocks = series.size / (2 * width)
  while blocks > 0 {
    add_and_subtract(edit series[..half], edit series[half..2 * half])
    for block in 1..blocks {
      root = repeated(inverse_roots[block])
      start = 2 * half * block
      for at in start..start + half by width {
        (low, high) = (load_lanes(series, at), load_lanes(series, at + half))
        store(edit series, at, narrow(plus(low, high)))
        store(edit series, at + half, times(minus(low, high), root))
      }
    }

    (half, blocks) = (half * 2, blocks / 2)
  }
}

// The root for a level's first block is 1, so it needs no products.
inline fn add_and_subtract(edit lows: [Lane], edit highs: [Lane]) {
  require lows.size == highs.size

  for at in 0..lows.size by width {
    (low, high) = (load_lanes(lows, at), load_lanes(highs, at))
    store(edit lows, at, narrow(plus(low, high)))
    store(edit highs, at, narrow(minus(low, high)))
  }
}

// Returns half of the roots of that order. The others are their negatives.
fn roots_of_unity(order: Size) -> List<Element> {
  var found: List<Element> = [one]
  while 2 * found.size < order {
    next = field.generator.power(u64((field.prime - 1) / (4 * found.size)))
    found.append(found.map(root => root.times(next)))
  }

  found
}
