// Why adding powers in rows gives the plain sums.

part of power_sums

// The power of a group's number. Past the group's end it's zero.
spec fn padded_power(group: [Int], at: Int, exponent: Int) -> Int {
  (group.get(at) else 0).power(exponent)
}

spec fn has_lane_powers(row: Row, group: [Int], r: Int, exponent: Int) -> Bool {
  every lane in 0..width {
    unscaled(row[lane]) == mod(padded_power(group, width * r + lane, exponent))
  }
}

proof fn next_lane_powers(next: Row, row: Row, base: Row, group: [Int], r: Int, exponent: Int) {
  require exponent >= 0,
    has_lane_powers(row, group, r, exponent),
    has_lane_powers(base, group, r, 1)
  require every lane in 0..width {
    unscaled(next[lane]) == multiply_mod(unscaled(row[lane]), unscaled(base[lane]))
  }

  claim has_lane_powers(next, group, r, exponent + 1)

  prove every lane in 0..width {
    unscaled(next[lane]) == mod(padded_power(group, width * r + lane, exponent + 1))
  } by {
    modular.product_of_powers(group.get(width * r + lane) else 0, exponent, 1)
  }
}

// The sum down one lane of the first few rows.
spec fn lane_sum(group: [Int], lane: Int, row_count: Int, exponent: Int) -> Int {
  if row_count <= 0 { return 0 }
  lane_sum(group, lane, row_count - 1, exponent)
    + padded_power(group, width * (row_count - 1) + lane, exponent)
}

spec fn has_lane_sums(total: Row, group: [Int], row_count: Int, exponent: Int) -> Bool {
  every lane in 0..width {
    unscaled(total[lane]) == mod(lane_sum(group, lane, row_count, exponent))
  }
}

proof fn next_lane_sums(next: Row, total: Row, row: Row, group: [Int], r: Int, exponent: Int) {
  require r >= 0, has_lane_sums(total, group, r, exponent), has_lane_powers(row, group, r, exponent)
  require every lane in 0..width {
    unscaled(next[lane]) == add_mod(unscaled(total[lane]), unscaled(row[lane]))
  }

  claim has_lane_sums(next, group, r + 1, exponent)

  prove every lane in 0..width {
    unscaled(next[lane]) == mod(lane_sum(group, lane, r + 1, exponent))
  }
}

spec fn lane_sums(group: [Int], lanes: Int, row_count: Int, exponent: Int) -> Int {
  if lanes <= 0 { return 0 }
  lane_sums(group, lanes - 1, row_count, exponent) + lane_sum(group, lanes - 1, row_count, exponent)
}

spec fn padded_sum(group: [Int], count: Int, exponent: Int) -> Int {
  if count <= 0 { return 0 }
  padded_sum(group, count - 1, exponent) + padded_power(group, count - 1, exponent)
}

proof fn padding_adds_nothing(group: [Int], count: Int, exponent: Int) {
  require count >= 0, exponent > 0
  claim padded_sum(group, count, exponent) == power_sum(group[..min(count, group.size)], exponent)

  if count > 0 { padding_adds_nothing(group, count - 1, exponent) }
}

proof fn one_more_row(group: [Int], lanes: Int, r: Int, exponent: Int) {
  require 0 <= lanes, 0 <= r
  claim lane_sums(group, lanes, 0, exponent) == 0
  claim lane_sums(group, lanes, r + 1, exponent) - lane_sums(group, lanes, r, exponent)
    == padded_sum(group, width * r + lanes, exponent) - padded_sum(group, width * r, exponent)

  if lanes > 0 { one_more_row(group, lanes - 1, r, exponent) }
}

proof fn by_lanes_or_rows(group: [Int], row_count: Int, exponent: Int) {
  require row_count >= 0
  claim lane_sums(group, width, row_count, exponent)
    == padded_sum(group, width * row_count, exponent)

  one_more_row(group, width, max(row_count - 1, 0), exponent)
  if row_count > 0 { by_lanes_or_rows(group, row_count - 1, exponent) }
}

proof fn all_lanes(total: Row, group: [Int], row_count: Int, exponent: Int) {
  require exponent > 0, group.size <= width * row_count
  require has_lane_sums(total, group, row_count, exponent)
  claim mod(rows.lane_total(total, width)) == mod(power_sum(group, exponent))

  prove every lanes in 0..width + 1 {
    mod(rows.lane_total(total, lanes)) == mod(lane_sums(group, lanes, row_count, exponent))
  }

  by_lanes_or_rows(group, row_count, exponent)
  padding_adds_nothing(group, width * row_count, exponent)
}
