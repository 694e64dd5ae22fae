const edges: List<u64> = [0, 1, 0xffff_ffff, 1 << 32, modulus - 2, modulus - 1]

fn agrees_with_elements(a: u64, b: u64) -> Bool {
  (left, right) = (Element { scaled: a % modulus }, Element { scaled: b % modulus })
  var wide: WideRow = [0; width], row = zeros
  for k in 0..width {
    wide[k] = left.scaled + u64(k / 2) * modulus
    row[k] = right.scaled + u64(k % 2) * modulus
  }

  times(wide, row).all(lane => to_element(lane) == left.times(right))
    and sum_of_lanes(row) == right.times(field.element(width))
    and narrow(plus(narrow(wide), row)).all(lane => to_element(lane) == left.plus(right))
    and narrow(minus(narrow(wide), row)).all(lane => to_element(lane) == left.minus(right))
}

test "rows agree with elements, however far they're reduced" (a: u64, b: u64) {
  expect agrees_with_elements(a, b)
}

test "rows agree with elements at the edges" {
  for a in edges {
    for b in edges { expect agrees_with_elements(a, b) }
  }
}

expect powers(field.element(2)).map(power => power.value()) == [2, 4, 8, 16, 32, 64, 128, 256]
