import random
import ./helpers { values }
import ./plain

test "the sums of 2 and 3, worked by hand" {
  var sums = List.filled(5, zero)
  add(edit sums, 2)
  add(edit sums, 3)
  expect values(sums) == [5, 13, 35, 97, 275]
  expect values(polynomial(sums[..2])) == [6, field.prime - 5, 1]
}

test "both ways of adding agree with the plain sums, at the edges of a row and a group" {
  var rng = random.new(1)
  for size in [0, 1, 2, 3, 8, 9, 16, 17, 24, 25, 31, 32, 33, 70] {
    for count in [0, 1, 2, 3, 4, 5, 8, 9, 15, 16, 17, 40] {
      numbers = List.filled_by(size, _ => Residue(rng.below(field.prime)))
      var singly = List.filled(count, zero), together = List.filled(count, zero)
      for number in numbers { add(edit singly, number) }
      add_all(edit together, numbers)
      expect values(singly) == plain.power_sums(numbers, count)
      expect together == singly
    }
  }
}

test "the polynomial has the numbers as its roots" (numbers: List<Residue>) {
  var sums = List.filled(numbers.size, zero)
  add_all(edit sums, numbers)
  expect values(polynomial(sums)) == plain.polynomial_with_roots(numbers)
}

test "the polynomial is right at each degree up to a few rows" {
  for degree in 0..=34 {
    numbers = List.filled_by(degree, i => Residue(field.prime - 1 - i * i))
    var sums = List.filled(degree, zero)
    add_all(edit sums, numbers)
    expect values(polynomial(sums)) == plain.polynomial_with_roots(numbers)
  }
}
