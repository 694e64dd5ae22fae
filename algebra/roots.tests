import random
import ./helpers { elements, values }
import ./plain

fn sorted_roots(polynomial: [Int]) -> List<Int>? {
  found = try find(elements(polynomial))
  values(found).sorted()
}

fn finds_again(roots: [Int]) -> Bool {
  sorted_roots(plain.polynomial_with_roots(roots)) == roots.sorted()
}

test "different roots are all found, and a repeated one is refused" (roots: List<Residue>) {
  if Set.of(roots).size == roots.size {
    expect finds_again(roots)
  } else {
    expect sorted_roots(plain.polynomial_with_roots(roots)) is none
  }
}

test "roots are found at each degree where the group or a dot product grows" {
  var rng = random.new(2)
  for degree in [0, 1, 2, 3, 6, 7, 13, 14, 27, 28, 31, 32, 33, 54, 55, 64, 65, 130] {
    expect finds_again(List.filled_by(degree, _ => rng.below(field.prime)))
    expect finds_again(List.filled_by(degree, i => i))
  }
}

// A number and its negative have the same square, and so do all that differ by a root of unity.
test "roots that hide each other in the first round are found later" {
  unit = generator.power(u64(field.prime - 1) / 16)
  roots = List.filled_by(16, i => Int(element(77).times(unit.power(u64(i))).value()))
  expect isolated_roots(elements(plain.polynomial_with_roots(roots))).is_empty()
  expect finds_again(roots)
  expect finds_again([0, 1, field.prime - 1])
}

// The rounds would mend a slip that only made them find less, so that's tested here.
test "one round finds most of the roots" {
  roots = List.filled_by(100, i => 5000 + i)
  expect isolated_roots(elements(plain.polynomial_with_roots(roots))).size >= 70
}

test "a polynomial with a factor that has no root is refused" (roots: List<Residue>) {
  no_root: List<Int> = [field.prime - 5, 0, 1]
  expect sorted_roots(plain.product(no_root, plain.polynomial_with_roots(roots))) is none
}

test "a repeated root is refused" {
  for roots in [[0, 0], [9, 9], [9, 9, 9], [1, 2, 3, 2], [0, 5, 0]] {
    expect sorted_roots(plain.polynomial_with_roots(roots)) is none
  }
}

test "the roots among some candidates are told from the rest, in groups of each size" {
  for count in 0..=70 {
    candidates = List.filled_by(count, i => Residue(if i % 2 == 0 { i } else { field.prime - i }))
    roots = candidates.filter(n => n % 3 != 1)
    expect among(elements(plain.polynomial_with_roots(roots + [1001])), candidates)
      == (roots, candidates.filter(n => n % 3 == 1))
  }
}

// Nothing is proved about the Graeffe steps, and a forged summary can give them any polynomial.
test "any polynomial at all has its roots found or is refused" (lower: List<Residue>) {
  terms: List<Int> = lower.first_items(12).map(term => Int(term)) + [1]
  if sorted_roots(terms) is some(found) { expect plain.polynomial_with_roots(found) == terms }
}

// The steps square these factors' roots into the field, where they could pass for true ones.
test "a factor whose roots are only outside the field is refused, beside any others" {
  degree = each(2, 3, 4, 6, 8, 16, 27)
  no_root: List<Int> = [field.prime - 5] + List.filled(degree - 1, 0) + [1]
  for others in [0, 1, 2, 9] {
    factor = plain.polynomial_with_roots(List.filled_by(others, i => 5 * i))
    expect sorted_roots(plain.product(no_root, factor)) is none
    expect sorted_roots(plain.product(plain.product(no_root, no_root), factor)) is none
  }
}

test "each way of repeating a few small roots is refused" {
  for choice in 1..256 {
    roots = List.filled_by(4, i => List.filled((choice >> (2 * i)) & 3, i)).flat_map(same => same)
    expected = if Set.of(roots).size == roots.size { roots } else { none }
    expect sorted_roots(plain.polynomial_with_roots(roots)) == expected
  }
}
