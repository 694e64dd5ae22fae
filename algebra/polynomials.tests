import ./field { Residue }
import ./helpers { elements }
import ./plain

fn with_roots(roots: [Int]) -> List<Element> { elements(plain.polynomial_with_roots(roots)) }

expect derivative(elements([7, 5, 3, 2])) == elements([5, 6, 6, 0])

test "a shift lowers each root" (roots: List<Residue>, amount: Residue) {
  var polynomial = with_roots(roots)
  shift(edit polynomial, element(amount))
  expect polynomial == with_roots(roots.map(root => root - amount))
}

test "removing a root leaves the others" (root: Residue, others: List<Residue>) {
  var polynomial = with_roots(others + [root])
  remove_root(edit polynomial, element(root))
  expect polynomial == with_roots(others)
}

test "a product of linear factors has all its roots, unless one is repeated" {
  expect has_all_its_roots(with_roots([0]))
  expect has_all_its_roots(with_roots([0, 1, field.prime - 1]))
  expect has_all_its_roots(with_roots(List.filled_by(40, i => i * i)))
  expect not has_all_its_roots(with_roots([0, 0]))
  expect not has_all_its_roots(with_roots([3, 4, 9, 4]))
}

// 5 has no square root, since it generates all the numbers but zero.
test "a factor with no root is noticed" {
  expect not has_all_its_roots(elements([-5, 0, 1]))
  expect not has_all_its_roots(elements(plain.product([-5, 0, 1], [-8, 1])))
}
