// Why the roots that are found are all the roots.
//
// Nothing here is about the Graeffe steps. They only propose roots, and `remove_root` checks each.

part of roots

// Whether each root has been found, or else is a root of the rest once it's lowered by the shift.
spec fn accounts_for(monic: [Element], found: [Element], rest: [Element], shift: Element) -> Bool {
  opaque

  found.size + rest.size == monic.size and every x in 0..prime {
    is_root(numbers_of(monic), x)
      == (numbers_of(found).has(x) or is_root(numbers_of(rest), mod(x - shift.number())))
  }
}

proof fn nothing_found_yet(monic: [Element]) { claim accounts_for(monic, [], monic, zero) }

proof fn undoing_a_shift(x: Int, y: Int, shift: Int) {
  require 0 <= x < prime, 0 <= y < prime, 0 <= shift < prime
  claim (mod(x - shift) == y) == (x == add_mod(y, shift))
}

proof fn one_more_found(
  monic: [Element],
  found: [Element],
  before: [Element],
  rest: [Element],
  shift: Element,
  root: Element,
) {
  require accounts_for(monic, found, before, shift), rest.size == before.size - 1
  require every x in 0..prime {
    is_root(numbers_of(before), x) == (x == root.number() or is_root(numbers_of(rest), x))
  }

  claim accounts_for(monic, found + [root.plus(shift)], rest, shift)

  more = found + [root.plus(shift)]
  prove numbers_of(more) == numbers_of(found) + [add_mod(root.number(), shift.number())]
}

proof fn shifted_again(
  monic: [Element],
  found: [Element],
  before: [Element],
  rest: [Element],
  shift: Element,
  amount: Element,
) {
  require accounts_for(monic, found, before, shift), rest.size == before.size
  require polynomials.is_shifted(rest, before, amount)
  claim accounts_for(monic, found, rest, shift.plus(amount))

  (s, d, total) = (shift.number(), amount.number(), shift.plus(amount).number())
  prove every x in 0..prime {
    is_root(numbers_of(rest), mod(x - total)) == is_root(numbers_of(before), mod(x - s))
  } by {
    evaluation.value_at_same_point(numbers_of(before), mod(x - total) + d, mod(x - s))
  }
}

proof fn no_more_roots(monic: [Element], found: [Element], rest: [Element], shift: Element) {
  require accounts_for(monic, found, rest, shift)
  claim found.size + rest.size == monic.size
  claim roots_of(numbers_of(monic)).size <= found.size + roots_of(numbers_of(rest)).size

  lowered = roots_of(numbers_of(rest))
  raised = lowered.map(y => add_mod(y, shift.number()))
  prove every x in roots_of(numbers_of(monic)) { (numbers_of(found) + raised).has(x) } by {
    y = mod(x - shift.number())
    undoing_a_shift(x, y, shift.number())
  }

  pigeonhole(roots_of(numbers_of(monic)), x => x, numbers_of(found) + raised)
}

proof fn all_found(monic: [Element], found: [Element], rest: [Element], shift: Element) {
  require accounts_for(monic, found, rest, shift), rest.size <= 2, rest.last() == one

  spec roots = if rest.size == 2 { found + [shift.minus(rest[0])] } else { found }
  claim roots.size == monic.size - 1 and has_just_roots(numbers_of(monic), numbers_of(roots))

  field.constants()
  (s, lowest) = (shift.number(), rest[0].number())
  prove numbers_of(roots) == numbers_of(found) + if rest.size == 2 { [mod(s - lowest)] } else { [] }
  prove every x in 0..prime {
    is_root(numbers_of(rest), mod(x - s)) == (rest.size == 2 and x == mod(s - lowest))
  } by {
    unfold value_at(numbers_of(rest), mod(x - s)) 3
  }
}

// A lane past the group's end has zero.
spec fn point_at(group: [Residue], at: Int) -> Int { group.get(at) else 0 }

spec fn has_points(row: Row, group: [Residue], r: Int) -> Bool {
  every lane in 0..width { unscaled(row[lane]) == point_at(group, width * r + lane) }
}

// Whether Horner's rule has reached the kth term in each lane of row r.
spec fn has_values(row: WideRow, monic: [Element], k: Int, group: [Residue], r: Int) -> Bool {
  opaque

  0 <= k < monic.size and every lane in 0..width {
    unscaled(row[lane]) == mod(value_at(numbers_of(monic)[k..], point_at(group, width * r + lane)))
  }
}

proof fn next_values(
  next: WideRow,
  row: WideRow,
  points: Row,
  monic: [Element],
  k: Int,
  group: [Residue],
  r: Int,
) {
  require 0 <= k < monic.size, has_values(row, monic, k + 1, group, r), has_points(points, group, r)
  require every lane in 0..width {
    unscaled(next[lane])
      == add_mod(multiply_mod(unscaled(row[lane]), unscaled(points[lane])), monic[k].number())
  }

  claim has_values(next, monic, k, group, r)

  prove every lane in 0..width {
    unscaled(next[lane]) == mod(value_at(numbers_of(monic)[k..], point_at(group, width * r + lane)))
  } by {
    polynomials.horner_step(monic, k, point_at(group, width * r + lane))
  }
}

spec fn marks_roots(bits: u32, monic: [Element], group: [Residue]) -> Bool {
  group.size <= 32
    and every i, x in group { ((bits >> i) & 1 == 1) == is_root(numbers_of(monic), x) }
}

spec fn marks_roots_below(bits: u32, monic: [Element], group: [Residue], end: Int) -> Bool {
  every i in 0..32 {
    ((bits >> i) & 1 == 1) == (i < end and is_root(numbers_of(monic), point_at(group, i)))
  }
}

proof fn one_more_row(
  bits: u32,
  zeros: u8,
  row: WideRow,
  monic: [Element],
  group: [Residue],
  r: Int,
) {
  require 0 <= r < 4,
    marks_roots_below(bits, monic, group, width * r),
    has_values(row, monic, 0, group, r)
  require every lane in 0..width { ((zeros >> lane) & 1 == 1) == (unscaled(row[lane]) == 0) }

  spec more = bits | u32(u32(zeros) << (width * r))
  claim marks_roots_below(more, monic, group, width * (r + 1))
}
