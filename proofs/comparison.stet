// Why a comparison names exactly the tickets that the office lacks.

part of tickets

proof fn sums_of_the_difference(
  differences: [Element],
  issued: Summary,
  received: Summary,
  lost: [Int],
) {
  require issued.adds_to(received, lost),
    differences.size <= smaller_capacity(issued, received.sums.size)
  require every k, difference in differences {
    difference.number() == modular.subtract_mod(issued.sums[k].number(), received.sums[k].number())
  }

  claim every k in 0..differences.size { differences[k].number() == mod(power_sum(lost, k + 1)) }
}

proof fn enough_roots(polynomial: [Int], lost: [Ticket]) {
  require is_rising(lost), has_just_roots(polynomial, lost)
  claim evaluation.roots_of(polynomial).size >= lost.size

  pigeonhole(lost, ticket => Int(ticket), evaluation.roots_of(polynomial))
}

proof fn same_rising_lists(left: [Int], right: [Int]) {
  require is_rising(left), is_rising(right)
  require (every number in left { right.has(number) }), every number in right { left.has(number) }
  claim left == right
}

proof fn same_roots_in_order(polynomial: [Int], found: [Ticket], named: [Ticket], lost: [Ticket]) {
  require has_just_roots(polynomial, found),
    has_just_roots(polynomial, lost),
    is_permutation(named, found)
  require is_rising(lost), lost.size == named.size
  require every j in 0..named.size {
    every i in 0..j { named[i] <= named[j] }
  }

  claim named == lost

  prove every ticket in lost { named.has(ticket) } by {
    prove evaluation.is_root(polynomial, ticket) and found.has(ticket)
  }

  pigeonhole(lost, ticket => ticket, named)
  same_rising_lists(named, lost)
}

// Adding the same tickets to the same summary can only end one way.
proof fn one_completion(completed: Summary, issued: Summary, received: Summary, named: [Ticket]) {
  require completed.adds_to(received, those_in(received.range, named))
  require issued.range == received.range, completed.sums.size == received.sums.size

  spec capacity = smaller_capacity(issued, received.sums.size)
  claim issued.adds_to(received, named)
    == (named.size == issued.count - received.count
      and completed.count == issued.count
      and completed.span == issued.span
      and completed.fingerprint == issued.fingerprint
      and completed.sums[..capacity] == issued.sums[..capacity])

  inside = those_in(received.range, named)
  if inside.size == named.size or every ticket in named { received.range.has(ticket) } {
    prove inside == named
    prove every k in 0..capacity {
      (completed.sums[k] == issued.sums[k])
        == (completed.sums[k].number() == issued.sums[k].number())
    } by {
      field.same_element(completed.sums[k], issued.sums[k])
    }
  }
}

proof fn subset_is_possible(
  issued: Summary,
  count: Int,
  span: TicketRange?,
  all: [Int],
  held: [Int],
) {
  require issued.is_of(all), evaluation.is_distinct(all), count == held.size <= all.size
  require is_widened(span, none, held), every ticket in held { all.has(ticket) }
  claim may_be_subset(issued, count, span)

  if issued.span is some(ends) {
    pigeonhole_in_range(all, ticket => ticket, ends.first, ends.last + 1)
  }
}
