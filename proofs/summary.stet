// How summaries of lists of tickets relate to each other.

part of tickets

proof fn totals_join(first: [Int], second: [Int], k: Int) {
  claim hash_sum(first + second) == hash_sum(first) + hash_sum(second)
  claim power_sum(first + second, k) == power_sum(first, k) + power_sum(second, k)
}

proof fn spans_join(span: TicketRange?, earlier: TicketRange?, first: [Int], second: [Int]) {
  require is_widened(earlier, none, first)
  claim is_widened(span, earlier, second) == is_widened(span, none, first + second)
}

proof fn summary_of_same_set(summary: Summary, tickets: [Int], rising: [Int]) {
  require summary.is_of(tickets), evaluation.is_distinct(tickets), is_rising(rising)
  require (every ticket in tickets { rising.has(ticket) }),
    every ticket in rising { tickets.has(ticket) }
  claim summary.is_of(rising)

  same_set_is_permutation(tickets, rising)
}

proof fn summary_of_each_once(summary: Summary, once: [Ticket], tickets: [Ticket]) {
  spec inside = those_in(summary.range, tickets)

  require is_rising(once), summary.is_of(those_in(summary.range, once))
  require (every ticket in once { inside.has(ticket) }), every ticket in inside { once.has(ticket) }

  claim summary.is_of(once_each_in(summary.range, tickets))
  claim if evaluation.is_distinct(inside) { summary.is_of(inside) }

  all_are_in(summary.range, once)
  same_rising_lists(once, once_each_in(summary.range, tickets))
  if evaluation.is_distinct(inside) {
    same_set_is_permutation(once, inside)
    summary_ignores_order(summary, once, inside)
  }
}

proof fn all_are_in(range: TicketRange, tickets: [Ticket]) {
  require every ticket in tickets { range.first <= ticket <= range.last }
  claim those_in(range, tickets) == tickets
}

proof fn one_summary(left: Summary, right: Summary, tickets: [Int]) {
  require left.is_of(tickets), right.is_of(tickets), left.sums.size == right.sums.size
  require left.range == right.range, left.search_number == right.search_number
  claim left == right

  prove every k, sum in left.sums { sum == right.sums[k] } by {
    field.same_element(sum, right.sums[k])
  }
}

proof fn same_set_is_permutation(left: [Int], right: [Int]) {
  require evaluation.is_distinct(left), evaluation.is_distinct(right)
  require (every number in left { right.has(number) }), every number in right { left.has(number) }
  claim is_permutation(left, right)
}

proof fn still_distinct(first: [Int], middle: [Int], last: [Int]) {
  require evaluation.is_distinct(first + last), is_rising(middle)
  require every number in middle { not (first + last).has(number) }
  claim evaluation.is_distinct(first + middle + last)
}

proof fn count_is_bounded(summary: Summary, tickets: [Int], others: [Int]) {
  require summary.is_of(tickets), evaluation.is_distinct(tickets + others)
  claim summary.count <= max_ticket + 1

  pigeonhole_in_range(tickets, ticket => ticket, 0, max_ticket + 1)
}
