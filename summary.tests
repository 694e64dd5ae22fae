import ./algebra/plain

// This is SplitMix64's first output for the seed 0.
expect hash(0) == 0xe220_a839_7b1d_cdaf

test "a summary has the plain sums of the tickets in its range" (
  tickets: List<Ticket>,
  range: TicketRange,
  extra_capacity: u8,
) {
  var summary = Summary.new(1 + Int(extra_capacity), range)
  summary.add_all(tickets)
  inside = tickets.filter(ticket => range.first <= ticket <= range.last)
  expect summary.count == inside.size
  expect summary.span?.first == inside.min() and summary.span?.last == inside.max()
  expect summary.sums.map(sum => Int(sum.value())) == plain.power_sums(inside, summary.capacity())
}

test "running sums equal those made at once, in any order" (
  tickets: List<Ticket>,
  range: TicketRange,
) {
  var running = Summary.new(7, range), at_once = Summary.new(7, range)
  for ticket in reverse tickets { running.add(ticket) }
  at_once.add_all(tickets)
  expect running == at_once
}

test "a list's summary is that of adding each of its tickets once" (
  tickets: List<Ticket>,
  again: List<Size>,
  range: TicketRange,
) {
  var once = Summary.new(7, range)
  for ticket in Set.of(tickets) { once.add(ticket) }
  repeats = if tickets.is_empty() { [] } else { again.map(at => tickets[at % tickets.size]) }
  expect Summary.of(tickets + repeats, 7, range) == once
}

test "a summary keeps its search's number as tickets are added" {
  var running = Summary.new(4).for_search(0)
  running.add(1)
  running.add_all([2, 3])
  expect running.search_number == 0 and running == Summary.of([1, 2, 3], 4).for_search(0)
}

test "the fingerprint tells apart sets that have the same power sums" {
  left = Summary.of([1, 5, 6], 2)
  right = Summary.of([2, 3, 7], 2)
  expect left.sums == right.sums and left.fingerprint != right.fingerprint
}
