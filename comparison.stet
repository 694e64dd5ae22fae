// Subtracts the office's summary from the elevator's, to name what's missing or to split the range.

part of tickets

// Losses are seldom spread evenly, so a split aims to leave each part half of its capacity spare.
const split_margin = 2

// This keeps one request small, whatever count a summary states. Parts can be split again.
const max_split_parts = 256

pub type Outcome =
  // Every ticket that the office lacks in the range, in rising order. There may be none.
  | missing(List<Ticket>)
  // Too many are missing to name. Compare the summaries of each of these ranges instead.
  | split(List<TicketRange>)

pub type Mismatch =
  // The two summaries aren't of the same range.
  | different_ranges
  // The office has a ticket in this range that the elevator's summary lacks, or one end added a
  // ticket twice. A two-way search only fails with this if no set of tickets has that summary.
  | not_a_subset(TicketRange)
  // The elevator has lost tickets in this range. The replies for its parts count fewer than the
  // summary that was split, or a first reply counts fewer than the opening summary. `compare` never
  // fails with this.
  | fewer_tickets(TicketRange)

Mismatch is Shown {
  fn text(self) -> Text {
    match self {
      :different_ranges => "the two summaries cover different ranges of tickets"
      :not_a_subset(range) => "among {range}, the office's aren't a subset of the elevator's"
      :fewer_tickets(range) => "among {range}, the elevator now counts fewer than it did"
    }
  }
}

// Compares the elevator's summary with the office's. If their capacities differ, the smaller
// counts. Their searches' numbers are ignored.
//
// Each ticket has to have been added just once. One that the elevator added twice and the office
// once can be named as missing, since sums don't say which tickets the office has.
pub fn compare(issued: Summary, received: Summary) -> Outcome fails Mismatch {
  spec is_over_capacity =
    issued.count - received.count > smaller_capacity(issued, received.sums.size)
  spec is_comparable =
    issued.range == received.range and may_be_subset(issued, received.count, received.span)

  claim (fails :different_ranges) == (issued.range != received.range)

  // A larger shortfall leads to a split and never to a guess, and nothing else leads to one.
  claim if succeeds { (result is :split(_)) == is_over_capacity }
  claim if is_over_capacity and is_comparable { succeeds }
  claim if succeeds and result is :split(parts) { is_split_of(issued, parts) }

  // This holds because every answer is checked before it's returned.
  claim if succeeds and result is :missing(named) {
    is_rising(named) and issued.adds_to(received, named)
  }

  // If a few tickets are all that the office lacks, they're the answer.
  claim every lost: List<Ticket> {
    if is_comparable
        and is_rising(lost)
        and lost.size <= smaller_capacity(issued, received.sums.size)
        and issued.adds_to(received, lost) {
      succeeds and result is :missing(named) and named == lost
    }
  }

  if issued.range != received.range { fail :different_ranges }
  capacity = issued.smaller_capacity(received.capacity())
  if split_by_counts(issued, received.count, received.span, capacity) is some(parts) {
    return :split(parts)
  }

  shortfall = issued.count - received.count
  differences = List.filled_by(shortfall, k => issued.sums[k].minus(received.sums[k]))
  prove every lost: List<Ticket> {
    if issued.adds_to(received, lost) { power_sums.are_sums_of(differences, lost) }
  } by {
    sums_of_the_difference(differences, issued, received, lost)
  }

  named = tickets_with_sums(differences) else fail :not_a_subset(issued.range)
  if not makes_up_difference(named, issued, received) { fail :not_a_subset(issued.range) }
  :missing(named)
}

pub spec fn is_rising(tickets: [Int]) -> Bool {
  every j in 0..tickets.size {
    every i in 0..j { tickets[i] < tickets[j] }
  }
}

// Whether the office's count and span leave it possible that it has a subset of the elevator's
// tickets, and the elevator's span has room for its count.
pub spec fn may_be_subset(issued: Summary, count: Int, span: TicketRange?) -> Bool {
  count <= issued.count and match issued.span {
    none => issued.count == 0 and count == 0
    some(ends) => issued.count <= ends.last - ends.first + 1
      and ends.first <= (span?.first else ends.first)
      and (span?.last else ends.last) <= ends.last
  }
}

// A split loses no number that the elevator used, and each part is at most half as wide, rounded
// up.
pub spec fn is_split_of(issued: Summary, parts: [TicketRange]) -> Bool {
  issued.span is some(span)
    and is_tiled_by(span, parts)
    and parts.size <= 256
    and every part in parts {
      part.size() < span.size() and 2 * part.size() <= span.size() + 1
    }
}

// Takes a comparison as far as the office's count and span allow. It refuses a summary that they
// rule out, and returns a split if the shortfall is over the capacity.
inline fn split_by_counts(
  issued: Summary,
  count: Int,
  span: TicketRange?,
  capacity: Capacity,
) -> List<TicketRange>? fails Mismatch {
  proved require count >= 0
  claim if may_be_subset(issued, count, span) { succeeds } else { fails :not_a_subset(_) }
  claim if succeeds { (result is not none) == (issued.count - count > capacity) }
  claim if succeeds and result is some(parts) { is_split_of(issued, parts) }

  if not could_hold(issued, count, span) { fail :not_a_subset(issued.range) }
  shortfall = issued.count - count
  if shortfall > capacity { parts_to_ask_for(issued, shortfall, capacity) } else { none }
}

// Returns as many different tickets as there are sums, in rising order.
fn tickets_with_sums(sums: [Element]) -> List<Ticket>? {
  require sums.size <= max_capacity

  claim if result is some(named) { is_rising(named) }
  claim every lost: List<Ticket> {
    if is_rising(lost) and lost.size == sums.size and power_sums.are_sums_of(sums, lost) {
      result == lost
    }
  }

  polynomial = power_sums.polynomial(sums)
  prove every lost: List<Ticket> {
    if is_rising(lost) and has_just_roots(numbers_of(polynomial), lost) {
      evaluation.roots_of(numbers_of(polynomial)).size >= lost.size
    }
  } by {
    enough_roots(numbers_of(polynomial), lost)
  }

  found = try roots.find(polynomial)
  values: List<Ticket> = found.map(root => root.value())
  spec unsorted = values
  named = values.sorted()
  prove every lost: List<Ticket> {
    if is_rising(lost)
        and lost.size == named.size
        and has_just_roots(numbers_of(polynomial), lost) {
      named == lost
    }
  } by {
    same_roots_in_order(numbers_of(polynomial), unsorted, named, lost)
  }

  for i in 1..named.size {
    if named[i - 1] >= named[i] { return none }
  }

  named
}

inline fn parts_to_ask_for(
  issued: Summary,
  shortfall: Int,
  capacity: Capacity,
) -> List<TicketRange> {
  proved require issued.span is some(ends) and capacity < shortfall <= ends.size()
  claim is_split_of(issued, result)

  span = issued.span else never

  // A part needn't have fewer numbers than the capacity, even if all of them are missing.
  parts_needed = min(split_margin * shortfall, span.size()).ceil_div(capacity)
  span.split(min(parts_needed, max_split_parts))
}

// Whether the counts and spans allow that the office has a subset, with nothing added twice.
fn could_hold(issued: Summary, received_count: Int, received_span: TicketRange?) -> Bool {
  claim result == may_be_subset(issued, received_count, received_span)

  span = issued.span else return issued.count == 0 and received_count == 0
  if received_span is some(held) and not span.covers(held) { return false }
  received_count <= issued.count <= span.size()
}

// Whether the office's summary would be the elevator's, once the named tickets had arrived. If the
// office doesn't have a subset, the polynomial may still have roots, and this is what refuses them.
fn makes_up_difference(named: [Ticket], issued: Summary, received: Summary) -> Bool {
  proved require issued.range == received.range
  claim result == issued.adds_to(received, named)

  var completed = copy received
  completed.add_all(named)
  proof one_completion(completed, issued, received, named)
  capacity = issued.smaller_capacity(received.capacity())
  named.size == issued.count - received.count
    and completed.count == issued.count
    and completed.span == issued.span
    and completed.fingerprint == issued.fingerprint
    and completed.sums[..capacity] == issued.sums[..capacity]
}
