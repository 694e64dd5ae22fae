// Subtracts the office's summary from the elevator's, to name what's missing or to split the range.

part of tickets

// Losses are seldom spread evenly, so a split aims to leave each part half of its capacity spare.
const split_margin = 2

// This keeps one request small, whatever count a summary states. Parts can be split again.
const max_split_parts = 256

pub type Outcome =
  // Every ticket that the office lacks in the range, in rising order. There may be none.
  | missing(List<Ticket>)
  // Too many are missing to name. Compare the summaries of each of these ranges instead.
  | split(List<TicketRange>)

pub type Mismatch =
  // The two summaries aren't of the same range.
  | different_ranges
  // The office has a ticket in this range that the elevator's summary lacks, or one end added a
  // ticket twice.
  | not_a_subset(TicketRange)

Mismatch is Shown {
  fn text(self) -> Text {
    match self {
      :different_ranges => "the two summaries cover different ranges of tickets"
      :not_a_subset(range) => "among {range}, the office's aren't a subset of the elevator's"
    }
  }
}

// Compares the elevator's summary with the office's. If their capacities differ, the smaller
// counts.
pub fn compare(issued: Summary, received: Summary) -> Outcome fails Mismatch {
  spec is_over_capacity = issued.count - received.count > min(issued.sums.size, received.sums.size)

  // A larger shortfall leads to a split and never to a guess, and nothing else leads to one.
  claim if succeeds { (result is :split(_)) == is_over_capacity }
  claim if is_over_capacity
      and issued.range == received.range
      and could_hold(issued, received.count, received.span) {
    succeeds
  }

  // A split loses no number that the elevator used, and each part is at most half as wide, rounded
  // up.
  claim if succeeds and result is :split(parts) {
    issued.span is some(span) and is_tiled_by(span, parts) and every part in parts {
      part.size() < span.size() and 2 * part.size() <= span.size() + 1
    }
  }

  // This holds because every answer is checked before it's returned.
  claim if succeeds and result is :missing(named) { makes_up_difference(named, issued, received) }

  if issued.range != received.range { fail :different_ranges }
  if not could_hold(issued, received.count, received.span) { fail :not_a_subset(issued.range) }

  shortfall = issued.count - received.count
  capacity = shared_capacity(issued, received)
  if shortfall > capacity { return :split(parts_to_ask_for(issued, shortfall, capacity)) }

  differences = List.filled_by(shortfall, k => issued.sums[k].minus(received.sums[k]))
  found = roots.find(power_sums.polynomial(differences)) else fail :not_a_subset(issued.range)
  named: List<Ticket> = found.map(root => root.value()).sorted()
  if not makes_up_difference(named, issued, received) { fail :not_a_subset(issued.range) }
  :missing(named)
}

inline fn parts_to_ask_for(
  issued: Summary,
  shortfall: Int,
  capacity: Capacity,
) -> List<TicketRange> {
  span = issued.span else panic("a summary that has tickets has a span")

  // A part needn't have fewer numbers than the capacity, even if all of them are missing.
  parts_needed = min(split_margin * shortfall, span.size()).ceil_div(capacity)
  span.split(min(parts_needed, max_split_parts))
}

fn shared_capacity(left: Summary, right: Summary) -> Capacity {
  min(left.capacity(), right.capacity())
}

// Whether the counts and spans allow that the office has a subset, with nothing added twice.
fn could_hold(issued: Summary, received_count: Int, received_span: TicketRange?) -> Bool {
  span = issued.span else return issued.count == 0 and received_count == 0
  if received_span is some(held) and not span.covers(held) { return false }
  received_count <= issued.count <= span.size()
}

// Whether the office's summary would be the elevator's, once the named tickets had arrived. If the
// office doesn't have a subset, the polynomial may still have roots, and this is what refuses them.
fn makes_up_difference(named: [Ticket], issued: Summary, received: Summary) -> Bool {
  var completed = copy received
  completed.add_all(named)
  capacity = shared_capacity(issued, received)
  named.size == issued.count - received.count
    and completed.count == issued.count
    and completed.span == issued.span
    and completed.fingerprint == issued.fingerprint
    and completed.sums[..capacity] == issued.sums[..capacity]
}
