// Ranges of ticket numbers, and how they're split.

part of tickets

// It includes both ends.
pub data TicketRange { first: Ticket, last: Ticket } where first <= last

TicketRange is Shown {
  fn text(self) -> Text { "tickets {@first} to {@last}" }
}

pub const all_tickets: TicketRange = TicketRange { first: 0, last: max_ticket }

// Makes a range from numbers that came from outside, as in a request. It's none if either isn't a
// ticket, or if the first is above the last. They're i128s so that a u64 needs no conversion, which
// could panic.
pub fn TicketRange.of(first: i128, last: i128) -> TicketRange? {
  claim never panics
  claim (result is not none) == (0 <= first <= last <= max_ticket)
  claim if result is some(range) { range.first == first and range.last == last }

  if first > last { return none }
  TicketRange { first: try Ticket.of(first), last: try Ticket.of(last) }
}

pub fn TicketRange.has(self, ticket: Ticket) -> Bool { @first <= ticket <= @last }

fn TicketRange.covers(self, other: TicketRange) -> Bool {
  @first <= other.first and other.last <= @last
}

// How many numbers the range has.
pub fn TicketRange.size(self) -> Int { @last - @first + 1 }

// Returns the smallest range that has the ticket, and all of `span` if there is one.
fn widened(span: TicketRange?, ticket: Ticket) -> TicketRange {
  TicketRange {
    first: min(span?.first else ticket, ticket),
    last: max(span?.last else ticket, ticket),
  }
}

// Cuts the range into at most `max_parts` parts, in order. All but the last are of one size.
fn TicketRange.split(self, max_parts: Int) -> List<TicketRange> {
  require 2 <= max_parts <= @size()

  claim is_tiled_by(self, result)
  claim result.size <= max_parts
  claim every part in result { 2 * part.size() <= @size() + 1 }

  part_size = @size().ceil_div(max_parts)
  var parts = List<TicketRange>(), first: Int = @first
  parts.reserve_exact(max_parts)
  while first <= @last {
    invariant first == min(@first + parts.size * part_size, @last + 1)
    invariant parts.is_empty() or is_tiled_by(TicketRange { first: @first, last: first - 1 }, parts)

    last = min(first + part_size - 1, @last)
    parts.push(TicketRange { first, last })
    first = last + 1
  }

  parts
}

// Whether each range is wholly below the next.
pub spec fn are_in_order(ranges: [TicketRange]) -> Bool {
  every j in 0..ranges.size {
    every i in 0..j { ranges[i].last < ranges[j].first }
  }
}

// Whether the parts run from one end of the whole to the other, with no gap and no overlap.
pub spec fn is_tiled_by(whole: TicketRange, parts: [TicketRange]) -> Bool {
  parts.size > 0
    and parts[0].first == whole.first
    and parts[parts.size - 1].last == whole.last
    and every i in 1..parts.size { parts[i].first == parts[i - 1].last + 1 }
}
