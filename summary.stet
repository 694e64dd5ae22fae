// The running sums that each end keeps.

part of tickets

// Sums up the tickets in one range, in a fixed amount of memory.
//
// It doesn't remember the tickets, so it can't notice one that's added twice.
pub type Summary {
  pub readonly range: TicketRange,
  pub readonly count: Int,

  // From the lowest ticket to the highest. A split divides this, and not the whole range, so that
  // no rounds are spent on numbers that nobody used.
  span: TicketRange?,

  // The sum of the tickets' hashes. Different sets of small numbers often have the same first few
  // power sums, as 1, 5, 6 and 2, 3, 7 do, so those can't confirm an answer by themselves.
  fingerprint: u64,

  // The sums of the tickets raised to the powers 1, 2 and so on, up to the capacity.
  sums: List<Element>,
} where count >= 0, 1 <= sums.size <= max_capacity

pub Summary is Equal

pub fn Summary.new(capacity: Capacity, range: TicketRange = all_tickets) -> Summary {
  claim result.capacity() == capacity and result.count == 0 and result.range == range

  Summary { range, count: 0, span: none, fingerprint: 0, sums: List.filled(capacity, field.zero) }
}

// Sums up those of the tickets that are in the range. They can be in any order.
pub fn Summary.of(
  tickets: [Ticket],
  capacity: Capacity,
  range: TicketRange = all_tickets,
) -> Summary {
  claim result.capacity() == capacity and result.range == range

  var summary = Summary.new(capacity, range)
  summary.add_all(tickets)
  summary
}

pub fn Summary.capacity(self) -> Capacity { @sums.size }

// Adds a ticket, if it's in the summary's range.
pub fn Summary.add(edit self, ticket: Ticket) {
  claim @capacity() == (old self).capacity() and @range == old @range
  claim @count == old @count + Int(@range.first <= ticket <= @range.last)
  claim every number: Ticket {
    if (old self).spans(number) or number == ticket and @range.has(ticket) { @spans(number) }
  }

  if not @range.has(ticket) { return }
  @tally(ticket)
  power_sums.add(edit @sums, ticket)
}

// Does what `add` does for each ticket, and is faster.
pub fn Summary.add_all(edit self, tickets: [Ticket]) {
  claim @capacity() == (old self).capacity() and @range == old @range
  claim @count == old @count + tickets.count(ticket => @range.first <= ticket <= @range.last)
  claim every ticket in tickets {
    if @range.has(ticket) { @spans(ticket) }
  }

  claim every number: Ticket {
    if (old self).spans(number) { @spans(number) }
  }

  covered = tickets.filter(ticket => @range.has(ticket))
  for at, ticket in covered {
    invariant every done in covered[..at] { @spans(done) }

    @tally(ticket)
  }

  power_sums.add_all(edit @sums, covered)
}

// Adds runs of consecutive tickets. They must be in its range, and in rising order.
fn Summary.add_runs(edit self, runs: [Run]) {
  ends = span_of(runs) else return
  @count += runs.sum(run => run.size())
  @span = widened(widened(@span, ends.first), ends.last)
  @fingerprint = @fingerprint +% fingerprint_of(runs)
  run_sums.add(edit @sums, runs)
}

// Adds a ticket to everything but the power sums.
fn Summary.tally(edit self, ticket: Ticket) {
  @count += 1
  @span = widened(@span, ticket)
  @fingerprint = @fingerprint +% hash(ticket)
}

// Whether a split of this summary would cover the number.
pub spec fn Summary.spans(self, number: Ticket) -> Bool {
  @span is some(span) and span.first <= number <= span.last
}
