// Follows splits until every missing ticket is named.

part of tickets

// The office's search through one elevator's day. It sends nothing itself: ask the elevator for a
// summary of each range that's `wanted`, and pass whichever replies arrive to `receive`.
pub type Search { pending: Set<TicketRange>, named: List<Ticket> }

pub fn Search.new(range: TicketRange = all_tickets) -> Search {
  Search { pending: Set.of([range]), named: [] }
}

// Returns the ranges whose summaries are still needed, in rising order.
pub fn Search.wanted(self) -> List<TicketRange> { @pending.keys().sorted_by(range => range.first) }

// Compares one of the elevator's summaries with the office's ledger. One that isn't wanted, such as
// a second copy, is ignored. If this fails, nothing has changed, and the range is still wanted.
pub fn Search.receive(edit self, issued: Summary, office: Ledger) fails Mismatch {
  claim if fails or not (old @pending).has(issued.range) { identical(self, old self) }

  if not @pending.has(issued.range) { return }
  outcome = office.compare_with(issued)
  _ = @pending.swap_remove(issued.range)
  match outcome {
    :missing(tickets) => @named.extend(tickets)
    :split(parts) => @pending.extend(parts)
  }
}

// Returns all the missing tickets in rising order, or none while a range is still wanted.
pub fn Search.missing(self) -> List<Ticket>? {
  if @pending.is_empty() { @named_so_far() } else { none }
}

// Returns the tickets that are known to be missing, in rising order. There may be more.
pub fn Search.named_so_far(self) -> List<Ticket> { @named.sorted() }
