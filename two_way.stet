// A search that also names the tickets that the office has and the elevator doesn't.

part of tickets

// It's used as a `Search` is. Each reply is compared with the office's ledger as it is by then, so
// new tickets may overtake replies, but only one that was there at the start can be a stray.
pub type TwoWaySearch {
  // Send this with each request, for the elevator to put on its reply.
  pub readonly number: SearchNumber,
  search: Search,
  at_start: Ledger,

  // The strays so far, in the order that replies showed them.
  found: List<Ticket>,
}

// Give each search a fresh number. A reply that was made before the search began may lack good
// tickets, which would be taken for strays.
pub fn TwoWaySearch.new(
  office: Ledger,
  number: SearchNumber,
  range: TicketRange = all_tickets,
) -> TwoWaySearch {
  TwoWaySearch { number, search: Search.new(range, number), at_start: office, found: [] }
}

// Returns the ranges whose summaries are still needed, in rising order.
pub fn TwoWaySearch.wanted(self) -> List<TicketRange> { @search.wanted() }

// Compares one of the elevator's summaries with the ledger that the search began with, which may
// have gained tickets since. One that isn't wanted, or has another number, is ignored. If this
// fails, nothing has changed, and the range is still wanted.
//
// After `:fewer_tickets`, restore the elevator's ledger and start a new search.
pub fn TwoWaySearch.receive(edit self, issued: Summary, office: Ledger) fails Mismatch {
  if issued.search_number != @number { return }
  at = @search.find_wanted(issued.range) else return
  TwoWayOutcome { outcome, extra } = office.compare_both_ways(issued)
  @search.accept(at, issued, outcome)

  // A split's parts only cover the span, so the tickets outside it are dealt with now.
  @found.extend(@at_start.outside_span(issued))
  @found.extend(extra.filter(ticket => @at_start.has(ticket)))
}

// Returns its tickets that are in the summary's range, but not in its span.
fn Ledger.outside_span(self, issued: Summary) -> List<Ticket> {
  held = run_sums.numbers_in(@runs(issued.range))
  span = issued.span else return held
  held.filter(ticket => not span.has(ticket))
}

// Returns all the missing tickets in rising order, or none while a range is still wanted.
pub fn TwoWaySearch.missing(self) -> List<Ticket>? { @search.missing() }

// Returns the tickets that are known to be missing, in rising order. There may be more.
pub fn TwoWaySearch.named_so_far(self) -> List<Ticket> { @search.named_so_far() }

// Returns the tickets that the office held when the search began and the elevator doesn't have, in
// rising order. It's none while a range is still wanted, since a later reply may yet show that the
// elevator has lost tickets.
pub fn TwoWaySearch.strays(self) -> List<Ticket>? {
  if @search.wanted_count == 0 { @found.sorted() } else { none }
}
