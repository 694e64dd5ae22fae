// One end's record of one elevator's day.

part of tickets

// Keeps the tickets as well as their running sums, so that it can notice a repeated one, and sum up
// any range that a split asks for.
pub type Ledger { tickets: SortedSet<Ticket>, running: Summary }

pub fn Ledger.new(capacity: Capacity) -> Ledger {
  Ledger { tickets: SortedSet.new(), running: Summary.new(capacity) }
}

// Records a ticket. Returns false, and changes nothing, if it was already there.
pub fn Ledger.record(edit self, ticket: Ticket) -> Bool {
  is_new = @tickets.add(ticket)
  if is_new { @running.add(ticket) }
  is_new
}

pub fn Ledger.has(self, ticket: Ticket) -> Bool { @tickets.has(ticket) }

// The summary of all the tickets is kept ready. Any other takes a pass over the range's tickets.
pub fn Ledger.summary(self, range: TicketRange = all_tickets) -> Summary {
  if range == all_tickets { return @running }

  var covered = List<Ticket>()
  for ticket in @tickets.iter().at_least(range.first).at_most(range.last) { covered.push(ticket) }
  Summary.of(covered, @running.capacity(), range)
}
