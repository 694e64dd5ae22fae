// Makes the tickets, ledgers and replies that several files' tests need.

import ./tickets { Capacity, Ledger, SearchNumber, Summary, Ticket, TicketRange, all_tickets }

pub fn between(first: Ticket, last: Ticket) -> TicketRange { TicketRange { first, last } }

// Returns the tickets from the first to the last, including both.
pub fn from_to(first: Ticket, last: Ticket, except: [Ticket] = []) -> List<Ticket> {
  List.filled_by(last - first + 1, i => Ticket(first + i)).filter(ticket => not except.has(ticket))
}

// Returns those of the six tickets from `first` on whose bits are set.
pub fn subset(bits: Int, first: Ticket = 0) -> List<Ticket> {
  from_to(first, first + 5).filter(ticket => (bits >> (ticket - first)) & 1 == 1)
}

pub fn ledger_of(tickets: [Ticket], capacity: Capacity) -> Ledger {
  var ledger = Ledger.new(capacity)
  for ticket in tickets { _ = ledger.record(ticket) }
  ledger
}

// Sums up tickets as they arrive, so that one which is listed twice is added twice.
pub fn added_up(
  tickets: [Ticket],
  capacity: Capacity,
  range: TicketRange = all_tickets,
) -> Summary {
  var summary = Summary.new(capacity, range)
  for ticket in tickets { summary.add(ticket) }
  summary
}

// Returns the elevator's summary as it reaches the office, by way of its bytes.
pub fn reply_of(
  elevator: Ledger,
  range: TicketRange = all_tickets,
  number: SearchNumber? = 1,
) -> Summary {
  Summary.from_bytes(elevator.summary(range).for_search(number).to_bytes())
}
