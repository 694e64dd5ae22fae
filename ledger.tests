test "a ticket counts once, however often it arrives" (arrivals: List<u8>) {
  var ledger = Ledger.new(5), seen = List<Ticket>()
  for number in arrivals {
    ticket = Ticket(number % 16)
    expect ledger.has(ticket) == seen.has(ticket)
    expect ledger.record(ticket) == not seen.has(ticket)
    if not seen.has(ticket) { seen.push(ticket) }
    expect ledger.summary() == Summary.of(seen, 5)
  }
}

test "a range's summary has the tickets at both its ends, and none beyond them" {
  tickets: List<Ticket> = [6, 0, 3, 4, 8]
  var ledger = Ledger.new(3)
  for ticket in tickets { _ = ledger.record(ticket) }
  for first in 0..10 {
    for last in first..10 {
      range = TicketRange { first, last }
      expect ledger.summary(range) == Summary.of(tickets, 3, range)
    }
  }
}
