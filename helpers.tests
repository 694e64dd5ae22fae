// Makes the tickets, ledgers, replies and searches that several files' tests need.

import ./tickets {
  Capacity, Ledger, SearchNumber, Summary, Ticket, TicketRange, TwoWaySearch, all_tickets,
}

pub fn between(first: Ticket, last: Ticket) -> TicketRange { TicketRange { first, last } }

// Returns the tickets from the first to the last, including both.
pub fn from_to(first: Ticket, last: Ticket, except: [Ticket] = []) -> List<Ticket> {
  List.filled_by(last - first + 1, i => Ticket(first + i)).filter(ticket => not except.has(ticket))
}

// Returns those of the six tickets from `first` on whose bits are set.
pub fn subset(bits: Int, first: Ticket = 0) -> List<Ticket> {
  from_to(first, first + 5).filter(ticket => (bits >> (ticket - first)) & 1 == 1)
}

pub fn ledger_of(tickets: [Ticket], capacity: Capacity) -> Ledger {
  var ledger = Ledger.new(capacity)
  for ticket in tickets { _ = ledger.record(ticket) }
  ledger
}

// Sums up tickets as they arrive, so that one which is listed twice is added twice.
pub fn added_up(
  tickets: [Ticket],
  capacity: Capacity,
  range: TicketRange = all_tickets,
) -> Summary {
  var summary = Summary.new(capacity, range)
  for ticket in tickets { summary.add(ticket) }
  summary
}

// Returns the elevator's summary as it reaches the office, by way of its bytes.
pub fn reply_of(
  elevator: Ledger,
  range: TicketRange = all_tickets,
  number: SearchNumber? = 1,
) -> Summary {
  Summary.from_bytes(elevator.summary(range).for_search(number).to_bytes())
}

pub data Found { missing: List<Ticket>, strays: List<Ticket>, rounds: Int }

// Runs a two-way search to its end, over a perfect link.
pub fn finished(take started: TwoWaySearch, elevator: Ledger, office: Ledger) -> Found {
  var search = started, rounds = 0
  loop {
    expect (search.missing() is none) == (search.strays() is none)
    if search.missing() is some(missing) and search.strays() is some(strays) {
      return Found { missing, strays, rounds }
    }

    rounds += 1
    for part in search.wanted() {
      search.receive(reply_of(elevator, part, search.number), office)
    }
  }
}

pub fn search_both_ways(
  elevator: Ledger,
  office: Ledger,
  range: TicketRange = all_tickets,
) -> Found {
  finished(TwoWaySearch.new(office, 1, range), elevator, office)
}

// Starts a search from the elevator's summary, as it's sent unasked.
pub fn opened(elevator: Ledger, office: Ledger, range: TicketRange = all_tickets) -> TwoWaySearch {
  TwoWaySearch.from_opening(office, 1, reply_of(elevator, range, none))
}

pub fn only_wants(search: TwoWaySearch, ranges: [TicketRange]) -> Bool {
  search.wanted() == ranges
    and search.named_so_far().is_empty()
    and search.missing() is none
    and search.strays() is none
}

// Returns those of the tickets in the range that the ledger lacks, in rising order.
pub fn only_in(tickets: [Ticket], other: Ledger, range: TicketRange) -> List<Ticket> {
  Set.of(tickets.filter(ticket => range.has(ticket) and not other.has(ticket))).keys().sorted()
}
