// Runs two-way searches at sizes that would be slow in an ordinary test.
import tickets { Capacity, Ledger, Summary, Ticket, TwoWaySearch, max_capacity, max_ticket }

// Whether a search finds what each end lacks of the numbers, which are in rising order. In every
// round, the replies come in falling order, and each comes twice.
fn finds_both(
  numbers: [Ticket],
  capacity: Capacity,
  is_lost: fn(Ticket) -> Bool,
  is_stray: fn(Ticket) -> Bool,
  has_opening: Bool = false,
) -> Bool {
  var elevator = Ledger.new(capacity), office = Ledger.new(capacity)
  for ticket in numbers {
    if not is_stray(ticket) { _ = elevator.record(ticket) }
    if not is_lost(ticket) { _ = office.record(ticket) }
  }

  var search = if has_opening {
    TwoWaySearch.from_opening(office, 1, Summary.from_bytes(elevator.summary().to_bytes()))
  } else {
    TwoWaySearch.new(office, 1)
  }

  while search.strays() is none {
    for range in search.wanted().reversed() {
      reply = elevator.summary(range).for_search(search.number).to_bytes()
      for _ in 0..2 { search.receive(Summary.from_bytes(reply), office) }
    }
  }

  search.missing() == numbers.filter(is_lost) and search.strays() == numbers.filter(is_stray)
}

fn main() {
  million: List<Ticket> = List.filled_by(1_000_000, i => 1 + i)
  began = Clock.monotonic()
  if not finds_both(million, 32, ticket => ticket % 100 == 37, ticket => ticket % 100 == 0) {
    panic("wrong for a million tickets with equal counts")
  }

  if Clock.monotonic() - began > 10s { panic("a million tickets took over 10 seconds") }

  // The opening summary finishes the search, is split, and has a stray above its span.
  for (lost_every, stray) in [(40_000, 0), (100, 500_000), (100, 1_000_000)] {
    if not finds_both(
      million,
      32,
      ticket => ticket % lost_every == 37,
      ticket => ticket == stray,
      has_opening: true,
    ) {
      panic("wrong after an opening summary, with one in {lost_every} lost and the stray {stray}")
    }
  }

  highest: List<Ticket> = List.filled_by(3000, i => max_ticket - 7 * (2999 - i))
  for capacity in [1, 48, 49, 1024, 1025, 2048, max_capacity] {
    if not finds_both(highest, capacity, ticket => ticket % 3 == 0, ticket => ticket % 3 == 1) {
      panic("wrong for 1,000 missing and 1,000 strays at capacity {capacity}")
    }
  }
}
