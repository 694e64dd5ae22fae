// Runs sizes that would be slow in an ordinary test.
import tickets { Ledger, Search, Summary, Ticket, compare, max_capacity, max_ticket }

fn names_from_one_summary(count: Size, lost: Size, capacity: tickets.Capacity) -> Bool {
  issued: List<Ticket> = List.filled_by(count, i => max_ticket - 7 * (count - 1 - i))
  reply = Summary.of(issued, capacity).to_bytes()
  compare(Summary.from_bytes(reply), Summary.of(issued[lost..], capacity))
    == :missing(issued[..lost])
}

fn names_a_day_of_a_million() -> Bool {
  var elevator = Ledger.new(32), office = Ledger.new(32), lost = List<Ticket>()
  for ticket in 1..=1_000_000 {
    _ = elevator.record(ticket)
    is_lost = ticket % 997 == 0 or 400_000 <= ticket < 405_000
    if is_lost { lost.push(ticket) } else { _ = office.record(ticket) }
  }

  var search = Search.new()
  while search.missing() is none {
    for range in search.wanted() { search.receive(elevator.summary(range), office) }
  }

  search.missing() == lost
}

fn counts_a_million_once_each() -> Bool {
  var elevator = Ledger.new(32)
  listed: List<Ticket> = List.filled_by(2_000_000, i => max_ticket - 7919 * i % 1_000_000)
  for ticket in listed { _ = elevator.record(ticket) }
  summary = Summary.of(listed, 32)
  summary.count == 1_000_000 and summary == elevator.summary()
}

// Tests run vector code a lane at a time, so this runs each way of summing a run as it's built.
fn ledger_sums_agree(capacity: tickets.Capacity) -> Bool {
  numbers: List<Ticket> = List.filled_by(6000, i => max_ticket - 6000 + i)
  issued = numbers.filter(ticket => ticket % 1500 != 0)
  lost = issued.filter(ticket => ticket % 97 == 0 or max_ticket - 900 <= ticket < max_ticket - 500)
  var elevator = Ledger.new(capacity), office = Ledger.new(capacity)
  for ticket in issued {
    _ = elevator.record(ticket)
    if not lost.has(ticket) { _ = office.record(ticket) }
  }

  var search = Search.new()
  while search.missing() is none {
    for range in search.wanted() {
      reply = Summary.from_bytes(elevator.summary(range).to_bytes())
      if reply != Summary.of(issued, capacity, range) { return false }
      search.receive(reply, office)
    }
  }

  search.missing() == lost
}

fn main() {
  for capacity in [1, 32, 48, 49, 512, 1024, 1025] {
    if not ledger_sums_agree(capacity) { panic("wrong from a ledger of capacity {capacity}") }
  }

  if not names_from_one_summary(3000, 2048, 2048) { panic("wrong for 2,048 missing tickets") }
  if not names_from_one_summary(500, 100, max_capacity) { panic("wrong at the largest capacity") }
  if not names_a_day_of_a_million() { panic("wrong for a day of a million tickets") }
  if not counts_a_million_once_each() { panic("wrong for a million tickets listed twice") }
}
