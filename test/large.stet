// Runs sizes that would be slow in an ordinary test.
import tickets { Ledger, Search, Summary, Ticket, compare, max_capacity, max_ticket }

fn names_from_one_summary(count: Size, lost: Size, capacity: tickets.Capacity) -> Bool {
  issued: List<Ticket> = List.filled_by(count, i => max_ticket - 7 * (count - 1 - i))
  reply = Summary.of(issued, capacity).to_bytes()
  compare(Summary.from_bytes(reply), Summary.of(issued[lost..], capacity))
    == :missing(issued[..lost])
}

fn names_a_day_of_a_million() -> Bool {
  var elevator = Ledger.new(32), office = Ledger.new(32), lost = List<Ticket>()
  for ticket in 1..=1_000_000 {
    _ = elevator.record(ticket)
    is_lost = ticket % 997 == 0 or 400_000 <= ticket < 405_000
    if is_lost { lost.push(ticket) } else { _ = office.record(ticket) }
  }

  var search = Search.new()
  while search.missing() is none {
    for range in search.wanted() { search.receive(elevator.summary(range), office) }
  }

  search.missing() == lost
}

fn main() {
  if not names_from_one_summary(3000, 2048, 2048) { panic("wrong for 2,048 missing tickets") }
  if not names_from_one_summary(500, 100, max_capacity) { panic("wrong at the largest capacity") }
  if not names_a_day_of_a_million() { panic("wrong for a day of a million tickets") }
}
