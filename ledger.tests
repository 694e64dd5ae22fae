import random
import ./arrivals { any_arrivals, any_range }
import ./helpers { ledger_of }

test "a ticket counts once, however often it arrives" (arrivals: List<u8>) {
  var ledger = Ledger.new(5), seen = List<Ticket>()
  for number in arrivals {
    ticket = Ticket(number % 16)
    expect ledger.has(ticket) == seen.has(ticket)
    expect ledger.record(ticket) == not seen.has(ticket)
    if not seen.has(ticket) { seen.push(ticket) }
    expect ledger.summary() == Summary.of(seen, 5)
  }
}

test "a range's summary has the tickets at both its ends, and none beyond them" {
  tickets: List<Ticket> = [6, 0, 3, 4, 8]
  ledger = ledger_of(tickets, 3)
  for first in 0..10 {
    for last in first..10 {
      range = TicketRange { first, last }
      expect ledger.summary(range) == Summary.of(tickets, 3, range)
    }
  }
}

// The plain version of a ledger is a Set, and `Summary.of`.
fn agrees_with_a_set(arrived: [Ticket], capacity: Capacity, edit rng: random.Rng) -> Bool {
  var ledger = Ledger.new(capacity), seen = Set<Ticket>()
  for ticket in arrived {
    if ledger.has(ticket) != seen.has(ticket) { return false }
    if ledger.record(ticket) != seen.add(ticket) { return false }
  }

  ranges = [all_tickets, any_range(edit rng, arrived), any_range(edit rng, arrived)]
  arrived.all(ticket => ledger.has(ticket) and not ledger.record(ticket))
    and ranges.all(range => ledger.summary(range) == Summary.of(seen.keys(), capacity, range))
}

test "a ledger agrees with a plain set, wherever its tickets fall" (seed: Int) {
  var rng = random.new(seed)
  expect agrees_with_a_set(any_arrivals(edit rng, 300), 1 + rng.below(8), edit rng)
}

test "a ledger agrees with a plain set on days that outgrow its window" {
  var rng = random.new(4)
  for _ in 0..12 {
    expect agrees_with_a_set(any_arrivals(edit rng, 9000), 3, edit rng)
  }
}

test "the window follows a long day, so that few of its tickets are summed one by one" {
  var ledger = Ledger.new(2), outside = 0
  for ticket in 70_000..90_000 {
    outside += Int(not ledger.window.covers(ticket))
    _ = ledger.record(ticket)
  }

  expect outside < 300
}

test "scattered tickets are in the summary whether or not their batch is full" {
  var ledger = Ledger.new(3), seen = List<Ticket>()
  for nth in 0..2 * batch_size + 2 {
    seen.push(1_000_000 * nth)
    expect ledger.record(1_000_000 * nth)
    expect ledger.summary() == Summary.of(seen, 3)
  }
}
