// Tests an ordinary search. Those about an elevator that loses tickets are in losses.tests.

import random
import ./helpers { added_up, between, from_to, ledger_of, reply_of }

data Finished { missing: List<Ticket>, rounds: Int }

fn finish(issued: [Ticket], received: [Ticket], capacity: Capacity) -> Finished {
  carried_on(Search.new(), ledger_of(issued, capacity), ledger_of(received, capacity))
}

// Runs a search to its end, over a perfect link.
fn carried_on(take started: Search, elevator: Ledger, office: Ledger) -> Finished {
  var search = started, rounds = 0
  loop {
    if search.missing() is some(missing) { return Finished { missing, rounds } }
    rounds += 1
    for range in search.wanted() {
      search.receive(reply_of(elevator, range, search.number), office)
    }
  }
}

// --- Naming and splitting ---

test "a search names exactly the missing tickets, however many there are" (
  arrivals: Map<Ticket, Bool>,
  extra_capacity: u8,
) {
  lost = arrivals.keys().filter(ticket => arrivals.get(ticket) == false)
  received = arrivals.keys().filter(ticket => not lost.has(ticket))
  expect finish(arrivals.keys(), received, 1 + Int(extra_capacity) % 4).missing == lost.sorted()
}

test "a search of one range names only the tickets in it" {
  range = TicketRange { first: 3, last: 5 }
  var search = Search.new(range)
  search.receive(ledger_of(from_to(1, 9), 4).summary(range), ledger_of([1, 4], 4))
  expect search.missing() == [3, 5]
}

test "one reply names tickets that are far apart, unless the office has a stray" {
  issued = from_to(1, 2000).map(n => Ticket(1000 * n))
  elevator = ledger_of(issued, 4)
  var office = ledger_of(issued.filter(ticket => ticket != 5000 and ticket != 1_500_000), 4)
  expect carried_on(Search.new(number: 1), elevator, office)
    == Finished { missing: [5000, 1_500_000], rounds: 1 }

  expect office.record(2500)
  var next = Search.new(number: 2)
  expect next.receive(reply_of(elevator, number: 2), office) fails :not_a_subset(_)
}

// The parts have 60 numbers, and then 12 at the outage's two edges, which takes one more split.
test "a long outage is named in four rounds" {
  issued = from_to(2027_01_06_0000, 2027_01_06_2999)
  expect finish(issued, issued[..700] + issued[900..], 8)
    == Finished { missing: issued[700..900], rounds: 4 }
}

test "a day that was lost whole is named" {
  issued = from_to(max_ticket - 599, max_ticket)
  expect finish(issued, [], each(1, 2, 16)).missing == issued
}

test "a search ends however unevenly the numbers are spread" {
  issued: List<Ticket> = List.filled_by(61, i => 1 << i)
  finished = finish(issued, [], 1)
  expect finished.missing == issued and finished.rounds <= 62
}

test "made-up summaries can't make a search's tree deep" {
  var search = Search.new(), depth = 0
  office = Ledger.new(1)
  while search.wanted().first() is some(range) and range.size() > 1 {
    search.receive(Summary { ..Summary.new(1, range), count: 2, span: range }, office)
    depth += 1
  }

  expect depth <= 63 and search.missing() is none and search.named_so_far() == []
}

// --- Tickets that arrive during a search ---

test "a ticket that arrives before its range is compared isn't named" {
  elevator = ledger_of(from_to(1, 8), 2)
  var office = ledger_of([1, 2, 5, 6], 2), search = Search.new()
  search.receive(elevator.summary(), office)
  _ = office.record(7)
  for range in search.wanted() { search.receive(elevator.summary(range), office) }
  expect search.missing() == [3, 4, 8]
}

test "a ticket stays named if it arrives late, and one that's issued late waits for a new search" {
  var elevator = ledger_of(from_to(1, 16), 4), office = ledger_of(from_to(9, 16), 4)
  var search = Search.new(number: 1)
  search.receive(reply_of(elevator), office)
  expect search.wanted() == [between(1, 4), between(5, 8), between(9, 12), between(13, 16)]
  search.receive(reply_of(elevator, between(1, 4)), office)

  expect office.record(2) and office.record(6) and elevator.record(17)
  expect carried_on(search, elevator, office).missing == [1, 2, 3, 4, 5, 7, 8]
  expect carried_on(Search.new(number: 2), elevator, office).missing == [1, 3, 4, 5, 7, 8, 17]
}

test "a summary that a newer ticket overtook is refused, and a fresh one is accepted" {
  var elevator = ledger_of([1, 2, 3], 4), search = Search.new()
  stale = elevator.summary()
  _ = elevator.record(4)
  office = ledger_of([1, 4], 4)
  expect search.receive(stale, office) fails :not_a_subset(_)
  search.receive(elevator.summary(), office)
  expect search.missing() == [2, 3]
}

test "new tickets can overtake every summary of the day, but none of a range below them" {
  var elevator = ledger_of([1, 2, 3], 4), office = ledger_of([1, 3], 4), day = Search.new()
  issued_so_far = TicketRange { first: 0, last: 3 }
  for ticket in 4..8 {
    (of_day, of_range) = (elevator.summary(), elevator.summary(issued_so_far))
    expect elevator.record(ticket) and office.record(ticket)
    expect day.receive(of_day, office) fails :not_a_subset(_)

    var search = Search.new(issued_so_far)
    search.receive(of_range, office)
    expect search.missing() == [2]
  }

  day.receive(elevator.summary(), office)
  expect day.missing() == [2]
}

// --- Replies that are refused as not a subset ---

test "a stray ticket is refused wherever it is, and however many are missing" {
  issued: List<Ticket> = List.filled_by(40, i => 10 + 2 * i)
  for stray in [0, 11, 49, 87, 500] {
    for lost in [0, 1, 4, 5, 30, 40] {
      expect finish(issued, issued[lost..] + [stray], 4) fails Mismatch.not_a_subset(_)
    }
  }
}

test "a stray ticket doesn't keep the other ranges from being named" {
  elevator = ledger_of([10, 11, 15, 20, 22, 24], 2)
  office = ledger_of([21, 22, 24], 2)
  var search = Search.new(), refusals = 0
  search.receive(elevator.summary(), office)
  for range in search.wanted() {
    search.receive(elevator.summary(range), office) catch _ { refusals += 1 }
  }

  expect refusals == 1 and search.wanted() == [TicketRange { first: 20, last: 24 }]
  expect search.missing() is none and search.named_so_far() == [10, 11, 15]
}

test "a ticket that the elevator summed twice isn't named, since the office has it" {
  office = ledger_of([1, 5, 9], 4)
  var search = Search.new()
  expect search.receive(added_up([1, 5, 5, 9], 4), office) fails :not_a_subset(_)
  expect search.named_so_far() == [] and search.wanted() == [all_tickets]
}

// The tickets are far apart, so the search has to find the polynomial's roots the long way.
test "a summary with made-up sums is refused, and the true one is still accepted" (seed: Int) {
  var rng = random.new(seed)
  issued: List<Ticket> = List.filled_by(20, i => 1_000_000 * i)
  lost = 1 + rng.below(8)
  office = ledger_of(issued[lost..], 8)
  right = Summary.of(issued, 8)
  wrong = Summary { ..right, sums: List.filled_by(8, _ => field.element(rng.below(field.prime))) }

  var search = Search.new()
  expect search.receive(Summary.from_bytes(wrong.to_bytes()), office) fails :not_a_subset(_)
  search.receive(right, office)
  expect search.missing() == issued[..lost]
}

test "a wrong sum is only noticed if it's within the smaller capacity" {
  (elevator, office) = (ledger_of(from_to(1, 10), 8), ledger_of(from_to(1, 9), 4))
  var fifth = reply_of(elevator), fourth = reply_of(elevator)
  fifth.sums[4] = fifth.sums[4].plus(field.one)
  fourth.sums[3] = fourth.sums[3].plus(field.one)

  var unnoticed = Search.new(number: 1), noticed = Search.new(number: 1)
  unnoticed.receive(Summary.from_bytes(fifth.to_bytes()), office)
  expect unnoticed.missing() == [10]
  expect noticed.receive(Summary.from_bytes(fourth.to_bytes()), office) fails :not_a_subset(_)
  expect carried_on(noticed, elevator, office).missing == [10]
}

test "a reply that's refused as not a subset doesn't end the search" {
  office = ledger_of([1, 2, 4], 4)
  var search = Search.new(number: 1)
  expect search.receive(reply_of(ledger_of([1, 2], 4)), office) fails :not_a_subset(_)
  search.receive(reply_of(ledger_of([1, 2, 3, 4], 4)), office)
  expect search.missing() == [3]
}

// --- Replies that are ignored ---

test "summaries that are lost, repeated or out of order don't change the answer" (seed: Int) {
  var rng = random.new(seed)
  issued = from_to(500, 559)
  lost = issued.filter(_ => rng.chance(0.3))
  elevator = ledger_of(issued, 3)
  office = ledger_of(issued.filter(ticket => not lost.has(ticket)), 3)

  // Any summary that was ever sent may arrive in any later round.
  var search = Search.new(), sent = List<Summary>()
  while search.missing() is none {
    for range in search.wanted() { sent.push(elevator.summary(range)) }
    rng.shuffle(edit sent)
    for summary in sent[..rng.below(sent.size + 1)] { search.receive(summary, office) }
    expect search.named_so_far().all(ticket => lost.has(ticket))
  }

  expect search.missing() == lost
}

test "only a summary of exactly a wanted range moves a search on" {
  elevator = ledger_of(from_to(2, 9), 1)
  office = ledger_of([2, 3, 6, 7, 8], 1)
  var search = Search.new(TicketRange { first: 1, last: 10 })
  while search.wanted().first() is some(next) {
    for first in 0..12 {
      for last in first..12 {
        range = TicketRange { first, last }
        var tried = copy search
        tried.receive(elevator.summary(range), office)
        expect (tried.wanted() != search.wanted()) == search.wanted().has(range)
      }
    }

    search.receive(elevator.summary(next), office)
    expect search.wanted().map(range => range.first).is_sorted()
  }

  expect search.missing() == [4, 5, 9]
}

test "a late reply to an earlier search isn't believed" {
  elevator = ledger_of(from_to(70_001, 70_600), 32)
  office = ledger_of(from_to(70_001, 70_300), 32)
  at_noon = ledger_of(from_to(70_001, 70_300), 32)
  var search = Search.new(number: 2)
  search.receive(reply_of(at_noon, number: 1), office)
  search.receive(reply_of(at_noon, number: none), office)
  expect search.missing() is none and search.wanted() == [all_tickets]

  while search.wanted().first() is some(range) {
    search.receive(reply_of(elevator, range, search.number), office)
  }

  expect search.missing() == from_to(70_301, 70_600)
}

test "zero is a number, and a reply with another is ignored and not refused" {
  (own, other): (SearchNumber?, SearchNumber?) = each((none, 0), (0, none))
  elevator = ledger_of([1, 2, 3], 4)
  office = ledger_of([1, 3], 4)
  var search = Search.new(number: own)
  expect search.number == own
  search.receive(reply_of(elevator, number: other), office)
  search.receive(reply_of(ledger_of([1], 4), number: 7), office)
  expect search.wanted() == [all_tickets]
  search.receive(reply_of(elevator, number: own), office)
  expect search.missing() == [2]
}

// Replies for the same ranges come from other searches, and from a day that's since grown.
test "other searches' replies don't change the answer, at any depth" (seed: Int) {
  var rng = random.new(seed), numbers: List<SearchNumber?> = [none, 0, 1, max_ticket]
  rng.shuffle(edit numbers)
  issued = from_to(500, 559)
  lost = issued.filter(_ => rng.chance(0.3))
  office = ledger_of(issued.filter(ticket => not lost.has(ticket)), 3)
  var search = Search.new(number: numbers[0])
  while rng.choice(search.wanted()) is some(range) {
    earlier = ledger_of(issued[..rng.below(61)], 3)
    for number in numbers[1..] { search.receive(reply_of(earlier, range, number), office) }
    expect search.wanted().has(range)
    search.receive(reply_of(ledger_of(issued, 3), range, numbers[0]), office)
  }

  expect search.missing() == lost
}
