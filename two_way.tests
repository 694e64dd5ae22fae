// Tests a two-way search. Those about an elevator that loses tickets are in losses.tests, and those
// about an opening summary are in opening.tests.

import random
import ./arrivals { any_arrivals, any_range }
import ./helpers {
  Found, added_up, between, finished, from_to, ledger_of, only_in, reply_of, search_both_ways,
}

// --- Naming and splitting ---

test "one reply names the lost tickets, and the strays inside and outside its span" {
  lost: List<Ticket> = [70_010, 70_200, 70_201, 70_455, 70_600]
  elevator = ledger_of(from_to(70_001, 70_600, except: [70_300]), 32)
  office = ledger_of(from_to(70_001, 70_600, except: lost) + [69_990, 700_123], 32)
  expect search_both_ways(elevator, office)
    == Found { missing: lost, strays: [69_990, 70_300, 700_123], rounds: 1 }
  expect search_both_ways(elevator, office, between(70_201, 70_400))
    == Found { missing: [70_201], strays: [70_300], rounds: 1 }

  var ordinary = Search.new(number: 1)
  expect ordinary.receive(reply_of(elevator), office) fails :not_a_subset(_)
}

test "one reply names tickets that are far apart, and a stray among them" {
  issued = from_to(1, 2000).map(n => Ticket(1000 * n))
  elevator = ledger_of(issued, 4)
  var office = ledger_of(issued.filter(ticket => ticket != 5000 and ticket != 1_500_000), 4)
  expect search_both_ways(elevator, office)
    == Found { missing: [5000, 1_500_000], strays: [], rounds: 1 }

  expect office.record(2500)
  expect finished(TwoWaySearch.new(office, 2), elevator, office)
    == Found { missing: [5000, 1_500_000], strays: [2500], rounds: 1 }
}

test "a search of just the largest ticket finds it at either end" {
  (with_it, without_it) = (ledger_of([5, max_ticket], 4), ledger_of([6], 4))
  range = between(max_ticket, max_ticket)
  expect search_both_ways(without_it, with_it, range)
    == Found { missing: [], strays: [max_ticket], rounds: 1 }
  expect search_both_ways(with_it, without_it, range)
    == Found { missing: [max_ticket], strays: [], rounds: 1 }
}

test "a difference of exactly the capacity takes one reply, and one more is split" {
  elevator = ledger_of([0, 1, 2, 5, 9], 4)
  expect search_both_ways(elevator, ledger_of([1, 3, 5, 7, 9], 4))
    == Found { missing: [0, 2], strays: [3, 7], rounds: 1 }
  expect search_both_ways(elevator, ledger_of([1, 3, 7, 9], 4))
    == Found { missing: [0, 2, 5], strays: [3, 7], rounds: 2 }
}

test "a reply is split even if the counts, spans and power sums are all equal" {
  elevator = ledger_of([0, 1, 5, 8, 12, 13], 3)
  office = ledger_of([0, 2, 3, 10, 11, 13], 3)
  expect elevator.summary().sums == office.summary().sums
  expect search_both_ways(elevator, office)
    == Found { missing: [1, 5, 8, 12], strays: [2, 3, 10, 11], rounds: 2 }
}

test "tickets outside the span use up no capacity, and an empty reply has no span" {
  held = from_to(69_401, 70_600, except: [70_007])
  office = ledger_of(held, 4)
  expect search_both_ways(ledger_of(from_to(70_001, 70_600), 4), office)
    == Found { missing: [70_007], strays: from_to(69_401, 70_000), rounds: 1 }
  expect held.size == 1199
  expect search_both_ways(Ledger.new(4), office) == Found { missing: [], strays: held, rounds: 1 }
}

test "a split keeps the strays that are outside its span" {
  found = search_both_ways(ledger_of(from_to(10, 17), 2), ledger_of([0, 9, 12, 18, max_ticket], 2))
  expect found
    == Found { missing: from_to(10, 17, except: [12]), strays: [0, 9, 18, max_ticket], rounds: 2 }
}

test "with no strays, it asks for just the ranges that an ordinary search does" (seed: Int) {
  var rng = random.new(seed)
  issued = any_arrivals(edit rng, 300)
  kept_rate = rng.float()
  elevator = ledger_of(issued, 1 + rng.below(8))
  office = ledger_of(issued.filter(_ => rng.chance(kept_rate)), 1 + rng.below(8))
  range = if rng.chance(0.5) { all_tickets } else { any_range(edit rng, issued) }
  var ordinary = Search.new(range, 1), two_way = TwoWaySearch.new(office, 1, range)
  while rng.choice(ordinary.wanted()) is some(part) {
    ordinary.receive(reply_of(elevator, part), office)
    two_way.receive(reply_of(elevator, part), office)
    expect two_way.wanted() == ordinary.wanted()
  }

  expect two_way.missing() == ordinary.missing() and two_way.strays() == []
}

// --- Tickets that arrive during a search ---

test "a ticket that arrives after the search began is only the next search's stray" {
  var elevator = ledger_of(from_to(101, 110) + from_to(201, 210), 4)
  var office = ledger_of(from_to(101, 110, except: [103]) + from_to(201, 210, except: [205]), 4)
  expect office.record(150)
  var search = TwoWaySearch.new(office, 1)
  reply = reply_of(elevator)
  for ticket in [111, 211] { expect elevator.record(ticket) }
  for ticket in [111, 211, 205, 160] { expect office.record(ticket) }
  search.receive(reply, office)
  expect search.missing() == [103] and search.strays() == [150]

  var next = TwoWaySearch.new(office, 2)
  next.receive(reply_of(elevator, number: next.number), office)
  expect next.missing() == [103] and next.strays() == [150, 160]
}

test "tickets that arrive or are issued partway through a split make no strays" {
  var elevator = ledger_of(from_to(1, 16), 4), office = ledger_of(from_to(9, 16), 4)
  var search = TwoWaySearch.new(office, 1)
  search.receive(reply_of(elevator), office)
  expect search.wanted() == [between(1, 4), between(5, 8), between(9, 12), between(13, 16)]
  search.receive(reply_of(elevator, between(1, 4)), office)

  expect office.record(2) and office.record(6) and elevator.record(17)
  expect finished(search, elevator, office)
    == Found { missing: [1, 2, 3, 4, 5, 7, 8], strays: [], rounds: 1 }
  expect finished(TwoWaySearch.new(office, 2), elevator, office)
    == Found { missing: [1, 3, 4, 5, 7, 8, 17], strays: [], rounds: 2 }
}

test "tickets that overtake a reply use up its capacity" {
  var elevator = ledger_of([1, 9], 2), office = ledger_of([1, 9], 2)
  var search = TwoWaySearch.new(office, 1)
  reply = reply_of(elevator)
  for ticket in [4, 5, 6] { expect elevator.record(ticket) and office.record(ticket) }
  search.receive(reply, office)
  expect search.wanted() == [between(1, 3), between(4, 6), between(7, 9)]
  for part in search.wanted() { search.receive(reply_of(elevator, part), office) }
  expect search.missing() == [] and search.strays() == []
}

// The elevator issues numbers in any order. Good and wrong tickets reach the office at any time.
test "however tickets overtake replies, the strays are the wrong ones that were there at first" (
  seed: Int,
) {
  var rng = random.new(seed), to_issue = from_to(500, 599)
  rng.shuffle(edit to_issue)
  var wrong = to_issue.split_off(80), in_transit = to_issue.split_off(40)
  wrong_at_first = wrong.split_off(rng.below(21))
  issued_at_first = copy in_transit
  capacity = 1 + rng.below(6)
  var elevator = ledger_of(issued_at_first, capacity)
  var office = ledger_of(in_transit.split_off(rng.below(41)) + wrong_at_first, capacity)

  var search = TwoWaySearch.new(office, 1), sent = List<Summary>()
  while rng.choice(search.wanted()) is some(part) {
    match rng.below(5) {
      0 => sent.push(reply_of(elevator, part))
      1 => if to_issue.pop() is some(ticket) and elevator.record(ticket) { in_transit.push(ticket) }
      2 => if in_transit.pop() is some(ticket) { expect office.record(ticket) }
      3 => if rng.chance(0.3) and wrong.pop() is some(ticket) { expect office.record(ticket) }
      else => if rng.choice(sent) is some(reply) { search.receive(reply, office) }
    }
  }

  named = search.named_so_far()
  expect search.strays() == wrong_at_first.sorted()
  expect named.all(ticket => elevator.has(ticket))
  expect issued_at_first.all(ticket => office.has(ticket) or named.has(ticket))
}

// --- Replies that are ignored or refused ---

test "other searches' replies are ignored, and one with a ticket added twice is refused" {
  both = ledger_of([1, 2, 4], 4)
  var search = TwoWaySearch.new(both, 2)
  search.receive(Summary.new(4).for_search(1), both)
  search.receive(Summary.new(4), both)
  expect search.receive(added_up([1, 2, 2, 4], 4).for_search(2), both) fails :not_a_subset(_)
  expect search.wanted() == [all_tickets]
  search.receive(reply_of(both, number: 2), both)
  expect search.missing() == [] and search.strays() == []
}

test "a wrong sum gets a reply split if it's within the smaller capacity, and is otherwise unseen" {
  (elevator, office) = (ledger_of(from_to(1, 10), 8), ledger_of(from_to(1, 9), 4))
  var fifth = reply_of(elevator), fourth = reply_of(elevator)
  fifth.sums[4] = fifth.sums[4].plus(field.one)
  fourth.sums[3] = fourth.sums[3].plus(field.one)

  var unnoticed = TwoWaySearch.new(office, 1), noticed = TwoWaySearch.new(office, 1)
  unnoticed.receive(Summary.from_bytes(fifth.to_bytes()), office)
  expect unnoticed.missing() == [10] and unnoticed.strays() == []
  noticed.receive(Summary.from_bytes(fourth.to_bytes()), office)
  expect noticed.wanted() == [between(1, 4), between(5, 8), between(9, 10)]
  expect finished(noticed, elevator, office) == Found { missing: [10], strays: [], rounds: 1 }
}

test "replies that are lost, repeated or out of order still give exactly both lists" (seed: Int) {
  var rng = random.new(seed)
  all = any_arrivals(edit rng, 100)
  (lost_rate, wrong_rate) = (rng.float(), rng.float())
  issued = all.filter(_ => not rng.chance(wrong_rate * wrong_rate))
  received = all.filter(_ => not rng.chance(lost_rate * lost_rate))
  range = if rng.chance(0.5) { all_tickets } else { any_range(edit rng, all) }
  (elevator, office) = (ledger_of(issued, 1 + rng.below(8)), ledger_of(received, 1 + rng.below(8)))
  lost = only_in(issued, office, range)

  // Any reply that was ever sent may arrive in any later round.
  var search = TwoWaySearch.new(office, 1, range), sent = List<Summary>()
  while not search.wanted().is_empty() {
    expect search.missing() is none and search.strays() is none
    for part in search.wanted() { sent.push(reply_of(elevator, part)) }
    rng.shuffle(edit sent)
    for reply in sent[..rng.below(sent.size + 1)] { search.receive(reply, office) }
    expect search.named_so_far().all(ticket => lost.has(ticket))
  }

  expect search.missing() == lost and search.strays() == only_in(received, elevator, range)
}
