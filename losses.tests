// Tests both kinds of search against an elevator that loses tickets.

import random
import ./helpers {
  Found, added_up, between, finished, from_to, ledger_of, only_in, only_wants, opened, reply_of,
  search_both_ways,
}

// The elevator loses tickets, gets them back and issues others, so each reply is of any of them.
fn unsteady_reply(edit rng: random.Rng, part: TicketRange, capacity: Capacity) -> Summary {
  kept_rate = rng.float()
  Summary.of(from_to(500, 559).filter(_ => rng.chance(kept_rate)), capacity, part).for_search(1)
}

// --- A split's count ---

test "a search doesn't finish if the elevator restarts with an empty ledger" {
  elevator = ledger_of(from_to(70_001, 70_600), 32)
  office = ledger_of(from_to(70_001, 70_300), 32)
  restarted = Ledger.new(32)
  var search = Search.new()
  search.receive(elevator.summary(), office)
  parts = search.wanted()
  expect parts.size == 19 and parts[0] == between(70_001, 70_032)

  for part in parts[..10] { search.receive(elevator.summary(part), office) }
  for part in parts[10..18] { search.receive(restarted.summary(part), office) }
  expect search.receive(restarted.summary(parts[18]), office) fails :fewer_tickets(range)
    and range == all_tickets
  expect search.missing() is none and search.wanted() == [between(70_577, 70_600)]
  expect search.named_so_far() == from_to(70_301, 70_320)
}

test "no strays are given if the elevator loses its ledger partway" {
  elevator = ledger_of(from_to(1, 16), 4)
  office = ledger_of(from_to(9, 16), 4)
  var search = TwoWaySearch.new(office, 1)
  search.receive(reply_of(elevator), office)
  parts = search.wanted()
  expect parts == [between(1, 4), between(5, 8), between(9, 12), between(13, 16)]

  for part in parts[..2] { search.receive(reply_of(elevator, part), office) }
  search.receive(reply_of(Ledger.new(4), parts[2]), office)
  expect search.receive(reply_of(Ledger.new(4), parts[3]), office) fails :fewer_tickets(range)
    and range == all_tickets
  expect search.wanted() == [between(13, 16)] and search.named_so_far() == from_to(1, 8)
  expect search.missing() is none and search.strays() is none
}

test "a part counts once toward its split, however often its reply arrives" {
  elevator = ledger_of(from_to(1, 16), 4)
  empty = Ledger.new(4)
  var search = Search.new()
  search.receive(elevator.summary(), empty)
  expect search.wanted() == [between(1, 4), between(5, 8), between(9, 12), between(13, 16)]

  for _ in 0..4 { search.receive(elevator.summary(between(1, 4)), empty) }
  search.receive(empty.summary(between(13, 16)), empty)
  search.receive(empty.summary(between(9, 12)), empty)
  expect search.receive(empty.summary(between(5, 8)), empty) fails :fewer_tickets(range)
    and range == all_tickets
  expect search.wanted() == [between(5, 8)] and search.named_so_far() == [1, 2, 3, 4]
}

test "a split within a split has to add up too, and a true reply is then refused" {
  elevator = ledger_of(from_to(1, 16), 2)
  office = ledger_of(from_to(5, 16), 2)
  var search = Search.new()
  search.receive(elevator.summary(), office)
  expect search.wanted().size == 4
  for part in search.wanted() { search.receive(elevator.summary(part), office) }
  expect search.wanted() == [between(1, 2), between(3, 4)]

  search.receive(elevator.summary(between(1, 2)), office)
  expect search.receive(Ledger.new(2).summary(between(3, 4)), office) fails :fewer_tickets(range)
    and range == between(1, 4)
  expect search.receive(elevator.summary(between(3, 4)), office) fails :fewer_tickets(again)
    and again == between(1, 4)
  expect search.missing() is none and search.named_so_far() == [1, 2]
}

test "a last reply that leaves its split short is refused, even if it would be split itself" {
  office = Ledger.new(1)
  var search = Search.new()
  search.receive(Summary.of([1, 2, 12], 1), office)
  for part in search.wanted()[1..] { search.receive(Summary.new(1, part), office) }
  expect search.receive(Summary.of([1, 2], 1, between(1, 2)), office) fails :fewer_tickets(_)
  expect search.wanted() == [between(1, 2)]
}

// Each reply after the first may come from a ledger that has lost any of its tickets.
test "whatever the elevator loses, a search that finishes has named every lost ticket" (seed: Int) {
  var rng = random.new(seed)
  issued = from_to(500, 559).filter(_ => rng.chance(0.8))
  lost = issued.filter(ticket => rng.chance(if ticket < 530 { 0.3 } else { 0.95 }))
  capacity = 1 + rng.below(4)
  office = ledger_of(issued.filter(ticket => not lost.has(ticket)), capacity)
  var search = Search.new()
  search.receive(Summary.of(issued, capacity), office)

  fault_rate = rng.float() / 4.0
  for _ in 0..100 {
    range = rng.choice(search.wanted()) else break
    kept = if rng.chance(fault_rate) { issued.filter(_ => rng.chance(0.5)) } else { issued }
    search.receive(Summary.of(kept, capacity, range), office) catch _ {}
  }

  if search.missing() is some(missing) { expect missing == lost }
}

// --- An opening summary's count ---

test "the parts of an opening summary have to count as many tickets as it did" {
  office = ledger_of(from_to(9, 16), 4)
  var search = opened(ledger_of(from_to(1, 16, except: [11]), 4), office)
  parts = search.wanted()
  for part in parts[..3] { search.receive(reply_of(Ledger.new(4), part), office) }
  expect search.receive(reply_of(Ledger.new(4), parts[3]), office) fails :fewer_tickets(range)
    and range == all_tickets
  expect only_wants(search, [between(13, 16)])
}

test "a first reply that counts fewer than an unused opening summary is refused" {
  office = ledger_of(from_to(1, 11), 4)
  earlier = ledger_of(from_to(1, 10), 4)
  var search = opened(earlier, office)
  expect only_wants(search, [all_tickets])
  expect search.receive(reply_of(Ledger.new(4)), office) fails :fewer_tickets(range)
    and range == all_tickets
  expect search.receive(reply_of(office), office) fails :fewer_tickets(again)
    and again == all_tickets
  expect only_wants(search, [all_tickets])

  expect finished(TwoWaySearch.from_opening(office, 2, earlier.summary()), office, office)
    == Found { missing: [], strays: [], rounds: 1 }
}

test "an unused opening summary's count is kept though it's over the capacity" {
  (elevator, office) = (ledger_of(from_to(1, 16), 4), ledger_of(from_to(9, 16) + [990], 4))
  var search = opened(elevator, office)
  expect only_wants(search, [all_tickets])
  expect search.receive(reply_of(ledger_of(from_to(1, 15), 4)), office) fails :fewer_tickets(range)
    and range == all_tickets

  var next = TwoWaySearch.from_opening(office, 2, elevator.summary())
  next.receive(reply_of(elevator, number: 2), office)
  expect only_wants(next, [between(1, 4), between(5, 8), between(9, 12), between(13, 16)])
  expect finished(next, elevator, office)
    == Found { missing: from_to(1, 8), strays: [990], rounds: 1 }
}

test "an opening summary's count is kept if it lacks a ticket in its span" {
  (elevator, office) = (ledger_of(from_to(1, 10, except: [5]), 4), ledger_of(from_to(1, 10), 4))
  whole = each(all_tickets, between(1, 20))
  var search = opened(elevator, office, whole)
  short = reply_of(ledger_of(from_to(1, 8), 4), whole)
  expect search.receive(short, office) fails :fewer_tickets(range) and range == whole

  expect finished(TwoWaySearch.from_opening(office, 2, elevator.summary(whole)), elevator, office)
    == Found { missing: [], strays: [5], rounds: 1 }
}

test "an opening summary's count is believed, even if a ticket was added twice" {
  issued = from_to(1, 10, except: [3])
  (elevator, office) = (ledger_of(issued, 4), ledger_of(from_to(1, 10, except: [3, 7]), 4))
  var search = TwoWaySearch.from_opening(office, 1, added_up(issued + [5], 4))
  parts = search.wanted()
  expect parts == [between(1, 4), between(5, 8), between(9, 10)]

  for part in parts[..2] { search.receive(reply_of(elevator, part), office) }
  expect search.receive(reply_of(elevator, parts[2]), office) fails :fewer_tickets(range)
    and range == all_tickets
  expect search.named_so_far() == [7]
  expect finished(TwoWaySearch.new(office, 2), elevator, office)
    == Found { missing: [7], strays: [], rounds: 1 }
}

test "the count of an opening summary that's passed over isn't kept" {
  both = ledger_of([1, 2, 4], 4)
  opening = each(Summary.of(from_to(1, 10), 4).for_search(7), added_up([1, 2, 2, 4], 4))
  expect finished(TwoWaySearch.from_opening(both, 1, opening), both, both)
    == Found { missing: [], strays: [], rounds: 1 }
}

// Any reply may come from a ledger that has lost any of its tickets.
test "whatever the elevator loses after its opening summary, no good ticket is a stray" (
  seed: Int,
) {
  var rng = random.new(seed)
  issued = from_to(500, 559).filter(_ => rng.chance(0.8))
  (lost_rate, fault_rate) = (rng.float(), rng.float() / 2.0)
  wrong = from_to(500, 600).filter(ticket => not issued.has(ticket) and rng.chance(0.02))
  capacity = 1 + rng.below(8)
  office = ledger_of(issued.filter(_ => not rng.chance(lost_rate)) + wrong, capacity)

  var search = opened(ledger_of(issued, capacity), office)
  for _ in 0..200 {
    part = rng.choice(search.wanted()) else break
    kept = if rng.chance(fault_rate) { issued.filter(_ => rng.chance(0.9)) } else { issued }
    search.receive(reply_of(ledger_of(kept, capacity), part), office) catch :fewer_tickets(_) {
      break
    }
  }

  if search.strays() is some(strays) {
    expect strays == wrong and search.missing() == only_in(issued, office, all_tickets)
  }
}

// --- A reply that's both short and not a subset ---

test "a short reply that lacks one of the office's tickets is refused as not a subset" {
  office = ledger_of([4], 2)
  var search = Search.new()
  search.receive(Summary.of([1, 2, 3, 4], 2), office)
  search.receive(Summary.of([1, 2], 2, between(1, 2)), office)
  reply = Summary.of(each([], [3]), 2, between(3, 4))
  expect search.receive(reply, office) fails :not_a_subset(range) and range == between(3, 4)
}

test "an ordinary search carries on after such a reply, and a two-way search ends" {
  (elevator, office) = (ledger_of(from_to(1, 4), 2), ledger_of([4], 2))
  var ordinary = Search.new(number: 1), two_way = TwoWaySearch.new(office, 1)
  for part in [all_tickets, between(1, 2)] {
    ordinary.receive(reply_of(elevator, part), office)
    two_way.receive(reply_of(elevator, part), office)
  }

  last = between(3, 4)
  (short, whole) = (reply_of(ledger_of([3], 2), last), reply_of(elevator, last))
  expect ordinary.receive(short, office) fails :not_a_subset(part) and part == last
  ordinary.receive(whole, office)
  expect ordinary.missing() == [1, 2, 3]

  for reply in [short, whole] {
    expect two_way.receive(reply, office) fails :fewer_tickets(range) and range == all_tickets
  }

  expect two_way.wanted() == [last] and two_way.named_so_far() == [1, 2]
}

// README.md warns of this. Ticket 10 is lost, and 15 makes up for it.
test "an ordinary search doesn't remember such a loss, so a lost ticket can go unnamed" {
  office = ledger_of([9, 14], 4)
  var search = Search.new(number: 1)
  search.receive(reply_of(ledger_of(from_to(1, 16, except: [15]), 4)), office)
  parts = search.wanted()

  var elevator = ledger_of(from_to(1, 16, except: [10, 14, 15]), 4)
  for part in parts[..3] { search.receive(reply_of(elevator, part), office) }
  expect search.receive(reply_of(elevator, parts[3]), office) fails :not_a_subset(_)

  expect elevator.record(10) and elevator.record(14) and elevator.record(15)
  search.receive(reply_of(elevator, parts[3]), office)
  expect search.missing() == from_to(1, 16, except: [9, 10, 14])
}

test "a short reply that's refused leaves no strays behind, and ends the search" {
  elevator = ledger_of(from_to(1, 8), 4)
  office = ledger_of([5, 6, 7], 4)
  var search = TwoWaySearch.new(office, 1)
  search.receive(reply_of(elevator), office)
  search.receive(reply_of(elevator, between(1, 4)), office)
  short = reply_of(ledger_of([6, 8], 4), between(5, 8))
  expect search.receive(short, office) fails :fewer_tickets(_)
  expect search.found.is_empty()
  expect search.receive(reply_of(elevator, between(5, 8)), office) fails :fewer_tickets(_)
  expect search.missing() is none and search.strays() is none
  expect search_both_ways(elevator, office)
    == Found { missing: [1, 2, 3, 4, 8], strays: [], rounds: 2 }
}

test "a short first reply is refused as fewer tickets even if no set of tickets could give it" {
  office = ledger_of(from_to(1, 11), 4)
  var search = opened(ledger_of(from_to(1, 10), 4), office)
  expect search.receive(added_up([1, 2, 2, 4], 4).for_search(1), office) fails :fewer_tickets(_)
}

test "a reply that's refused as not a subset doesn't use up an opening summary's count" {
  office = ledger_of([1, 2, 4], 4)
  var search = opened(ledger_of([1, 2], 4), office)
  expect search.receive(added_up([1, 2, 2, 4], 4).for_search(1), office) fails :not_a_subset(_)
  expect search.receive(reply_of(ledger_of([1], 4)), office) fails :fewer_tickets(_)
}

// --- After a refusal as fewer tickets ---

test "a search that has seen a loss doesn't finish when the elevator makes it up" {
  office = ledger_of([9, 11, 12], 4)
  var search = Search.new(number: 1)
  search.receive(reply_of(ledger_of(from_to(1, 14) + [16], 4)), office)
  parts = search.wanted()
  expect parts == [between(1, 4), between(5, 8), between(9, 12), between(13, 16)]

  var elevator = ledger_of(from_to(1, 9) + [11, 12, 13, 14, 16], 4)
  for part in parts[..3] { search.receive(reply_of(elevator, part), office) }
  short = reply_of(elevator, parts[3])
  expect search.receive(short, office) fails :fewer_tickets(range) and range == all_tickets

  expect elevator.record(10) and elevator.record(15)
  made_up_for = reply_of(elevator, parts[3])
  expect search.receive(made_up_for, office) fails :fewer_tickets(again) and again == all_tickets
  search.receive(reply_of(elevator, parts[0]), office)
  search.receive(reply_of(elevator, parts[3], 2), office)
  expect search.wanted() == [between(13, 16)] and search.named_so_far() == from_to(1, 8)
  expect search.missing() is none

  var next = Search.new(number: 2)
  while next.wanted().first() is some(part) { next.receive(reply_of(elevator, part, 2), office) }

  expect next.missing() == from_to(1, 8) + [10, 13, 14, 15, 16]
}

test "a two-way search that has seen a loss doesn't finish when the elevator makes it up" {
  office = ledger_of(from_to(9, 12), 4)
  var search = TwoWaySearch.new(office, 1)
  search.receive(reply_of(ledger_of(from_to(1, 16, except: [15]), 4)), office)
  parts = search.wanted()
  expect parts == [between(1, 4), between(5, 8), between(9, 12), between(13, 16)]

  var elevator = ledger_of(from_to(1, 16, except: [10, 15]), 4)
  for part in parts[..3] { search.receive(reply_of(elevator, part), office) }
  expect search.receive(reply_of(elevator, parts[3]), office) fails :fewer_tickets(range)
    and range == all_tickets

  expect elevator.record(10) and elevator.record(15)
  expect search.receive(reply_of(elevator, parts[3]), office) fails :fewer_tickets(again)
    and again == all_tickets
  search.receive(reply_of(elevator, parts[0]), office)
  search.receive(reply_of(elevator, parts[3], number: 2), office)
  expect search.wanted() == [between(13, 16)] and search.named_so_far() == from_to(1, 8)
  expect search.missing() is none and search.strays() is none

  expect finished(TwoWaySearch.new(office, 2), elevator, office)
    == Found { missing: from_to(1, 8) + from_to(13, 16), strays: [], rounds: 2 }
}

// The empty reply for 9 to 12 would otherwise be refused as not a subset.
test "after a loss, every wanted range is refused for the first refusal's range" {
  (elevator, office) = (ledger_of(from_to(1, 16), 2), ledger_of(from_to(5, 16), 2))
  var search = Search.new(number: 1)
  for part in [all_tickets, between(1, 4), between(1, 2)] {
    search.receive(reply_of(elevator, part), office)
  }

  for reply in [
    reply_of(Ledger.new(2), between(3, 4)),
    reply_of(elevator, between(3, 4)),
    reply_of(elevator, between(5, 8)),
    reply_of(Ledger.new(2), between(9, 12)),
  ] {
    expect search.receive(reply, office) fails :fewer_tickets(range) and range == between(1, 4)
  }

  expect search.wanted() == [between(3, 4), between(5, 8), between(9, 12), between(13, 16)]
  expect search.named_so_far() == [1, 2]
}

test "after a loss, a two-way search refuses every wanted range for the first refusal's range" {
  (elevator, office) = (ledger_of(from_to(1, 16), 2), ledger_of(from_to(5, 16), 2))
  var search = TwoWaySearch.new(office, 1)
  for part in [all_tickets, between(1, 4), between(1, 2)] {
    search.receive(reply_of(elevator, part), office)
  }

  for reply in [
    reply_of(Ledger.new(2), between(3, 4)),
    reply_of(elevator, between(3, 4)),
    reply_of(elevator, between(5, 8)),
    reply_of(Ledger.new(2), between(9, 12)),
    added_up([13, 13], 2, between(13, 16)).for_search(1),
  ] {
    expect search.receive(reply, office) fails :fewer_tickets(range) and range == between(1, 4)
  }

  expect search.wanted() == [between(3, 4), between(5, 8), between(9, 12), between(13, 16)]
  expect search.named_so_far() == [1, 2]
}

test "whatever follows a refusal as fewer tickets, a two-way search stays as it was" (seed: Int) {
  var rng = random.new(seed)
  capacity = 1 + rng.below(4)
  office = ledger_of(from_to(500, 559).filter(_ => rng.chance(0.3)), capacity)

  // With a number, it's passed over.
  opening = unsteady_reply(edit rng, all_tickets, capacity).for_search(each(none, 1))
  var search = TwoWaySearch.from_opening(office, 1, opening), short: TicketRange? = none
  while short is none {
    part = rng.choice(search.wanted()) else return
    search.receive(unsteady_reply(edit rng, part, capacity), office) catch :fewer_tickets(range) {
      short = range
    }
  }

  (wanted, named) = (search.wanted(), search.named_so_far())
  for part in wanted + wanted {
    reply = unsteady_reply(edit rng, part, capacity)
    search.receive(reply.for_search(2), office)
    expect search.receive(reply, office) fails :fewer_tickets(range) and range == short
    expect search.wanted() == wanted and search.named_so_far() == named
    expect search.missing() is none and search.strays() is none
  }
}

// --- An elevator that has lost nothing ---

test "a split's parts may count more than it did, since the elevator may still be weighing" {
  var elevator = ledger_of([1, 2, 3, 4, 7, 8], 2), office = Ledger.new(2), search = Search.new()
  search.receive(elevator.summary(), office)
  expect search.wanted() == [between(1, 2), between(3, 4), between(5, 6), between(7, 8)]

  expect elevator.record(5) and office.record(1) and office.record(2)
  for part in search.wanted() { search.receive(elevator.summary(part), office) }
  expect search.missing() == [3, 4, 5, 7, 8]
}

test "an elevator that only gains tickets is never refused, however late its replies are" (
  seed: Int,
) {
  var rng = random.new(seed), to_issue = from_to(500, 559)
  rng.shuffle(edit to_issue)
  at_first = to_issue.split_off(30)
  capacity = 1 + rng.below(3)
  office = ledger_of(at_first.filter(_ => rng.chance(0.3)), capacity)
  var elevator = ledger_of(at_first, capacity), search = Search.new(), sent = List<Summary>()
  while search.missing() is none {
    for range in search.wanted() {
      sent.push(elevator.summary(range))
      if to_issue.pop() is some(ticket) { expect elevator.record(ticket) }
    }

    rng.shuffle(edit sent)
    for summary in sent[..rng.below(sent.size + 1)] { search.receive(summary, office) }
  }

  named = search.named_so_far()
  expect at_first.all(ticket => office.has(ticket) != named.has(ticket))
}

test "an elevator that records its stored tickets again after a restart makes no strays" {
  stored = from_to(1, 10)
  var restarted = ledger_of(stored.reversed(), 4)
  expect restarted.record(11) and restarted.record(12)
  expect search_both_ways(restarted, ledger_of(from_to(1, 12, except: [3]), 4))
    == Found { missing: [3], strays: [], rounds: 1 }
}
