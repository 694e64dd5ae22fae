import random
import ./arrivals { any_arrivals, any_range }
import ./helpers { added_up, between, from_to, ledger_of, reply_of }

data Found { missing: List<Ticket>, strays: List<Ticket>, rounds: Int }

// Runs a search over a perfect link.
fn search_both_ways(elevator: Ledger, office: Ledger, range: TicketRange = all_tickets) -> Found {
  finished(TwoWaySearch.new(office, 1, range), elevator, office)
}

fn finished(take started: TwoWaySearch, elevator: Ledger, office: Ledger) -> Found {
  var search = started, rounds = 0
  loop {
    expect (search.missing() is none) == (search.strays() is none)
    if search.missing() is some(missing) and search.strays() is some(strays) {
      return Found { missing, strays, rounds }
    }

    rounds += 1
    for part in search.wanted() {
      search.receive(reply_of(elevator, part, search.number), office)
    }
  }
}

test "one reply names the lost tickets, and the strays inside and outside its span" {
  lost: List<Ticket> = [70_010, 70_200, 70_201, 70_455, 70_600]
  elevator = ledger_of(from_to(70_001, 70_600, except: [70_300]), 32)
  office = ledger_of(from_to(70_001, 70_600, except: lost) + [69_990, 700_123], 32)
  expect search_both_ways(elevator, office)
    == Found { missing: lost, strays: [69_990, 70_300, 700_123], rounds: 1 }
  expect search_both_ways(elevator, office, between(70_201, 70_400))
    == Found { missing: [70_201], strays: [70_300], rounds: 1 }

  var ordinary = Search.new(number: 1)
  expect ordinary.receive(reply_of(elevator), office) fails :not_a_subset(_)
}

test "a difference of exactly the capacity takes one reply, and one more is split" {
  elevator = ledger_of([0, 1, 2, 5, 9], 4)
  expect search_both_ways(elevator, ledger_of([1, 3, 5, 7, 9], 4))
    == Found { missing: [0, 2], strays: [3, 7], rounds: 1 }
  expect search_both_ways(elevator, ledger_of([1, 3, 7, 9], 4))
    == Found { missing: [0, 2, 5], strays: [3, 7], rounds: 2 }
}

test "a reply is split even if the counts, spans and power sums are all equal" {
  elevator = ledger_of([0, 1, 5, 8, 12, 13], 3)
  office = ledger_of([0, 2, 3, 10, 11, 13], 3)
  expect elevator.summary().sums == office.summary().sums
  expect search_both_ways(elevator, office)
    == Found { missing: [1, 5, 8, 12], strays: [2, 3, 10, 11], rounds: 2 }
}

test "tickets outside the span use up no capacity, and an empty reply has no span" {
  held = from_to(69_401, 70_600, except: [70_007])
  office = ledger_of(held, 4)
  expect search_both_ways(ledger_of(from_to(70_001, 70_600), 4), office)
    == Found { missing: [70_007], strays: from_to(69_401, 70_000), rounds: 1 }
  expect held.size == 1199
  expect search_both_ways(Ledger.new(4), office) == Found { missing: [], strays: held, rounds: 1 }
}

test "a split keeps the strays that are outside its span" {
  found = search_both_ways(ledger_of(from_to(10, 17), 2), ledger_of([0, 9, 12, 18, max_ticket], 2))
  expect found
    == Found { missing: from_to(10, 17, except: [12]), strays: [0, 9, 18, max_ticket], rounds: 2 }
}

test "a ticket that arrives after the search began is only the next search's stray" {
  var elevator = ledger_of(from_to(101, 110) + from_to(201, 210), 4)
  var office = ledger_of(from_to(101, 110, except: [103]) + from_to(201, 210, except: [205]), 4)
  expect office.record(150)
  var search = TwoWaySearch.new(office, 1)
  reply = reply_of(elevator)
  for ticket in [111, 211] { expect elevator.record(ticket) }
  for ticket in [111, 211, 205, 160] { expect office.record(ticket) }
  search.receive(reply, office)
  expect search.missing() == [103] and search.strays() == [150]

  var next = TwoWaySearch.new(office, 2)
  next.receive(reply_of(elevator, number: next.number), office)
  expect next.missing() == [103] and next.strays() == [150, 160]
}

test "tickets that overtake a reply use up its capacity" {
  var elevator = ledger_of([1, 9], 2), office = ledger_of([1, 9], 2)
  var search = TwoWaySearch.new(office, 1)
  reply = reply_of(elevator)
  for ticket in [4, 5, 6] { expect elevator.record(ticket) and office.record(ticket) }
  search.receive(reply, office)
  expect search.wanted() == [between(1, 3), between(4, 6), between(7, 9)]
  for part in search.wanted() { search.receive(reply_of(elevator, part), office) }
  expect search.missing() == [] and search.strays() == []
}

test "no strays are given if the elevator loses its ledger partway" {
  elevator = ledger_of(from_to(1, 16), 4)
  office = ledger_of(from_to(9, 16), 4)
  var search = TwoWaySearch.new(office, 1)
  search.receive(reply_of(elevator), office)
  parts = search.wanted()
  expect parts == [between(1, 4), between(5, 8), between(9, 12), between(13, 16)]

  for part in parts[..2] { search.receive(reply_of(elevator, part), office) }
  search.receive(reply_of(Ledger.new(4), parts[2]), office)
  expect search.receive(reply_of(Ledger.new(4), parts[3]), office) fails :fewer_tickets(range)
    and range == all_tickets
  expect search.wanted() == [between(13, 16)] and search.named_so_far() == from_to(1, 8)
  expect search.missing() is none and search.strays() is none
}

test "an elevator that records its stored tickets again after a restart makes no strays" {
  stored = from_to(1, 10)
  var restarted = ledger_of(stored.reversed(), 4)
  expect restarted.record(11) and restarted.record(12)
  expect search_both_ways(restarted, ledger_of(from_to(1, 12, except: [3]), 4))
    == Found { missing: [3], strays: [], rounds: 1 }
}

test "a short reply that's refused leaves no strays behind, and ends the search" {
  elevator = ledger_of(from_to(1, 8), 4)
  office = ledger_of([5, 6, 7], 4)
  var search = TwoWaySearch.new(office, 1)
  search.receive(reply_of(elevator), office)
  search.receive(reply_of(elevator, between(1, 4)), office)
  short = reply_of(ledger_of([6, 8], 4), between(5, 8))
  expect search.receive(short, office) fails :fewer_tickets(_)
  expect search.found.is_empty()
  expect search.receive(reply_of(elevator, between(5, 8)), office) fails :fewer_tickets(_)
  expect search.missing() is none and search.strays() is none
  expect search_both_ways(elevator, office)
    == Found { missing: [1, 2, 3, 4, 8], strays: [], rounds: 2 }
}

test "a two-way search that has seen a loss doesn't finish when the elevator makes it up" {
  office = ledger_of(from_to(9, 12), 4)
  var search = TwoWaySearch.new(office, 1)
  search.receive(reply_of(ledger_of(from_to(1, 16, except: [15]), 4)), office)
  parts = search.wanted()
  expect parts == [between(1, 4), between(5, 8), between(9, 12), between(13, 16)]

  var elevator = ledger_of(from_to(1, 16, except: [10, 15]), 4)
  for part in parts[..3] { search.receive(reply_of(elevator, part), office) }
  expect search.receive(reply_of(elevator, parts[3]), office) fails :fewer_tickets(range)
    and range == all_tickets

  expect elevator.record(10) and elevator.record(15)
  expect search.receive(reply_of(elevator, parts[3]), office) fails :fewer_tickets(again)
    and again == all_tickets
  search.receive(reply_of(elevator, parts[0]), office)
  search.receive(reply_of(elevator, parts[3], number: 2), office)
  expect search.wanted() == [between(13, 16)] and search.named_so_far() == from_to(1, 8)
  expect search.missing() is none and search.strays() is none

  expect finished(TwoWaySearch.new(office, 2), elevator, office)
    == Found { missing: from_to(1, 8) + from_to(13, 16), strays: [], rounds: 2 }
}

test "after a loss, a two-way search refuses every wanted range for the first refusal's range" {
  (elevator, office) = (ledger_of(from_to(1, 16), 2), ledger_of(from_to(5, 16), 2))
  var search = TwoWaySearch.new(office, 1)
  for part in [all_tickets, between(1, 4), between(1, 2)] {
    search.receive(reply_of(elevator, part), office)
  }

  for reply in [
    reply_of(Ledger.new(2), between(3, 4)),
    reply_of(elevator, between(3, 4)),
    reply_of(elevator, between(5, 8)),
    reply_of(Ledger.new(2), between(9, 12)),
    added_up([13, 13], 2, between(13, 16)).for_search(1),
  ] {
    expect search.receive(reply, office) fails :fewer_tickets(range) and range == between(1, 4)
  }

  expect search.wanted() == [between(3, 4), between(5, 8), between(9, 12), between(13, 16)]
  expect search.named_so_far() == [1, 2]
}

test "other searches' replies are ignored, and one with a ticket added twice is refused" {
  both = ledger_of([1, 2, 4], 4)
  var search = TwoWaySearch.new(both, 2)
  search.receive(Summary.new(4).for_search(1), both)
  search.receive(Summary.new(4), both)
  expect search.receive(added_up([1, 2, 2, 4], 4).for_search(2), both) fails :not_a_subset(_)
  expect search.wanted() == [all_tickets]
  search.receive(reply_of(both, number: 2), both)
  expect search.missing() == [] and search.strays() == []
}

fn only_in(tickets: [Ticket], other: Ledger, range: TicketRange) -> List<Ticket> {
  Set.of(tickets.filter(ticket => range.has(ticket) and not other.has(ticket))).keys().sorted()
}

test "replies that are lost, repeated or out of order still give exactly both lists" (seed: Int) {
  var rng = random.new(seed)
  all = any_arrivals(edit rng, 100)
  (lost_rate, wrong_rate) = (rng.float(), rng.float())
  issued = all.filter(_ => not rng.chance(wrong_rate * wrong_rate))
  received = all.filter(_ => not rng.chance(lost_rate * lost_rate))
  range = if rng.chance(0.5) { all_tickets } else { any_range(edit rng, all) }
  (elevator, office) = (ledger_of(issued, 1 + rng.below(8)), ledger_of(received, 1 + rng.below(8)))
  lost = only_in(issued, office, range)

  // Any reply that was ever sent may arrive in any later round.
  var search = TwoWaySearch.new(office, 1, range), sent = List<Summary>()
  while not search.wanted().is_empty() {
    expect search.missing() is none and search.strays() is none
    for part in search.wanted() { sent.push(reply_of(elevator, part)) }
    rng.shuffle(edit sent)
    for reply in sent[..rng.below(sent.size + 1)] { search.receive(reply, office) }
    expect search.named_so_far().all(ticket => lost.has(ticket))
  }

  expect search.missing() == lost and search.strays() == only_in(received, elevator, range)
}

// The elevator issues numbers in any order. Good and wrong tickets reach the office at any time.
test "however tickets overtake replies, the strays are the wrong ones that were there at first" (
  seed: Int,
) {
  var rng = random.new(seed), to_issue = from_to(500, 599)
  rng.shuffle(edit to_issue)
  var wrong = to_issue.split_off(80), in_transit = to_issue.split_off(40)
  wrong_at_first = wrong.split_off(rng.below(21))
  issued_at_first = copy in_transit
  capacity = 1 + rng.below(6)
  var elevator = ledger_of(issued_at_first, capacity)
  var office = ledger_of(in_transit.split_off(rng.below(41)) + wrong_at_first, capacity)

  var search = TwoWaySearch.new(office, 1), sent = List<Summary>()
  while rng.choice(search.wanted()) is some(part) {
    match rng.below(5) {
      0 => sent.push(reply_of(elevator, part))
      1 => if to_issue.pop() is some(ticket) and elevator.record(ticket) { in_transit.push(ticket) }
      2 => if in_transit.pop() is some(ticket) { expect office.record(ticket) }
      3 => if rng.chance(0.3) and wrong.pop() is some(ticket) { expect office.record(ticket) }
      else => if rng.choice(sent) is some(reply) { search.receive(reply, office) }
    }
  }

  named = search.named_so_far()
  expect search.strays() == wrong_at_first.sorted()
  expect named.all(ticket => elevator.has(ticket))
  expect issued_at_first.all(ticket => office.has(ticket) or named.has(ticket))
}

test "with no strays, it asks for just the ranges that an ordinary search does" (seed: Int) {
  var rng = random.new(seed)
  issued = any_arrivals(edit rng, 300)
  kept_rate = rng.float()
  elevator = ledger_of(issued, 1 + rng.below(8))
  office = ledger_of(issued.filter(_ => rng.chance(kept_rate)), 1 + rng.below(8))
  range = if rng.chance(0.5) { all_tickets } else { any_range(edit rng, issued) }
  var ordinary = Search.new(range, 1), two_way = TwoWaySearch.new(office, 1, range)
  while rng.choice(ordinary.wanted()) is some(part) {
    ordinary.receive(reply_of(elevator, part), office)
    two_way.receive(reply_of(elevator, part), office)
    expect two_way.wanted() == ordinary.wanted()
  }

  expect two_way.missing() == ordinary.missing() and two_way.strays() == []
}

// Starts a search from the elevator's summary, as it's sent unasked.
fn opened(elevator: Ledger, office: Ledger, range: TicketRange = all_tickets) -> TwoWaySearch {
  TwoWaySearch.from_opening(office, 1, reply_of(elevator, range, none))
}

fn TwoWaySearch.is_finished_with(self, missing: [Ticket]) -> Bool {
  @wanted().is_empty() and @missing() == missing and @strays() == []
}

fn TwoWaySearch.only_wants(self, ranges: [TicketRange]) -> Bool {
  @wanted() == ranges and @named_so_far().is_empty() and @missing() is none and @strays() is none
}

test "an opening summary finishes the search at once if the office is only a few short" {
  lost: List<Ticket> = [70_010, 70_200, 70_600]
  office = ledger_of(from_to(70_001, 70_600, except: lost), 32)
  expect opened(ledger_of(from_to(70_001, 70_600), 32), office).is_finished_with(lost)
}

test "an opening summary finishes the search at once if both ends agree" {
  both = ledger_of(each(from_to(1, 10), []), 4)
  expect opened(both, both).is_finished_with([])
}

test "an opening summary that's over the capacity is split, and later replies need the number" {
  (elevator, office) = (ledger_of(from_to(1, 16, except: [11]), 4), ledger_of(from_to(9, 16), 4))
  var search = opened(elevator, office)
  parts = [between(1, 4), between(5, 8), between(9, 12), between(13, 16)]
  expect search.only_wants(parts)
  search.receive(elevator.summary(parts[0]), office)
  expect search.only_wants(parts)
  expect finished(search, elevator, office)
    == Found { missing: from_to(1, 8), strays: [11], rounds: 1 }
}

test "the parts of an opening summary have to count as many tickets as it did" {
  office = ledger_of(from_to(9, 16), 4)
  var search = opened(ledger_of(from_to(1, 16, except: [11]), 4), office)
  parts = search.wanted()
  for part in parts[..3] { search.receive(reply_of(Ledger.new(4), part), office) }
  expect search.receive(reply_of(Ledger.new(4), parts[3]), office) fails :fewer_tickets(range)
    and range == all_tickets
  expect search.only_wants([between(13, 16)])
}

test "an opening summary gives the search its range" {
  elevator = ledger_of(from_to(101, 110) + from_to(201, 210), 4)
  office = ledger_of(from_to(101, 110, except: [103]) + from_to(201, 210, except: [205]), 4)
  expect opened(elevator, office, between(201, 300)).is_finished_with([205])
}

test "the smaller capacity counts for an opening summary" {
  (at_elevator, at_office): (Capacity, Capacity) = each((2, 32), (32, 2))
  elevator = ledger_of(from_to(1, 8), at_elevator)
  expect opened(elevator, ledger_of(from_to(3, 8), at_office)).is_finished_with([1, 2])

  office = ledger_of(from_to(4, 8), at_office)
  search = opened(elevator, office)
  expect search.only_wants([between(1, 3), between(4, 6), between(7, 8)])
  expect finished(search, elevator, office) == Found { missing: [1, 2, 3], strays: [], rounds: 2 }
}

test "an opening summary that has a number, or would be refused, only gives the range" {
  (elevator, office) = (ledger_of(from_to(1, 4), 4), ledger_of([1, 2, 4], 4))
  range = each(all_tickets, between(1, 9))
  opening = each(
    reply_of(elevator, range, 1),
    reply_of(elevator, range, 2),
    added_up([1, 2, 2, 4], 4, range),
  )
  search = TwoWaySearch.from_opening(office, 2, opening)
  expect search.number == 2 and search.only_wants([range])
  expect finished(search, elevator, office) == Found { missing: [3], strays: [], rounds: 1 }
}

// The ticket is below, inside or above the span, and the summary is within the capacity or over it.
test "a ticket that an opening summary lacks is a stray only if a fresh reply lacks it too" {
  (ticket, is_good): (Ticket, Bool) = (each(5, 15, 25), each(true, false))
  lost = each(from_to(11, 12), from_to(10, 14))
  var elevator = ledger_of(from_to(10, 20, except: [15]), 4)
  office = ledger_of(from_to(10, 20, except: lost + [15]) + [ticket], 4)
  search = opened(elevator, office)
  is_split = ticket == 15 and lost.size > 4
  expect search.only_wants(
    if is_split { [between(10, 13), between(14, 17), between(18, 20)] } else { [all_tickets] }
  )

  if is_good { expect elevator.record(ticket) }
  found = finished(search, elevator, office)
  expect found.missing == lost and found.strays == if is_good { [] } else { [ticket] }
}

test "an empty opening summary makes no strays of the day's tickets" {
  both = ledger_of(from_to(1, 10), 4)
  search = opened(Ledger.new(4), both)
  expect search.only_wants([all_tickets])
  expect finished(search, both, both) == Found { missing: [], strays: [], rounds: 1 }
}

// Each number is held in one of these ways. A new ticket is issued after the opening summary.
table Fate | is_in_opening: Bool | is_issued: Bool | is_held: Bool {
  unused   | false               | false           | false
  arrived  | true                | true            | true
  lost     | true                | true            | false
  stray    | false               | false           | true
  new      | false               | true            | true
  new_lost | false               | true            | false
}

fn tickets_where(fates: [Fate], is_wanted: fn(Fate) -> Bool) -> List<Ticket> {
  from_to(0, fates.size - 1).filter(ticket => is_wanted(fates[ticket]))
}

// Checks a search from an opening summary against the lists themselves.
fn expect_right_after_opening(fates: [Fate], capacity: Capacity) {
  earlier = ledger_of(tickets_where(fates, fate => fate.is_in_opening), capacity)
  elevator = ledger_of(tickets_where(fates, fate => fate.is_issued), capacity)
  office = ledger_of(tickets_where(fates, fate => fate.is_held), capacity)
  lost = tickets_where(fates, fate => fate is :lost)

  found = finished(opened(earlier, office), elevator, office)
  is_subset = not fates.any(fate => fate is :stray | :new)
  expect (found.rounds == 0) == (is_subset and lost.size <= capacity)
  expect found.strays == tickets_where(fates, fate => fate is :stray)
  expect found.missing.filter(ticket => fates[ticket] is not :new_lost) == lost
}

test "whatever becomes of four numbers, a search from an opening summary is right" {
  capacity = each(1, 2, 3, 4)
  for choice in 0..6.pow(4) {
    expect_right_after_opening(List.filled_by(4, i => Fate.all[choice / 6.pow(i) % 6]), capacity)
  }
}

test "however old an opening summary is, the strays are exact and its lost tickets are named" (
  seed: Int,
) {
  var rng = random.new(seed)
  rate = rng.float()
  fates = List.filled_by(1 + rng.below(100), _ => if rng.chance(rate * rate) {
    Fate.all[rng.below(6)]
  } else {
    Fate.arrived
  })

  expect_right_after_opening(fates, 1 + rng.below(8))
}

test "an opening summary is split as a first reply is, unless a ticket is outside its span" (
  seed: Int,
) {
  var rng = random.new(seed)
  all = any_arrivals(edit rng, 100)
  (lost_rate, wrong_rate) = (rng.float(), rng.float())
  issued = all.filter(_ => not rng.chance(wrong_rate * wrong_rate))
  received = all.filter(_ => not rng.chance(lost_rate))
  range = if rng.chance(0.5) { all_tickets } else { any_range(edit rng, all) }
  (elevator, office) = (ledger_of(issued, 1 + rng.below(8)), ledger_of(received, 1 + rng.below(8)))

  var replied = TwoWaySearch.new(office, 1, range)
  replied.receive(reply_of(elevator, range), office)
  parts = replied.wanted()
  is_usable = only_in(received, elevator, range).all(ticket => parts.any(part => part.has(ticket)))
  search = opened(elevator, office, range)
  expect search.wanted() == if is_usable { parts } else { [range] }

  found = finished(search, elevator, office)
  expect found.missing == only_in(issued, office, range)
  expect found.strays == only_in(received, elevator, range)
}

test "a first reply that counts fewer than an unused opening summary is refused" {
  office = ledger_of(from_to(1, 11), 4)
  earlier = ledger_of(from_to(1, 10), 4)
  var search = opened(earlier, office)
  expect search.only_wants([all_tickets])
  expect search.receive(reply_of(Ledger.new(4)), office) fails :fewer_tickets(range)
    and range == all_tickets
  expect search.receive(reply_of(office), office) fails :fewer_tickets(again)
    and again == all_tickets
  expect search.only_wants([all_tickets])

  expect finished(TwoWaySearch.from_opening(office, 2, earlier.summary()), office, office)
    == Found { missing: [], strays: [], rounds: 1 }
}

test "an unused opening summary's count is kept though it's over the capacity" {
  (elevator, office) = (ledger_of(from_to(1, 16), 4), ledger_of(from_to(9, 16) + [990], 4))
  var search = opened(elevator, office)
  expect search.only_wants([all_tickets])
  expect search.receive(reply_of(ledger_of(from_to(1, 15), 4)), office) fails :fewer_tickets(range)
    and range == all_tickets

  var next = TwoWaySearch.from_opening(office, 2, elevator.summary())
  next.receive(reply_of(elevator, number: 2), office)
  expect next.only_wants([between(1, 4), between(5, 8), between(9, 12), between(13, 16)])
  expect finished(next, elevator, office)
    == Found { missing: from_to(1, 8), strays: [990], rounds: 1 }
}

test "an opening summary's count is kept if it lacks a ticket in its span" {
  (elevator, office) = (ledger_of(from_to(1, 10, except: [5]), 4), ledger_of(from_to(1, 10), 4))
  whole = each(all_tickets, between(1, 20))
  var search = opened(elevator, office, whole)
  short = reply_of(ledger_of(from_to(1, 8), 4), whole)
  expect search.receive(short, office) fails :fewer_tickets(range) and range == whole

  expect finished(TwoWaySearch.from_opening(office, 2, elevator.summary(whole)), elevator, office)
    == Found { missing: [], strays: [5], rounds: 1 }
}

test "a short first reply is refused as fewer tickets even if no set of tickets could give it" {
  office = ledger_of(from_to(1, 11), 4)
  var search = opened(ledger_of(from_to(1, 10), 4), office)
  expect search.receive(added_up([1, 2, 2, 4], 4).for_search(1), office) fails :fewer_tickets(_)
}

test "a reply that's refused as not a subset doesn't use up an opening summary's count" {
  office = ledger_of([1, 2, 4], 4)
  var search = opened(ledger_of([1, 2], 4), office)
  expect search.receive(added_up([1, 2, 2, 4], 4).for_search(1), office) fails :not_a_subset(_)
  expect search.receive(reply_of(ledger_of([1], 4)), office) fails :fewer_tickets(_)
}

test "the count of an opening summary that's passed over isn't kept" {
  both = ledger_of([1, 2, 4], 4)
  opening = each(Summary.of(from_to(1, 10), 4).for_search(7), added_up([1, 2, 2, 4], 4))
  expect finished(TwoWaySearch.from_opening(both, 1, opening), both, both)
    == Found { missing: [], strays: [], rounds: 1 }
}

// Any reply may come from a ledger that has lost any of its tickets.
test "whatever the elevator loses after its opening summary, no good ticket is a stray" (
  seed: Int,
) {
  var rng = random.new(seed)
  issued = from_to(500, 559).filter(_ => rng.chance(0.8))
  (lost_rate, fault_rate) = (rng.float(), rng.float() / 2.0)
  wrong = from_to(500, 600).filter(ticket => not issued.has(ticket) and rng.chance(0.02))
  capacity = 1 + rng.below(8)
  office = ledger_of(issued.filter(_ => not rng.chance(lost_rate)) + wrong, capacity)

  var search = opened(ledger_of(issued, capacity), office)
  for _ in 0..200 {
    part = rng.choice(search.wanted()) else break
    kept = if rng.chance(fault_rate) { issued.filter(_ => rng.chance(0.9)) } else { issued }
    search.receive(reply_of(ledger_of(kept, capacity), part), office) catch :fewer_tickets(_) {
      break
    }
  }

  if search.strays() is some(strays) {
    expect strays == wrong and search.missing() == only_in(issued, office, all_tickets)
  }
}

// The elevator loses tickets, gets them back and issues others, so each reply is of any of them.
fn unsteady_reply(edit rng: random.Rng, part: TicketRange, capacity: Capacity) -> Summary {
  kept_rate = rng.float()
  Summary.of(from_to(500, 559).filter(_ => rng.chance(kept_rate)), capacity, part).for_search(1)
}

test "whatever follows a refusal as fewer tickets, a two-way search stays as it was" (seed: Int) {
  var rng = random.new(seed)
  capacity = 1 + rng.below(4)
  office = ledger_of(from_to(500, 559).filter(_ => rng.chance(0.3)), capacity)

  // With a number, it's passed over.
  opening = unsteady_reply(edit rng, all_tickets, capacity).for_search(each(none, 1))
  var search = TwoWaySearch.from_opening(office, 1, opening), short: TicketRange? = none
  while short is none {
    part = rng.choice(search.wanted()) else return
    search.receive(unsteady_reply(edit rng, part, capacity), office) catch :fewer_tickets(range) {
      short = range
    }
  }

  (wanted, named) = (search.wanted(), search.named_so_far())
  for part in wanted + wanted {
    reply = unsteady_reply(edit rng, part, capacity)
    search.receive(reply.for_search(2), office)
    expect search.receive(reply, office) fails :fewer_tickets(range) and range == short
    expect search.wanted() == wanted and search.named_so_far() == named
    expect search.missing() is none and search.strays() is none
  }
}
