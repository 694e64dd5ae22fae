// Tests a search from an opening summary. Those about its count are in losses.tests.

import random
import ./arrivals { any_arrivals, any_range }
import ./helpers {
  Found, added_up, between, finished, from_to, ledger_of, only_in, only_wants, opened, reply_of,
}

fn TwoWaySearch.is_finished_with(self, missing: [Ticket]) -> Bool {
  @wanted().is_empty() and @missing() == missing and @strays() == []
}

// Each number is held in one of these ways. A new ticket is issued after the opening summary.
table Fate | is_in_opening: Bool | is_issued: Bool | is_held: Bool {
  unused   | false               | false           | false
  arrived  | true                | true            | true
  lost     | true                | true            | false
  stray    | false               | false           | true
  new      | false               | true            | true
  new_lost | false               | true            | false
}

fn tickets_where(fates: [Fate], is_wanted: fn(Fate) -> Bool) -> List<Ticket> {
  from_to(0, fates.size - 1).filter(ticket => is_wanted(fates[ticket]))
}

// Checks a search from an opening summary against the lists themselves.
fn expect_right_after_opening(fates: [Fate], capacity: Capacity) {
  earlier = ledger_of(tickets_where(fates, fate => fate.is_in_opening), capacity)
  elevator = ledger_of(tickets_where(fates, fate => fate.is_issued), capacity)
  office = ledger_of(tickets_where(fates, fate => fate.is_held), capacity)
  lost = tickets_where(fates, fate => fate is :lost)

  found = finished(opened(earlier, office), elevator, office)
  is_subset = not fates.any(fate => fate is :stray | :new)
  expect (found.rounds == 0) == (is_subset and lost.size <= capacity)
  expect found.strays == tickets_where(fates, fate => fate is :stray)
  expect found.missing.filter(ticket => fates[ticket] is not :new_lost) == lost
}

// --- A summary that's used ---

test "an opening summary finishes the search at once if the office is only a few short" {
  lost: List<Ticket> = [70_010, 70_200, 70_600]
  office = ledger_of(from_to(70_001, 70_600, except: lost), 32)
  expect opened(ledger_of(from_to(70_001, 70_600), 32), office).is_finished_with(lost)
}

test "an opening summary finishes the search at once if both ends agree" {
  both = ledger_of(each(from_to(1, 10), []), 4)
  expect opened(both, both).is_finished_with([])
}

test "an opening summary gives the search its range" {
  elevator = ledger_of(from_to(101, 110) + from_to(201, 210), 4)
  office = ledger_of(from_to(101, 110, except: [103]) + from_to(201, 210, except: [205]), 4)
  expect opened(elevator, office, between(201, 300)).is_finished_with([205])
}

test "an opening summary that's over the capacity is split, and later replies need the number" {
  (elevator, office) = (ledger_of(from_to(1, 16, except: [11]), 4), ledger_of(from_to(9, 16), 4))
  var search = opened(elevator, office)
  parts = [between(1, 4), between(5, 8), between(9, 12), between(13, 16)]
  expect only_wants(search, parts)
  search.receive(elevator.summary(parts[0]), office)
  expect only_wants(search, parts)
  expect finished(search, elevator, office)
    == Found { missing: from_to(1, 8), strays: [11], rounds: 1 }
}

test "the smaller capacity counts for an opening summary" {
  (at_elevator, at_office): (Capacity, Capacity) = each((2, 32), (32, 2))
  elevator = ledger_of(from_to(1, 8), at_elevator)
  expect opened(elevator, ledger_of(from_to(3, 8), at_office)).is_finished_with([1, 2])

  office = ledger_of(from_to(4, 8), at_office)
  search = opened(elevator, office)
  expect only_wants(search, [between(1, 3), between(4, 6), between(7, 8)])
  expect finished(search, elevator, office) == Found { missing: [1, 2, 3], strays: [], rounds: 2 }
}

test "an opening summary is split as a first reply is, unless a ticket is outside its span" (
  seed: Int,
) {
  var rng = random.new(seed)
  all = any_arrivals(edit rng, 100)
  (lost_rate, wrong_rate) = (rng.float(), rng.float())
  issued = all.filter(_ => not rng.chance(wrong_rate * wrong_rate))
  received = all.filter(_ => not rng.chance(lost_rate))
  range = if rng.chance(0.5) { all_tickets } else { any_range(edit rng, all) }
  (elevator, office) = (ledger_of(issued, 1 + rng.below(8)), ledger_of(received, 1 + rng.below(8)))

  var replied = TwoWaySearch.new(office, 1, range)
  replied.receive(reply_of(elevator, range), office)
  parts = replied.wanted()
  is_usable = only_in(received, elevator, range).all(ticket => parts.any(part => part.has(ticket)))
  search = opened(elevator, office, range)
  expect search.wanted() == if is_usable { parts } else { [range] }

  found = finished(search, elevator, office)
  expect found.missing == only_in(issued, office, range)
  expect found.strays == only_in(received, elevator, range)
}

// --- A summary that's passed over or goes unused ---

test "an opening summary that has a number, or would be refused, only gives the range" {
  (elevator, office) = (ledger_of(from_to(1, 4), 4), ledger_of([1, 2, 4], 4))
  range = each(all_tickets, between(1, 9))
  opening = each(
    reply_of(elevator, range, 1),
    reply_of(elevator, range, 2),
    added_up([1, 2, 2, 4], 4, range),
  )
  search = TwoWaySearch.from_opening(office, 2, opening)
  expect search.number == 2 and only_wants(search, [range])
  expect finished(search, elevator, office) == Found { missing: [3], strays: [], rounds: 1 }
}

// The ticket is below, inside or above the span, and the summary is within the capacity or over it.
test "a ticket that an opening summary lacks is a stray only if a fresh reply lacks it too" {
  (ticket, is_good): (Ticket, Bool) = (each(5, 15, 25), each(true, false))
  lost = each(from_to(11, 12), from_to(10, 14))
  var elevator = ledger_of(from_to(10, 20, except: [15]), 4)
  office = ledger_of(from_to(10, 20, except: lost + [15]) + [ticket], 4)
  search = opened(elevator, office)
  is_split = ticket == 15 and lost.size > 4
  expect only_wants(
    search,
    if is_split { [between(10, 13), between(14, 17), between(18, 20)] } else { [all_tickets] },
  )

  if is_good { expect elevator.record(ticket) }
  found = finished(search, elevator, office)
  expect found.missing == lost and found.strays == if is_good { [] } else { [ticket] }
}

test "an empty opening summary makes no strays of the day's tickets" {
  both = ledger_of(from_to(1, 10), 4)
  search = opened(Ledger.new(4), both)
  expect only_wants(search, [all_tickets])
  expect finished(search, both, both) == Found { missing: [], strays: [], rounds: 1 }
}

// --- Whole searches, with tickets issued since the summary ---

test "whatever becomes of four numbers, a search from an opening summary is right" {
  capacity = each(1, 2, 3, 4)
  for choice in 0..6.pow(4) {
    expect_right_after_opening(List.filled_by(4, i => Fate.all[choice / 6.pow(i) % 6]), capacity)
  }
}

test "however old an opening summary is, the strays are exact and its lost tickets are named" (
  seed: Int,
) {
  var rng = random.new(seed)
  rate = rng.float()
  fates = List.filled_by(1 + rng.below(100), _ => if rng.chance(rate * rate) {
    Fate.all[rng.below(6)]
  } else {
    Fate.arrived
  })

  expect_right_after_opening(fates, 1 + rng.below(8))
}
