import random
import ./helpers { added_up, from_to, subset }

fn compare_lists(issued: [Ticket], received: [Ticket], capacity: Capacity) -> Outcome {
  compare(Summary.of(issued, capacity), Summary.of(received, capacity))
}

expect compare_lists([], [], 1) == :missing([])
expect compare_lists([101, 102, 105, 109], [102, 109], 2) == :missing([101, 105])
expect compare_lists([0, 7, max_ticket], [7], 2) == :missing([0, max_ticket])

test "a shortfall within capacity is named exactly, and a larger one is split" (
  arrivals: Map<Ticket, Bool>,
  extra_capacity: u8,
) {
  capacity = 1 + Int(extra_capacity) % 12
  lost = arrivals.keys().filter(ticket => arrivals.get(ticket) == false)
  received = arrivals.keys().filter(ticket => not lost.has(ticket))
  match compare_lists(arrivals.keys(), received, capacity) {
    :missing(named) => expect lost.size <= capacity and named == lost.sorted()
    :split(parts) => {
      expect lost.size > capacity
      for ticket, _ in arrivals { expect parts.count(part => part.has(ticket)) == 1 }
    }
  }
}

test "a shortfall of exactly the capacity is named, and one more is split" {
  var rng = random.new(3)
  for capacity in [1, 2, 8, 32, 100] {
    var issued = from_to(2027_01_06_0000, 2027_01_06_0499)
    rng.shuffle(edit issued)
    expect compare_lists(issued, issued[capacity..], capacity)
      == :missing(issued[..capacity].sorted())
    expect compare_lists(issued, issued[capacity + 1..], capacity) is :split(_)
  }
}

test "of all pairs of sets of six tickets, only a subset gets tickets named" {
  capacity = each(1, 2, 3, 6)
  for issued in 0..64 {
    for received in 0..64 {
      shortfall = subset(issued).size - subset(received).size
      is_subset = received & ~issued == 0
      outcome = compare_lists(subset(issued), subset(received), capacity) catch e {
        expect not is_subset and e == :not_a_subset(all_tickets)
        continue
      }

      if shortfall > capacity {
        expect outcome is :split(_)
      } else {
        expect is_subset and outcome == :missing(subset(issued & ~received))
      }
    }
  }
}

// Apart from 9, these have the same count, ends and first two power sums.
test "stray tickets that fool the power sums are still refused" {
  expect compare_lists([0, 1, 5, 6, 9, 20], [0, 2, 3, 7, 20], 2) fails :not_a_subset(_)
}

test "a ticket that the office added twice is refused" {
  expect compare(Summary.of([1, 2, 3, 4], 4), added_up([1, 1, 4], 4)) fails :not_a_subset(_)
}

test "a count that its span has no room for is refused, since no split would end" {
  expect compare(added_up([5, 5, 5], 2), Summary.new(2)) fails :not_a_subset(_)
}

test "summaries of different ranges are refused" {
  morning = TicketRange { first: 0, last: 99 }
  expect compare(Summary.of([1], 4, morning), Summary.new(4)) fails :different_ranges
}

test "searches' numbers make no difference" (at_elevator: SearchNumber?, at_office: SearchNumber?) {
  issued = Summary.of([1, 2, 3], 4)
  expect compare(issued.for_search(max_ticket), Summary.of([1, 3], 4)) == :missing([2])

  received = each(Summary.of([1, 3], 4), Summary.new(1))
  expect compare(issued.for_search(at_elevator), received.for_search(at_office))
    == compare(issued, received)
}

test "the smaller of two capacities counts" {
  for (at_elevator, at_office) in [(2, 9), (9, 2)] {
    issued = Summary.of([1, 2, 3, 4], at_elevator)
    expect compare(issued, Summary.of([2, 4], at_office)) == :missing([1, 3])
    expect compare(issued, Summary.of([2], at_office)) is :split(_)
  }
}

test "a split has two parts for each capacity's worth that's missing, up to a limit" {
  issued = from_to(1000, 6999)
  expect compare_lists(issued, issued[30..], 10) is :split(few) and few.size == 6
  expect compare_lists(issued, [], 10) is :split(many) and many.size == 250
  expect compare_lists(issued[..40], [], 10) is :split(full) and full.size == 4
}

expect "{Mismatch.not_a_subset(TicketRange { first: 1, last: 9 })}"
  == "among tickets 1 to 9, the office's aren't a subset of the elevator's"

expect "{Mismatch.fewer_tickets(TicketRange { first: 1, last: 9 })}"
  == "among tickets 1 to 9, the elevator now counts fewer than it did"

test "a ticket that's listed twice isn't named, and doesn't get the day refused" {
  repeated = Summary.of([9, 5, 1, 5], 4)
  expect compare(repeated, Summary.of([1, 5, 9], 4)) == :missing([])
  expect repeated.count == 3 and repeated.to_bytes() == Summary.of([1, 5, 9], 4).to_bytes()
  expect compare_lists([1, 5, 9], [1, 5, 5], 4) == :missing([9])
}
