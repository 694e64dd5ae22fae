import random
import ./arrivals { any_arrivals, any_range }
import ./helpers { added_up, ledger_of, subset }

// Checks a true summary's comparison against one of the lists themselves.
fn compares_as_lists_do(
  issued: [Ticket],
  received: [Ticket],
  capacities: (Capacity, Capacity),
  range: TicketRange = all_tickets,
) -> Bool {
  (sent, held) = (Set.of(issued.filter(ticket => range.has(ticket))), Set.of(received))
  (lowest, highest) = (sent.keys().min() else 1, sent.keys().max() else 0)
  missing = sent.difference(held).keys().sorted()
  extra = held.difference(sent).keys().filter(ticket => lowest <= ticket <= highest).sorted()

  office = ledger_of(received, capacities.1)
  answer = office.compare_both_ways(Summary.of(issued, capacities.0, range))
  if missing.size + extra.size <= min(capacities.0, capacities.1) {
    return answer.outcome == :missing(missing) and answer.extra == extra
  }

  answer.outcome is :split(parts)
    and answer.extra.is_empty()
    and parts.size <= 256
    and parts.first()?.first == lowest
    and parts.last()?.last == highest
    and parts.all(part => 2 * part.size() <= highest - lowest + 2)
    and every i in 1..parts.size { parts[i].first == parts[i - 1].last + 1 }
}

test "any two sets among six numbers are settled just when they're within the capacity" {
  (first, capacity): (Ticket, Capacity) = each((0, 1), (0, 2), (0, 3), (0, 6), (max_ticket - 5, 4))
  for issued in 0..64 {
    for received in 0..64 {
      expect compares_as_lists_do(
        subset(issued, first),
        subset(received, first),
        (capacity, capacity),
      )
    }
  }
}

test "a difference either way is named within the smaller capacity, and split beyond it" (
  seed: Int,
) {
  var rng = random.new(seed)
  all = any_arrivals(edit rng, 200)
  (lost, wrong) = (rng.below(8), rng.below(8))
  var issued = copy all, received = copy all
  for _ in 0..lost {
    if rng.choice(all) is some(ticket) { received.retain(other => other != ticket) }
  }

  for _ in 0..wrong {
    if rng.choice(all) is some(ticket) { issued.retain(other => other != ticket) }
  }

  range = if rng.chance(0.5) { all_tickets } else { any_range(edit rng, all) }
  expect compares_as_lists_do(issued, received, (1 + rng.below(16), 1 + rng.below(16)), range)
}

// 1, 5, 6 and 2, 3, 7 have the same first two sums, so the sums alone say that 8 is missing.
test "a larger difference that has the sums of a small one is split" {
  expect compares_as_lists_do([0, 1, 5, 6, 8, 9], [0, 2, 3, 7, 9], (2, 2))
  expect compares_as_lists_do([0, 1, 5, 6, 9], [0, 2, 3, 7, 8, 9], (2, 2))
}

test "a summary with a ticket added twice settles nothing" {
  capacity = each(1, 3, 6)
  for issued in 1..64 by 3 {
    tickets = subset(issued)
    is_wide = tickets[tickets.size - 1] - tickets[0] >= capacity
    for twice in tickets {
      for received in 0..64 {
        reply = added_up(tickets + [twice], capacity)
        answer = ledger_of(subset(received), capacity).compare_both_ways(reply) catch e {
          expect e == :not_a_subset(all_tickets)
          continue
        }

        expect is_wide and answer.outcome is :split(_)
      }
    }
  }
}

test "a summary whose span, sums or hashes are of no set of tickets is refused" {
  (empty, right) = (Summary.new(8), Summary.of([2, 3, 5], 8))
  wrong = each(
    Summary { ..empty, fingerprint: 1 },
    Summary { ..empty, sums: right.sums },
    Summary { ..right, fingerprint: 1 },
    Summary { ..right, sums: right.sums[..7] + [field.one] },
    Summary { ..right, span: TicketRange { first: 1, last: 5 } },
    Summary { ..right, span: TicketRange { first: 2, last: 4 } },
    Summary { ..right, count: max_ticket },
  )
  for received in 0..64 {
    expect ledger_of(subset(received, 1), 8).compare_both_ways(wrong) fails :not_a_subset(_)
  }
}
