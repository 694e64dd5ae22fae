import random
import ./arrivals { any_arrivals, any_range }
import ./helpers { added_up, from_to, ledger_of, subset }

type Answer = outcome(Outcome) | refusal(Mismatch)

fn answer_of(ask: fn() -> Outcome fails Mismatch) -> Answer {
  :outcome(ask() catch e { return :refusal(e) })
}

// The plain version sums the office's tickets one by one, and looks everywhere for the roots. If
// one is a ticket that the office has, the summary has to be refused.
fn agrees_with_compare(issued: Summary, received: [Ticket], capacity: Capacity) -> Bool {
  office = ledger_of(received, capacity)
  plain = Summary.of(Set.of(received).keys(), capacity, issued.range)
  var expected = answer_of(() => compare(issued, plain))
  if expected is :outcome(:missing(named)) and named.any(ticket => received.has(ticket)) {
    expected = :refusal(:not_a_subset(issued.range))
  }

  answer_of(() => office.compare_with(issued)) == expected
}

test "the office's comparison agrees with the plain one" (seed: Int) {
  var rng = random.new(seed)
  arrived = any_arrivals(edit rng, 80)
  issued = if rng.chance(0.9) { Set.of(arrived).keys() } else { arrived }
  var received = issued.filter(_ => rng.chance(0.95))
  if rng.chance(0.1) { received.push(any_range(edit rng, issued).first) }
  range = if rng.chance(0.5) { all_tickets } else { any_range(edit rng, issued) }
  expect agrees_with_compare(
    added_up(issued, 1 + rng.below(12), range),
    received,
    1 + rng.below(12),
  )
}

test "it agrees on all pairs of sets of five tickets, even if the elevator adds one twice" {
  capacity = each(1, 2, 5)
  again: List<Ticket> = each([], [0], [2])
  sets = List.filled_by(32, bits => subset(bits))
  for issued in sets {
    for received in sets {
      expect agrees_with_compare(added_up(issued + again, capacity), received, capacity)
    }
  }
}

test "it refuses a summary that's wrong in any one number" {
  never_issued = each(0, 30)
  issued = from_to(10, 49, except: [never_issued])
  received = issued.filter(ticket => ticket % 20 != 5)
  right = Summary.of(issued, 6)
  office = ledger_of(received, 6)
  expect office.compare_with(right) == :missing([25, 45])

  var wrong: List<Summary> = [
    Summary { ..right, count: right.count - 1 },
    Summary { ..right, fingerprint: right.fingerprint +% 1 },
    Summary { ..right, span: TicketRange { first: 9, last: 49 } },
    Summary { ..right, span: TicketRange { first: 10, last: 50 } },
  ]

  for k in 0..6 {
    wrong.push(right)
    wrong[wrong.size - 1].sums[k] = right.sums[k].plus(field.one)
  }

  for summary in wrong { expect office.compare_with(summary) fails :not_a_subset(_) }
}

// `compare` would make up for a slip that only made this give up.
test "the gaps are enough for a day with few unused numbers" {
  lost = each(0, 1, 9, 33, 70)
  issued = from_to(9000, 9299).filter(ticket => lost == 0 or ticket != 9200)
  office = ledger_of(issued[lost..], 70)
  expect name_in_gaps(Summary.of(issued, 70), office.runs(all_tickets), lost, 70) == issued[..lost]
}
