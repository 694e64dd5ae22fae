// Why a comparison in both directions names exactly the tickets that each end lacks.

part of tickets

spec fn as_tickets(numbers: [Int]) -> [Ticket] {
  claim if (every number in numbers { 0 <= number <= max_ticket }) { result == numbers }

  numbers.map(number => Ticket.of(number) else 0)
}

spec fn in_both(tickets: [Int], others: [Int]) -> [Int] {
  tickets.filter(ticket => others.has(ticket))
}

proof fn common_and_own(tickets: [Int], others: [Int]) {
  require is_rising(tickets)
  claim is_rising(in_both(tickets, others)) and is_rising(all_but(tickets, others))
  claim is_permutation(tickets, in_both(tickets, others) + all_but(tickets, others))
}

proof fn common_tickets_cancel(sent: [Int], received: [Int], k: Int) {
  require is_rising(sent), is_rising(received)

  spec (missing, extra) = (all_but(sent, received), all_but(received, sent))
  claim sent.size - received.size == missing.size - extra.size
  claim power_sum(sent, k) - power_sum(received, k) == power_sum(missing, k) - power_sum(extra, k)

  common_and_own(sent, received)
  common_and_own(received, sent)
  common = in_both(sent, received)
  same_rising_lists(common, in_both(received, sent))
}

proof fn span_has_room(issued: Summary, sent: [Int], received: [Int]) {
  require issued.is_of(sent), is_rising(sent), is_rising(received)
  require every ticket in received {
    issued.span is some(ends) and ends.first <= ticket <= ends.last
  }

  spec room = issued.span?.size() else 0
  claim issued.count <= room and distance(sent, received) <= room

  if issued.span is some(span) {
    pigeonhole_in_range(sent + all_but(received, sent), ticket => ticket, span.first, span.last + 1)
  }
}

proof fn counts_of_both_differences(issued: Summary, received: [Int]) {
  require is_rising(received)
  claim every elevator: Ledger {
    if issued.is_from(elevator) {
      issued.count - received.size
        == only_at_elevator(issued, elevator, received).size
          - only_at_office(issued, elevator, received).size
    }
  } by {
    common_tickets_cancel(elevator.tickets_in(issued.range), received, 0)
  }
}

proof fn sums_of_both_differences(
  differences: [Element],
  issued: Summary,
  own: Summary,
  received: [Int],
) {
  require own.is_of(received), is_rising(received)
  require differences.size <= smaller_capacity(issued, own.sums.size)
  require every k, difference in differences {
    difference.number() == modular.subtract_mod(issued.sums[k].number(), own.sums[k].number())
  }

  claim every elevator: Ledger {
    missing = only_at_elevator(issued, elevator, received)
    extra = only_at_office(issued, elevator, received)
    if issued.is_from(elevator) {
      power_sums.are_signed_sums(differences, missing, extra)
        and signed_sums.are_apart(missing, extra)
        and is_rising(extra)
    }
  } by {
    sent = elevator.tickets_in(issued.range)
    (only_sent, only_held) = (all_but(sent, received), all_but(received, sent))
    prove every k in 0..differences.size {
      differences[k].number() == mod(power_sum(only_sent, k + 1) - power_sum(only_held, k + 1))
    } by {
      common_tickets_cancel(sent, received, k + 1)
      modular.difference_of_remainders(power_sum(sent, k + 1), power_sum(received, k + 1))
    }
  }
}

proof fn roots_are_the_extra(polynomial: [Element], issued: Summary, received: [Ticket]) {
  require is_rising(received)

  spec found = roots.roots_among(polynomial, received)
  claim every elevator: Ledger {
    extra = only_at_office(issued, elevator, received)
    if has_just_roots(numbers_of(polynomial), extra) { found == extra }
  } by {
    same_rising_lists(found, only_at_office(issued, elevator, received))
  }
}

proof fn others_are_all_but_roots(
  polynomial: [Element],
  candidates: [Ticket],
  found: [Ticket],
  others: [Ticket],
) {
  require is_rising(candidates), found == roots.roots_among(polynomial, candidates)
  require others == roots.others_among(polynomial, candidates)
  claim is_rising(found) and others == all_but(candidates, found)
  claim found.size + others.size == candidates.size

  same_rising_lists(others, all_but(candidates, found))
}

proof fn short_by_the_rest(issued: Summary, sent: [Int], received: [Int], kept: [Int]) {
  require issued.is_of(sent), is_rising(sent), is_rising(received)
  require kept == all_but(received, all_but(received, sent))

  spec missing = all_but(sent, received)
  claim as_tickets(missing) == missing and is_short_by(issued, kept, as_tickets(missing))

  common_and_own(sent, received)
  common_and_own(received, all_but(received, sent))
  same_rising_lists(kept, in_both(sent, received))
  prove as_tickets(missing) == missing
  summary_ignores_order(issued, sent, kept + as_tickets(missing))
}

proof fn the_rest_are_a_subset(issued: Summary, received: [Int], kept: [Int]) {
  require is_rising(received)
  claim every elevator: Ledger {
    missing = only_at_elevator(issued, elevator, received)
    if issued.is_from(elevator)
        and kept == all_but(received, only_at_office(issued, elevator, received)) {
      as_tickets(missing) == missing and is_short_by(issued, kept, as_tickets(missing))
    }
  } by {
    short_by_the_rest(issued, elevator.tickets_in(issued.range), received, kept)
  }
}

spec fn is_true_outcome(
  outcome: Outcome,
  extra: [Ticket],
  issued: Summary,
  elevator: Ledger,
  office: Ledger,
) -> Bool {
  every ticket: Ticket {
    (issued.spans(ticket) or not (issued.range.has(ticket) and elevator.holds(ticket)))
      and if outcome is :missing(named) {
        named.has(ticket) == (issued.range.has(ticket) and has_alone(elevator, office, ticket))
          and extra.has(ticket) == (issued.spans(ticket) and has_alone(office, elevator, ticket))
      }
  }
}

proof fn outcome_by_ticket(
  outcome: Outcome,
  extra: [Ticket],
  issued: Summary,
  elevator: Ledger,
  office: Ledger,
) {
  spec (sent, received) = (elevator.tickets_in(issued.range), office.in_span_of(issued))

  require issued.is_from(elevator)
  require if outcome is :missing(named) {
    named == all_but(sent, received) and extra == all_but(received, sent)
  }

  claim is_true_outcome(outcome, extra, issued, elevator, office)
}

proof fn a_few_short_is_within_capacity(issued: Summary, elevator: Ledger, office: Ledger) {
  require issued.is_from(elevator), is_a_few_short(issued, elevator, office)
  claim is_within_capacity(issued, elevator, office)

  spec (sent, received) = (elevator.tickets_in(issued.range), office.tickets_in(issued.range))
  prove every ticket in received { sent.has(ticket) }
  same_rising_lists(received, office.in_span_of(issued))
  common_tickets_cancel(sent, received, 0)
}
