// What a whole search does about an elevator that loses tickets, whatever replies arrive.

part of tickets

// A reply, and the office's ledger when it came.
type Delivery { reply: Summary, office: Ledger }

// A finished search has counted at least as many tickets as its opening summary, unless that was
// passed over, for having a number or because it would be refused as a reply.
fn counts_as_many_as_its_opening(
  office: Ledger,
  number: SearchNumber,
  opening: Summary,
  deliveries: [Delivery],
) -> ProofOnly<Bool> {
  claim result

  if opening.search_number is not none { return proof_only(true) }
  var replied = TwoWaySearch.new(office, number, opening.range)
  replied.receive(opening.for_search(number), office) catch _ { return proof_only(true) }

  var search = TwoWaySearch.from_opening(office, number, opening)
  for delivery in deliveries {
    invariant search.search.first_count() >= opening.count

    search.receive(delivery.reply, delivery.office) catch _ {}
  }

  is_finished = search.missing() is not none or search.strays() is not none
  proof_only(not is_finished or search.search.finished_count() >= opening.count)
}

// If the elevator only gains tickets, a true first reply is accepted after a true opening summary.
fn takes_a_true_first_reply(
  office: Ledger,
  number: SearchNumber,
  opening: Summary,
  delivery: Delivery,
  earlier: Ledger,
  later: Ledger,
) -> ProofOnly<Bool> {
  spec range = opening.range

  proved require opening.is_from(earlier)
  proved require delivery.reply.is_from(later) and delivery.reply.range == range
  proved require every ticket: Ticket { not has_alone(earlier, later, ticket) }
  claim result

  prove every ticket in earlier.tickets_in(range) { later.tickets_in(range).has(ticket) }
  proof common_tickets_cancel(later.tickets_in(range), earlier.tickets_in(range), 0)
  var search = TwoWaySearch.from_opening(office, number, opening)
  search.receive(delivery.reply, delivery.office) catch _ { return proof_only(false) }
  proof_only(true)
}

// An ordinary search has no opening summary, so it only ever sees a loss in a range that it split.
fn sees_losses_only_in_splits(
  range: TicketRange,
  number: SearchNumber?,
  deliveries: [Delivery],
) -> ProofOnly<Bool> {
  claim result

  var search = Search.new(range, number)
  for delivery in deliveries {
    invariant search.range() == range and (search.first_count() == 0 or not search.wants(range))
    invariant if search.loss_seen_in is some(short) { search.has_split(short) }

    search.receive(delivery.reply, delivery.office) catch _ {}
  }

  proof_only(if search.loss_seen_in is some(short) { search.has_split(short) } else { true })
}

// A search that has refused a reply as fewer tickets never finishes.
fn never_finishes_after_a_loss(
  take started: Search,
  first: Delivery,
  later: [Delivery],
) -> ProofOnly<Bool> {
  claim result

  var search = started, has_seen_loss = false
  search.receive(first.reply, first.office) catch e { has_seen_loss = e is :fewer_tickets(_) }
  for delivery in later {
    invariant not has_seen_loss or search.loss_seen_in is not none

    search.receive(delivery.reply, delivery.office) catch _ {}
  }

  is_finished = search.missing() is not none
  proof_only(not (has_seen_loss and is_finished))
}

fn two_way_never_finishes_after_a_loss(
  take started: TwoWaySearch,
  first: Delivery,
  later: [Delivery],
) -> ProofOnly<Bool> {
  claim result

  var search = started, has_seen_loss = false
  search.receive(first.reply, first.office) catch e { has_seen_loss = e is :fewer_tickets(_) }
  for delivery in later {
    invariant not has_seen_loss or search.search.loss_seen_in is not none

    search.receive(delivery.reply, delivery.office) catch _ {}
  }

  is_finished = search.missing() is not none or search.strays() is not none
  proof_only(not (has_seen_loss and is_finished))
}
