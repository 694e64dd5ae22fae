// The rules that users rely on and that no one function can claim, since they're about several
// calls or about a whole search. The rest are claims at the top of the public functions.
//
// None of this ever runs, and no code calls it. `stet prove` proves each rule for all of its
// arguments. One that only reads is a `pub proof fn`, which other proofs can use. One that has to
// change a search makes the real calls, and returns a `Promise`.

part of tickets

// Whether a rule held. Each function that returns one claims that it always does.
type Promise = ProofOnly<Bool>

// A reply, and the office's ledger when it came.
type Delivery { reply: Summary, office: Ledger }

// --- Summaries ---

// Lists of the same tickets have the same summary, in any order and with any repeats.
pub proof fn repeats_are_ignored(
  left: List<Ticket>,
  right: List<Ticket>,
  capacity: Capacity,
  range: TicketRange,
) {
  require every ticket: Ticket { left.has(ticket) == right.has(ticket) }
  claim Summary.of(left, capacity, range) == Summary.of(right, capacity, range) by {
    same_rising_lists(once_each_in(range, left), once_each_in(range, right))
    one_summary(
      Summary.of(left, capacity, range),
      Summary.of(right, capacity, range),
      once_each_in(range, left),
    )
  }
}

// A summary doesn't depend on the order of its tickets.
pub proof fn summary_ignores_order(summary: Summary, tickets: [Int], others: [Int]) {
  require summary.is_of(tickets), is_permutation(tickets, others)
  claim summary.is_of(others)
}

// A summary of all the tickets is one of the earlier tickets with the rest added, and the reverse.
pub proof fn summary_grows(summary: Summary, earlier: Summary, first: [Int], second: [Int]) {
  require earlier.is_of(first), summary.range == earlier.range
  claim if summary.is_of(first + second) { summary.adds_to(earlier, second) }
  claim if summary.adds_to(earlier, second) and summary.sums.size <= earlier.sums.size {
    summary.is_of(first + second)
  }

  prove every k in 0..smaller_capacity(summary, earlier.sums.size) {
    mod(earlier.sums[k].number() + power_sum(second, k + 1))
      == mod(power_sum(first + second, k + 1))
  }
}

// A summary reads back the same from its bytes, unless it counts more than there are numbers. Only
// tickets that were added twice can make such a count, which is refused as `:impossible`.
pub proof fn summary_reads_back(summary: Summary) {
  require summary.count <= max_ticket + 1
  claim Summary.from_bytes(summary.to_bytes()) == summary
}

// --- Naming and splitting ---

// `compare` names exactly the lost tickets if they're within the capacity, and otherwise splits
// (rules 1 and 2 in NOTES.md). The elevator issued the held and the lost tickets, in any order, and
// the office has just the held ones.
pub proof fn compare_names_what_was_lost(
  issued: Summary,
  received: Summary,
  all: List<Ticket>,
  held: List<Ticket>,
  lost: List<Ticket>,
) {
  require issued.range == received.range, issued.is_of(all), received.is_of(held)
  require evaluation.is_distinct(all), is_permutation(all, held + lost), is_rising(lost)

  spec capacity = smaller_capacity(issued, received.sums.size)
  claim if outcome_of(issued, received) returns outcome {
    if lost.size <= capacity { outcome == :missing(lost) } else { outcome is some(:split(_)) }
  }

  summary_ignores_order(issued, all, held + lost)
  summary_grows(issued, received, held, lost)
  subset_is_possible(issued, received.count, received.span, all, held)
}

// A refusal is none, so that a claim about the calls that return takes it in.
fn outcome_of(issued: Summary, received: Summary) -> Outcome? {
  compare(issued, received) catch _ { return none }
}

// What an elevator's ledger replies is a true summary, as `Search.receive` means it.
pub proof fn ledger_replies_truly(
  reply: Summary,
  elevator: Ledger,
  office: Ledger,
  lost: List<Ticket>,
) {
  require reply.is_of(elevator.tickets_in(reply.range)), is_rising(lost)
  require every ticket: Ticket {
    elevator.holds(ticket) == (office.holds(ticket) or lost.has(ticket))
      and not (office.holds(ticket) and lost.has(ticket))
  }

  spec (received, lacking) = (office.tickets_in(reply.range), those_in(reply.range, lost))
  claim is_short_by(reply, received, lacking)

  same_set_is_permutation(elevator.tickets_in(reply.range), received + lacking)
}

// No number is in two of a search's wanted or finished ranges.
pub proof fn ranges_never_overlap(search: Search, i: Int, j: Int) {
  require 0 <= i < j < search.tree.size, is_leaf(search.tree[i]), is_leaf(search.tree[j])

  spec (one, other) = (search.tree[i].range, search.tree[j].range)
  claim one.last < other.first or other.last < one.first by { leaves_are_apart(search.tree, i, j) }
}

// --- Opening summaries ---

// An opening summary is passed over if it has a number, or would be refused as a first reply.
// Otherwise its count is kept, and it does just what that reply would, unless that makes a stray.
fn opens_as_a_reply_would(office: Ledger, number: SearchNumber, opening: Summary) -> Promise {
  claim result

  opened = TwoWaySearch.from_opening(office, number, opening)
  fresh = TwoWaySearch.new(office, number, opening.range)
  var replied = copy fresh
  replied.receive(opening.for_search(number), office) catch _ {
    return proof_only(identical(opened, fresh))
  }

  if opening.search_number is not none { return proof_only(identical(opened, fresh)) }
  held = Search.held_to(opening.count, opening.range, number)
  expected = if replied.found.is_empty() { replied } else { TwoWaySearch { ..fresh, search: held } }
  proof_only(identical(opened, expected) and opened.search.first_count() == opening.count)
}

// A finished search has counted at least as many tickets as its opening summary, unless that was
// passed over, for having a number or because it would be refused as a reply.
fn counts_as_many_as_its_opening(
  office: Ledger,
  number: SearchNumber,
  opening: Summary,
  deliveries: [Delivery],
) -> Promise {
  claim result

  if opening.search_number is not none { return proof_only(true) }
  var replied = TwoWaySearch.new(office, number, opening.range)
  replied.receive(opening.for_search(number), office) catch _ { return proof_only(true) }

  var search = TwoWaySearch.from_opening(office, number, opening)
  for delivery in deliveries {
    invariant search.search.first_count() >= opening.count

    search.receive(delivery.reply, delivery.office) catch _ {}
  }

  is_finished = search.missing() is not none or search.strays() is not none
  proof_only(not is_finished or search.search.finished_count() >= opening.count)
}

// If the elevator only gains tickets, a true first reply is accepted after a true opening summary.
fn takes_a_true_first_reply(
  office: Ledger,
  number: SearchNumber,
  opening: Summary,
  delivery: Delivery,
  earlier: Ledger,
  later: Ledger,
) -> Promise {
  spec range = opening.range

  proved require opening.is_from(earlier)
  proved require delivery.reply.is_from(later) and delivery.reply.range == range
  proved require every ticket: Ticket { not has_alone(earlier, later, ticket) }
  claim result

  prove every ticket in earlier.tickets_in(range) { later.tickets_in(range).has(ticket) }
  proof common_tickets_cancel(later.tickets_in(range), earlier.tickets_in(range), 0)
  var search = TwoWaySearch.from_opening(office, number, opening)
  search.receive(delivery.reply, delivery.office) catch _ { return proof_only(false) }
  proof_only(true)
}

// --- Losses ---

// An ordinary search has no opening summary, so it only ever sees a loss in a range that it split.
fn sees_losses_only_in_splits(
  range: TicketRange,
  number: SearchNumber?,
  deliveries: [Delivery],
) -> Promise {
  claim result

  var search = Search.new(range, number)
  for delivery in deliveries {
    invariant search.range() == range and (search.first_count() == 0 or not search.wants(range))

    // No reply can count fewer than 0, so any loss that it has seen is a split's.
    invariant if search.loss_seen_in is some(short) { search.has_split(short) }

    search.receive(delivery.reply, delivery.office) catch _ {}
  }

  proof_only(if search.loss_seen_in is some(short) { search.has_split(short) } else { true })
}

// A search that has refused a reply as fewer tickets never finishes.
fn never_finishes_after_a_loss(
  take started: Search,
  first: Delivery,
  later: [Delivery],
) -> Promise {
  claim result

  var search = started, has_seen_loss = false
  search.receive(first.reply, first.office) catch e { has_seen_loss = e is :fewer_tickets(_) }
  for delivery in later {
    invariant not has_seen_loss or search.loss_seen_in is not none

    search.receive(delivery.reply, delivery.office) catch _ {}
  }

  is_finished = search.missing() is not none
  proof_only(not (has_seen_loss and is_finished))
}

// Nor does a two-way search.
fn two_way_never_finishes_after_a_loss(
  take started: TwoWaySearch,
  first: Delivery,
  later: [Delivery],
) -> Promise {
  claim result

  var search = started, has_seen_loss = false
  search.receive(first.reply, first.office) catch e { has_seen_loss = e is :fewer_tickets(_) }
  for delivery in later {
    invariant not has_seen_loss or search.search.loss_seen_in is not none

    search.receive(delivery.reply, delivery.office) catch _ {}
  }

  is_finished = search.missing() is not none or search.strays() is not none
  proof_only(not (has_seen_loss and is_finished))
}
