// A search that also names the tickets that the office has and the elevator doesn't.

part of tickets

// It's used as a `Search` is. Each reply is compared with the office's ledger as it is by then, so
// new tickets may overtake replies, but only one that was there at the start can be a stray.
pub type TwoWaySearch {
  // Send this with each request, for the elevator to put on its reply.
  pub readonly number: SearchNumber,
  search: Search,
  at_start: Ledger,

  // The strays so far, in the order that replies showed them.
  found: List<Ticket>,
}
  claim @search.number == @number and evaluation.is_distinct(@found)
  claim every ticket in @found {
    @at_start.holds(ticket) and @search.range().has(ticket) and not @search.awaits(ticket)
  }

// Whether, outside the ranges that are still wanted, it has found exactly how the elevator's ledger
// differs from the one that the search began with.
pub spec fn TwoWaySearch.is_on_track(self, elevator: Ledger) -> Bool {
  every ticket: Ticket {
    is_done = @search.range().has(ticket) and not @search.awaits(ticket)
    @search.has_named(ticket) == (is_done and has_alone(elevator, @at_start, ticket))
      and @found.has(ticket) == (is_done and has_alone(@at_start, elevator, ticket))
  }
}

pub spec fn has_alone(ledger: Ledger, other: Ledger, ticket: Ticket) -> Bool {
  ledger.holds(ticket) and not other.holds(ticket)
}

// No ticket that the elevator had when it replied becomes a stray, whatever the office has now.
spec fn TwoWaySearch.makes_no_false_stray(self, before: TwoWaySearch, elevator: Ledger) -> Bool {
  every ticket in @found { before.found.has(ticket) or not elevator.holds(ticket) }
}

// If the office has only gained tickets since the search began, then among the numbers that a reply
// is done with, the search finds just what either end lacks.
spec fn TwoWaySearch.finds_what_each_lacks(
  self,
  before: TwoWaySearch,
  elevator: Ledger,
  office: Ledger,
) -> Bool {
  has_only_gained = every ticket: Ticket { not has_alone(@at_start, office, ticket) }
  not has_only_gained or every ticket: Ticket {
    is_done = before.search.awaits(ticket) and not @search.awaits(ticket)
    @search.has_named(ticket)
        == (before.search.has_named(ticket) or is_done and has_alone(elevator, office, ticket))
      and @found.has(ticket)
        == (before.found.has(ticket) or is_done and has_alone(@at_start, elevator, ticket))
  }
}

// If neither ledger changes, it stays on track, whenever and however often a reply arrives.
spec fn TwoWaySearch.stays_on_track(
  self,
  before: TwoWaySearch,
  elevator: Ledger,
  office: Ledger,
) -> Bool {
  is_unchanged = every ticket: Ticket { office.holds(ticket) == @at_start.holds(ticket) }
  if is_unchanged and before.is_on_track(elevator) { @is_on_track(elevator) }
}

// Give each search a fresh number. A reply that was made before the search began may lack good
// tickets, which would be taken for strays.
pub fn TwoWaySearch.new(
  office: Ledger,
  number: SearchNumber,
  range: TicketRange = all_tickets,
) -> TwoWaySearch {
  claim result.number == number and result.search.range() == range
  claim result.search.loss_seen_in is none and result.search.first_count() == 0
  claim identical(result.at_start, office) and result.found.is_empty()
  claim every other: TicketRange { result.search.wants(other) == (other == range) }
  claim every elevator: Ledger { result.is_on_track(elevator) }

  TwoWaySearch { number, search: Search.new(range, number), at_start: office, found: [] }
}

// Returns the ranges whose summaries are still needed, in rising order.
pub fn TwoWaySearch.wanted(self) -> List<TicketRange> {
  claim every range: TicketRange { result.has(range) == @search.wants(range) }
  claim are_in_order(result)

  @search.wanted()
}

// Compares one of the elevator's summaries with the ledger that the search began with, which may
// have gained tickets since. One that isn't wanted, or has another number, is ignored. If this
// fails, the range is still wanted, and nothing more is named.
//
// After `:fewer_tickets`, it refuses each wanted reply in the same way, and never finishes. So
// restore the elevator's ledger, and start a new search.
pub fn TwoWaySearch.receive(edit self, issued: Summary, office: Ledger) fails Mismatch {
  spec refusal = if fails problem { some(problem) } else { none }
  spec turn = Turn { before: old @search, reply: issued, refusal }

  claim turn.follows_the_rules(@search) and turn.names_nothing_held(@search, office)
  claim @number == old @number and identical(@at_start, old @at_start)
  claim turn.is_accepted() or @found == old @found

  // Whatever a reply says, it only settles its range if a small enough difference adds up to it.
  claim if turn.is_settled(@search) { issued.has_small_difference(office) }

  // A true reply is never taken for a false one.
  claim every elevator: Ledger {
    if issued.is_from(elevator) { succeeds or fails :fewer_tickets(_) }
  }

  // Barring a collision, it's split just if it's over the capacity, and shows the true difference.
  claim every elevator: Ledger {
    if issued.is_from(elevator) and not is_a_collision(issued, elevator, office) {
      (if turn.is_accepted() {
        turn.is_split(@search) != is_within_capacity(issued, elevator, office)
      })
        and @makes_no_false_stray(old self, elevator)
        and @finds_what_each_lacks(old self, elevator, office)
        and @stays_on_track(old self, elevator, office)
    }
  }

  at = @search.place_for(issued) else return
  @search.check_count(at, issued.count)
  TwoWayOutcome { outcome, extra } = office.compare_both_ways(issued)
  prove every elevator: Ledger {
    if issued.is_from(elevator) and not is_a_collision(issued, elevator, office) {
      is_true_outcome(outcome, extra, issued, elevator, office)
    }
  } by {
    outcome_by_ticket(outcome, extra, issued, elevator, office)
  }

  @search.accept(at, issued, outcome)

  // A split's parts only cover the span, so the tickets outside it are dealt with now.
  @found.extend(@at_start.strays_of(issued, extra))
}

// Returns those of its tickets in the summary's range that are outside the span, or are extra.
fn Ledger.strays_of(self, issued: Summary, extra: [Ticket]) -> List<Ticket> {
  proved require is_rising(extra) and every ticket in extra { issued.spans(ticket) }
  claim evaluation.is_distinct(result)
  claim every ticket: Ticket {
    result.has(ticket)
      == (@holds(ticket)
        and issued.range.has(ticket)
        and (not issued.spans(ticket) or extra.has(ticket)))
  }

  runs = @runs(issued.range)
  held = run_sums.numbers_in(runs)
  span = issued.span else return held
  held.filter(ticket => not span.has(ticket)) + extra.filter(ticket => @has(ticket))
}

// Returns all the missing tickets in rising order, or none while a range is still wanted.
pub fn TwoWaySearch.missing(self) -> List<Ticket>? {
  claim (result is none) == any range: TicketRange { @search.wants(range) }
  claim if result is some(named) {
    is_rising(named) and every ticket: Ticket { named.has(ticket) == @search.has_named(ticket) }
  }

  claim if result is not none { @search.finished_count() >= @search.first_count() }
  claim every elevator: Ledger {
    if @is_on_track(elevator) and result is some(named) {
      every ticket: Ticket {
        named.has(ticket)
          == (@search.range().has(ticket) and has_alone(elevator, @at_start, ticket))
      }
    }
  }

  @search.missing()
}

// Returns the tickets that are known to be missing, in rising order. There may be more.
pub fn TwoWaySearch.named_so_far(self) -> List<Ticket> {
  claim every ticket: Ticket { result.has(ticket) == @search.has_named(ticket) }
  claim is_rising(result)

  @search.named_so_far()
}

// Returns the tickets that the office held when the search began and the elevator doesn't have, in
// rising order. It's none while a range is still wanted, since a later reply may yet show that the
// elevator has lost tickets.
pub fn TwoWaySearch.strays(self) -> List<Ticket>? {
  claim (result is none) == any range: TicketRange { @search.wants(range) }
  claim if result is some(strays) { is_rising(strays) and is_permutation(strays, @found) }
  claim if result is some(strays) {
    every ticket in strays { @at_start.holds(ticket) and @search.range().has(ticket) }
  }

  claim every elevator: Ledger {
    if @is_on_track(elevator) and result is some(strays) {
      every ticket: Ticket {
        strays.has(ticket)
          == (@search.range().has(ticket) and has_alone(@at_start, elevator, ticket))
      }
    }
  }

  if @search.is_finished() { @found.sorted() } else { none }
}
