// Starts a two-way search from a summary that the elevator sent unasked.

part of tickets

// Whether the office has a subset of the elevator's tickets in the summary's range, and is short by
// no more than the capacity.
pub spec fn is_a_few_short(issued: Summary, elevator: Ledger, office: Ledger) -> Bool {
  (every ticket: Ticket {
    not (issued.range.has(ticket) and has_alone(office, elevator, ticket))
  })
    and issued.count - office.tickets_in(issued.range).size
      <= smaller_capacity(issued, office.capacity)
}

// Starts a search of the range of a summary that the elevator sent unasked, and uses that in place
// of a first reply where it can. One that has a search's number, or would be refused as a reply, is
// passed over. Otherwise the search has to count as many tickets as it did, even if it goes unused.
pub fn TwoWaySearch.from_opening(
  office: Ledger,
  number: SearchNumber,
  opening: Summary,
) -> TwoWaySearch {
  spec range = opening.range
  spec fresh = TwoWaySearch.new(office, number, range)
  spec count_only = TwoWaySearch { ..fresh, search: Search.held_to(opening.count, range, number) }
  spec is_numbered = opening.search_number is not none

  claim result.number == number and result.search.range() == range
  claim identical(result.at_start, office) and result.search.loss_seen_in is none

  // Whatever it says, it makes no stray, and the office is never sent looking for a ticket it has.
  claim result.found.is_empty()
  claim every ticket: Ticket {
    not (result.search.has_named(ticket) and office.holds(ticket))
  }

  // At most its count is kept, unless it's split or a difference within the capacity adds up to it.
  claim if is_numbered { identical(result, fresh) }
  claim result.search.first_count() == 0 or result.search.first_count() == opening.count
  claim if result.search.wants(range) { identical(result, fresh) or identical(result, count_only) }

  claim result.search.wants(range)
    or result.search.has_split(range)
    or opening.has_small_difference(office)

  // If the office has a subset, and is short by no more than the capacity, the search is finished.
  claim every elevator: Ledger {
    if not is_numbered and opening.is_from(elevator) and is_a_few_short(opening, elevator, office) {
      result.is_on_track(elevator) and every other: TicketRange { not result.search.wants(other) }
    }
  }

  // Every ticket that only one end had is named or still awaited, so no stray is overlooked.
  claim every elevator: Ledger {
    if opening.is_from(elevator) and not is_a_collision(opening, elevator, office) {
      result.is_on_track(elevator)
    }
  }

  // If it's used, its count is kept, and a split is held to it as a first reply's is.
  claim result.search.wants(range) or result.search.has_counted(range, opening.count)
  claim every tickets: List<Ticket> {
    if result.search.has_split(range) and opening.is_of(tickets) {
      result.search.finds_none_gone(range, tickets)
    }
  }

  var search = TwoWaySearch.new(office, number, opening.range)
  if opening.search_number is not none { return search }
  reply = opening.for_search(number)
  prove every elevator: Ledger {
    if opening.is_from(elevator) and is_a_few_short(opening, elevator, office) {
      reply.is_from(elevator) and is_within_capacity(reply, elevator, office)
    }
  } by {
    a_few_short_is_within_capacity(reply, elevator, office)
  }

  search.receive(reply, office) catch _ { return search }
  prove every elevator: Ledger {
    if opening.is_from(elevator) and is_a_few_short(opening, elevator, office) {
      search.is_on_track(elevator)
        and not search.search.has_split(range)
        and search.found.is_empty()
    }
  } by {
    if search.found.first() is some(ticket) { prove search.found.has(ticket) }
  }

  if search.found.is_empty() { return search }

  // The summary is older than the search, so what looks like a stray may be a good ticket that was
  // issued since. Only a fresh reply can tell.
  TwoWaySearch { ..search, search: Search.held_to(opening.count, opening.range, number), found: [] }
}
