// Compares a summary with the office's ledger, where each may have tickets that the other lacks.

part of tickets

// `extra` is the tickets in the summary's span that only the office has, in rising order. It's
// empty after a split.
type TwoWayOutcome { outcome: Outcome, extra: List<Ticket> }

pub spec fn all_but(tickets: [Int], others: [Int]) -> [Int] {
  tickets.filter(ticket => not others.has(ticket))
}

// How many tickets are in just one of the lists.
pub spec fn distance(left: [Int], right: [Int]) -> Int {
  all_but(left, right).size + all_but(right, left).size
}

// Its tickets from the summary's lowest to its highest.
pub spec fn Ledger.in_span_of(self, issued: Summary) -> [Int] {
  if issued.span is some(span) { @tickets_in(span) } else { [] }
}

pub spec fn Summary.is_from(self, elevator: Ledger) -> Bool { @is_of(elevator.tickets_in(@range)) }

// The tickets in the summary's range that the elevator has and that weren't received.
spec fn only_at_elevator(issued: Summary, elevator: Ledger, received: [Int]) -> [Int] {
  all_but(elevator.tickets_in(issued.range), received)
}

// The received tickets that the elevator doesn't have in that range.
spec fn only_at_office(issued: Summary, elevator: Ledger, received: [Int]) -> [Int] {
  all_but(received, elevator.tickets_in(issued.range))
}

// Whether the summary adds up to the office's tickets, with the missing ones and without the extra
// ones, and those two lists are within the capacity.
pub spec fn Summary.differs_by(self, office: Ledger, missing: [Int], extra: [Int]) -> Bool {
  (received, capacity) = (office.in_span_of(self), smaller_capacity(self, office.capacity))
  is_rising(missing)
    and is_rising(extra)
    and missing.size + extra.size <= capacity
    and (every ticket in missing { not office.holds(ticket) })
    and (every ticket in extra { received.has(ticket) })
    and @agrees_with(all_but(received, extra) + missing, capacity)
}

pub spec fn Summary.has_small_difference(self, office: Ledger) -> Bool {
  any missing: List<Ticket> {
    any extra: List<Ticket> { @differs_by(office, missing, extra) }
  }
}

pub spec fn is_within_capacity(issued: Summary, elevator: Ledger, office: Ledger) -> Bool {
  distance(elevator.tickets_in(issued.range), office.in_span_of(issued))
    <= smaller_capacity(issued, office.capacity)
}

// Whether a difference that's over the capacity has the same summary as one that isn't. That takes
// two different sets of tickets with the same 64-bit sum of hashes, as well as the same power sums.
pub spec fn is_a_collision(issued: Summary, elevator: Ledger, office: Ledger) -> Bool {
  not is_within_capacity(issued, elevator, office) and issued.has_small_difference(office)
}

// Only the summary's span is compared, so the office's tickets outside it use up no capacity.
fn Ledger.compare_both_ways(self, issued: Summary) -> TwoWayOutcome fails Mismatch {
  spec received = @in_span_of(issued)

  claim succeeds or fails :not_a_subset(_)
  claim if succeeds and result.outcome is :split(parts) {
    is_split_of(issued, parts)
      and result.extra.is_empty()
      and (issued.span?.size() else 0) > smaller_capacity(issued, @capacity)
  }

  // This holds because every answer is checked before it's returned.
  claim if succeeds and result.outcome is :missing(named) {
    issued.differs_by(self, named, result.extra)
  }

  // A true summary is never refused, and a difference that's within the capacity is named exactly.
  claim every elevator: Ledger {
    if issued.is_from(elevator) {
      succeeds
        and if is_within_capacity(issued, elevator, self) {
          result.outcome is :missing(named)
            and named == only_at_elevator(issued, elevator, received)
            and result.extra == only_at_office(issued, elevator, received)
        }
    }
  }

  room = issued.span?.size() else 0
  prove every elevator: Ledger {
    if issued.is_from(elevator) {
      issued.count <= room and distance(elevator.tickets_in(issued.range), received) <= room
    }
  } by {
    span_has_room(issued, elevator.tickets_in(issued.range), received)
  }

  if issued.count > room { fail :not_a_subset(issued.range) }

  held: List<Run> = if issued.span is some(span) { @runs(span) } else { [] }
  capacity = issued.smaller_capacity(@capacity)
  if difference_from(issued, held, capacity) is some(difference)
      and not difference.missing.any(ticket => @has(ticket)) {
    return TwoWayOutcome { outcome: :missing(difference.missing), extra: difference.extra }
  }

  // No two sets of tickets in so few numbers could differ by more than the capacity.
  if room <= capacity { fail :not_a_subset(issued.range) }

  proof if issued.span is some(span) {
    pigeonhole_in_range(received, ticket => ticket, span.first, span.last + 1)
  }

  at_least = max((issued.count - count_in(held)).abs(), capacity + 1)
  TwoWayOutcome { outcome: :split(parts_to_ask_for(issued, at_least, capacity)), extra: [] }
}

type Difference { missing: List<Ticket>, extra: List<Ticket> }

// Whether the summary is of the elevator's tickets, and they're within the capacity of these.
spec fn is_near(issued: Summary, elevator: Ledger, received: [Int], capacity: Int) -> Bool {
  issued.is_from(elevator) and distance(elevator.tickets_in(issued.range), received) <= capacity
}

spec fn can_be_compared(issued: Summary, received: [Int]) -> Bool {
  issued.count <= max_ticket + 1
    and is_rising(received)
    and every ticket in received { issued.range.first <= ticket <= issued.range.last }
}

// Finds the extra tickets first. Without those the office has a subset, so `compare` can name the
// missing ones, and its check of the answer covers both lists.
fn difference_from(issued: Summary, held: [Run], capacity: Capacity) -> Difference? {
  require capacity <= issued.sums.size

  spec received = members(held)
  proved require can_be_compared(issued, received)

  claim if result is some(found) {
    is_rising(found.missing)
      and is_rising(found.extra)
      and found.missing.size + found.extra.size <= capacity
      and (every ticket in found.extra { received.has(ticket) })
      and issued.agrees_with(all_but(received, found.extra) + found.missing, capacity)
  }

  claim every elevator: Ledger {
    if is_near(issued, elevator, received, capacity) {
      result is some(found)
        and found.missing == only_at_elevator(issued, elevator, received)
        and found.extra == only_at_office(issued, elevator, received)
    }
  }

  (extra, kept) = try find_extra(issued, held, capacity)
  proof the_rest_are_a_subset(issued, received, kept)
  missing = try find_missing(issued, kept, capacity)
  Difference { missing, extra }
}

// Returns the held tickets that the summary lacks, and then the others. The first are the roots of
// the divisor that the two ends' sums give. It's none if the difference can't be within the
// capacity.
inline fn find_extra(
  issued: Summary,
  held: [Run],
  capacity: Capacity,
) -> (List<Ticket>, List<Ticket>)? {
  spec received = members(held)
  proved require capacity <= issued.sums.size and can_be_compared(issued, received)

  claim if result is some((extra, kept)) {
    is_rising(extra)
      and (every ticket in extra { received.has(ticket) })
      and kept == all_but(received, extra)
      and issued.count - kept.size + extra.size <= capacity
  }

  claim every elevator: Ledger {
    if is_near(issued, elevator, received, capacity) {
      result is some((extra, _)) and extra == only_at_office(issued, elevator, received)
    }
  }

  surplus = issued.count - count_in(held)
  proof counts_of_both_differences(issued, received)
  if surplus.abs() > capacity { return none }

  numbers = run_sums.numbers_in(held)
  var own = Summary.new(capacity, issued.range)
  own.add_runs(held)

  // The work grows with the square of the sums, so it takes no more than there are tickets.
  needed = min(capacity, issued.count + numbers.size)
  differences = List.filled_by(needed, k => issued.sums[k].minus(own.sums[k]))
  proof sums_of_both_differences(differences, issued, own, received)
  divisor = signed_sums.divisor(differences, surplus)
  (extra, kept) = roots.among(divisor, numbers)
  proof others_are_all_but_roots(divisor, numbers, extra, kept)
  proof roots_are_the_extra(divisor, issued, numbers)

  if extra.size != divisor.size - 1 or surplus + 2 * extra.size > capacity { return none }
  (extra, kept)
}

// Returns the tickets that the summary has beyond the kept ones, or none if `compare` names none.
inline fn find_missing(issued: Summary, kept: [Ticket], capacity: Capacity) -> List<Ticket>? {
  proved require capacity <= issued.sums.size and can_be_compared(issued, kept)

  claim if result is some(missing) {
    is_rising(missing) and issued.agrees_with(kept + missing, capacity)
  }

  claim every lost: List<Ticket> {
    if is_short_by(issued, kept, lost) and lost.size <= capacity { result == lost }
  }

  var subset = Summary.new(capacity, issued.range)
  subset.add_all(kept)
  proof lost_tickets_add_up(issued, subset, kept)

  outcome = compare(issued, subset) catch _ { return none }
  :missing(missing) = outcome else return none
  proof completion_agrees(issued, subset, kept, missing)
  missing
}
