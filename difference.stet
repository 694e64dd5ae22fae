// Compares a summary with the office's ledger, where each may have tickets that the other lacks.

part of tickets

// `extra` is the tickets in the summary's span that only the office has, in rising order. It's
// empty after a split.
type TwoWayOutcome { outcome: Outcome, extra: List<Ticket> }

// Only the summary's span is compared, so the office's tickets outside it use up no capacity.
fn Ledger.compare_both_ways(self, issued: Summary) -> TwoWayOutcome fails Mismatch {
  room = issued.span?.size() else 0
  if issued.count > room { fail :not_a_subset(issued.range) }

  held: List<Run> = if issued.span is some(span) { @runs(span) } else { [] }
  capacity = min(issued.capacity(), @capacity)
  if difference_from(issued, held, capacity) is some(difference)
      and not difference.missing.any(ticket => @has(ticket)) {
    return TwoWayOutcome { outcome: :missing(difference.missing), extra: difference.extra }
  }

  // No two sets of tickets in so few numbers could differ by more than the capacity.
  if room <= capacity { fail :not_a_subset(issued.range) }

  at_least = max((issued.count - count_in(held)).abs(), capacity + 1)
  TwoWayOutcome { outcome: :split(parts_to_ask_for(issued, at_least, capacity)), extra: [] }
}

type Difference { missing: List<Ticket>, extra: List<Ticket> }

// Finds the extra tickets first. Without those the office has a subset, so `compare` can name the
// missing ones, and its check of the answer covers both lists.
fn difference_from(issued: Summary, held: [Run], capacity: Capacity) -> Difference? {
  require capacity <= issued.sums.size

  surplus = issued.count - count_in(held)
  if surplus.abs() > capacity { return none }

  numbers = run_sums.numbers_in(held)
  var own = Summary.new(capacity, issued.range)
  own.add_runs(held)

  // The work grows with the square of the sums, so it takes no more than there are tickets.
  needed = min(capacity, issued.count + numbers.size)
  differences = List.filled_by(needed, k => issued.sums[k].minus(own.sums[k]))
  divisor = signed_sums.divisor(differences, surplus)
  (extra, kept) = roots.among(divisor, numbers)
  if extra.size != divisor.size - 1 or surplus + 2 * extra.size > capacity { return none }

  var subset = Summary.new(capacity, issued.range)
  subset.add_all(kept)
  outcome = compare(issued, subset) catch _ { return none }
  :missing(missing) = outcome else return none
  Difference { missing, extra }
}
