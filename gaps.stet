// The office's own comparison. It has its ledger as well as its sums, so it knows where the
// polynomial's roots must be: in the gaps between the tickets that it holds.

part of tickets

// With more numbers than this in the gaps for each missing ticket, `compare` is as quick.
const max_candidates_per_root = 64

// With more blocks than this, a pass over a whole day costs more than it saves.
const max_blocks_to_pass = 1024

// Returns what `compare(issued, @summary(issued.range))` would, but refuses a summary that would
// have it name a ticket that's in the ledger.
//
// It tries the gaps first, which is far quicker when tickets are nearly consecutive. It leaves the
// job to `compare` if the ledger is too long to pass over, if the gaps are too wide to try, or if
// the numbers in them don't make up the difference.
fn Ledger.compare_with(self, issued: Summary) -> Outcome fails Mismatch {
  claim if succeeds { @is_right_outcome(issued, result) }
  claim if @has_a_subset_of(issued) { succeeds }

  if not @is_too_long_to_pass(issued.range) and @compare_by_gaps(issued) is some(outcome) {
    return outcome
  }

  @compare_by_sums(issued)
}

// A shortfall that's over the capacity leads to a split and never to a guess, and nothing else
// leads to one. Named tickets make up the difference, since every answer is checked before it's
// returned. If the office has a subset, they're just what it lacks.
spec fn Ledger.is_right_outcome(self, issued: Summary, outcome: Outcome) -> Bool {
  (received, capacity) = (@tickets_in(issued.range), smaller_capacity(issued, @capacity))
  match outcome {
    :split(parts) => issued.count - received.size > capacity and is_split_of(issued, parts)
    :missing(named) => issued.count - received.size <= capacity
      and is_rising(named)
      and issued.agrees_with(received + named, capacity)
      and (every ticket in named { not @holds(ticket) })
      and every lost: List<Ticket> {
        if is_short_by(issued, received, lost) { named == lost }
      }
  }
}

spec fn Ledger.has_a_subset_of(self, issued: Summary) -> Bool {
  any lost: List<Ticket> { is_short_by(issued, @tickets_in(issued.range), lost) }
}

// Only the whole day has running sums to use instead. Any other range takes a pass either way.
inline fn Ledger.is_too_long_to_pass(self, range: TicketRange) -> Bool {
  range == all_tickets and (@settled?.blocks.size else 0) > max_blocks_to_pass
}

// Returns none if the summary is neither refused nor split, and the gaps don't give the answer.
inline fn Ledger.compare_by_gaps(self, issued: Summary) -> Outcome? fails Mismatch {
  spec received = @tickets_in(issued.range)

  claim if succeeds and result is some(outcome) { @is_right_outcome(issued, outcome) }
  claim if @has_a_subset_of(issued) { succeeds }

  held = @runs(issued.range)
  (count, span, capacity) = (count_in(held), span_of(held), issued.smaller_capacity(@capacity))
  prove every lost: List<Ticket> {
    if is_short_by(issued, received, lost) { may_be_subset(issued, count, span) }
  } by {
    shortfall_is_possible(issued, span, received, lost)
  }

  if split_by_counts(issued, count, span, capacity) is some(parts) { return :split(parts) }
  :missing(try name_in_gaps(issued, held, issued.count - count, capacity))
}

inline fn Ledger.compare_by_sums(self, issued: Summary) -> Outcome fails Mismatch {
  spec received = @tickets_in(issued.range)

  claim if succeeds { @is_right_outcome(issued, result) }
  claim if @has_a_subset_of(issued) { succeeds }

  own = @summary(issued.range)
  proof lost_tickets_add_up(issued, own, received)
  prove every named: List<Ticket> {
    if issued.adds_to(own, named) {
      issued.agrees_with(received + named, smaller_capacity(issued, @capacity))
    }
  } by {
    completion_agrees(issued, own, received, named)
  }

  // A ticket that the elevator added twice looks like a lost one to `compare`.
  outcome = compare(issued, own)
  if outcome is :missing(named) and named.any(ticket => @has(ticket)) {
    fail :not_a_subset(issued.range)
  }

  outcome
}

// Whether the elevator's summary is of the office's tickets and some others, which were lost.
pub spec fn is_short_by(issued: Summary, received: [Int], lost: [Int]) -> Bool {
  is_rising(lost)
    and (every ticket in lost { not received.has(ticket) })
    and issued.is_of(received + lost)
}

// Like `is_of`, for only the first few sums.
pub spec fn Summary.agrees_with(self, tickets: [Int], capacity: Int) -> Bool {
  @count == tickets.size
    and is_widened(@span, none, tickets)
    and @fingerprint == low_bits(hash_sum(tickets))
    and every k in 0..min(capacity, @sums.size) {
      @sums[k].number() == mod(power_sum(tickets, k + 1))
    }
}

// Names the missing tickets in rising order. Returns none if the gaps are too wide to try, or if
// the tickets in them don't make up the difference.
//
// The office's sums are the whole span's less its gaps'. Taken that way, they're only needed up to
// the shortfall, and the span's sums serve again to check the answer.
fn name_in_gaps(
  issued: Summary,
  held: [Run],
  shortfall: Size,
  capacity: Capacity,
) -> List<Ticket>? {
  require shortfall <= capacity <= issued.sums.size

  spec received = members(held)
  proved require is_rising(received) and issued.count == received.size + shortfall
  proved require every ticket in received {
    issued.span is some(ends) and ends.first <= ticket <= ends.last
  }

  claim if result is some(named) {
    is_rising(named)
      and issued.agrees_with(received + named, capacity)
      and every ticket in named { not received.has(ticket) }
  }

  claim every lost: List<Ticket> {
    if is_short_by(issued, received, lost) and result is some(named) { named == lost }
  }

  span = try issued.span
  if span.size() - issued.count > max_candidates_per_root * shortfall { return none }

  // The sums of the numbers in the span that the elevator didn't issue.
  whole = Run { first: span.first, last: span.last }
  unused_sums = sums_left_over(whole, issued.sums[..capacity])

  // After an outage the office may hold nothing in the range, and then has nothing to subtract.
  gaps = gaps_in(whole, held)
  proof same_set_is_permutation(received + members(gaps), numbers_of_run(whole))
  var differences = copy issued.sums[..shortfall]
  if not held.is_empty() {
    differences = sums_of_gaps_less(gaps, unused_sums[..shortfall])
  }

  prove every lost: List<Ticket> {
    if is_short_by(issued, received, lost) { power_sums.are_sums_of(differences, lost) }
  } by {
    if not held.is_empty() {
      gaps_less_unused(differences, unused_sums, issued, whole, received, members(gaps), lost)
    }
  }

  (polynomial, candidates) = (power_sums.polynomial(differences), run_sums.numbers_in(gaps))
  (named, unused) = roots.among(polynomial, candidates)
  proof candidates_are_divided(polynomial, candidates)
  prove every lost: List<Ticket> {
    if is_short_by(issued, received, lost) { named == lost }
  } by {
    roots_are_the_lost(polynomial, candidates, lost)
  }

  if named.size != shortfall or not is_all_but(issued, whole, unused, unused_sums) { return none }
  proof all_but_unused(issued, whole, received, candidates, named, unused, unused_sums)
  named
}

// Returns the whole run's sums less the given ones.
inline fn sums_left_over(whole: Run, sums: [Element]) -> List<Element> {
  claim result.size == sums.size and is_left_over(result, whole, sums)

  proof field.constants()
  var left = List.filled(sums.size, field.zero)
  run_sums.add(edit left, [whole])
  for k, edit sum in left {
    invariant every i in 0..left.size {
      left[i].number()
        == mod(power_sum(numbers_of_run(whole), i + 1) - if i < k { sums[i].number() } else { 0 })
    }

    proof modular.difference_of_remainders(
      power_sum(numbers_of_run(whole), k + 1),
      sums[k].number(),
    )
    sum = sum.minus(sums[k])
  }

  left
}

inline fn sums_of_gaps_less(gaps: [Run], sums: [Element]) -> List<Element> {
  claim result.size == sums.size
  claim every k in 0..sums.size {
    result[k].number() == mod(mod(-sums[k].number()) + power_sum(members(gaps), k + 1))
  }

  var differences = sums.map(sum => sum.negated())
  run_sums.add(edit differences, gaps)
  differences
}

// Returns the runs of the whole that aren't held.
fn gaps_in(whole: Run, held: [Run]) -> List<Run> {
  proved require is_rising(members(held))
  proved require every ticket in members(held) { whole.first <= ticket <= whole.last }
  claim are_gaps(members(result), whole.first, whole.last + 1, members(held))

  var gaps = List<Run>(), first: Int = whole.first
  gaps.reserve_exact(held.size + 1)
  for at, run in held {
    invariant first == if at == 0 { whole.first } else { held[at - 1].last + 1 }

    spec before = gaps
    if first < run.first { gaps.push(Run { first, last: run.first - 1 }) }
    proof run_follows_the_last(held, at)
    proof one_more_gap(
      gaps,
      before,
      whole.first,
      first,
      run.first,
      run.last + 1,
      members(held[..at]),
    )
    first = run.last + 1
  }

  spec before = gaps
  if first <= whole.last { gaps.push(Run { first, last: whole.last }) }
  proof one_more_gap(
    gaps,
    before,
    whole.first,
    first,
    whole.last + 1,
    whole.last + 1,
    members(held),
  )
  gaps
}

// Whether the summary is that of its whole span without the unused numbers. Those are what the
// office would still lack once the named tickets had arrived, so it's `makes_up_difference`'s
// check.
fn is_all_but(issued: Summary, whole: Run, unused: [Ticket], unused_sums: [Element]) -> Bool {
  claim if result { leaves_out(issued, whole, unused, unused_sums) }

  proof field.constants()
  var fingerprint = fingerprint_of([whole])
  for at, number in unused {
    invariant fingerprint == low_bits(hash_sum(numbers_of_run(whole)) - hash_sum(unused[..at]))

    fingerprint = fingerprint -% hash(number)
  }

  if fingerprint != issued.fingerprint or whole.size() - unused.size != issued.count {
    return false
  }

  if unused.is_empty() { return unused_sums.all(sum => sum == field.zero) }

  var sums = List.filled(unused_sums.size, field.zero)
  power_sums.add_all(edit sums, unused)
  sums == unused_sums and unused.first() != whole.first and unused.last() != whole.last
}
