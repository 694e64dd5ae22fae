// The office's own comparison. It has its ledger as well as its sums, so it knows where the
// polynomial's roots must be: in the gaps between the tickets that it holds.

part of tickets

// With more numbers than this in the gaps for each missing ticket, `compare` is as quick.
const max_candidates_per_root = 64

// With more blocks than this, a pass over a whole day costs more than it saves.
const max_blocks_to_pass = 1024

// Returns what `compare(issued, @summary(issued.range))` would, but refuses a summary that would
// have it name a ticket that's in the ledger.
fn Ledger.compare_with(self, issued: Summary) -> Outcome fails Mismatch {
  spec received = @tickets_in(issued.range)

  // A larger shortfall leads to a split and never to a guess, and nothing else leads to one.
  claim if succeeds {
    (result is :split(_)) == (issued.count - received.size > smaller_capacity(issued, @capacity))
  }

  claim if succeeds and result is :split(parts) { is_split_of(issued, parts) }

  // This holds because every answer is checked before it's returned.
  claim if succeeds and result is :missing(named) {
    is_rising(named) and issued.agrees_with(received + named, smaller_capacity(issued, @capacity))
  }

  claim if succeeds and result is :missing(named) {
    every ticket in named { not @holds(ticket) }
  }

  // If the office has a subset it's never refused, and what's named is just what it lacks.
  claim every lost: List<Ticket> {
    if is_short_by(issued, received, lost) {
      succeeds and if result is :missing(named) { named == lost }
    }
  }

  is_too_long = issued.range == all_tickets and (@settled?.blocks.size else 0) > max_blocks_to_pass
  if not is_too_long {
    held = @runs(issued.range)
    (count, span) = (count_in(held), span_of(held))
    prove every lost: List<Ticket> {
      if is_short_by(issued, received, lost) { may_be_subset(issued, count, span) }
    } by {
      shortfall_is_possible(issued, span, received, lost)
    }

    if not could_hold(issued, count, span) { fail :not_a_subset(issued.range) }

    shortfall = issued.count - count
    capacity = issued.smaller_capacity(@capacity)
    if shortfall > capacity { return :split(parts_to_ask_for(issued, shortfall, capacity)) }
    if name_in_gaps(issued, held, shortfall, capacity) is some(named) { return :missing(named) }
  }

  own = @summary(issued.range)
  prove every lost: List<Ticket> {
    if is_short_by(issued, received, lost) {
      may_be_subset(issued, own.count, own.span) and issued.adds_to(own, lost)
    }
  } by {
    summary_grows(issued, own, received, lost)
  }

  prove every named: List<Ticket> {
    if issued.adds_to(own, named) {
      issued.agrees_with(received + named, smaller_capacity(issued, @capacity))
    }
  } by {
    completion_agrees(issued, own, received, named)
  }

  // A ticket that the elevator added twice looks like a lost one to `compare`.
  outcome = compare(issued, own)
  if outcome is :missing(named) and named.any(ticket => @has(ticket)) {
    fail :not_a_subset(issued.range)
  }

  outcome
}

// Whether the elevator's summary is of the office's tickets and some others, which were lost.
pub spec fn is_short_by(issued: Summary, received: [Int], lost: [Int]) -> Bool {
  is_rising(lost)
    and (every ticket in lost { not received.has(ticket) })
    and issued.is_of(received + lost)
}

// Like `is_of`, for only the first few sums.
pub spec fn Summary.agrees_with(self, tickets: [Int], capacity: Int) -> Bool {
  @count == tickets.size
    and is_widened(@span, none, tickets)
    and @fingerprint == low_bits(hash_sum(tickets))
    and every k in 0..min(capacity, @sums.size) {
      @sums[k].number() == mod(power_sum(tickets, k + 1))
    }
}

// Names the missing tickets in rising order. Returns none if the gaps are too wide to try, or if
// the tickets in them don't make up the difference.
//
// The office's sums are the whole span's less its gaps'. Taken that way, they're only needed up to
// the shortfall, and the span's sums serve again to check the answer.
fn name_in_gaps(
  issued: Summary,
  held: [Run],
  shortfall: Size,
  capacity: Capacity,
) -> List<Ticket>? {
  require shortfall <= capacity <= issued.sums.size

  spec received = members(held)
  proved require is_rising(received) and issued.count == received.size + shortfall
  proved require every ticket in received {
    issued.span is some(ends) and ends.first <= ticket <= ends.last
  }

  claim if result is some(named) {
    is_rising(named)
      and issued.agrees_with(received + named, capacity)
      and every ticket in named { not received.has(ticket) }
  }

  claim every lost: List<Ticket> {
    if is_short_by(issued, received, lost) and result is some(named) { named == lost }
  }

  span = try issued.span
  if span.size() - issued.count > max_candidates_per_root * shortfall { return none }

  // The sums of the numbers in the span that the elevator didn't issue.
  whole = Run { first: span.first, last: span.last }
  unused_sums = sums_left_over(whole, issued.sums[..capacity])

  // After an outage the office may hold nothing in the range, and then has nothing to subtract.
  gaps = gaps_in(whole, held)
  proof same_set_is_permutation(received + members(gaps), numbers_of_run(whole))
  var differences = copy issued.sums[..shortfall]
  if not held.is_empty() {
    differences = sums_of_gaps_less(gaps, unused_sums[..shortfall])
  }

  prove every lost: List<Ticket> {
    if is_short_by(issued, received, lost) { power_sums.are_sums_of(differences, lost) }
  } by {
    if not held.is_empty() {
      gaps_less_unused(differences, unused_sums, issued, whole, received, members(gaps), lost)
    }
  }

  (polynomial, candidates) = (power_sums.polynomial(differences), run_sums.numbers_in(gaps))
  (named, unused) = roots.among(polynomial, candidates)
  proof candidates_are_divided(polynomial, candidates)
  prove every lost: List<Ticket> {
    if is_short_by(issued, received, lost) { named == lost }
  } by {
    roots_are_the_lost(polynomial, candidates, lost)
  }

  if named.size != shortfall or not is_all_but(issued, whole, unused, unused_sums) { return none }
  proof all_but_unused(issued, whole, received, candidates, named, unused, unused_sums)
  named
}

// Returns the whole run's sums less the given ones.
inline fn sums_left_over(whole: Run, sums: [Element]) -> List<Element> {
  claim result.size == sums.size and is_left_over(result, whole, sums)

  proof field.constants()
  var left = List.filled(sums.size, field.zero)
  run_sums.add(edit left, [whole])
  for k, edit sum in left {
    invariant every i in 0..left.size {
      left[i].number()
        == mod(power_sum(numbers_of_run(whole), i + 1) - if i < k { sums[i].number() } else { 0 })
    }

    proof modular.difference_of_remainders(
      power_sum(numbers_of_run(whole), k + 1),
      sums[k].number(),
    )
    sum = sum.minus(sums[k])
  }

  left
}

inline fn sums_of_gaps_less(gaps: [Run], sums: [Element]) -> List<Element> {
  claim result.size == sums.size
  claim every k in 0..sums.size {
    result[k].number() == mod(mod(-sums[k].number()) + power_sum(members(gaps), k + 1))
  }

  var differences = sums.map(sum => sum.negated())
  run_sums.add(edit differences, gaps)
  differences
}

// Returns the runs of the whole that aren't held.
fn gaps_in(whole: Run, held: [Run]) -> List<Run> {
  proved require is_rising(members(held))
  proved require every ticket in members(held) { whole.first <= ticket <= whole.last }
  claim are_gaps(members(result), whole.first, whole.last + 1, members(held))

  var gaps = List<Run>(), first: Int = whole.first
  gaps.reserve_exact(held.size + 1)
  for at, run in held {
    invariant first == if at == 0 { whole.first } else { held[at - 1].last + 1 }

    spec before = gaps
    if first < run.first { gaps.push(Run { first, last: run.first - 1 }) }
    proof run_follows_the_last(held, at)
    proof one_more_gap(
      gaps,
      before,
      whole.first,
      first,
      run.first,
      run.last + 1,
      members(held[..at]),
    )
    first = run.last + 1
  }

  spec before = gaps
  if first <= whole.last { gaps.push(Run { first, last: whole.last }) }
  proof one_more_gap(
    gaps,
    before,
    whole.first,
    first,
    whole.last + 1,
    whole.last + 1,
    members(held),
  )
  gaps
}

// Whether the summary is that of its whole span without the unused numbers. Those are what the
// office would still lack once the named tickets had arrived, so it's `makes_up_difference`'s
// check.
fn is_all_but(issued: Summary, whole: Run, unused: [Ticket], unused_sums: [Element]) -> Bool {
  claim if result { leaves_out(issued, whole, unused, unused_sums) }

  proof field.constants()
  var fingerprint = fingerprint_of([whole])
  for at, number in unused {
    invariant fingerprint == low_bits(hash_sum(numbers_of_run(whole)) - hash_sum(unused[..at]))

    fingerprint = fingerprint -% hash(number)
  }

  if fingerprint != issued.fingerprint or whole.size() - unused.size != issued.count {
    return false
  }

  if unused.is_empty() { return unused_sums.all(sum => sum == field.zero) }

  var sums = List.filled(unused_sums.size, field.zero)
  power_sums.add_all(edit sums, unused)
  sums == unused_sums and unused.first() != whole.first and unused.last() != whole.last
}
